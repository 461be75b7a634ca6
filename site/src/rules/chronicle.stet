// What happened in the garden, year by year.
import ./grove { Grove, plot_count }
import ./palm { Palm }
import ./valley { Village }

// Each Int is the number of a variety.
pub type Event =
  | flowered(Int)
  | sprouted(Int)
  | fell_of_age(Int)
  | died_of_thirst(Int)
  | felled(Int)
  | lost(Int)
  | gave(Int, Village)
  | founded(Int, Village)
  | came_home(Int, Village)

pub data Happening { year: Int, event: Event }

// Whether this is true of a palm, going by its plot after the turn of the year.
pub spec fn is_year_end_of(event: Event, was: Palm, now: Palm?) -> Bool {
  match event {
    :sprouted(number) =>
      number == was.number() and now is some(palm) and palm.offshoots > was.offshoots
    :fell_of_age(number) => number == was.number() and now is none and was.age >= 41
    :died_of_thirst(number) => number == was.number() and now is none and was.age < 41
    else => false
  }
}

// What the turn of the year did to each palm.
pub fn year_end_events(before: Grove, after: Grove) -> List<Event> {
  claim every event in result {
    any plot in 0..plot_count {
      before.plots[plot] is some(was) and is_year_end_of(event, was, after.plots[plot])
    }
  }

  before.palms().filter_map(((plot, was)) => match after.plots[plot] {
    some(now) => if now.offshoots > was.offshoots { Event.sprouted(was.number()) } else { none }
    none if was.is_dying_of_age() => Event.fell_of_age(was.number())
    none => Event.died_of_thirst(was.number())
  })
}
