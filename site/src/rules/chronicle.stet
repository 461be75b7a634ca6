// What happened in the garden, year by year.
import ./grove { Grove }
import ./valley { Village }

// Each Int is the number of a variety.
pub type Event =
  | flowered(Int)
  | sprouted(Int)
  | fell_of_age(Int)
  | died_of_thirst(Int)
  | felled(Int)
  | lost(Int)
  | gave(Int, Village)

pub data Happening { year: Int, event: Event }

// What the turn of the year did to each palm.
pub fn year_end_events(before: Grove, after: Grove) -> List<Event> {
  before.palms().filter_map(((plot, was)) => match after.plots[plot] {
    some(now) => if now.offshoots > was.offshoots { Event.sprouted(was.number()) } else { none }
    none if was.is_dying_of_age() => Event.fell_of_age(was.number())
    none => Event.died_of_thirst(was.number())
  })
}
