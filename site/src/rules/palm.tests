import ./gardens { plain }
import ./nature { Sex, Timing }
import ./playing { live }

fn seedling(sex: Sex, timing: Timing = :middle) -> Palm {
  nature = Nature { ..plain(sex), bounty: 5, timing }
  Palm.seedling(Variety { number: 1, nature })
}

fn in_bloom(sex: Sex, timing: Timing, age: Int = 10) -> Palm {
  var palm = seedling(sex, timing)
  live(edit palm, age)
  palm.begin_spring(100)
  palm
}

fn week(number: Week) -> Day { Day { year: 100, week: number } }

fn pollen_of(timing: Timing, day: Day) -> Pollen {
  var male = in_bloom(:male, timing)
  male.gather(day) else panic("he isn't open")
}

test "a seedling shows itself in the spring seven years after its sowing" {
  var palm = seedling(:female)
  live(edit palm, 7)
  expect palm.known() is none
  palm.begin_spring(7)
  expect palm.known()?.nature.sex == :female
}

test "a dry year puts off the flowering, and three kill" {
  var palm = seedling(:female)
  palm.set_watered(false)
  live(edit palm, 2)
  expect palm.years_to_go == 7 and not palm.is_dead()
  live(edit palm, 1)
  expect palm.is_dead()
}

test "offshoots sprout at 8, 10 and 12, and wither at 16" {
  var palm = seedling(:male), counts = List<Int>()
  for _ in 1..=18 {
    live(edit palm, 1)
    counts.push(palm.offshoots)
  }

  expect counts == [0, 0, 0, 0, 0, 0, 0, 1, 1, 2, 2, 3, 3, 3, 3, 0, 0, 0]
}

test "cutting offshoots doesn't make room for more" {
  var palm = seedling(:female), copies = 0
  for _ in 0..lifespan {
    live(edit palm, 1)
    if palm.cut_offshoot() is not none { copies += 1 }
  }

  expect copies == 3 and palm.is_dead()
}

test "a palm can be copied just when watering it would give an offshoot" (is_watered: List<Bool>) {
  var palm = seedling(:female)
  for choice in is_watered {
    palm.set_watered(choice)
    live(edit palm, 1)
    _ = palm.cut_offshoot()
    var future = copy palm, sprouted = false
    future.set_watered(true)
    for _ in 0..end_of_youth {
      live(edit future, 1)
      sprouted = sprouted or future.offshoots > 0
    }

    expect palm.has_offshoot_by(last_offshoot_age) == sprouted
  }
}

test "a seedling's years pass alike, whatever it is" (
  a: Nature,
  b: Nature,
  is_watered: List<Bool>,
) {
  var palms = [a, b].map(nature => Palm.seedling(Variety { number: 1, nature }))
  for choice in is_watered {
    for edit palm in palms {
      palm.set_watered(choice)
      live(edit palm, 1)
    }

    expect palms[1] == Palm { ..palms[0], variety: palms[1].variety }
  }
}

test "pollen keeps through the spring, but not to the next" {
  var late = in_bloom(:female, :late)
  expect late.dust(pollen_of(:early, week(1)), week(4))
  late.end_year()
  late.begin_spring(101)
  expect not late.dust(pollen_of(:early, week(1)), Day { year: 101, week: 4 })
  expect late.crop() == 0
}

test "a late male is no use to an early female" (day: Week) {
  var early = in_bloom(:female, :early)
  expect not early.dust(pollen_of(:late, week(3)), week(day))
}

test "a first crop and an old palm's are halved" {
  crops = [7, 8, 34, 35].map(age => {
    var palm = in_bloom(:female, :middle, age)
    _ = palm.dust(pollen_of(:middle, week(2)), week(2))
    palm.crop()
  })

  expect crops == [3, 5, 5, 3]
}

test "a watered year takes off only one point of thirst" {
  var palm = seedling(:male), thirsts = List<Int>()
  for is_watered in [false, false, true, false, false] {
    palm.set_watered(is_watered)
    live(edit palm, 1)
    thirsts.push(palm.thirst)
  }

  expect thirsts == [1, 2, 1, 2, 3]
}

test "a hardy female fruits on one share" {
  var palm = in_bloom(:female, :late)
  expect palm.water_need() == 2
  palm.variety.nature.is_hardy = true
  expect palm.water_need() == 1
}

// A Palm's fields can be set only here, so gardens.tests makes its palms through this.
pub fn altered_palm(palm: Palm, nature: Nature? = none, thirst: Int? = none) -> Palm {
  variety = Variety { ..palm.variety, nature: nature else palm.variety.nature }
  Palm { ..palm, variety, thirst: thirst else palm.thirst }
}
