// The life of one palm. The three rules of SPEC.md are kept here, and a Palm's fields can only be
// written in this file. Where a new palm may come from is in laws/offshoots.stet.
import json { Json }
import ./calendar { Year, last_year }
import ./nature { Nature, Variety, Week }

pub const years_to_flower = 7

// An offshoot has grown on its parent already, so it flowers sooner than a seedling.
pub const offshoot_head_start = 3
pub const offshoot_limit = 3
pub const first_offshoot_age = 8
pub const last_offshoot_age = 14
pub const end_of_youth = 16
pub const old_age = 35
pub const lifespan = 42
pub const deadly_thirst = 3

pub data Day { year: Int, week: Week }

// Other files can't build this, so all pollen has been gathered from a male in bloom.
pub type Pollen { pub readonly father: Variety, pub readonly gathered: Day }
  claim @father.nature.sex == :male
  claim is_bloom_week(@father.nature, @gathered.week)

// A bloom is `pollinated` once pollen has been carried to it, and `spent` once a male's is
// gathered.
pub type Bloom = resting | flowering(year: Int) | spent | pollinated(pollen: Pollen, dusted: Day)

pub type Palm {
  // This is private. Apart from the saved game, only `known` gives it out.
  variety: Variety,
  pub readonly is_known: Bool,
  pub readonly age: Int,
  // The watered years that it still needs before it can flower.
  pub readonly years_to_go: Int,
  pub readonly times_flowered: Int = 0,
  pub readonly is_watered: Bool = true,
  pub readonly thirst: Int = 0,
  // The offshoots that wait at its foot, and those that have been taken from it.
  pub readonly offshoots: Int = 0,
  pub readonly offshoots_cut: Int = 0,
  pub readonly bloom: Bloom = :resting,
}
  claim 0 <= @years_to_go <= years_to_flower
  claim @age >= 0 and @thirst >= 0 and @times_flowered >= 0
  // No palm flowers before it's seven.
  claim @age + @years_to_go >= 7 and if @times_flowered > 0 { @years_to_go == 0 }
  claim @offshoots >= 0 and @offshoots_cut >= 0 and @offshoots + @offshoots_cut <= offshoot_limit
  claim if @offshoots > 0 { @is_known and @age < end_of_youth }
  claim if @times_flowered != 0 or @bloom is not :resting { @is_known and @times_flowered > 0 }
  // Only a female is pollinated, and only by pollen of the same spring that was gathered by then.
  claim if @bloom is :pollinated(pollen, dusted) {
    @variety.nature.sex == :female
      and pollen.gathered.year == dusted.year
      and pollen.gathered.week <= dusted.week
      and is_bloom_week(@variety.nature, dusted.week)
  }

pub Palm is Json
pub Pollen is Json

pub fn is_bloom_week(nature: Nature, week: Week) -> Bool {
  nature.timing.opens <= week <= nature.timing.closes
}

// What the palm really is. Claims can speak of this, but the page can't call it.
pub spec fn Palm.true_variety(self) -> Variety { @variety }

pub fn Palm.seedling(variety: Variety) -> Palm {
  claim result.true_variety() == variety and result.known() is none
  claim result.years_to_go == 7

  Palm { variety, is_known: false, age: 0, years_to_go: years_to_flower }
}

// An offshoot as it's planted, whether it was cut in the garden or down the valley.
pub fn Palm.offshoot(variety: Variety) -> Palm {
  Palm {
    variety,
    is_known: true,
    age: offshoot_head_start,
    years_to_go: years_to_flower - offshoot_head_start,
  }
}

pub fn Palm.number(self) -> Int { @variety.number }

pub fn Palm.known(self) -> Variety? {
  if @is_known { @variety } else { none }
}

pub fn Palm.is_young(self) -> Bool { @age < end_of_youth }
pub fn Palm.is_old(self) -> Bool { @age >= old_age }
pub fn Palm.is_grown(self) -> Bool { @times_flowered > 0 }
pub fn Palm.is_dying_of_age(self) -> Bool { @age >= lifespan - 1 }
pub fn Palm.is_dead(self) -> Bool { @age >= lifespan or @thirst >= deadly_thirst }

// Whether it would die if left dry this year, and live if watered. No palm dies in the last year.
pub fn Palm.needs_water_to_live(self, year: Year) -> Bool {
  @thirst >= deadly_thirst - 1 and not @is_dying_of_age() and year < last_year
}

// Whether it has an offshoot this winter, or would have one by the winter in which it's this old,
// if it were watered every year. The page's questions about this are in game/copying.stet.
pub fn Palm.has_offshoot_by(self, age: Int) -> Bool {
  if @offshoots > 0 { return true }

  // It sprouts as it comes to an even age (see `will_sprout`), so this is its last chance by then.
  last_sprouting = min(age - age % 2, last_offshoot_age)

  // That chance must be still to come, and the palm must have flowered before it, which takes
  // `years_to_go` more years. No palm flowers before it's seven, so it won't be too young by then.
  @offshoots_cut < offshoot_limit and @age < last_sprouting - @years_to_go
}

// A grown female needs a second share to fill her fruit, unless she's hardy.
pub fn Palm.water_need(self) -> Int {
  if @is_grown() and @variety.nature.sex == :female and not @variety.nature.is_hardy {
    2
  } else {
    1
  }
}

pub fn Palm.set_watered(edit self, is_watered: Bool) { @is_watered = is_watered }

pub fn Palm.cut_offshoot(edit self) -> Palm? {
  claim (result is none) == (old @offshoots == 0)
  claim if result is some(child) {
    child.known() == some(@true_variety()) and identical(self, Palm {
      ..old self,
      offshoots: old @offshoots - 1,
      offshoots_cut: old @offshoots_cut + 1,
    })
  } else {
    identical(self, old self)
  }

  if @offshoots == 0 { return none }
  @offshoots -= 1
  @offshoots_cut += 1
  Palm.offshoot(@variety)
}

pub fn Palm.will_flower(self) -> Bool { @is_watered and @years_to_go == 0 }

pub fn Palm.begin_spring(edit self, year: Int) {
  claim @is_known == (old @is_known or old @will_flower())

  if not @will_flower() { return }
  @is_known = true
  @times_flowered += 1
  @bloom = :flowering(year)
}

// Spring brings a palm into flower just when it's watered and has done its waiting.
pub spec fn has_met_spring(before: Palm?, after: Palm?, year: Int) -> Bool {
  if before is some(was) and was.is_watered and was.years_to_go == 0 {
    after is some(now)
      and now.times_flowered == was.times_flowered + 1
      and now == Palm {
        ..was,
        is_known: true,
        times_flowered: now.times_flowered,
        bloom: :flowering(year),
      }
  } else {
    after == before
  }
}

// Whether the bloom is open on this day, and nobody has climbed to it yet.
pub fn Palm.is_open(self, today: Day) -> Bool {
  @bloom == :flowering(today.year) and is_bloom_week(@variety.nature, today.week)
}

pub fn Palm.gather(edit self, today: Day) -> Pollen? {
  claim (result is not none) == (old @is_open(today) and @true_variety().nature.sex == :male)
  claim if result is some(pollen) {
    pollen.father == @true_variety() and pollen.gathered == today
  }

  if not @is_open(today) or @variety.nature.sex != :male { return none }
  @bloom = :spent
  Pollen { father: @variety, gathered: today }
}

// Returns false, and changes nothing, if the pollen can't take.
pub fn Palm.dust(edit self, pollen: Pollen, today: Day) -> Bool {
  spec is_fresh = pollen.gathered.year == today.year and pollen.gathered.week <= today.week
  claim result == (is_fresh and old @is_open(today) and @true_variety().nature.sex == :female)
  claim if result { @bloom == :pollinated(pollen, today) } else { identical(self, old self) }

  if not @is_open(today) or @variety.nature.sex != :female { return false }
  if pollen.gathered.year != today.year or pollen.gathered.week > today.week { return false }
  @bloom = :pollinated(pollen, today)
  true
}

// The baskets that the palm has set this year. It bears half a crop in its first year in flower,
// and when it's old.
pub fn Palm.crop(self) -> Int {
  claim (result > 0) == (@bloom is :pollinated(_, _))

  if @bloom is not :pollinated(_, _) { return 0 }
  bounty = @variety.nature.bounty
  if @times_flowered == 1 or @is_old() { (bounty + 1) / 2 } else { bounty }
}

// A dry year is lost to the palm: it neither grows up nor sprouts, though it still gets older.
pub fn Palm.end_year(edit self) {
  claim @is_known == old @is_known and @bloom == :resting and @age == old @age + 1
  claim if @offshoots > old @offshoots { @is_young() }
  claim @years_to_go >= old @years_to_go - 1

  if @will_sprout() { @offshoots += 1 }
  @age += 1
  @bloom = :resting
  if @age >= end_of_youth { @offshoots = 0 }
  if @is_watered {
    @thirst = max(0, @thirst - 1)
    @years_to_go = max(0, @years_to_go - 1)
  } else {
    @thirst += 1
  }
}

// What a year does to a plot. Nothing here depends on the palm's nature.
pub spec fn has_aged(before: Palm?, after: Palm?) -> Bool {
  was = before else return after is none
  thirst = if was.is_watered { max(0, was.thirst - 1) } else { was.thirst + 1 }
  age = was.age + 1
  now = after else return age >= 42 or thirst >= 3
  sprouts = (age == 8 or age == 10 or age == 12 or age == 14)
    and was.is_watered
    and was.times_flowered > 0
    and was.offshoots + was.offshoots_cut < 3
  now.variety == was.variety
    and now.is_known == was.is_known
    and now.age == age < 42
    and now.thirst == thirst < 3
    and now.years_to_go == max(0, was.years_to_go - (if was.is_watered { 1 } else { 0 }))
    and now.times_flowered == was.times_flowered
    and now.is_watered == was.is_watered
    and now.offshoots
      == (if age >= 16 { 0 } else if sprouts { was.offshoots + 1 } else { was.offshoots })
    and now.offshoots_cut == was.offshoots_cut
    and now.bloom == :resting
}

// Whether the turn of a year would leave it standing if it were watered, and not if it were dry.
pub spec fn Palm.lives_only_if_watered(self) -> Bool {
  has_aged(Palm { ..self, is_watered: false }, none)
    and not has_aged(Palm { ..self, is_watered: true }, none)
}

// An offshoot sprouts every other year, as the palm comes to an even age.
fn Palm.will_sprout(self) -> Bool {
  next_age = @age + 1
  is_due = first_offshoot_age <= next_age <= last_offshoot_age and next_age % 2 == 0
  is_due and @is_watered and @is_grown() and @offshoots + @offshoots_cut < offshoot_limit
}

// The laws can't build a Palm, so these say for them exactly what each move makes of one.
pub spec fn Palm.is_just_sown(self) -> Bool {
  self == Palm { variety: @variety, is_known: false, age: 0, years_to_go: 7 }
}

pub spec fn Palm.is_just_cut(self) -> Bool {
  self == Palm { variety: @variety, is_known: true, age: 3, years_to_go: 4 }
}

pub spec fn is_cut(before: Palm?, after: Palm?) -> Bool {
  before is some(was)
    and was.offshoots > 0
    and after == Palm { ..was, offshoots: was.offshoots - 1, offshoots_cut: was.offshoots_cut + 1 }
}

pub spec fn is_sluice_set(before: Palm?, after: Palm?, is_watered: Bool) -> Bool {
  before is some(was) and after == Palm { ..was, is_watered }
}

pub spec fn is_climbed(before: Palm?, after: Palm?, bloom: Bloom) -> Bool {
  after is some(now)
    and now.bloom == bloom
    and before is some(was)
    and was.bloom is :flowering(year)
    and now.times_flowered > 0
    and was == Palm { ..now, bloom: :flowering(year) }
}

// Whether two palms are the same in all but their nature.
pub spec fn look_alike(a: Palm, b: Palm) -> Bool {
  a.number() == b.number() and identical(b, Palm { ..a, variety: b.variety })
}
