// How the page speaks of palms and stones.
import ./rules/book { Book }
import ./rules/calendar { Year }
import ./rules/game { Season }
import ./rules/nature { Nature, Sex, Timing }
import ./rules/palm { lifespan }
import ./rules/seeds { Seed }
import ./rules/seen { SeenPalm }
import ./rules/valley { Orchard, well_price }

table sex_sign(sex: Sex) -> Str {
  :female => "♀"
  :male   => "♂"
}

// The short label for a variety, such as "♀5".
pub fn sex_and_sweetness(nature: Nature) -> Text { "{sex_sign(nature.sex)}{nature.sweetness}" }

pub table timing_word(timing: Timing) -> Str {
  :early  => "Early"
  :middle => "Mid-spring"
  :late   => "Late"
}

pub fn bounty_words(nature: Nature) -> Text {
  if nature.sex == :female { "{nature.bounty} baskets" } else { "{nature.bounty} pinches" }
}

pub fn kind(nature: Nature) -> Text {
  hardy = if nature.is_hardy { ", hardy" } else { "" }
  "{sex_sign(nature.sex)} {bounty_words(nature)}, {timing_word(nature.timing).lower_ascii()}{hardy}"
}

pub fn summary(nature: Nature) -> Text { "Sweetness {nature.sweetness} · {kind(nature)}" }

pub fn seed_title(book: Book, seed: Seed) -> Text {
  match seed {
    :wild => "Wild stone"
    :caravan => "Caravan stone"
    :bred(cross) => "{book.title(cross.mother.number)} × {book.title(cross.father.number)}"
  }
}

pub fn origin(book: Book, number: Int) -> Text {
  if book.entry(number).seed is some(seed) { seed_title(book, seed) } else { "Inherited" }
}

pub fn seed_promise(seed: Seed) -> Text {
  (least, most) = seed.sweetness_range()
  parents = if seed is :bred(cross) {
    "{sex_and_sweetness(cross.mother.nature)} × {sex_and_sweetness(cross.father.nature)} · "
  } else {
    ""
  }

  "{parents}Sweetness {least} to {most}" + (if seed.may_be_hardy() { ", may be hardy" } else { "" })
}

pub fn flowering_outlook(palm: SeenPalm) -> Text {
  if palm.years_to_go > 0 {
    return "Flowers after {palm.years_to_go.with_noun("more watered year", "more watered years")}"
  }

  if palm.is_watered { "Flowers this spring" } else { "Flowers once it has water" }
}

pub fn offshoot_outlook(palm: SeenPalm, season: Season) -> Text {
  match palm.copying_by_the_end {
    :ready(1) if season == :winter => "{palm.offshoots} ready, this is the last winter"
    :ready(1) => "{palm.offshoots} ready, next winter is the last"
    :ready(winters) => "{palm.offshoots} ready, {winters} winters left"
    :to_come => "None just now, more to come"
    :no_more if palm.offshoots > 0 => "{palm.offshoots}, but it’s too late to take any"
    :no_more => "None, and no more will come"
  }
}

pub fn spare_outlook(orchard: Orchard, year: Year, season: Season) -> Text {
  match orchard.spare(year, season == :winter) {
    :until(last) => "An offshoot to spare, through the winter of year {last}"
    :next_in(next) => "Its next offshoot comes in year {next}"
    :no_more => "No more offshoots to spare"
  }
}

pub fn well_price_words(orchards: [Orchard]) -> Text {
  "{well_price(orchards).with_commas()} silver"
}

pub fn age_words(palm: SeenPalm) -> Text {
  age = palm.age.with_noun("year", "years")
  if palm.is_old { "{age}, failing, falls at {lifespan}" } else { age }
}
