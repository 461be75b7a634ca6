// The sixty-three years of a game: who tends the garden in each, and which are dry.
import random

pub const working_life = 21
pub const last_year = 3 * working_life

pub type Year = Int where 1 <= it <= last_year

pub table Gardener | title: Str | kinship: Str {
  noura            | "Noura"    | "the first gardener"
  idris            | "Idris"    | "Noura’s son"
  salma            | "Salma"    | "Idris’s daughter"
}

pub fn gardener_in(year: Year) -> Gardener { Gardener.all[(year - 1) / working_life] }

pub fn Gardener.first_year(self) -> Int { Int(self) * working_life + 1 }
pub fn Gardener.last_year(self) -> Int { (Int(self) + 1) * working_life }

// A gardener is old for the last seven years, and climbs less.
pub fn is_gardener_old(year: Year) -> Bool { year > gardener_in(year).last_year() - 7 }

// Of every seven years but the first, one is a drought. It's never the first of the seven, so two
// don't come together.
pub fn is_drought(seed: Int, year: Int) -> Bool {
  cycle = (year - 1) / 7
  var luck = random.stream(seed, -cycle)
  cycle > 0 and (year - 1) % 7 == luck.between(1, 6)
}

test "the garden changes hands twice" {
  expect [1, 21, 22, 42, 43, 63].map(year => gardener_in(year).title)
    == ["Noura", "Noura", "Idris", "Idris", "Salma", "Salma"]
  expect [14, 15, 21, 22].map(year => is_gardener_old(year)) == [false, true, true, false]
}

test "there are eight droughts, none early and no two together" (seed: Int) {
  droughts = List.filled_by(last_year, i => i + 1).filter(year => is_drought(seed, year))
  expect droughts.size == 8 and droughts[0] > 7
  expect droughts.all(year => not droughts.has(year + 1))
}

test "a drought can come in any year of the seven but the first" {
  seeds = List.filled_by(100, i => Int(i))
  possible = List.filled_by(7, i => i + 8).filter(year => seeds.any(seed => is_drought(seed, year)))
  expect possible == [9, 10, 11, 12, 13, 14]
}
