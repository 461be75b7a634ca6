// The family's book of varieties, which has a page for every stone that was ever sown.
import json { Json }
import unicode
import ./direction { isolated }
import ./grove { Grove }
import ./nature { Variety }
import ./palm { Palm }
import ./seeds { Seed }

pub const longest_name = 16

pub type NameRefusal = blank | too_long | taken | reserved | not_flowered

pub data Entry {
  number: Int,
  // This is none for the palms that Noura inherited.
  seed: Seed?,
  sown: Int,
  // This is copied from the palm when it flowers, so the book holds no secrets.
  variety: Variety? = none,
  name: Text? = none,
}

// This is for comparing and sorting. To show a title, use `Book.title`.
pub fn Entry.bare_title(self) -> Text {
  @name else (if @variety is none { seedling_title(@number) } else { nameless_title(@number) })
}

fn seedling_title(number: Int) -> Text { "Seedling {number}" }
fn nameless_title(number: Int) -> Text { "No. {number}" }

pub type Book { pub readonly entries: List<Entry> }
  claim every index, entry in @entries {
    entry.number == index + 1
      and if entry.variety is some(variety) {
        variety.number == entry.number
      } else {
        entry.name is none
      }
  }

pub Book is Json

pub fn Book.new() -> Book { Book { entries: [] } }

pub fn Book.entry(self, number: Int) -> read Entry { @entries[number - 1] }
pub fn Book.title(self, number: Int) -> Text { isolated(@entry(number).bare_title()) }
pub fn Book.is_named(self, number: Int) -> Bool { @entry(number).name is not none }

pub fn Book.record_sowing(edit self, seed: Seed?, year: Int) {
  @entries.push(Entry { number: @entries.size + 1, seed, sown: year })
}

pub fn Book.record_flowering(edit self, variety: Variety) {
  require 1 <= variety.number <= @entries.size

  @entries[variety.number - 1].variety = variety
}

// Copies in each variety that has shown itself since the last time, and returns their numbers.
pub fn Book.record_first_flowerings(edit self, grove: Grove) -> List<Int> {
  require @entries.size == grove.seedlings_sown
  claim has_learned(old @entries, @entries, grove.plots)
  claim every number in result { @entries.get(number - 1)?.variety is not none }

  var newcomers = List<Int>()
  for plot in grove.plots {
    if plot?.known() is some(variety) and @entry(variety.number).variety is none {
      @record_flowering(variety)
      newcomers.push(variety.number)
    }
  }

  newcomers
}

// Whether the pages of the known palms in these plots have been filled in, and nothing else has.
pub spec fn has_learned(before: [Entry], after: [Entry], plots: [Palm?]) -> Bool {
  after.size == before.size
    and every plot in plots {
      if plot?.known() is some(variety) { after.get(variety.number - 1)?.variety is not none }
    }
    and every index, now in after {
      now == before[index]
        or (before[index].variety is none
          and now == Entry { ..before[index], variety: now.variety }
          and any plot in plots { plot?.known() == now.variety })
    }
}

// Why this variety can't have this name, or none if it can.
pub fn Book.check_name(self, number: Int, name: Str) -> NameRefusal? {
  if number < 1 or @entries.get(number - 1)?.variety is none { return :not_flowered }
  key = as_read(name)
  if key.is_empty() { return :blank }
  if tidied(name).char_count() > longest_name { return :too_long }
  if reserved_for(key) is some(other) and other != number { return :reserved }
  is_taken = @entries.any(entry => entry.number != number and as_read(entry.bare_title()) == key)
  if is_taken { :taken } else { none }
}

// A name as it's kept. U+2800, the blank Braille cell, looks like a space, but isn't one to
// Unicode.
fn tidied(name: Str) -> Text { unicode.trim(name.replace("\u{2800}", " ")) }

// Two names read the same if they differ only in capitals, in the width of their spaces, in how
// their accents were typed, or in characters that don't show.
fn as_read(name: Str) -> Text {
  var visible = ""
  for c in tidied(name).chars {
    if not unicode.is_default_ignorable(c) { visible.push_char(c) }
  }

  unicode.name_key(unicode.words(visible).join(" "))
}

// The number of the stone, sown or not, that goes by this title until it has a name.
fn reserved_for(key: Str) -> Int? {
  number = try (try key.cut_last(' ').1).to_int()
  if key == as_read(seedling_title(number)) or key == as_read(nameless_title(number)) {
    number
  } else {
    none
  }
}

pub fn Book.name(edit self, number: Int, name: Str) {
  if @check_name(number, name) is some(refusal) { fail refusal }
  @entries[number - 1].name = tidied(name)
}
