// The family's book of varieties, which has a page for every stone that was ever sown.
import json { Json }
import unicode
import ./nature { Variety }
import ./seeds { Seed }

pub const longest_name = 16

pub type NameRefusal = blank | too_long | taken | not_flowered

pub data Entry {
  number: Int,
  // This is none for the palms that Noura inherited.
  seed: Seed?,
  sown: Int,
  // This is copied from the palm when it flowers, so the book holds no secrets.
  variety: Variety? = none,
  name: Text? = none,
}

pub fn Entry.title(self) -> Text {
  @name else (if @variety is none { "Seedling {@number}" } else { "No. {@number}" })
}

pub type Book { pub readonly entries: List<Entry> }

pub Book is Json

pub fn Book.new() -> Book { Book { entries: [] } }

pub fn Book.entry(self, number: Int) -> read Entry { @entries[number - 1] }
pub fn Book.title(self, number: Int) -> Text { @entry(number).title() }
pub fn Book.is_named(self, number: Int) -> Bool { @entry(number).name is not none }

pub fn Book.record_sowing(edit self, seed: Seed?, year: Int) {
  @entries.push(Entry { number: @entries.size + 1, seed, sown: year })
}

pub fn Book.record_flowering(edit self, variety: Variety) {
  @entries[variety.number - 1].variety = variety
}

// Why this variety can't have this name, or none if it can.
pub fn Book.check_name(self, number: Int, name: Str) -> NameRefusal? {
  if @entries.get(number - 1)?.variety is none { return :not_flowered }
  trimmed = unicode.trim(name)
  if trimmed.is_empty() { return :blank }
  if trimmed.char_count() > longest_name { return :too_long }
  key = unicode.lower(trimmed)
  is_taken = @entries.any(entry => entry.number != number and unicode.lower(entry.title()) == key)
  if is_taken { :taken } else { none }
}

pub fn Book.name(edit self, number: Int, name: Str) {
  if @check_name(number, name) is some(refusal) { fail refusal }
  @entries[number - 1].name = Text(unicode.trim(name))
}
