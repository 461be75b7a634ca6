// Names to offer for a new variety, which suit its sex and its color.
import ./book { Book }
import ./nature { Hue, Nature, Variety }

const male_names: List<Text> = [
  "The Sentinel", "Dustbeard", "The Uncle", "Tall Yusuf", "The Herald", "Lamplighter",
  "The Piper", "Longshadow", "The Drover", "Wind’s Friend", "The Miller", "Goldbeard",
]

const endings: List<Text> = [
  "Drop", "Bride", "Lantern", "Pearl", "Moon", "Bell", "Thumb", "Lark", "Tear", "Queen", "Secret",
]

table beginnings(hue: Hue) -> (Str, Str) {
  :gold  => ("Saffron", "Golden")
  :amber => ("Amber", "Copper")
  :red   => ("Ember", "Coral")
  :plum  => ("Dusk", "Violet")
  :black => ("Midnight", "Raven")
}

fn candidates(variety: Variety) -> List<Text> {
  if variety.nature.sex == :male { return male_names }
  (one, other) = beginnings(variety.nature.hue)
  endings.flat_map(ending => ["{one} {ending}", "{other} {ending}"])
}

// A name that's free. Each `attempt` gives another, until they come round again.
pub fn suggest_name(book: Book, variety: Variety, attempt: Int = 0) -> Text {
  free = candidates(variety).filter(name => book.check_name(variety.number, name) is none)
  if free.is_empty() { return "Palm {variety.number}" }
  free[(variety.number * 5 + attempt) % free.size]
}

test "a suggested name is always free" (nature: Nature) {
  var book = Book()
  for number in 1..=30 {
    variety = Variety { number, nature }
    book.record_sowing(:wild, 1)
    book.record_flowering(variety)
    book.name(number, suggest_name(book, variety))
  }
}
