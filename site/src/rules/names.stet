// Names to offer for a new variety, which suit its sex and its color.
import ./book { Book }
import ./nature { Hue, Variety }

const male_names: List<Text> = [
  "The Sentinel", "Dustbeard", "The Uncle", "Tall Yusuf", "The Herald", "Lamplighter",
  "The Piper", "Longshadow", "The Drover", "Wind’s Friend", "The Miller", "Goldbeard",
  "The Ferryman", "Sandpiper", "The Weaver", "Noonshade", "The Envoy", "Stargazer",
  "The Potter", "Well Keeper", "The Elder", "Dunewalker", "The Minstrel", "Dawn Caller",
  "The Tinker", "Saltbeard", "The Pilgrim", "Crow’s Perch", "The Shepherd", "Rainmaker",
  "The Suitor", "Gatekeeper", "The Falconer", "Broadback", "The Scribe", "Moth’s Lantern",
]

// These pair up to make more like Tall Yusuf, so that no game runs out.
const manners: List<Text> = [
  "Old", "Quiet", "Proud", "Dusty", "Lanky", "Patient", "Honest", "Sleepy", "Stubborn", "Merry",
]

const men: List<Text> = [
  "Hamid", "Omar", "Tariq", "Musa", "Bashir", "Karim", "Nabil", "Faris", "Jamil", "Harun",
]

const endings: List<Text> = [
  "Drop", "Bride", "Lantern", "Pearl", "Moon", "Bell", "Thumb", "Lark", "Tear", "Queen", "Secret",
]

// These make more like Layla’s Pearl, for a female whose color has no name left.
const women: List<Text> = [
  "Layla", "Amina", "Zahra", "Samira", "Farida", "Hana", "Dalia", "Maryam", "Rania", "Yasmin",
]

table beginnings(hue: Hue) -> (Str, Str) {
  :gold  => ("Saffron", "Golden")
  :amber => ("Amber", "Copper")
  :red   => ("Ember", "Coral")
  :plum  => ("Dusk", "Violet")
  :black => ("Midnight", "Raven")
}

fn candidates(variety: Variety) -> List<Text> {
  if variety.nature.sex == :male {
    return male_names + men.flat_map(man => manners.map(manner => "{manner} {man}"))
  }

  (one, other) = beginnings(variety.nature.hue)
  endings.flat_map(ending => ["{one} {ending}", "{other} {ending}"])
}

fn free_names(book: Book, variety: Variety) -> List<Text> {
  free = candidates(variety).filter(name => book.check_name(variety.number, name) is none)
  if not free.is_empty() or variety.nature.sex == :male { return free }
  others = women.flat_map(woman => endings.map(ending => "{woman}’s {ending}"))
  others.filter(name => book.check_name(variety.number, name) is none)
}

// A name that's free. Each `attempt` gives another, until they come round again.
pub fn suggest_name(book: Book, variety: Variety, attempt: Int = 0) -> Text {
  free = free_names(book, variety)
  if free.is_empty() { return "Palm {variety.number}" }
  free[(variety.number * 5 + attempt) % free.size]
}
