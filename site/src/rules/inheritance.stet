// The garden as Noura finds it. It's grown by the ordinary rules, from stones sown long before.
import random
import ./book { Book }
import ./grove { Grove, Plot }
import ./nature { Nature, Sex, Variety }
import ./seeds { Seed }

const old_honey = Nature { sex: :female, sweetness: 5, bounty: 4, timing: :middle, hue: :gold }
const watchman = Nature { sex: :male, sweetness: 2, bounty: 4, timing: :middle, hue: :red }
const red_finger = Nature { sex: :female, sweetness: 3, bounty: 4, timing: :late, hue: :red }

data Heirloom { plot: Plot, age: Int, nature: Nature, name: Str? = none }

// Old Honey is the best of them, and is already too old to copy. The two seedlings are soon to
// flower, so that the first years have something to wait for.
fn heirlooms(seed: Int) -> List<Heirloom> {
  var luck = random.stream(seed, 0)
  first = Nature { ..Seed.caravan.sprout(edit luck), sex: Sex.female, timing: :early }
  [
    Heirloom { plot: 6, age: 31, nature: old_honey, name: "Old Honey" },
    Heirloom { plot: 3, age: 13, nature: watchman, name: "The Watchman" },
    Heirloom { plot: 7, age: 9, nature: red_finger, name: "Red Finger" },
    Heirloom { plot: 1, age: 5, nature: first },
    Heirloom { plot: 12, age: 3, nature: Seed.wild.sprout(edit luck) },
  ]
}

pub fn inherited_grove(seed: Int) -> Grove {
  var grove = Grove()
  palms = heirlooms(seed)
  for years_ago in reverse 1..=palms[0].age {
    for palm in palms.filter(palm => palm.age == years_ago) {
      grove.sow(palm.plot, palm.nature) catch _ { panic("two heirlooms share a plot") }
    }

    grove.begin_spring(1 - years_ago)
    grove.end_year()
  }

  grove
}

pub fn inherited_book(seed: Int) -> Book {
  var book = Book()
  for index, palm in heirlooms(seed) {
    book.record_sowing(none, 1 - palm.age)
    name = palm.name else continue
    book.record_flowering(Variety { number: index + 1, nature: palm.nature })
    book.name(index + 1, name) catch _ { panic("an heirloom's name is refused") }
  }

  book
}
