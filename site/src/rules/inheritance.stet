// The garden as Noura finds it. It's grown by the ordinary rules, from stones sown long before.
import random
import ./book { Book }
import ./grove { Grove, Plot }
import ./laws/records
import ./nature { Nature, Sex }
import ./seeds { Seed }

const old_honey = Nature { sex: :female, sweetness: 5, bounty: 4, timing: :middle, hue: :gold }
const watchman = Nature { sex: :male, sweetness: 2, bounty: 4, timing: :middle, hue: :red }
const red_finger = Nature { sex: :female, sweetness: 3, bounty: 4, timing: :late, hue: :red }

data Heirloom { plot: Plot, age: Int, nature: Nature, name: Str? = none }

// Old Honey is the best of them, and is already too old to copy. The two seedlings are soon to
// flower, so that the first years have something to wait for.
fn heirlooms(seed: Int) -> List<Heirloom> {
  var luck = random.stream(seed, 0)
  first = Nature { ..Seed.caravan.sprout(edit luck), sex: Sex.female, timing: :early }
  [
    Heirloom { plot: 6, age: 31, nature: old_honey, name: "Old Honey" },
    Heirloom { plot: 3, age: 13, nature: watchman, name: "The Watchman" },
    Heirloom { plot: 7, age: 9, nature: red_finger, name: "Red Finger" },
    Heirloom { plot: 1, age: 5, nature: first },
    Heirloom { plot: 12, age: 3, nature: Seed.wild.sprout(edit luck) },
  ]
}

// Whether it's as a winter finds it, with no bloom, and no palm that has flowered twice in a year.
pub spec fn is_resting(grove: Grove) -> Bool {
  every plot in grove.plots {
    if plot is some(palm) { palm.bloom == :resting and palm.times_flowered <= palm.age }
  }
}

pub fn inherited_grove(seed: Int) -> Grove {
  claim is_resting(result)

  var grove = Grove()
  palms = heirlooms(seed)
  for years_ago in reverse 1..=palms[0].age {
    invariant is_resting(grove)

    for palm in palms.filter(palm => palm.age == years_ago) {
      invariant is_resting(grove)

      grove.sow(palm.plot, palm.nature) catch _ { panic("two heirlooms share a plot") }
    }

    grove.begin_spring(1 - years_ago)
    grove.end_year()
  }

  grove
}

pub fn inherited_book(seed: Int, grove: Grove) -> Book {
  claim records.book_fits_grove(result, grove) and records.pedigrees_fit(result)

  var book = Book()
  palms = heirlooms(seed)
  for index in 0..grove.seedlings_sown {
    invariant book.entries.size == index
      and every entry in book.entries { entry.variety is none and entry.seed is none }

    book.record_sowing(none, 1 - palms[index].age)
  }

  _ = book.record_first_flowerings(grove)
  for index, palm in palms {
    name = palm.name else continue
    book.name(index + 1, name) catch _ { panic("an heirloom's name is refused") }
  }

  book
}
