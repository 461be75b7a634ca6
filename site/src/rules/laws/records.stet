// The book, the chronicle and the other records agree with the garden. A Game always keeps these,
// and a save is tested against them as it's read.
import ../book { Book }
import ../calendar { Year }
import ../chronicle { Event }
import ../game { Game }
import ../grove { Grove, plot_count }
import ../nature { Variety }
import ../seeds { Cross }
import ../valley { Orchard }

// Every palm has its page, which holds its variety once that's known, and nothing until then.
pub spec fn book_fits_grove(book: Book, grove: Grove) -> Bool {
  book.entries.size == grove.seedlings_sown and every plot in grove.plots {
    if plot is some(palm) { book.entries[palm.number() - 1].variety == palm.known() }
  }
}

// Whether this very variety has flowered, and been written in the book.
pub spec fn is_in_book(variety: Variety, book: Book) -> Bool {
  1 <= variety.number <= book.entries.size and book.entries[variety.number - 1].variety == variety
}

pub spec fn is_true_cross(cross: Cross, book: Book) -> Bool {
  is_in_book(cross.mother, book)
    and is_in_book(cross.father, book)
    and cross.mother.nature.sex == :female
    and cross.father.nature.sex == :male
}

pub spec fn pedigrees_fit(book: Book) -> Bool {
  every entry in book.entries {
    if entry.seed is some(:bred(cross)) { is_true_cross(cross, book) }
  }
}

// A village has three orchards at most, of different varieties that it had asked for. The first is
// its gift, and no other is.
pub spec fn orchards_fit(orchards: [Orchard], book: Book, year: Year) -> Bool {
  every index, orchard in orchards {
    is_in_book(orchard.variety, book)
      and orchard.village.wants(orchard.variety.nature)
      and orchard.village.asks_from <= orchard.year <= year
      and (if orchard.sent_home is some(sent) { orchard.year + 7 <= sent <= year })
      and orchards.count(it => it.village == orchard.village) <= 3
      and orchard.is_gift
        == (every earlier in 0..index { orchards[earlier].village != orchard.village })
      and every earlier in 0..index {
        orchards[earlier].village != orchard.village or orchards[earlier].variety != orchard.variety
      }
  }
}

// Each event is about a stone that was sown, and no flowering is told before it has happened.
pub spec fn event_fits(event: Event, book: Book) -> Bool {
  match event {
    :flowered(number) | :lost(number) | :sprouted(number) => has_flowered(number, book)
    :gave(number, _) | :founded(number, _) | :came_home(number, _) => has_flowered(number, book)
    :fell_of_age(number) | :died_of_thirst(number) | :felled(number) =>
      1 <= number <= book.entries.size
  }
}

spec fn has_flowered(number: Int, book: Book) -> Bool {
  1 <= number <= book.entries.size and book.entries[number - 1].variety is not none
}

// A page is never torn out or rewritten, and learns a variety only from a palm that has shown it.
pub spec fn book_is_kept(before: Game, after: Game) -> Bool {
  after.book.entries.size >= before.book.entries.size and every index, now in after.book.entries {
    if before.book.entries.get(index) is some(was) {
      now.seed == was.seed
        and now.sown == was.sown
        and (now.variety == was.variety
          or (was.variety is none and any plot in 0..plot_count {
            after.grove.plots[plot] is some(palm) and palm.known() == now.variety
          }))
    } else {
      now.variety is none and now.sown == before.year
    }
  }
}

// The chronicle only grows, and each new line bears this year's date.
pub spec fn chronicle_is_kept(before: Game, after: Game) -> Bool {
  after.chronicle.size >= before.chronicle.size and every index, happening in after.chronicle {
    if index < before.chronicle.size {
      happening == before.chronicle[index]
    } else {
      happening.year == after.year
    }
  }
}
