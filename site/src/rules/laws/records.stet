// The book, the chronicle and the other records agree with the garden. A Game always keeps these,
// and a save is tested against them as it's read.
import ../book { Book }
import ../chronicle { Happening }
import ../game { Game }
import ../grove { Grove, plot_count }

// Every palm has its page, which holds its variety once that's known, and nothing until then.
pub spec fn book_fits_grove(book: Book, grove: Grove) -> Bool {
  book.entries.size == grove.seedlings_sown and every plot in grove.plots {
    if plot is some(palm) { book.entries[palm.number() - 1].variety == palm.known() }
  }
}

// A page is never torn out or rewritten, and learns a variety only from a palm that has shown it.
pub spec fn book_is_kept(before: Game, after: Game) -> Bool {
  after.book.entries.size >= before.book.entries.size and every index, now in after.book.entries {
    if before.book.entries.get(index) is some(was) {
      now.seed == was.seed
        and now.sown == was.sown
        and (now.variety == was.variety
          or (was.variety is none and any plot in 0..plot_count {
            after.grove.plots[plot] is some(palm) and palm.known() == now.variety
          }))
    } else {
      now.variety is none and now.sown == before.year
    }
  }
}
