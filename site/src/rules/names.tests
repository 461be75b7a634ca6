import ./gardens { plain }
import ./nature { Nature, Sex }

test "a suggested name is always free" (nature: Nature) {
  var book = Book()
  for number in 1..=30 {
    variety = Variety { number, nature }
    book.record_sowing(:wild, 1)
    book.record_flowering(variety)
    book.name(number, suggest_name(book, variety))
  }
}

// No game has more varieties than this, since each holds one of 14 plots for seven years of the 63.
test "every male and every female of a game is offered a real name of its own" {
  (sex, hue) = (each(Sex.male, Sex.female), each(Hue.all))
  var book = Book(), names = Set<Text>()
  nature = Nature { ..plain(sex), hue }
  for number in 1..=14 * 63 / 7 {
    variety = Variety { number, nature }
    book.record_sowing(:wild, 1)
    book.record_flowering(variety)
    name = suggest_name(book, variety)
    expect name.char_count() <= 16 and not name.bytes.any(it => it.is_digit())
    expect not names.has(name)
    names.add(name)
    book.name(number, name)
  }
}
