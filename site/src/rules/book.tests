import ./game { Game }
import ./playing { play_well_until }

// Ways to type a name so that it reads the same.
type Respelling =
  | capitals
  | doubled_spaces
  | no_break_spaces
  | braille_spaces
  | loose_accents
  | zero_width_space
  | soft_hyphen
  | padding

fn respell(name: Str, way: Respelling) -> Text {
  match way {
    :capitals => unicode.upper(name)
    :doubled_spaces => name.replace(" ", "  ")
    :no_break_spaces => name.replace(" ", "\u{a0}")
    :braille_spaces => "\u{2800}" + name.replace(" ", "\u{2800}")
    :loose_accents => unicode.nfd(name)
    :zero_width_space => "\u{200b}{name}"
    :soft_hyphen => "{name}\u{ad}"
    :padding => " {name}\u{3000}"
  }
}

fn first_book() -> Book {
  var book = Game(1).book
  book.name(2, "Le Père")
  book
}

// Every title that anything but Red Finger has now, or will have while it's nameless.
fn others_titles() -> List<Text> {
  var game = Game(1), titles = Set.of([first_book().title(1), first_book().title(2)])
  for year in 1..=30 {
    play_well_until(edit game, year)
    for entry in game.book.entries[3..] { titles.add(Entry { ..entry, name: none }.bare_title()) }
  }

  titles.keys()
}

test "no name reads as nothing, or as a title that another variety has or will have" {
  book = first_book()
  var accepted = Set<Text>()
  for title in others_titles() + [""] {
    for one in Respelling.all {
      for other in Respelling.all {
        if book.check_name(3, respell(respell(title, one), other)) is none { accepted.add(title) }
      }
    }
  }

  expect accepted.keys().join(", ") == ""
}

test "a name that reads differently is free, and is kept as it was typed" {
  near_misses: List<Str> = [
    "Honey", "OldHoney", "Le Pere", "No. 3", "No. 1 Son", "Seedling", "Palm 4",
  ]
  for name in near_misses + ["7", "نخلة", "می\u{200c}خوش", "🌴"] {
    var book = first_book()
    book.name(3, name)
    expect book.entry(3).name == name
  }
}

const name_parts: List<Text> = ["", "", "Old", "Honey", "No.", "9", "Sixteen-letters!"]

type NamePart = Int where 0 <= it < 7

test "a blank Braille cell does just what a space would, wherever it is in a name" (
  parts: [NamePart; 4],
) {
  words = parts.map(part => name_parts[part])
  var with_spaces = first_book(), with_cells = first_book()
  (spaced, celled) = (words.join(" "), words.join("\u{2800}"))
  expect with_cells.check_name(3, celled) == with_spaces.check_name(3, spaced)
  if with_spaces.check_name(3, spaced) is not none { return }
  with_spaces.name(3, spaced)
  with_cells.name(3, celled)
  expect with_cells == with_spaces
}

// The proofs suppose that any text can be judged without a panic.
test "whatever name is given, no other variety can then have it" (name: Text) {
  var book = first_book()
  if book.check_name(3, name) is not none { return }
  book.name(3, name)
  expect book.check_name(1, name) is some(:taken | :reserved)
}
