// The sentences in which the page gives news and advice.
import ./rules/advice { Advice }
import ./rules/book { Book }
import ./rules/chronicle { Event }
import ./rules/grove { Plot }
import ./rules/seen { SeenGame }
import ./words

pub fn tell_event(book: Book, event: Event) -> Text {
  match event {
    :flowered(number) =>
      "{book.title(number)} flowered for the first time{discovery(book, number)}."
    :sprouted(number) => "{book.title(number)} sprouted an offshoot."
    :fell_of_age(number) => "An old palm of {book.title(number)} fell."
    :died_of_thirst(number) => "{one_palm(book, number)} died of thirst."
    :felled(number) => "{one_palm(book, number)} was felled."
    :lost(number) => "{book.title(number)} is lost for good."
    :gave(number, village) => "An offshoot of {book.title(number)} went to {village.title}."
    :founded(number, village) =>
      "An orchard of {book.title(number)} was founded at {village.title}."
    :came_home(number, village) =>
      "An offshoot of {book.title(number)} came home from {village.title}."
  }
}

fn one_palm(book: Book, number: Int) -> Text {
  title = book.title(number)
  if book.entry(number).variety is none { title } else { "A palm of {title}" }
}

fn discovery(book: Book, number: Int) -> Text {
  nature = (book.entry(number).variety else return "").nature
  ", a {nature.sex.name} of sweetness {nature.sweetness}"
}

pub fn tell_advice(game: SeenGame, advice: Advice) -> Text {
  match advice {
    :drought => "Drought! The spring gives {game.flow} shares, and not its usual {game.usual_flow}."
    :drought_next_year => "The old signs say that next year will bring drought."
    :will_die_of_thirst(plot) => "{title_at(game, plot)} will die if it’s left dry again."
    :could_be_watered(plot) => "{title_at(game, plot)} is dry, and there’s water to spare."
    :several_could_be_watered(count) =>
      "{count} dry palms could each be watered. Try “Share out the water”, by the gauge."
    :no_male => "No known male will flower this spring. Without pollen, there are no dates."
    :closes_too_early(plot) => "{title_at(game, plot)} will close before any known male opens."
    :males_are_failing => "Every known male is old. A new one takes years to raise."
    :last_offshoots(plot) =>
      "This is the last winter to take offshoots from {title_at(game, plot)}."
    :could_give(plot, village) => "{village.title} would give {village.reward} silver for an offshoot of {title_at(game, plot)}."
    :begins_to_ask(village) =>
      "Word comes from {village.title}, which hopes for an offshoot of {village.wish}."
    :could_found(plot) => "An offshoot of {title_at(game, plot)} could found an orchard, with a well for {words.well_price_words(game.orchards)}."
    :room_to_plant => "There’s water to spare. Choose an empty plot, and plant it."
  }
}

fn title_at(game: SeenGame, plot: Plot) -> Text {
  if game.plots[plot] is some(palm) { game.book.title(palm.number) } else { "" }
}
