// The round that the gardener makes when left alone. It's sensible, but it doesn't plan ahead, so a
// player can do better.
import ./game { Move }
import ./harvest { basket_price }
import ./nature { Sex }
import ./seen { KnownPalm, SeenGame }

// The blooms of one sex that haven't been climbed to, and are open or still to open.
fn waiting(game: SeenGame, sex: Sex) -> List<KnownPalm> {
  game.known_palms().filter(it => {
    it.nature.sex == sex and it.palm.bloom is :flowering(_) and game.week <= it.nature.timing.closes
  })
}

fn open_now(game: SeenGame, sex: Sex) -> List<KnownPalm> {
  waiting(game, sex).filter(it => it.nature.timing.opens <= game.week)
}

// The position of the pouch that the next female gets. It's the one that the player chose, for as
// long as that lasts, and otherwise the one with the sweetest father.
pub fn next_pouch(game: SeenGame, chosen_pouch: Int?) -> Int? {
  filled = List.filled_by(game.pouches.size, i => Int(i)).filter(i => game.pouches[i].pinches > 0)
  filled.max_by(i => (i == chosen_pouch, game.pouches[i].pollen.father.nature.sweetness))
}

fn gathering(game: SeenGame) -> Move? {
  if game.pouches.sum(it => it.pinches) >= waiting(game, :female).size { return none }
  male = try open_now(game, :male).max_by(it => it.nature.sweetness)
  :gather(male.plot)
}

// Goes to the most valuable of the open females that close by this week.
fn dusting(game: SeenGame, chosen_pouch: Int?, closing_by: Int) -> Move? {
  females = open_now(game, :female).filter(it => it.nature.timing.closes <= closing_by)
  female = try females.max_by(it => it.nature.bounty * basket_price(it.nature.sweetness))
  :dust(female.plot, try next_pouch(game, chosen_pouch))
}

pub fn next_in_round(game: SeenGame, chosen_pouch: Int? = none) -> Move {
  if game.climbs_left <= 0 { return :end_week }
  dusting(game, chosen_pouch, game.week)
    else gathering(game)
    else dusting(game, chosen_pouch, game.week + 1)
    else :end_week
}
