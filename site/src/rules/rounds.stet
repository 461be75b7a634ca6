// The round that the gardener makes when left alone. It's sensible, but it doesn't plan ahead, so a
// player can do better.
import ./game { Move }
import ./grove { Plot }
import ./harvest { basket_price }
import ./nature { Nature, Sex }
import ./seen { SeenGame }

// The blooms of one sex that haven't been climbed to, and are open or still to open.
fn waiting(game: SeenGame, sex: Sex) -> List<(Plot, Nature)> {
  game.palms().filter_map(((plot, palm)) => {
    nature = (try palm.variety).nature
    is_waiting = palm.bloom is :flowering(_) and game.week <= nature.timing.closes
    if is_waiting and nature.sex == sex { (plot, nature) } else { none }
  })
}

fn open_now(game: SeenGame, sex: Sex) -> List<(Plot, Nature)> {
  waiting(game, sex).filter(it => it.1.timing.opens <= game.week)
}

// The position of the pouch that the next female gets. It's the one that the player chose, for as
// long as that lasts, and otherwise the one with the sweetest father.
pub fn next_pouch(game: SeenGame, chosen_pouch: Int?) -> Int? {
  filled = List.filled_by(game.pouches.size, i => Int(i)).filter(i => game.pouches[i].pinches > 0)
  filled.max_by(i => (i == chosen_pouch, game.pouches[i].pollen.father.nature.sweetness))
}

fn gathering(game: SeenGame) -> Move? {
  if game.pouches.sum(it => it.pinches) >= waiting(game, :female).size { return none }
  (plot, _) = try open_now(game, :male).max_by(it => it.1.sweetness)
  :gather(plot)
}

// Goes to the most valuable of the open females that close by this week.
fn dusting(game: SeenGame, chosen_pouch: Int?, closing_by: Int) -> Move? {
  females = open_now(game, :female).filter(it => it.1.timing.closes <= closing_by)
  (plot, _) = try females.max_by(it => it.1.bounty * basket_price(it.1.sweetness))
  :dust(plot, try next_pouch(game, chosen_pouch))
}

pub fn next_in_round(game: SeenGame, chosen_pouch: Int? = none) -> Move {
  if game.climbs_left <= 0 { return :end_week }
  dusting(game, chosen_pouch, game.week)
    else gathering(game)
    else dusting(game, chosen_pouch, game.week + 1)
    else :end_week
}
