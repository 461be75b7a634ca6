// What a gardener would point out in winter. It goes only by what the player can see.
import ./grove { Plot }
import ./palm { end_of_youth }
import ./seen { SeenGame }
import ./valley { Village }

pub type Advice =
  | drought
  | will_die_of_thirst(Plot)
  | no_male
  | closes_too_early(Plot)
  | last_offshoots(Plot)
  | could_be_watered(Plot)
  | several_could_be_watered(count: Int)
  | males_are_failing
  | drought_next_year
  | could_give(Plot, Village)
  | begins_to_ask(Village)
  | could_found(Plot)
  | room_to_plant

// Whether something is lost unless the player acts this winter.
pub fn Advice.is_urgent(self) -> Bool {
  self is :drought | :will_die_of_thirst(_) | :no_male | :closes_too_early(_) | :last_offshoots(_)
}

// The urgent advice comes first.
pub fn advise(game: SeenGame) -> List<Advice> {
  var advice = about_water(game) + about_pollen(game) + about_offshoots(game)
  has_spare_water = game.water_need < game.flow and game.palms().all(it => it.1.is_watered)
  if has_spare_water and game.first_empty_plot() is not none { advice.push(:room_to_plant) }
  advice.sorted_by(it => not it.is_urgent())
}

fn about_water(game: SeenGame) -> List<Advice> {
  var advice = List<Advice>()
  if game.is_drought(game.year) { advice.push(:drought) }
  if game.is_drought_coming() { advice.push(:drought_next_year) }
  spare = game.flow - game.water_need
  var could_drink = List<Plot>()
  for (plot, palm) in game.palms().filter(it => not it.1.is_watered) {
    if palm.needs_water_to_live {
      advice.push(:will_die_of_thirst(plot))
    } else if palm.water_need <= spare {
      could_drink.push(plot)
    }
  }

  match could_drink {
    [] => {}
    [plot] => advice.push(:could_be_watered(plot))
    else => advice.push(:several_could_be_watered(could_drink.size))
  }

  advice
}

fn about_pollen(game: SeenGame) -> List<Advice> {
  known = game.known_palms()
  males = known.filter(it => it.nature.sex == :male)
  females = known.filter(it => it.nature.sex == :female and it.palm.will_flower)
  openings = males.filter(it => it.palm.will_flower).map(it => it.nature.timing.opens)
  first_pollen = openings.min() else return if females.is_empty() { [] } else { [:no_male] }
  too_early = females.filter(it => it.nature.timing.closes < first_pollen)
  var advice = too_early.map(it => Advice.closes_too_early(it.plot))
  if males.all(it => it.palm.is_old) { advice.push(:males_are_failing) }
  advice
}

fn about_offshoots(game: SeenGame) -> List<Advice> {
  var advice = List<Advice>()
  for (plot, palm) in game.palms() {
    if palm.offshoots > 0 and palm.age == end_of_youth - 1 { advice.push(:last_offshoots(plot)) }
  }

  for village in Village.all {
    if game.best_donor(village) is some(plot) {
      advice.push(:could_give(plot, village))
    } else if game.year == village.asks_from and game.orchards_in(village).is_empty() {
      advice.push(:begins_to_ask(village))
    }
  }

  if game.can_pay_for_well() and game.founders().first() is some((plot, _)) {
    advice.push(:could_found(plot))
  }

  advice
}
