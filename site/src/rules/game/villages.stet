// What the villages would take, and the moves that send an offshoot down the valley or home.
part of game

// Whether this plot has an offshoot that meets the village's wish. It wants one that has a name.
fn Game.has_offshoot_for(self, plot: Plot, village: Village) -> Bool {
  palm = @grove.plots[plot] else return false
  variety = palm.known() else return false
  palm.offshoots > 0 and village.wants(variety.nature) and @book.is_named(variety.number)
}

// Whether the village would take an offshoot from this plot as its gift.
pub fn Game.can_give(self, plot: Plot, village: Village) -> Bool {
  claim result == moves.is_wanted(self, plot, village)

  is_asking = @year >= village.asks_from and @orchards.all(orchard => orchard.village != village)
  is_asking and @has_offshoot_for(plot, village)
}

// Whether the village would take one for another orchard, if its well were paid for.
pub fn Game.can_found(self, plot: Plot, village: Village) -> Bool {
  claim result == moves.has_room_for(self, plot, village)

  if not @has_offshoot_for(plot, village) { return false }
  variety = @grove.plots[plot]?.known()
  1 <= @orchards.count(orchard => orchard.village == village) < orchards_a_village
    and not @orchards.any(orchard => orchard.village == village and orchard.variety == variety)
}

fn Game.give(edit self, plot: Plot, village: Village) {
  proved require @season == :winter

  // The village gets the very variety that it was shown, and the parent has one offshoot fewer.
  claim if succeeds {
    old @grove.plots[plot] is some(parent)
      and @orchards
        == old @orchards + [Orchard { village, variety: parent.true_variety(), year: @year }]
      and @grove.plots[plot]?.offshoots_cut == parent.offshoots_cut + 1
  }

  if not @can_give(plot, village) { fail Refusal.not_wanted }
  proof fruit.silver_has_room(self)
  @begin_orchard(plot, village, is_gift: true)
  @silver += village.reward
}

fn Game.found(edit self, plot: Plot, village: Village) {
  proved require @season == :winter

  if not @can_found(plot, village) { fail Refusal.not_wanted }
  price = well_price(@orchards)
  if @silver < price { fail Refusal.too_little_silver }
  @begin_orchard(plot, village, is_gift: false)
  @silver -= price
}

fn Game.begin_orchard(edit self, plot: Plot, village: Village, is_gift: Bool) {
  proved require @season == :winter
  proved require if is_gift { @can_give(plot, village) } else { @can_found(plot, village) }

  variety = @grove.cut_offshoot(plot).known() else panic("an offshoot is always known")
  @orchards.push(Orchard { village, variety, year: @year, is_gift })
  @record(if is_gift { :gave(variety.number, village) } else { :founded(variety.number, village) })
}

fn Game.send_home(edit self, index: Int, plot: Plot) {
  proved require @season == :winter

  orchard = @orchards.get(index) else fail Refusal.none_to_spare
  if not orchard.has_spare(@year) { fail Refusal.none_to_spare }
  if @silver < orchard.spare_price() { fail Refusal.too_little_silver }
  @grove.plant(plot, orchard.variety)
  @orchards[index].sent_home = @year
  @silver -= orchard.spare_price()
  @record(:came_home(orchard.variety.number, orchard.village))
}
