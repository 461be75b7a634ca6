// Winter's work in the garden: sowing, felling and building.
part of game

// The stones that can be sown now. The garden's own come first, from the most promising.
pub fn Game.seeds(self) -> List<Seed> {
  claim every seed: Seed {
    result.has(seed)
      == if seed is :bred(cross) {
        any stones in @stones { stones.cross == cross }
      } else {
        true
      }
  }

  crosses = @stones.map(stones => stones.cross)
  ranked = crosses.sorted_by(it => -(it.mother.nature.sweetness + it.father.nature.sweetness))
  ranked.map(cross => Seed.bred(cross)) + [Seed.wild, Seed.caravan]
}

fn Game.sow(edit self, plot: Plot, seed: Seed) {
  proved require @season == :winter

  if not @seeds().has(seed) { fail Refusal.no_such_seed }
  if @silver < seed.price() { fail Refusal.too_little_silver }
  var luck = random.stream(@seed, @grove.seedlings_sown + 1)
  @grove.sow(plot, seed.sprout(edit luck))
  @book.record_sowing(seed, @year)
  @silver -= seed.price()
}

fn Game.fell(edit self, plot: Plot) {
  proved require @season == :winter

  variety = @grove.fell(plot).number()
  @record(:felled(variety))
  @mourn(variety)
}

fn Game.build(edit self, work: Work) {
  price = @works.price(work) else fail Refusal.already_built
  if @silver < price { fail Refusal.too_little_silver }
  @silver -= price
  @works.add(work)
}
