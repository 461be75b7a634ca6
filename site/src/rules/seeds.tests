import random

fn sow_many(seed: Seed) -> List<Nature> {
  var luck = random.new(7)
  List.filled_by(2000, _ => seed.sprout(edit luck))
}

fn cross_of(mother: Nature, father: Nature) -> Seed {
  :bred(Cross {
    mother: Variety { number: 1, nature: mother },
    father: Variety { number: 2, nature: father },
  })
}

test "about half of all stones are male" {
  expect 900 < sow_many(:wild).count(it => it.sex == :male) < 1100
}

test "a stone can reach both ends of the range that it promises" {
  seed = cross_of(caravan_stock, Nature { ..wild_stock, sweetness: 3 })
  sweetnesses = sow_many(seed).map(it => Int(it.sweetness))
  expect seed.sweetness_range() == (1, 6)
  expect (sweetnesses.min(), sweetnesses.max()) == (some(1), some(6))
}

test "a sweeter father gives sweeter seedlings" {
  poor = sow_many(cross_of(caravan_stock, wild_stock))
  fine = sow_many(cross_of(caravan_stock, Nature { ..wild_stock, sweetness: 6 }))
  expect fine.sum(it => it.sweetness) > poor.sum(it => it.sweetness) + 3000
}

test "hardiness comes from the wild, and not from the caravan" {
  expect 900 < sow_many(:wild).count(it => it.is_hardy) < 1100
  expect sow_many(:caravan).all(it => not it.is_hardy)
}

test "a father with more pollen gives seedlings that bear more" {
  poor = sow_many(cross_of(caravan_stock, Nature { ..wild_stock, bounty: 2 }))
  fine = sow_many(cross_of(caravan_stock, Nature { ..wild_stock, bounty: 6 }))
  expect fine.sum(it => it.bounty) > poor.sum(it => it.bounty) + 3000
}
