// The date stones that can be sown, and where they come from.
import random { Rng }
import ./nature { Nature, Variety, inherit, sweetness_range }

pub const caravan_price = 25

// The stones of one harvest, whose mother and father are both known.
pub data Cross { mother: Variety, father: Variety }

// Wild stones cost nothing and never run out, so an empty garden can always begin again.
pub type Seed = wild | caravan | bred(Cross)

const wild_stock = Nature { sex: :female, sweetness: 2, bounty: 3, timing: :early, hue: :gold }
const caravan_stock = Nature { sex: :female, sweetness: 4, bounty: 4, timing: :late, hue: :black }

fn Seed.parents(self) -> (Nature, Nature) {
  match self {
    :wild => (wild_stock, Nature { ..wild_stock, sex: :male, hue: :red, is_hardy: true })
    :caravan => (caravan_stock, Nature { ..caravan_stock, sex: :male, hue: :plum })
    :bred(cross) => (cross.mother.nature, cross.father.nature)
  }
}

pub fn Seed.price(self) -> Int {
  if self is :caravan { caravan_price } else { 0 }
}

pub fn Seed.sweetness_range(self) -> (Int, Int) {
  (mother, father) = @parents()
  sweetness_range(mother, father)
}

pub fn Seed.may_be_hardy(self) -> Bool {
  (mother, father) = @parents()
  mother.is_hardy or father.is_hardy
}

pub fn Seed.sprout(self, edit luck: Rng) -> Nature {
  claim @sweetness_range().0 <= result.sweetness <= @sweetness_range().1
  claim if result.is_hardy { @may_be_hardy() }

  (mother, father) = @parents()
  inherit(mother, father, edit luck)
}
