// What a palm is born with, and how a stone takes after its parents.
import random { Rng }

pub const top_sweetness = 7
pub const least_bounty = 2
pub const top_bounty = 6
pub const bloom_weeks = 4

pub type Sweetness = Int where 1 <= it <= top_sweetness

// A female fills this many baskets in a good year, and a male gives this many pinches of pollen.
pub type Bounty = Int where least_bounty <= it <= top_bounty

pub type Week = Int where 1 <= it <= bloom_weeks
pub type Sex = female | male
pub type Hue = gold | amber | red | plum | black

// A bloom is open from the start of one week of spring to the end of the next.
pub table Timing | opens: Int | closes: Int {
  early          | 1          | 2
  middle         | 2          | 3
  late           | 3          | 4
}

// A male bears no dates, but he passes his sweetness and his hue to his seedlings.
pub data Nature {
  sex: Sex,
  sweetness: Sweetness,
  bounty: Bounty,
  timing: Timing,
  hue: Hue,
  is_hardy: Bool = false,
}

// Each seedling founds a variety, which takes its number. Its offshoots are of the same variety.
pub data Variety { number: Int, nature: Nature }

// How far a seedling may stray from the middle of its parents. More fall short than do better.
const sweetness_drifts = [-2, -2, -1, -1, -1, 0, 0, 0, 0, 1, 1, 2]

// The least and the most sweetness that a stone of these parents can have.
pub fn sweetness_range(mother: Nature, father: Nature) -> (Int, Int) {
  total = mother.sweetness + father.sweetness
  (max(1, total / 2 - 2), min(top_sweetness, (total + 1) / 2 + 2))
}

pub fn inherit(mother: Nature, father: Nature, edit luck: Rng) -> Nature {
  // The range that the player is shown before sowing is honest.
  spec range = sweetness_range(mother, father)
  claim range.0 <= result.sweetness <= range.1
  claim if result.is_hardy { mother.is_hardy or father.is_hardy }

  drift = sweetness_drifts[luck.below(sweetness_drifts.size)]
  sweetness = middle(mother.sweetness, father.sweetness, edit luck) + drift
  bounty = middle(mother.bounty, father.bounty, edit luck) + luck.between(-1, 1)
  Nature {
    sex: one_of(Sex.all, edit luck),
    sweetness: sweetness.clamp(1, top_sweetness),
    bounty: bounty.clamp(least_bounty, top_bounty),
    timing: one_of([mother.timing, father.timing, one_of(Timing.all, edit luck)], edit luck),
    hue: one_of([mother.hue, father.hue, one_of(Hue.all, edit luck)], edit luck),
    is_hardy: if luck.below(2) == 0 { mother.is_hardy } else { father.is_hardy },
  }
}

// A half is rounded up or down by chance, so that neither parent counts for more.
fn middle(a: Int, b: Int, edit luck: Rng) -> Int { (a + b + luck.below(2)) / 2 }

fn one_of<T: Copy>(choices: [T], edit luck: Rng) -> T { choices[luck.below(choices.size)] }
