// What has become of each variety, and the renown that the family has earned.
import ./calendar { Gardener }
import ./nature { Variety }
import ./seen { SeenGame }

pub const silver_per_point = 100

// A `fading` variety has palms still, but none that will ever give another offshoot.
pub type Fate = thriving | spreading | fading | lost

pub data Standing { variety: Variety, in_garden: Int, in_valley: Int, fate: Fate, shade: Int }

pub fn standing(game: SeenGame, variety: Variety) -> Standing {
  palms = game.palms().map(it => it.1).filter(palm => palm.number == variety.number)
  in_valley = game.orchards.filter(it => it.variety == variety).sum(it => it.palms_in(game.year))
  shading = palms.count(palm => palm.is_grown) + in_valley
  Standing {
    variety,
    in_garden: palms.size,
    in_valley,
    fate: fate(in_valley > 0, palms.any(palm => palm.can_ever_be_copied), palms.size > 0),
    shade: if game.book.is_named(variety.number) { shading * variety.nature.sweetness } else { 0 },
  }
}

table fate(is_in_valley: Bool, can_ever_be_copied: Bool, is_in_garden: Bool) -> Fate {
  true | _    | _    => :spreading
  _    | true | _    => :thriving
  _    | _    | true => :fading
  _    | _    | _    => :lost
}

// Every variety that has been given a name, from the oldest.
pub fn standings(game: SeenGame) -> List<Standing> {
  named = game.book.entries.filter(entry => entry.name is not none)
  named.filter_map(entry => entry.variety).map(variety => standing(game, variety))
}

pub data Renown { shade: Int, harvests: Int }

pub fn Renown.total(self) -> Int { @shade + @harvests }

pub fn renown(game: SeenGame) -> Renown {
  Renown {
    shade: standings(game).sum(it => it.shade),
    harvests: game.earnings.sum() / silver_per_point,
  }
}

// What one gardener did. `orchards_begun` counts both the given and the founded, and `finest` is
// the sweetest female that first flowered in those years.
pub data Lifework { stones_sown: Int, orchards_begun: Int, earnings: Int, finest: Variety? }

pub fn lifework(game: SeenGame, gardener: Gardener) -> Lifework {
  (first, last) = (gardener.first_year(), gardener.last_year())
  found = game.chronicle.filter(it => first <= it.year <= last).filter_map(it => {
    :flowered(number) = it.event else return none
    game.book.entry(number).variety
  })

  harvests = game.earnings.size
  Lifework {
    stones_sown: game.book.entries.count(entry => first <= entry.sown <= last),
    orchards_begun: game.orchards.count(it => first <= it.year <= last),
    earnings: game.earnings[min(first - 1, harvests)..min(last, harvests)].sum(),
    finest: found.filter(it => it.nature.sex == :female).max_by(it => it.nature.sweetness),
  }
}

pub table Rank | from: Int | title: Str {
  dust         | 0         | "A name in the sand"
  garden       | 80        | "A garden that fed its family"
  valley       | 170       | "The pride of the valley"
  caravans     | 260       | "A stop that no caravan misses"
  songs        | 350       | "An oasis that they sing about"
  green        | 450       | "A valley green from end to end"
  mother       | 600       | "The mother of oases"
}

pub fn rank_for(renown: Int) -> Rank { Rank.all.last_where(rank => rank.from <= renown) else :dust }
