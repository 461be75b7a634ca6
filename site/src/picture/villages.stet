// The villages on the horizon, where the family's orchards grow.
import ../rules/seen { SeenGame }
import ../rules/valley { Village }

const palm_places = [-19, 20, -28, 29, 3, -37, 38, -9, 12]

// The gift grows among the houses, and the other orchards lie in front, one to each side.
const well_places = ["translate(-20 11)", "translate(22 20) scale(-1 1)"]

pub view Villages(game: SeenGame) {
  for village in Village.all {
    if game.year < village.asks_from { continue }
    <g
      class="village"
      data-village={village.name}
      transform="translate({130 + Int(village) * 132} {178 - Int(village) % 2 * 8})"
    >
      <title>{village.title}</title>
      orchards = game.orchards_in(village)
      if orchards.size > 1 {
        <ellipse
          class="meadow"
          cy={orchards.size * 4}
          rx={orchards.size * 10 + 36}
          ry={orchards.size * 6}
        />
      }
      if orchards.first() is some(gift) { <Palms palms={gift.palms_in(game.year)}/> }
      <path class="houses" d="M-14 1v-8h8v-6h8v7h2a5 5 0 0 1 10 0v7Z"/>
      <path class="doors" d="M-10 1v-4M-2 -7v-3M9 1v-4"/>
      for i, orchard in orchards.filter(it => not it.is_gift) key i {
        <g transform={well_places[i]}><Palms palms={orchard.palms_in(game.year)}/></g>
      }
    </g>
  }
}

view Palms(palms: Int) {
  <ellipse class="fields" cy="1" rx={24 + palms * 3} ry="4"/>
  for i in 0..min(palms, palm_places.size) {
    <g class="far-palm" transform="translate({palm_places[i]} 0) scale({1.15 - F64(i) * 0.05})">
      <path class="stem" d="M0 0q2 -10 0 -20"/>
      <path
        class="leaves"
        d="M0 -20q-6 -3 -9 4M0 -20q6 -3 9 4M0 -20q-4 -6 -8 -4M0 -20q4 -6 8 -4M0 -20v-6"
      />
    </g>
  }
}
