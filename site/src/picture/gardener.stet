// The gardener, who waits by the spring or clings to the palm that was last climbed.
import ../rules/calendar { gardener_in, is_gardener_old }
import ../rules/grove { Plot }
import ../rules/seen { SeenGame }
import ./layout { Spot, crown_of, spot_of }

const poolside = Spot { x: 168.0, y: 452.0, scale: 1.0 }

fn perch(game: SeenGame, climbing: Plot?) -> Spot? {
  plot = try climbing
  crown = crown_of(plot, try game.plots[plot])
  Spot { ..crown, x: crown.x - 13.0, y: min(crown.y + 58.0, spot_of(plot).y) }
}

pub view GardenerFigure(game: SeenGame, climbing: Plot?) {
  live place = perch(game, climbing) else poolside

  <g
    class="gardener {gardener_in(game.year).name}"
    class.old={is_gardener_old(game.year)}
    class.climbing={climbing is not none}
    style.translate="{@place.x}px {@place.y}px"
  >
    <path class="limbs" d="M-3 -6v6h3M4 -6v6h3"/>
    <path class="staff" d="M15 0l-1 -36"/>
    <g class="body">
      <path class="robe" d="M-9 -5l3 -24q6 -6 12 0l4 24Z"/>
      <path class="sash" d="M-7 -18h14"/>
      <path class="limbs arm" d="M3 -27l11 5"/>
      <circle class="face" cx="1" cy="-36" r="5.5"/>
      <path class="scarf" d="M7 -38q-4 -8 -11 -3q-4 6 -5 15q7 -3 8 -11Z"/>
    </g>
    if climbing is some(plot) {
      <g class="puff" key={plot}>
        for i in 0..14 {
          <circle cx={F64(i).cos() * 24.0} cy={(F64(i) * 2.3).sin() * 16.0} r="2"/>
        }
      </g>
    }
  </g>
}
