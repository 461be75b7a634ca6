// The picture of the whole oasis.
import ../rules/grove { Plot, plot_count }
import ../rules/seen { SeenGame, SeenPalm }
import ./gardener { GardenerFigure }
import ./landscape { Desert, Sky, Spring, Yard }
import ./layout { height, spot_of, trunk_height, width }
import ./palms { PalmPicture }
import ./villages { Villages }

const golden_angle = 2.4
const channels = "M84 454Q50 309 130 309H890M128 473H816M80 496Q50 650 130 650H924"

pub view Oasis(game: SeenGame, selected: Plot?, climbing: Plot?, on.select: Plot) {
  <svg
    class="oasis {game.season.name}"
    class.drought={game.is_drought(game.year)}
    viewBox="0 0 {width} {height}"
    role="img"
    aria-label="The oasis, with {game.palms().size.with_noun("palm", "palms")}"
  >
    <defs>
      <radialGradient id="green">
        <stop offset="0.5" stop-color="#7fae4c" stop-opacity="0.8"/>
        <stop offset="1" stop-color="#9cb95a" stop-opacity="0"/>
      </radialGradient>
    </defs>
    <Sky/>
    <Desert/>
    <Villages game={game}/>
    <Yard/>
    for (plot, palm) in game.palms() key plot { <Shade plot={plot} palm={palm}/> }
    <path class="ditch" d={channels}/>
    <path class="stream" d={channels}/>
    <path class="glints" d={channels}/>
    <Spring flow={game.flow}/>
    for plot in 0..plot_count {
      <g
        class="plot"
        role="presentation"
        data-plot={plot + 1}
        transform={spot_of(plot).transform()}
        on.click={on.select(plot)}
      >
        <Basin is_wet={game.plots[plot]?.is_watered else false} is_selected={selected == plot}/>
        if game.plots[plot] is some(palm) {
          <PalmPicture plot={plot} palm={palm} season={game.season} week={game.week}/>
        }
      </g>
    }
    <GardenerFigure game={game} climbing={climbing}/>
  </svg>
}

view Basin(is_wet: Bool, is_selected: Bool) {
  <g class="basin" class.wet={is_wet} class.selected={is_selected}>
    <path class="inlet" d="M-16 -32L-20 -10"/>
    <ellipse class="bed" rx="42" ry="13"/>
    <ellipse class="ring" rx="50" ry="18"/>
  </g>
}

// Barley, and in time flowers, come up in the shade of a grown palm.
view Shade(plot: Plot, palm: SeenPalm) {
  live reach = 20.0 + trunk_height(palm) * 0.8

  <g class="undergrowth" transform={spot_of(plot).transform()}>
    if palm.is_grown and palm.thirst == 0 {
      <ellipse fill="url(#green)" cy="4" rx={@reach * 1.3} ry={@reach * 0.56}/>
      for i in 0..min(palm.times_flowered * 2, 22) {
        angle = F64(i) * golden_angle + F64(plot)
        (x, y) = (angle.cos() * @reach * 0.78, angle.sin() * @reach * 0.31 + 8.0)
        <path class="barley" d="M{x} {y}l-4 -8m4 8v-11m0 11l4 -8"/>
        if i % 4 == 3 { <circle class="poppy" cx={x} cy={y - 11.0} r="2.4"/> }
      }
    }
    <ellipse class="shadow" cx={@reach * 0.2} cy="8" rx={@reach * 0.62} ry={@reach * 0.2}/>
  </g>
}
