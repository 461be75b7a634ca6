// One palm, drawn with its foot at the origin.
import ../rules/game { Season }
import ../rules/grove { Plot }
import ../rules/nature { Nature, Week }
import ../rules/seen { SeenPalm }
import ./layout { crown_scale, lean, trunk_height }
import ./shapes { Crown }

pub view PalmPicture(plot: Plot, palm: SeenPalm, season: Season, week: Week) {
  live height = trunk_height(palm)
  live top = lean(plot, palm)

  <g
    class="palm"
    class.thirsty={palm.thirst == 1}
    class.parched={palm.thirst > 1}
    class.old={palm.is_old}
  >
    <path class="trunk" d={shapes.trunk(@height, @top)}/>
    <path class="bark" d={shapes.bark(@height, @top)}/>
    <g transform="translate({@top} {-@height}) scale({crown_scale(palm)})">
      <g class="sway" style.animation-delay="{-plot * 730}ms">
        if palm.age > 18 { <path class="dead" d={shapes.dead_fronds}/> }
        <Fronds crown={crown_for(palm)}/>
        if palm.variety is some(variety) {
          if season == :spring {
            <Flowers palm={palm} nature={variety.nature} week={week}/>
          } else {
            <Bunches count={palm.crop} nature={variety.nature}/>
          }
        }
      </g>
    </g>
    for i in 0..palm.offshoots {
      <g class="offshoot" transform={offshoot_places[i]}><Fronds crown={shapes.young_crown}/></g>
    }
  </g>
}

const offshoot_places: List<Text> = [
  "translate(-13 3) rotate(-24) scale(0.42)",
  "translate(13 3) rotate(24) scale(0.42)",
  "translate(0 7) scale(0.36)",
]

fn crown_for(palm: SeenPalm) -> Crown {
  if palm.thirst > 0 { return shapes.wilted_crown }
  if palm.age < 6 { shapes.young_crown } else { shapes.full_crown }
}

pub view Fronds(crown: Crown) {
  <path class="back" d={crown.back}/>
  <path class="middle" d={crown.middle}/>
  <path class="front" d={crown.front}/>
}

type Stage = sheathed | open | set | faded

fn stage_of(palm: SeenPalm, nature: Nature, week: Week) -> Stage? {
  match palm.bloom {
    :resting => none
    :spent => :faded
    :pollinated(_, _) => :set
    :flowering(_) if week < nature.timing.opens => :sheathed
    :flowering(_) => if week <= nature.timing.closes { :open } else { :faded }
  }
}

view Flowers(palm: SeenPalm, nature: Nature, week: Week) {
  stage = stage_of(palm, nature, week) else return

  <g class="flowers {stage.name} {nature.sex.name}">
    for angle in [-118, -52, 52, 118] {
      <g transform="rotate({angle})">
        if stage == :sheathed {
          <path class="spathe" d="M0 -3q-7 -13 0 -28q7 15 0 28"/>
        } else {
          <path
            class="strands"
            d="M0 -6v-30M0 -8q-2 -14 -7 -25M0 -8q2 -14 7 -25M0 -8q-4 -10 -12 -18M0 -8q4 -10 12 -18"
          />
        }
      </g>
    }
  </g>
}

const bunch_places = [(-20, 17), (20, 17), (-35, 8), (35, 8), (-8, 27), (9, 29)]
const berries = [(0, 13), (-3, 8), (3, 8), (-6, 3), (6, 3), (0, 3), (-3, -2), (3, -2)]

// There's a bunch for each basket that the palm will fill.
view Bunches(count: Int, nature: Nature) {
  for i in 0..count {
    (x, y) = bunch_places[i]
    <path class="stalk" d="M0 -2Q{x} {y - 26} {x} {y}"/>
    <g class="bunch hue-{nature.hue.name}" transform="translate({x} {y})">
      for j, (across, down) in berries key j { <ellipse cx={across} cy={down} rx="2.9" ry="4"/> }
    </g>
  }
}
