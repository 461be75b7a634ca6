// The buttons that lie over the picture, under each plot and on each open bloom.
import icons { Icon }
import ../rules/grove { Plot, plot_count }
import ../rules/palm { years_to_flower }
import ../rules/seen { KnownPalm, SeenPalm }
import ../session
import ../words
import ./layout { Spot, crown_of, height, spot_of, width }

// Places its children at a spot in the picture, whatever size that's drawn at.
pub view Pin(spot: Spot, children: view()) {
  <div class="pin" style.left="{spot.x / width * 100.0}%" style.top="{spot.y / height * 100.0}%">
    children()
  </div>
}

pub view Tags() {
  for plot in 0..plot_count {
    <Pin spot={spot_of(plot)}>
      if session.game.plots[plot] is some(palm) {
        <PalmTag plot={plot} palm={palm}/>
      } else if session.game.season == :winter {
        <button
          class="plain plant"
          aria-label="Plant plot {plot + 1}"
          aria-pressed={session.selected == plot}
          on.click={session.select(plot)}
        >
          <Icon name={icons.plus}/>
        </button>
      }
    </Pin>
  }
}

pub view ClimbButtons() {
  live game = session.game

  if @game.season != :spring { return }
  for KnownPalm { plot, palm, nature } in @game.in_bloom() key plot {
    if not palm.is_open { continue }
    is_male = nature.sex == :male
    crown = crown_of(plot, palm)
    <Pin spot={crown}>
      <button
        class="plain climb"
        style.--trunk="{(spot_of(plot).y - crown.y) / width * 100.0}cqw"
        class.gather={is_male}
        class.closing={@game.week == nature.timing.closes}
        aria-label={if is_male { "Gather from plot {plot + 1}" } else { "Dust plot {plot + 1}" }}
        disabled={@game.climbs_left == 0 or (not is_male and session.pouch is none)}
        on.click={session.play(
          if is_male { :gather(plot) } else { :dust(plot, session.pouch else return) }
        )}
      >
        if is_male { "Gather" } else { "Dust" }
      </button>
    </Pin>
  }
}

view PalmTag(plot: Plot, palm: SeenPalm) {
  live title = session.game.book.title(palm.number)

  <div class="tag" class.selected={session.selected == plot} data-tag={plot + 1}>
    <button
      class="plain name"
      aria-label="{@title}, plot {plot + 1}"
      aria-pressed={session.selected == plot}
      on.click={session.select(plot)}
    >
      <span class="title">{@title}</span>
      if palm.variety is some(variety) {
        <b class={variety.nature.sex.name}>{words.sex_and_sweetness(variety.nature)}</b>
      } else {
        <b>"?"</b>
      }
      if not palm.is_grown {
        <span class="growth">
          for year in 0..years_to_flower {
            <i class.done={year < years_to_flower - palm.years_to_go}></i>
          }
        </span>
      }
    </button>
    if session.game.season == :winter {
      <button
        class="plain sluice"
        aria-label="Water plot {plot + 1}"
        aria-pressed={palm.is_watered}
        on.click={session.play(:water(plot, not palm.is_watered))}
      >
        if palm.is_watered {
          for _ in 0..palm.water_need { <Icon name={icons.droplet}/> }
        } else {
          <Icon name={icons.droplet_off}/>
        }
      </button>
    }
  </div>
}
