// The card for the plot that's selected.
import icons { Icon }
import ../rules/grove { Plot }
import ../rules/palm { deadly_thirst }
import ../rules/seen { SeenPalm }
import ../session
import ../traits { Emblem, Traits }
import ../words
import ./choice { Choice }
import ./planting { Planting }

pub view PlotCard(plot: Plot) {
  live palm = session.game.plots[plot]

  <section id="plot-card" class="leaf" aria-label="Plot {plot + 1}" tabindex="-1" autofocus>
    <header>
      if @palm is some(palm) {
        <Emblem nature={palm.variety?.nature}/>
        <hgroup>
          <h2>{session.game.book.title(palm.number)}</h2>
          <p>"{sex_words(palm)} · {words.origin(session.game.book, palm.number)}"</p>
        </hgroup>
      } else {
        <h2>"An empty plot"</h2>
      }
      <button class="ghost icon end" aria-label="Close the card" on.click={session.select(none)}>
        <Icon name={icons.x}/>
      </button>
    </header>
    if @palm is some(palm) {
      <Facts palm={palm}/>
      if session.game.season == :winter { <Sluice plot={plot} palm={palm}/> }
      <div class="row">
        if session.game.season == :winter { <Care plot={plot} palm={palm}/> }
        if palm.variety is not none and session.game.season != :ended {
          <button on.click={session.begin_naming(palm.number)}>
            if session.game.book.is_named(palm.number) { "Rename" } else { "Name it" }
          </button>
        }
      </div>
      if session.game.season == :winter { <Founding plot={plot} palm={palm}/> }
    } else if session.game.season == :winter {
      <Planting plot={plot}/>
    } else {
      <p class="hint">"Planting is done in winter."</p>
    }
  </section>
}

fn sex_words(palm: SeenPalm) -> Str {
  variety = palm.variety else return "Sex unknown"
  if variety.nature.sex == :female { "Female" } else { "Male" }
}

view Facts(palm: SeenPalm) {
  <dl class="facts">
    if palm.variety is some(variety) { <Traits nature={variety.nature}/> }
    <div><dt>"Age"</dt><dd>{words.age_words(palm)}</dd></div>
    if palm.is_grown {
      <div><dt>"Offshoots"</dt><dd>{words.offshoot_outlook(palm, session.game.season)}</dd></div>
    } else {
      <div><dt>"Growing"</dt><dd>{words.flowering_outlook(palm)}</dd></div>
    }
    if palm.thirst > 0 {
      <div class="alarm">
        <dt>"Thirst"</dt><dd>"{palm.thirst}, and it dies at {deadly_thirst}"</dd>
      </div>
    }
  </dl>
}

view Sluice(plot: Plot, palm: SeenPalm) {
  <label>
    <input
      type="checkbox"
      role="switch"
      checked={palm.is_watered}
      on.change={session.play(:water(plot, checked))}
    />
    "Give it {palm.water_need.with_noun("share", "shares")} of water"
  </label>
}

view Care(plot: Plot, palm: SeenPalm) {
  live free_plot = session.game.first_empty_plot()

  if palm.offshoots > 0 {
    <button
      disabled={@free_plot is none}
      on.click={session.play(:transplant(plot, @free_plot else return))}
    >
      <Icon name={icons.sprout}/>
      if @free_plot is none { "No plot is free" } else { "Plant an offshoot" }
    </button>
  }
  for village in palm.wanted_by {
    <button on.click={session.play(:give(plot, village))}>
      <Icon name={icons.gift}/>"Give one to {village.title}"
    </button>
  }
  <button on.click={session.play(:fell(plot))}><Icon name={icons.axe}/>"Fell"</button>
}

view Founding(plot: Plot, palm: SeenPalm) {
  live price = words.well_price_words(session.game.orchards)

  if palm.has_room_in.is_empty() { return }
  <h3>"Found an orchard" <small>"For an offshoot and a well"</small></h3>
  <ul class="choices founding">
    for village in palm.has_room_in {
      <Choice
        label="Found an orchard at {village.title}"
        title="At {village.title}"
        description={@price}
        aside={@price}
        is_disabled={not session.game.can_pay_for_well()}
        on.choose={session.play(:found(plot, village))}
      >
        <Icon name={icons.tree_palm}/>
      </Choice>
    }
  </ul>
}
