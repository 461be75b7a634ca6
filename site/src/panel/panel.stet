// The column beside the picture, where the season's work is done.
import icons { Icon }
import ../dialogs/help { Welcome }
import ../rules/game { Season }
import ../session
import ./autumn { HarvestTotal, Pickings }
import ./ending { Lifetimes, Verdict }
import ./notes { Notes }
import ./plot_card { PlotCard }
import ./spring { Blooms, Climbs }
import ./winter { Improvements, WaterGauge }

pub view Panel() {
  <aside class="panel">
    if session.is_save_unreadable {
      <p id="unread" class="alert warning" role="alert">
        "Your saved garden couldn’t be read, so another is shown. If you play on, a copy of the old save is kept in this browser."
      </p>
    }
    <SeasonCard/>
    if session.selected is some(plot) { <PlotCard key={plot} plot={plot}/> }
    match session.game.season {
      :winter => {
        if session.game.year == 1 and session.selected is none { <Welcome/> }
        <Notes/>
        <Improvements/>
      }
      :spring => <Blooms/>
      :autumn => <Pickings/>
      :ended => <Lifetimes/>
    }
  </aside>
}

table heading(season: Season) -> Str {
  :winter => "Winter planting"
  :spring => "Spring bloom"
  :autumn => "Autumn harvest"
  :ended  => "The last evening"
}

view SeasonCard() {
  <section class="leaf">
    <header>
      <h2>{heading(session.game.season)}</h2>
      <button
        class="ghost small end"
        disabled={not session.can_undo}
        on.click={session.take_back()}
      >
        <Icon name={icons.undo_2}/>"Undo"
      </button>
    </header>
    match session.game.season {
      :winter => <WaterGauge/>
      :spring => <Climbs/>
      :autumn => <HarvestTotal/>
      :ended => <Verdict/>
    }
    if session.game.season != :ended { <NextButtons/> }
  </section>
}

view NextButtons() {
  <div class="row">
    <button class="primary" disabled={not session.can_go_on} on.click={go_on(event)}>
      {session.next_step}<Icon name={icons.arrow_right}/>
    </button>
    if session.is_pass_offered {
      <button
        disabled={not session.can_go_on}
        data-tip="The gardener makes the usual pollen round"
        on.click={if event.click_count <= 1 { session.pass_or_stop() }}
      >
        <Icon name={if session.pass_year.running { icons.pause } else { icons.fast_forward }}/>
        if session.pass_year.running { "Stop" } else { "Pass the year" }
      </button>
    }
  </div>
}

// Quick clicks may hurry through the weeks, but not through an autumn or a winter, since leaving
// those can't always be undone.
fn go_on(click: PointerEvent) {
  if click.click_count <= 1 or session.game.season == :spring { session.go_on() }
}
