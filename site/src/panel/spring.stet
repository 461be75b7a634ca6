// Spring's work: carrying pollen from the males to the females, a week at a time.
import ../rules/grove { Plot }
import ../rules/nature { Nature, bloom_weeks }
import ../rules/seen { SeenPalm }
import ../session
import ../words

pub view Climbs() {
  <p id="climbs" role="status">
    "Week {session.game.week} of {bloom_weeks}, with "
    <b>{session.game.climbs_left.with_noun("climb", "climbs")}</b>
    " left."
  </p>
}

pub view Blooms() {
  live blooms = session.game.in_bloom()

  <section class="leaf" aria-label="Blooms">
    <h3>
      "Pollen in hand" if session.game.pouches.size > 1 { <small>"Choose the father"</small> }
    </h3>
    <Pouches/>
    <h3>"In bloom" <small>"Weeks 1 to {bloom_weeks}"</small></h3>
    if @blooms.is_empty() { <p class="hint">"Nothing flowers this spring."</p> }
    <ul class="blooms">
      for it in @blooms key it.plot {
        <BloomRow plot={it.plot} palm={it.palm} nature={it.nature}/>
      }
    </ul>
  </section>
}

view Pouches() {
  if session.game.pouches.is_empty() {
    <p class="hint">
      "None yet. Gather from a male while he’s open, and dust each female before she closes."
    </p>
  }
  <div class="pouches">
    for i, pouch in session.game.pouches key i {
      father = pouch.pollen.father
      <button
        class="small"
        aria-pressed={session.pouch == i}
        disabled={pouch.pinches == 0}
        on.click={session.choose_pouch(i)}
      >
        "{session.game.book.title(father.number)} {words.sex_and_sweetness(father.nature)} · {pouch.pinches.with_noun("pinch", "pinches")}"
      </button>
    }
  </div>
}

view BloomRow(plot: Plot, palm: SeenPalm, nature: Nature) {
  live week = session.game.week

  <li class={nature.sex.name} class.done={palm.bloom is not :flowering(_)}>
    <button class="plain" aria-pressed={session.selected == plot} on.click={session.select(plot)}>
      <span class="who">
        <b>"{words.sex_and_sweetness(nature)} "</b>
        {session.game.book.title(palm.number)}
      </span>
      <span
        class="weeks"
        role="img"
        aria-label="Weeks {nature.timing.opens} and {nature.timing.closes}"
      >
        for each_week in 1..=bloom_weeks {
          <i
            class.open={nature.timing.opens <= each_week <= nature.timing.closes}
            class.now={each_week == @week}
          ></i>
        }
      </span>
      <small class.alarm={palm.bloom is :flowering(_) and @week == nature.timing.closes}>
        {state_of(palm, nature, @week)}
      </small>
      <span class="sr-only">", in plot {plot + 1}"</span>
    </button>
  </li>
}

fn state_of(palm: SeenPalm, nature: Nature, week: Int) -> Str {
  match palm.bloom {
    :spent => "Gathered"
    :pollinated(_, _) => "Set"
    _ if week < nature.timing.opens => "Not yet"
    _ if week < nature.timing.closes => "Open"
    _ => if week == nature.timing.closes { "Closing" } else { "Missed" }
  }
}
