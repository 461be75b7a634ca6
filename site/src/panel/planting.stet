// What can be planted in an empty plot.
import ../rules/grove { Plot }
import ../rules/palm { offshoot_head_start, years_to_flower }
import ../session
import ../traits { Emblem }
import ../words
import ./choice { Choice }

const crosses_at_first = 5

pub view Planting(plot: Plot) {
  live game = session.game
  var shows_all_crosses = false
  live other_crosses = @game.seeds.count(seed => seed is :bred(_)) - crosses_at_first
  live parents = @game.palms().filter(it => it.1.offshoots > 0)
  live spares = @game.spares()

  <h3>
    "Copy a palm" <small>"A sure thing, in {years_to_flower - offshoot_head_start} years"</small>
  </h3>
  if @parents.is_empty() and @spares.is_empty() {
    <p class="hint">"No palm has an offshoot just now. Only young ones bear them."</p>
  }
  <ul class="choices offshoots">
    for (from, parent) in @parents key from {
      variety = parent.variety else continue
      <Choice
        label="Plant an offshoot from plot {from + 1}"
        title={@game.book.title(variety.number)}
        detail={words.summary(variety.nature)}
        aside="{parent.offshoots} left"
        on.choose={session.play(:transplant(from, plot))}
      >
        <Emblem nature={variety.nature}/>
      </Choice>
    }
    for (i, orchard) in @spares key i {
      title = @game.book.title(orchard.variety.number)
      <Choice
        label="Send {title} home from {orchard.village.title}, for {orchard.spare_price()} silver"
        title="{title}, from {orchard.village.title}"
        detail={words.summary(orchard.variety.nature)}
        aside="{orchard.spare_price()} silver"
        is_disabled={orchard.spare_price() > @game.silver}
        on.choose={session.play(:send_home(i, plot))}
      >
        <Emblem nature={orchard.variety.nature}/>
      </Choice>
    }
  </ul>
  <h3>"Sow a stone" <small>"A gamble, in {years_to_flower} years"</small></h3>
  <ul class="choices stones">
    for i, seed in @game.seeds key i {
      if seed is :bred(_) and i >= crosses_at_first and not @shows_all_crosses { continue }
      title = words.seed_title(@game.book, seed)
      <Choice
        label="Sow {title}"
        title={title}
        detail={words.seed_promise(seed)}
        aside={if seed.price() > 0 { "{seed.price()} silver" } else { "" }}
        is_disabled={seed.price() > @game.silver}
        on.choose={session.play(:sow(plot, seed))}
      >
        <Emblem nature={none}/>
      </Choice>
    }
  </ul>
  if @other_crosses > 0 {
    <button
      class="ghost small"
      aria-expanded={@shows_all_crosses}
      on.click={@shows_all_crosses = not @shows_all_crosses}
    >
      if @shows_all_crosses {
        "Show fewer crosses"
      } else {
        "Show {@other_crosses.with_noun("more cross", "more crosses")}"
      }
    </button>
  }
  <p class="hint">"Half of all stones turn out male. Each harvest leaves stones of its own."</p>
}
