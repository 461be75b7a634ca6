// What the three gardeners leave behind them.
import ../dialogs/handover { Lifework }
import ../rules/calendar { Gardener }
import ../rules/legacy { Rank, rank_for, renown, standings }
import ../session

pub view Verdict() {
  live earned = renown(session.game)
  live rank = rank_for(@earned.total())
  live varieties = standings(session.game)

  <p class="rank" role="status">{@rank.title}</p>
  <dl class="facts" id="verdict">
    <div><dt>"Shade"</dt><dd>{@earned.shade}</dd></div>
    <div><dt>"Harvests"</dt><dd>{@earned.harvests}</dd></div>
    <div><dt>"Renown"</dt><dd><b>{@earned.total()}</b></dd></div>
    <div>
      <dt>"Varieties"</dt>
      <dd>
        "{@varieties.count(it => it.fate != :lost)} living, {@varieties.count(it => it.fate == :lost)} lost"
      </dd>
    </div>
  </dl>
  if Rank.all.get(Int(@rank) + 1) is some(next) {
    <p class="hint">"At {next.from} renown: {next.title}."</p>
  }
  <div class="row">
    <button class="primary" on.click={session.ask_to_start_over()}>"Begin a new garden"</button>
  </div>
}

pub view Lifetimes() {
  <section class="leaf" aria-label="Three lifetimes">
    <h3>"Three lifetimes"</h3>
    for gardener in Gardener.all { <Lifework gardener={gardener}/> }
  </section>
}
