// The garden's history: a chart of its harvests, and its events from the latest back.
import ../rules/calendar { Gardener, gardener_in, last_year }
import ../rules/seen { SeenGame }
import ../session
import ../telling { tell_event }

const bar_width = 12
const chart_height = 90

pub view Chronicle() {
  live game = session.game
  live happenings = @game.chronicle.filter(it => it.event is not :sprouted(_)).reversed()

  <HarvestChart game={@game}/>
  if @happenings.is_empty() {
    <p class="hint">"Nothing has happened yet. Palms take their time."</p>
  }
  <ol class="happenings">
    for i, happening in @happenings key i {
      <li class.alarm={happening.event is :lost(_)}>
        <small>"Year {happening.year}"</small>
        <span>{tell_event(@game.book, happening.event)}</span>
      </li>
    }
  </ol>
}

view HarvestChart(game: SeenGame) {
  live best = game.earnings.max() else 0
  var chosen = 0
  live focused = min(@chosen, game.earnings.size - 1)

  // The chart is one stop for the Tab key, and the arrows go from year to year.
  fn focus_bar(index: Int) {
    if 0 <= index < game.earnings.size { Window.focus("harvest-{index}") }
  }

  if @best == 0 { return }
  <figure>
    <figcaption class="hint">
      "Harvests have sold for {game.earnings.sum().with_commas()} silver in all, and {@best} in the best year. Pale bars are droughts."
    </figcaption>
    <svg
      viewBox="0 0 {last_year * bar_width} {chart_height + 20}"
      role="group"
      aria-label="Silver from each year’s harvest"
    >
      for i, silver in game.earnings key i {
        height = silver * chart_height / @best
        tip = "Year {i + 1}: {silver} silver"
        <rect
          id="harvest-{i}"
          class="bar {gardener_in(i + 1).name}"
          class.drought={game.is_drought(i + 1)}
          x={i * bar_width + 1}
          y={chart_height - height}
          width={bar_width - 2}
          height={height}
          role="img"
          aria-label={tip}
          data-tip={tip}
          tabindex={if i == @focused { 0 } else { -1 }}
          on.focus={@chosen = i}
          on.keydown.left.prevent={focus_bar(i - 1)}
          on.keydown.right.prevent={focus_bar(i + 1)}
        />
      }
      <path d="M0 {chart_height}h{last_year * bar_width}"/>
      for gardener in Gardener.all {
        <text x={(gardener.first_year() - 1) * bar_width} y={chart_height + 15}>
          "{gardener.title}, years {gardener.first_year()}–{gardener.last_year()}"
        </text>
      }
    </svg>
  </figure>
}
