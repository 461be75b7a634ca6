// Winter's work: sharing out the water, and spending silver.
import icons { Icon }
import ../rules/works { Work }
import ../session
import ./choice { Choice }

pub view WaterGauge() {
  live need = session.game.water_need
  live flow = session.game.flow

  <div class="gauge" aria-hidden="true">
    for share in 0..max(@need, @flow) {
      <span class.used={share < @need} class.short={share >= @flow}>
        <Icon name={icons.droplet}/>
      </span>
    }
  </div>
  <p id="water" role="status" class.alarm={@need > @flow}>
    "{@need} of {@flow} shares of water in use."
    if @need > @flow { " Leave some palms dry, or fell one." }
  </p>
  <div class="row">
    <button disabled={session.game.is_water_shared} on.click={session.play(:share_water)}>
      <Icon name={icons.droplets}/>"Share out the water"
    </button>
  </div>
}

table offer(work: Work) -> (Str, Str) {
  :channel => ("Deepen the spring", "One more share of water, for good")
  :ladder  => ("Build a ladder", "One more climb in each week of spring")
}

pub view Improvements() {
  <ul class="choices works">
    for work in Work.all {
      price = session.game.works.price(work) else continue
      (title, detail) = offer(work)
      <Choice
        label={title}
        title={title}
        detail={detail}
        description="{detail}. {price} silver"
        aside="{price} silver"
        is_disabled={price > session.game.silver}
        on.choose={session.play(:build(work))}
      >
        <Icon name={if work == :channel { icons.shovel } else { icons.waves_ladder }}/>
      </Choice>
    }
  </ul>
}
