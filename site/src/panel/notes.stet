// The winter's advice, and the news of the year that has just turned.
import icons { Icon }
import ../rules/advice { Advice, advise }
import ../rules/grove { Plot }
import ../session
import ../telling { tell_advice, tell_event }

pub view Notes() {
  live game = session.game
  live notes = advise(@game)
  live news = @game.news().filter(event => event is not :felled(_))

  if @notes.is_empty() and @news.is_empty() and @game.earnings.is_empty() { return }
  <section class="leaf" aria-label="Notes">
    <ul class="advice">
      for i, advice in @notes key i {
        <li class.urgent={advice.is_urgent()}>
          <Icon name={if advice.is_urgent() { icons.triangle_alert } else { icons.lightbulb }}/>
          if plot_of(advice) is some(plot) {
            <button class="plain" on.click={session.select(plot)}>
              {tell_advice(@game, advice)}
            </button>
          } else {
            <span>{tell_advice(@game, advice)}</span>
          }
        </li>
      }
    </ul>
    <ul class="news">
      if @game.earnings.last() is some(silver) {
        <li>"Last year’s harvest sold for {silver} silver."</li>
      }
      for i, event in @news key i {
        <li class.alarm={event is :lost(_)}>{tell_event(@game.book, event)}</li>
      }
    </ul>
  </section>
}

// The plot where the player can act on this advice.
fn plot_of(advice: Advice) -> Plot? {
  match advice {
    :will_die_of_thirst(plot) | :closes_too_early(plot) | :last_offshoots(plot) => plot
    :could_be_watered(plot) | :could_give(plot, _) | :could_found(plot) => plot
    :room_to_plant => session.game.first_empty_plot()
    else => none
  }
}
