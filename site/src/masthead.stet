// The top of the page: whose garden it is, how far the years have run, and what's been earned.
import icons { Icon }
import ./commands
import ./rules/calendar { Gardener, gardener_in, last_year }
import ./rules/legacy { renown }
import ./session

pub view Masthead() {
  live year = session.game.year

  <header>
    <hgroup>
      <h1>"Seven Years to a Date"</h1>
      <p id="year">"Year {@year} of {last_year}, in {gardener_in(@year).title}’s care"</p>
    </hgroup>
    <div class="lifetimes" aria-hidden="true">
      for gardener in Gardener.all {
        <div class={gardener.name} class.current={gardener == gardener_in(@year)}>
          <span>{gardener.title}</span>
          <div>
            for tick in gardener.first_year()..=gardener.last_year() {
              <i class.past={tick < @year} class.now={tick == @year}></i>
            }
          </div>
        </div>
      }
    </div>
    <p id="silver" class="figure">
      <Icon name={icons.coins}/><b>{session.game.silver.with_commas()}</b>" silver"
    </p>
    <p id="renown" class="figure">
      <Icon name={icons.tree_palm}/><b>{renown(session.game).total()}</b>" renown"
    </p>
    <nav aria-label="Game">
      <button
        class="ghost icon"
        aria-label="How to play"
        data-tip="How to play"
        on.click={commands.set_help_open(true)}
      >
        <Icon name={icons.circle_question_mark}/>
      </button>
      <button
        class="ghost icon"
        aria-label="New garden"
        data-tip="New garden"
        on.click={session.ask_to_start_over()}
      >
        <Icon name={icons.rotate_ccw}/>
      </button>
    </nav>
  </header>
}
