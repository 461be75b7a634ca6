// The game that's being played, and the only ways in which the page can change it.
import widgets/dialog
import widgets/toasts
import ./keeper { keep_game }
import ./rules/calendar { Gardener, gardener_in, last_year }
import ./rules/game { Move }
import ./rules/grove { Plot }
import ./rules/nature { bloom_weeks }
import ./rules/rounds { next_in_round, next_pouch }

live keeper = keep_game(on.replace: forget_the_moment())

pub live game = @keeper.seen
pub live is_save_unreadable = @keeper.is_unreadable
pub live can_undo = @keeper.can_undo

pub var selected: Plot? = none

// The palm that the gardener is up.
pub var climbing: Plot? = none

// The varieties that are waiting to be shown and named.
var to_name: List<Int> = []

pub live naming = if @to_name.first() is some(number) {
  @game.book.entries.get(number - 1)?.variety
} else {
  none
}

// The gardener whose years have just ended, until the player has said goodbye.
pub var leaving: Gardener? = none

// This is kept until the next spring begins, since a harvest can be taken back.
var chosen_pouch: Int? = none

// The pollen that the next female will get.
pub live pouch = next_pouch(@game, @chosen_pouch)

pub live can_go_on = match @game.season {
  :winter => @game.water_need <= @game.flow
  :spring | :autumn => true
  :ended => false
}

pub live next_step: Text = match @game.season {
  :winter => "Begin spring"
  :spring => if @game.week < bloom_weeks { "Next week" } else { "Harvest" }
  :autumn | :ended => if @game.year < last_year { "On to winter" } else { "Look back" }
}

pub fn select(plot: Plot?) { @selected = plot }
pub fn begin_naming(variety: Int) { @to_name = [variety] }
pub fn finish_naming(variety: Int) { @to_name.retain(other => other != variety) }
pub fn finish_handover() { @leaving = none }
pub fn choose_pouch(index: Int) { @chosen_pouch = index }

// The page offers only the moves that are allowed, so one is refused only if the garden has changed
// since it was drawn.
pub fn play(move: Move) {
  if catch_up() { return }
  before = copy @game
  if not @keeper.play(move) {
    toasts.show("That can’t be done now.", kind: :warning)
    return
  }

  if gardener_in(@game.year) != gardener_in(before.year) { @leaving = gardener_in(before.year) }
  if move == :begin_spring {
    @to_name = @game.newcomers()
    @chosen_pouch = none
  }

  if @game.season != before.season { put_tools_away() }
  @climbing = match move {
    :gather(plot) | :dust(plot, _) => plot
    else => none
  }
}

// A tab that was frozen may have missed another's moves. This returns true if it had, and whatever
// the player asked for is then dropped, since it was meant for a garden that's no longer there.
fn catch_up() -> Bool {
  if not @keeper.catch_up() { return false }
  toasts.show("The garden has changed in another tab, so that wasn’t done.", kind: :warning)
  true
}

pub fn take_back() {
  if catch_up() { return }
  pass_year.stop()
  @keeper.take_back()
  @climbing = none

  // If the chosen pouch was taken back, the next to be gathered mustn't pass for it.
  if @game.season == :spring and @chosen_pouch == @game.pouches.size { @chosen_pouch = none }
}

pub action ask_to_start_over() {
  skip if running

  detail = "This one will be gone, with all its varieties."
  if await dialog.confirm(
    "Begin a new garden?",
    detail,
    accept: "Begin again",
    is_destructive: true,
  ) {
    if not catch_up() { @keeper.start_over() }
  }
}

fn put_tools_away() {
  @selected = none
  @climbing = none
}

// The game has been replaced by another, to which nothing that's held here applies.
fn forget_the_moment() {
  pass_year.stop()
  @to_name.clear()
  @leaving = none
  @chosen_pouch = none
  put_tools_away()
}

pub fn go_on() {
  match @game.season {
    :winter => play(:begin_spring)
    :spring => play(:end_week)
    :autumn => play(:end_year)
    :ended => {}
  }
}

// The player carries the first spring's pollen, and may then leave it to the gardener.
pub live is_pass_offered = @game.year > 1

// Plays the year out at a pace that can be watched. It stops early for a first flowering.
pub action pass_year() {
  skip if running

  year = @game.year
  while @game.year == year and @can_go_on and @naming is none {
    if @game.season == :spring { play(next_in_round(@game, @chosen_pouch)) } else { go_on() }
    if @game.year == year { await sleep(pause()) }
  }
}

fn pause() -> Duration {
  if @game.season == :autumn { return 1100ms }
  if @climbing is none { 120ms } else { 220ms }
}

pub fn pass_or_stop() {
  if pass_year.running { pass_year.stop() } else { pass_year() }
}
