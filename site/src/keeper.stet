// The only part of the page that holds the whole game, with its seedlings' natures, or can reach
// the storage that it's saved in (see package.stet). All that it gives out of a game is what `see`
// makes of it, so keep it small, and never make a Game `pub`.
import storage
import extra/undo
import ./rules/game { Game, Move }
import ./rules/seen { see }

fn fresh_game() -> Game { Game(Random.below(1_000_000_000)) }

// `on.replace` runs when another game takes this one's place, as another tab's or a new one does.
pub helper keep_game(on.replace) {
  // This is the game until there's one that has been saved.
  var first_game = fresh_game()

  // Earlier releases saved in `:local`, which a crash can set back. Such a garden is read from
  // there until it's played on. It isn't copied as the page opens, since a newer one may be on its
  // way back from a crash just then.
  live old_save = storage.slot(
    "oasis",
    @first_game,
    on.outside_change: if not @has_new_save { forget_the_past() },
  )

  live saved =
    storage.slot("oasis", @old_save.value, area: :unsent, on.outside_change: forget_the_past())

  live has_new_save: Bool = @saved.found is not none or @saved.is_unreadable
  var history = undo.History<Game>.new()

  pub live seen = see(@saved.value)
  pub live can_undo = @history.can_undo()

  pub live is_unreadable = if @has_new_save {
    @saved.is_unreadable
  } else {
    @old_save.is_unreadable
  }

  // The old save goes once a newer one is stored, so that it can never stand in for that.
  task retire_old_save {
    run while @has_new_save and not @saved.has_failed
    restart on @old_save.found, @old_save.is_unreadable

    text = Storage.get(:local, "oasis") else return
    if @old_save.is_unreadable and not Storage.set(:local, "oasis.unread", text) { return }
    _ = Storage.set(:local, "oasis", none)
  }

  // A tab that was frozen may have missed another's moves. This returns true if it had.
  pub fn catch_up() -> Bool {
    shown = copy @saved.value
    @saved.read_again()
    @old_save.read_again()
    @saved.value != shown
  }

  // Returns false if the move is refused.
  pub fn play(move: Move) -> Bool {
    (before, year, newcomers) = (copy @saved.value, @seen.year, @seen.newcomers())
    @saved.change(it => it.play(move)) catch _ { return false }

    // What's been learned can't be unlearned, so there's no going back past a first flowering or a
    // new year's forecast.
    if @seen.year != year or @seen.newcomers() != newcomers {
      @history.clear()
    } else {
      @history.record(before)
    }

    true
  }

  pub fn take_back() {
    var earlier = copy @saved.value
    if @history.undo(edit earlier) { @saved.set(earlier) }
  }

  pub fn start_over() {
    @saved.set(fresh_game())
    forget_the_past()
  }

  fn forget_the_past() {
    @history.clear()
    on.replace()
  }
}
