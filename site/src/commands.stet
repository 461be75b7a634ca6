// The keyboard's shortcuts.
import widgets/shortcuts { Command }
import ./session

pub type Action = go_on | pass_year | undo | close_card | help

pub const commands: List<Command<Action>> = [
  Command { id: Action.go_on, label: "Go on to the next week or season", keys: "n" },
  Command { id: Action.pass_year, label: "Pass the year, or stop it", keys: "p" },
  Command { id: Action.undo, label: "Undo", keys: "mod+z" },
  Command { id: Action.close_card, label: "Close the plot’s card", keys: "escape" },
  Command { id: Action.help, label: "How to play", keys: "?" },
]

pub var is_help_open = false

pub fn set_help_open(is_open: Bool) { @is_help_open = is_open }

pub fn run(chosen: Action) {
  match chosen {
    :go_on => if session.can_go_on { session.go_on() }
    :pass_year => if session.is_pass_offered { session.pass_or_stop() }
    :undo => session.take_back()
    :close_card => session.select(none)
    :help => @is_help_open = true
  }
}
