// Random play, for the tests that have it generated.
import ./app { App, Command }
import ./rounds { Round }

pub type Presses = Int where 1 <= it <= 20

// A key is held for a while, so that he gets somewhere.
pub type Play = List<(Command, Presses)> where it.size <= 40

pub fn hold(edit state: App, command: Command, presses: Presses) {
  for _ in 0..presses { state.obey(command) }
}

pub fn app_after(round: Round, play: Play) -> App {
  var state = App.new(round)
  for (command, presses) in play { hold(edit state, command, presses) }
  state
}
