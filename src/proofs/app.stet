// Rules about several keys in a row. They're here to be proved, and nothing in the game calls them.
part of app

// Undoing a change gives back the whole App, so a field that's added later can't be forgotten.
// Only the notice, the hinted move, the animation, the help page and the run of steps stay away.
pub proof fn undo_gives_everything_back(before: App, command: Command) {
  claim if before.after(command) returns changed
      and changed.past.size > before.past.size
      and changed.after(:undo) returns undone {
    undone == App {
      ..before,
      notice: undone.notice,
      next_move: none,
      animation: none,
      is_reading_help: undone.is_reading_help,
      is_mid_walk: false,
    }
  }
}

// A hint that's asked for after a move outlasts the undoing of that move. But if it was asked for
// in a new day, undoing that day's beginning gives back the earlier one, hinted or not as it was.
pub proof fn a_hint_belongs_to_its_day(before: App, command: Command) {
  claim if before.after(command) returns changed
      and changed.past.size > before.past.size
      and not changed.today.is_done()
      and changed.after_hint() returns asked
      and asked.after(:undo) returns undone {
    undone.is_hinted() == (command is not :restart | :next_round or before.is_hinted())
  }
}

// A claim can't call a method that edits, so these make the call on a copy.
fn App.after(self, command: Command) -> App {
  var later = copy self
  later.obey(command)
  later
}

fn App.after_hint(self) -> App {
  var later = copy self
  later.hint()
  later
}
