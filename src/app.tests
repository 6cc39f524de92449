// Plays at random in the real towns.
import ./words

type Presses = Int where 1 <= it <= 20

// A key is held for a while, so that he gets somewhere.
type Play = List<(Command, Presses)> where it.size <= 40

test "a leap moves him only to the place that was shown" (round: Round, play: Play) {
  var state = App.new(round)
  for (command, presses) in play {
    for _ in 0..presses { state.obey(command) }
    (shown, before) = (state.preview(), state.today)
    state.obey(:leap)
    if shown.ending is :landed and not before.is_done() {
      expect (state.today.spot, state.today.stock) == (shown.end().spot, shown.end().stock)
    } else {
      expect state.today == before
    }

    // What goes up while he's heavy has to come down.
    expect before.stock.buoyancy() >= 0 or shown.ending is :landed | :out_of_sight | :in_water
  }
}

test "undo always leads back to the first morning" (round: Round, play: Play) {
  var state = App.new(round)
  for (command, presses) in play {
    for _ in 0..presses { state.obey(command) }
  }

  state.obey(:undo)
  while state.notice is not :nothing_to_undo { state.obey(:undo) }
  expect state.round == round and state.today == round.morning()
}

test "every remark fits on its line" (round: Round, play: Play) {
  var state = App.new(round)
  for (command, presses) in play {
    for _ in 0..presses {
      expect words.remark(state).char_count() < 80
      state.obey(command)
    }
  }
}
