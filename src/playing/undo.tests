// z, r and n: undo, restart and a change of town.
import ./keys { left, right, up }
import ./player { Player }

test "undo takes back a sale, a leap and then a whole walk" {
  var player = Player()
  morning = player.state.today
  _ = player.press(right.repeat(12))
  before_leap = player.state.today
  _ = player.press(" \r" + left + up + "z")
  expect player.state.today.stock == morning.stock and player.state.today.leaps == 1
  _ = player.press("z")
  expect player.state.today == before_leap and player.state.facing == :right
  _ = player.press("z")
  expect player.state.today == morning
  expect player.press("z").contains("There's nothing to undo.")
}

test "restarting or changing town can be undone" {
  var player = Player()
  _ = player.press(" ")
  played = player.state.today
  expect player.press(each("r", "n")).contains("leaps 0")
  expect player.press("z").contains("Market Street") and player.state.today == played
}

test "undoing a restart or a change of town gives back the color that was picked" {
  var player = Player(:windy_quays)
  _ = player.press(right.repeat(4) + "4" + each("r", "n") + "z")
  expect player.press("t").contains("Tied here: red.")
}
