// ?: what the help page says, and what the keys do while it's open.
import /src/rounds { Round }
import /src/words
import ./keys { right }
import ./player { Player }

test "the help fits on the screen, and the key that closes it does nothing else" {
  var player = Player()
  text = player.press("?")
  expect words.help.lines().all(line => text.contains(line))
  expect not player.press(each(" ", "\r", "\x1b", "?")).contains("Press Space to play.")
  expect player.state.today == Round.market_street.morning()
}

test "the key line names h, and the help names h and b" {
  var player = Player()
  expect player.press("").contains("h hint  ? help")
  expect player.press("?").contains("h  hint") and player.press("").contains("b  go back")
}

test "the help names g" {
  var player = Player()
  expect player.press("?").contains("g  go home")
}

test "the help says how to tell balloons apart without color" {
  var player = Player()
  expect player.press("?").contains("Without color, tell balloons apart by the lines below")
}

test "g does nothing while the help is open" {
  var player = Player()
  _ = player.press("{right}?g ")
  expect not player.is_home()
}
