// ?: what the help page says, and what the keys do while it's open.
import /src/rounds { Round }
import /src/words
import ./keys { right, to_the_cellar }
import ./player { Player }

test "the help fits on the screen, and the key that closes it does nothing else" {
  var player = Player()
  text = player.press("?")
  expect words.help.lines().all(line => text.contains(line))
  expect not player.press(each(" ", "\r", "\x1b", "?")).contains("Press Space to play.")
  expect player.state.today == Round.market_street.morning()
}

test "the key line names h, and the help names g, h and b and says what to do without color" {
  var player = Player()
  expect player.press("").contains("h hint  ? help")
  text = player.press("?")
  for line in ["g  go home", "h  hint", "b  go back"] { expect text.contains(line) }
  expect text.contains("Without color, tell balloons apart by the lines below")
}

test "g does nothing while the help is open" {
  var player = Player()
  _ = player.press("{right}?g ")
  expect not player.is_home()
}

test "b, h, z and n do nothing while the help is open, and count as no hint" {
  var player = Player()
  expect player.press("2xxx?bhzn ").contains("held 4  tied 0  sold 0  lost 3")
  expect player.hears("")
    == "There aren't enough green balloons left. Press z to undo, or r to restart."
  _ = player.press("zzz{to_the_cellar}g")
  expect player.farewell() == "Home, with 5 coins, in 4 leaps. That's par!"
}
