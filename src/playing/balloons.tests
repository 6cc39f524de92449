// Selling, tying, untying and letting go, and what the screen says of them.
import ./keys { right }
import ./player { Player }

test "a sale is forecast, and changes the sum" {
  var player = Player()
  _ = player.press(right.repeat(12) + " ")
  before = player.watch()
  expect before.contains("This child wants green. Enter sells it, and then: 0 hovers.")
  after = player.press("\r")
  expect after.contains("Lift 16 - body 15 - coins 1 = 0 hovers") and after.contains("4 waiting")
  expect after.contains("held 6  tied 0  sold 1  lost 0")
  expect player.press("\r").contains("No child is waiting beside him.")
}

test "he can't sell a color that he has tied up" {
  var player = Player()
  expect player.hears("{right.repeat(32)}4tt{right.repeat(4)}")
    == "This child wants red, and he isn't holding one."
  expect player.hears("\r") == "He isn't holding a red balloon."
  expect player.press("").contains("held 5  tied 2  sold 0")
}

test "the sum line says exactly what he has to spare" {
  var player = Player()
  expect player.press("2x").contains("Lift 16 - body 15 - coins 0 = +1 rises")
  expect player.press("1x").contains("Lift 15 - body 15 - coins 0 = 0 hovers")
  expect player.press("z2x").contains("Lift 14 - body 15 - coins 0 = -1 sinks")
}

test "he ties a bunch to a railing, and takes part of it back" {
  var player = Player(:windy_quays)
  expect player.press("t").contains("There's no railing")
  tied = player.press(right.repeat(3) + "4tt2t")
  expect tied.contains("Tied here: green, red, red.") and tied.contains("-6 sinks")
  expect tied.contains(" 1● [2●] 3●●  4")
  expect player.press("4u").contains("held 5  tied 2  sold 0  lost 0")
  expect player.press("1u").contains("No yellow balloon is tied here.")
}

test "a railing keeps its words while children are waiting" {
  var player = Player()
  expect player.hears("n{right.repeat(4)}")
    == "A railing. Pick a color with 1 to 4, and t ties it here."
}

test "he's told when he has let go of a balloon that he needs" {
  var player = Player()
  expect not player.press("2xx").contains("There aren't enough")
  _ = player.press("x")
  text = player.watch()
  expect text.contains("There aren't enough green balloons") and text.count("○") == 3
}
