// b: going back to when the day could be won.
import /src/rounds { Round }
import ./keys { right, up }
import ./player { Player }
import ./remarks { lost_day }

test "b takes back the leap that lost the day, and not just the sale after it" {
  var player = Player()
  expect player.hears("n{up} \r{each("", "h", "hh", "rz")}b")
    == "Took back 2 moves. The day can be won in 9 more leaps, 9 in all."
  expect player.state.today == Round.windy_quays.morning() and player.state.aim == :high
  expect player.press("z").contains("Market Street")
}

test "b takes back just enough, and nothing if the day can be won" {
  var player = Player()
  expect player.hears("2xh") == "The day can be won in 5 more leaps, 5 in all."
  expect player.hears("xxh") == lost_day
  expect player.hears("b") == "Took back 1 move. The day can be won in 6 more leaps, 6 in all."
  expect player.press("").contains("held 5  tied 0  sold 0  lost 2")
  expect player.hears(each("b", "2b")) == "The day can be won in 6 more leaps, 6 in all."
  expect player.press("").contains("held 5  tied 0  sold 0  lost 2")
}

test "b counts g as one move" {
  var player = Player()
  expect player.hears("2xxx{right.repeat(5)}gb")
    == "Took back 3 moves. The day can be won in 6 more leaps, 6 in all."
}

test "b acts where he lands, and h then gives the next move" {
  var player = Player(:windy_quays)
  expect player.hears("{up} b") == "Took back 1 move. The day can be won in 9 more leaps, 9 in all."
  expect player.state.animation is none
  expect player.hears("h").contains("tie ")
}

test "b in a day that can be won only covers the move with the verdict" {
  var player = Player()
  move = player.hears("{right}hh")
  expect player.hears("b") == "The day can be won in 4 more leaps, 4 in all."
  expect player.hears(up) == move
  _ = player.press("{right}z")
  expect player.state.today == Round.market_street.morning()
}
