// Which farewells end "With help."
import ./keys { left, right }
import ./player { Player }

test "a restart or a new town begins without a hint, and h and b do nothing once it's done" {
  var player = Player()
  _ = player.press(each("hr", "br", "{right}hr", "hnnn"))
  expect player.win_at_par() == "Home, with 5 coins, in 4 leaps. That's par!"

  (text, before) = (player.press(""), player.state)
  expect player.press(each("h", "b", "hh")) == text and player.state == before
}

test "undo brings back an earlier day hinted or not, as it was left" {
  var player = Player()
  (keys, is_hinted) = each(
    ("{right}hrzz", true),
    ("hnz", true),
    ("{right}bz", true),
    ("{right}rhzz", false),
    ("nhz", false),
    ("nhnhzz", false),
    ("nhzhnz", true),
    // He walks back to where he began, so undo doesn't stop at these restarts.
    ("{right}{left}{left}hrz", true),
    ("{right}{left}{left}rhz", false),
  )

  _ = player.press(keys)
  expect player.win_at_par().ends_with(if is_hinted { "par! With help." } else { "par!" })
}

test "asking after undoing the last walk home still counts as a hint" {
  var player = Player()
  _ = player.win_at_par()
  _ = player.press("zh" + left.repeat(74))
  expect player.farewell().ends_with("That's par! With help.")
}
