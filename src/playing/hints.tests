// h: the verdict, and then the hinted move and its ◆.
import /src/rounds { Round }
import ./keys { down, left, right, to_the_cellar, to_the_first_child, up }
import ./player { Player, picture_in }
import ./remarks { lost_day }

test "each morning can be won in its par" {
  var player = Player()
  expect player.hears("h") == "The day can be won in 4 more leaps, 4 in all."
  expect player.hears("nh") == "The day can be won in 9 more leaps, 9 in all."
  expect player.hears("nh") == "The day can be won in 17 more leaps, 17 in all."
}

test "a hint that's asked for in mid-leap is about where he lands" {
  var player = Player()
  expect player.hears(right.repeat(12) + " h") == "The day can be won in 3 more leaps, 4 in all."
  expect player.state.animation is none

  player = Player()
  expect player.hears(" h") == "The day can be won in 5 more leaps, 6 in all."
}

test "the verdict counts down to one leap, and then to none" {
  var player = Player()
  (before_last_leap, _) = to_the_cellar.cut_last(' ')
  expect player.hears("{before_last_leap}h") == "The day can be won in 1 more leap, 4 in all."

  player = Player()
  expect player.hears("{to_the_cellar}h") == "The day can be won with no more leaps, 4 in all."
}

test "the verdict lasts until the next command, and opening the help isn't one" {
  var player = Player()
  verdict = player.hears("h")
  expect player.hears("? ") == verdict
  expect player.hears(each(up, left, "2")) == ""
}

test "he's told that the day is lost only when he asks" {
  var player = Player()
  expect player.hears("n{up} \r") == "The yellow balloon goes, and a coin drops in his pocket."
  expect player.hears("h") == lost_day
  expect player.hears("h") == lost_day
}

test "a player who only makes the next move gets home at par, as he's promised all the way" {
  set_time_limit(240s)  // Each of some thirty moves takes a search.
  round = each(Round.all)
  var player = Player(round)
  while not player.state.today.is_done() {
    expect player.hears("h").ends_with(", {round.par} in all.")
    player.do_as_told(player.hears("h"))
    expect player.state.next_move is none
  }

  (coins, leaps) = [(5, 4), (7, 9), (6, 17)][Int(round)]
  expect player.farewell() == "Home, with {coins} coins, in {leaps} leaps. That's par! With help."
}

test "the walk home is counted afresh at each step, and the spare greens are kept" {
  var player = Player()
  expect player.hears("{to_the_cellar}hh") == "Walk 73 left, or press g."
  expect player.hears(left) == "Walk 73 left, or press g."
  expect player.hears(left) == "Walk 72 left, or press g."
  expect player.hears("h") == "Walk 72 left, or press g."
  expect player.hears("{up}{down}3") == "Walk 72 left, or press g."
  expect player.hears(right.repeat(2)) == "Walk 73 left, or press g."
  expect player.hears(left.repeat(3)) == "Walk 71 left, or press g."
  expect player.press("").contains("◆")
  expect player.hears(each(left.repeat(71), "g")).starts_with("Press n for the next town")
  expect player.farewell() == "Home, with 5 coins, in 4 leaps. That's par! With help."
}

test "the move stays when he walks past its end, and goes when it's carried out" {
  var player = Player()
  expect player.hears("{to_the_first_child}hh") == "Sell."
  expect player.hears(left) == "Walk 1 right, then sell."
  expect player.hears(right + right) == "Sell."
  _ = player.press("\r")
  expect not player.hears(up).contains("ell")
}

test "the move goes on a leap, a balloon's move, undo, restart or a change of town" {
  var player = Player(:windy_quays)
  _ = player.press("{right.repeat(4)}4thh")
  expect player.state.next_move is not none
  _ = player.press(each("{down} ", "t", "u", "x", "z", "r", "n"))
  expect player.state.notice is not some(:refused(_)) and player.state.next_move is none
}

test "a refusal covers the move until the next command" {
  var player = Player()
  move = player.hears("{right.repeat(8)}hh")
  (keys, refusal) =
    each(("\r", "No child"), ("t", "There's no railing"), ("{up}{up} ", "He'd float"))
  expect player.hears(keys).starts_with(refusal)
  expect player.hears(each("h", "2", down)) == move
}

test "an undo with nothing to take back only covers the move" {
  var player = Player()
  move = player.hears("hh")
  expect player.hears("z") == "There's nothing to undo." and player.hears(up) == move
}

test "the ◆ is on the walk's end for as long as there's walking left" {
  var player = Player()
  expect not picture_in(player.press("{to_the_cellar}h")).contains("◆")

  home = player.state.today.town.home
  for keys in ["h", left, left, "t"] {
    expect picture_in(player.press(keys)).lines()[home.row].char_list()[home.column] == '◆'
  }

  expect not player.press(each(left.repeat(72), "z")).contains("◆")
}

test "there's no ◆ for a move that's made where he stands" {
  var player = Player()
  expect not player.press("{to_the_first_child}hh").contains("◆")
  expect player.press(left + left).contains("◆")
}

test "asking for hints doesn't break a run of steps" {
  var player = Player()
  _ = player.press("{right.repeat(3)}hh{right.repeat(3)}z")
  expect player.state.today == Round.market_street.morning()
  expect player.win_at_par().ends_with("That's par! With help.")
}

test "a hint doesn't make a restart into something to undo" {
  var player = Player()
  expect player.hears("hrz") == "There's nothing to undo."
}
