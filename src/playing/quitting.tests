// q: when it quits at once, and when it asks first.
import /src/plays { Play }
import /src/rounds { Round }
import ./keys { left, quick_keys, right, to_the_cellar, up }
import ./player { Player }
import ./remarks { quit_question }

test "one q quits if there's nothing to undo, in the help, and once the day is done" {
  var player = Player()
  expect not player.quits_at(each("", "{left}{up}2h", "?", "{right}?", "{to_the_cellar}g"))
  expect player.quits_at("q")
}

test "one q quits a day that's begun if the window is too small to ask" {
  var player = Player()
  _ = player.press(right)
  player.session.resize(each((79, 24), (80, 23), (1, 1), (0, 0)))
  expect player.quits_at("q")
}

test "q in mid-leap lands him and asks, and only a second q in a row quits" {
  var player = Player()
  expect not player.quits_at("{right.repeat(12)} q")
  expect player.hears("") == quit_question
  expect player.state.animation is none and player.press("").contains("leaps 1,")
  expect player.hears("1") == "This child wants green. Enter sells it, and then: 0 hovers."
  expect player.hears("q") == quit_question and not player.session.has_quit()
  expect player.quits_at("q")
}

test "q's question covers the hinted move, and leaves its ◆" {
  var player = Player()
  expect player.hears("{right.repeat(3)}hhq") == quit_question and player.press("").contains("◆")
  expect player.hears("1") == "Walk 9 right, then leap right, aim long."
  expect not player.quits_at("qz") and player.is_home()
  expect player.quits_at("q")
}

test "q's question takes a verdict's place, so h gives the verdict again" {
  var player = Player()
  expect player.hears("{right.repeat(3)}hqh") == "The day can be won in 4 more leaps, 4 in all."
  expect player.hears("h") == "Walk 9 right, then leap right, aim long."
}

test "Esc leaves q's question standing" {
  var player = Player()
  _ = player.press("{right}q")
  expect player.hears("\x1b") == quit_question and player.quits_at("q")
}

test "h, b and ? withdraw q's question, and do what they would after a refusal" {
  var refused = Player(), asked = Player()
  (before, key) = (right + each("", "h", "hh"), each("h", "b", "? "))
  _ = refused.press("{before}t{key}")
  expect asked.hears("{before}q{key}") != quit_question
  expect key == "? " or asked.state == refused.state
  expect asked.hears("1") == refused.hears("1") and asked.state == refused.state
  expect not asked.quits_at("q")
}

test "q's question stands through time and through a key that the game doesn't use" {
  var player = Player()
  expect player.hears("xq") == quit_question and player.press("").contains("○")
  player.session.advance(1h)
  expect player.hears("w") == quit_question and player.quits_at("q")
}

test "no one key ends the game in a day that's begun" (round: Round, play: Play) {
  state = plays.app_after(round, play)
  if state.today == state.round.morning() or state.today.is_done() { return }

  for key in quick_keys() {
    var player = Player.of(state)
    expect not player.quits_at(key)
  }
}

test "a slip onto q changes nothing for a player who plays on" (round: Round, play: Play) {
  var careful = Player(round), clumsy = Player(round)
  for (command, presses) in play {
    plays.hold(edit careful.state, command, presses)
    plays.hold(edit clumsy.state, command, presses)
    expect clumsy.state == careful.state
    if careful.state.today != careful.state.round.morning() and not careful.state.today.is_done() {
      expect not clumsy.quits_at("q")
    }
  }
}
