// A capital does what its small letter does.
import /src/app { App }
import /src/plays { Play }
import /src/rounds { Round }
import ./keys { quick_keys, right }
import ./player { Player }
import ./remarks { quit_question }

test "the game can be played with Caps Lock on" {
  var player = Player()
  expect player.press("N{right.repeat(4)}4T").contains("held 6  tied 1")
  expect player.state.round == :windy_quays and player.press("U").contains("held 7")
  expect player.press("X").contains("held 6  tied 0  sold 0  lost 1")
  expect player.press("Z").contains("held 7") and not player.is_home()
  _ = player.press("G")
  expect player.is_home()
  expect player.hears("RH") == "The day can be won in 9 more leaps, 9 in all."
  expect player.hears(each("B", "1B")) == "The day can be won in 9 more leaps, 9 in all."
  expect player.hears("Q") == quit_question and player.quits_at("q")
}

type Situation = playing | asked_to_quit | reading_help | window_too_small

// The state, the screen and whether the game has ended, after one key.
fn outcome_of(key: Str, state: App, situation: Situation) -> (App, Text, Bool) {
  var player = Player.of(state)
  match situation {
    :playing => {}
    :asked_to_quit => _ = player.state.ask_to_quit()
    :reading_help => player.state.open_help()
    :window_too_small => player.session.resize((40, 10))
  }

  text = player.press(key)
  (player.state, text, player.session.has_quit())
}

test "a capital does just what its small letter does" (round: Round, play: Play, now: Situation) {
  state = plays.app_after(round, play)
  for key in quick_keys().filter(key => key.size == 1 and key[0] is 'A'..='Z') {
    expect outcome_of(key, state, now) == outcome_of(key.lower_ascii(), state, now)
  }
}

test "H and B do just what h and b do" {
  var player = Player()
  _ = player.press(each("", "h", "2xxx"))
  (key, now) = (each("H", "B"), each(Situation.all))
  expect outcome_of(key, player.state, now) == outcome_of(key.lower_ascii(), player.state, now)
}
