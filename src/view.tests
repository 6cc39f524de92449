import ./pictures
import ./playing/keys { down, left, quick_keys, right, up }
import ./playing/player { Player, winning_keys }
import ./playing/remarks { quit_question }
import ./plays { Play }
import ./rounds { Round }

test "the morning's screen shows the sum and where he would land" {
  var player = Player()
  text = player.press("")
  expect text.contains("Lift 18 - body 15 - coins 0 = +3 rises")
  expect text.contains(key_line)
  expect text.contains("He lands at ▼.") and text.contains(Round.market_street.advice)
}

// The other tests find a line by its name, so they'd pass with the lines in any order.
test "each line is on its own row" {
  var player = Player()
  lines = player.press("").lines()
  (row, start) = each(
    (0, " Market Street"),
    (20, " Lift 18"),
    (21, " Aim →"),
    (22, " Serve the high places"),
    (23, " ←→ walk"),
  )

  expect lines[row].starts_with(start)
}

test "a window that's too small asks for more room, and he waits" {
  var player = Player(size: each((79, 24), (80, 23)))
  expect player.press(" ").contains("at least 80 by 24") and player.state.today.leaps == 0
  _ = player.press("q")
  expect player.session.has_quit()
}

test "a screen of any size can be drawn" (columns: u8, rows: u8) {
  var player = Player(size: (Int(columns), Int(rows)))
  _ = player.press(" ")
}

test "the help fits on the screen, and the key that closes it does nothing else" {
  var player = Player()
  text = player.press("?")
  expect words.help.lines().all(line => text.contains(line))
  expect not player.press(each(" ", "\r", "\x1b", "?")).contains("Press Space to play.")
  expect player.state.today == Round.market_street.morning()
}

// The proofs keep everything inside the map, so all of the map has to be on the screen.
test "every town's map is exactly the size of the picture" {
  town = each(Round.all).morning().town
  expect (town.columns, town.cells.size) == (screen_columns, picture_rows)
}

test "a bigger window shows the whole screen, in its middle" {
  (columns, rows) = each((81, 25), (90, 30), (200, 60))
  var small = Player(), big = Player(size: (columns, rows))
  (left_margin, top_margin) = ((columns - 80) / 2, (rows - 24) / 2)
  shown = big.press("").lines()
  for row, line in small.press("").lines() {
    expect shown[top_margin + row].trim_end() == (" ".repeat(left_margin) + line).trim_end()
  }
}

test "the aim line shows which way he faces, and marks just his aim" {
  (key, arrow) = each((left, "←"), (right, "→"))
  (presses, name) = each((0, "drop"), (1, "glide"), (2, "long"), (3, "high"), (4, "up"))
  var player = Player()
  expect player.press(key + down.repeat(4) + up.repeat(presses)).contains("Aim {arrow}")

  marked = player.render().runs()[aim_row].filter(run => run.style.reverse)
  expect marked.map(run => run.text.trim()) == [name]
}

test "the key line names h, and the help names h and b" {
  var player = Player()
  expect player.press("").contains("h hint  ? help")
  expect player.press("?").contains("h  hint") and player.press("").contains("b  go back")
}

test "the help says how to tell balloons apart without color" {
  var player = Player()
  expect player.press("?").contains("Without color, tell balloons apart by the lines below")
}

test "g does nothing while the help is open" {
  var player = Player()
  _ = player.press("{right}?g ")
  expect not player.is_home()
}

test "the help names g" {
  var player = Player()
  expect player.press("?").contains("g  go home")
}

test "each number and balloon of In hand can be read on a white terminal" {
  var player = Player(each(Round.all))
  bunches = player.render().runs()[sum_row].filter(run => run.text.contains("●"))
  expect bunches.map(run => run.text[..1]).join("") == "1234"
  for bunch in bunches { expect pictures.contrast(bunch.style, :white) >= 3.0 }
}

fn expect_readable_on_any_terminal(frame: Frame) {
  rows = frame.runs()
  for run in rows[title_row] + rows[sum_row..].join([]) {
    on_white = pictures.contrast(run.style, :white)
    expect on_white >= 4.5 and on_white == pictures.contrast(run.style, :black)
  }
}

test "all text around the picture is as easy to read on white as on black" (
  round: Round,
  play: Play,
) {
  var player = Player.of(plays.app_after(round, play))
  expect_readable_on_any_terminal(player.render())
}

test "it's as easy to read all along a winning route, and in the farewell" {
  var player = Player()
  for keys in winning_keys(:market_street) {
    _ = player.press(keys)
    expect_readable_on_any_terminal(player.render())
  }

  expect player.farewell().starts_with("Home")
}

test "with 16 colors, the morning's balloons aren't on a shade of their own color" {
  (round, color, count) = each((Round.windy_quays, Color.red, 2), (:market_street, :yellow, 1))
  var player = Player(round)
  player.palette = :ansi16
  rows = pictures.on_terminal(player.render(), :ansi16).runs()
  behind = pictures.backgrounds_of(color, rows[picture_row..sum_row])
  expect behind.size == count
  for background in behind { expect not pictures.shades_of(color).has(background) }
}

test "the game can be played with Caps Lock on" {
  var player = Player()
  expect player.press("N{right.repeat(4)}4T").contains("held 6  tied 1")
  expect player.state.round == :windy_quays and player.press("U").contains("held 7")
  expect player.press("X").contains("held 6  tied 0  sold 0  lost 1")
  expect player.press("Z").contains("held 7") and not player.is_home()
  _ = player.press("G")
  expect player.is_home()
  expect player.hears("RH") == "The day can be won in 9 more leaps, 9 in all."
  expect player.hears(each("B", "1B")) == "The day can be won in 9 more leaps, 9 in all."
  expect player.hears("Q") == quit_question and player.quits_at("q")
}

type Situation = playing | asked_to_quit | reading_help | window_too_small

// The state, the screen and whether the game has ended, after one key.
fn outcome_of(key: Str, state: App, situation: Situation) -> (App, Text, Bool) {
  var player = Player.of(state)
  match situation {
    :playing => {}
    :asked_to_quit => _ = player.state.ask_to_quit()
    :reading_help => player.state.open_help()
    :window_too_small => player.session.resize((40, 10))
  }

  text = player.press(key)
  (player.state, text, player.session.has_quit())
}

test "a capital does just what its small letter does" (round: Round, play: Play, now: Situation) {
  state = plays.app_after(round, play)
  for key in quick_keys().filter(key => key.size == 1 and key[0] is 'A'..='Z') {
    expect outcome_of(key, state, now) == outcome_of(key.lower_ascii(), state, now)
  }
}

test "H and B do just what h and b do" {
  var player = Player()
  _ = player.press(each("", "h", "2xxx"))
  (key, now) = (each("H", "B"), each(Situation.all))
  expect outcome_of(key, player.state, now) == outcome_of(key.lower_ascii(), player.state, now)
}
