import ./pictures
import ./playing/keys { down, left, quick_keys, right, to_the_cellar, up }
import ./playing/player { Player, winning_keys }
import ./playing/remarks { lost_day, no_walk_home, offer_of_g, quit_question }
import ./plays { Play }
import ./rounds { Round }
import ./spot { Spot }

test "the morning's screen shows the sum and where he would land" {
  var player = Player()
  text = player.press("")
  expect text.contains("Lift 18 - body 15 - coins 0 = +3 rises")
  expect text.contains(key_line)
  expect text.contains("He lands at ▼.") and text.contains(Round.market_street.advice)
}

// The other tests find a line by its name, so they'd pass with the lines in any order.
test "each line is on its own row" {
  var player = Player()
  lines = player.press("").lines()
  (row, start) = each(
    (0, " Market Street"),
    (20, " Lift 18"),
    (21, " Aim →"),
    (22, " Serve the high places"),
    (23, " ←→ walk"),
  )

  expect lines[row].starts_with(start)
}

test "a window that's too small asks for more room, and he waits" {
  var player = Player(size: each((79, 24), (80, 23)))
  expect player.press(" ").contains("at least 80 by 24") and player.state.today.leaps == 0
  _ = player.press("q")
  expect player.session.has_quit()
}

test "a screen of any size can be drawn" (columns: u8, rows: u8) {
  var player = Player(size: (Int(columns), Int(rows)))
  _ = player.press(" ")
}

test "the help fits on the screen, and the key that closes it does nothing else" {
  var player = Player()
  text = player.press("?")
  expect words.help.lines().all(line => text.contains(line))
  expect not player.press(each(" ", "\r", "\x1b", "?")).contains("Press Space to play.")
  expect player.state.today == Round.market_street.morning()
}

test "q quits from the help" {
  var player = Player()
  _ = player.press("?q")
  expect player.session.has_quit()
}

// The proofs keep everything inside the map, so all of the map has to be on the screen.
test "every town's map is exactly the size of the picture" {
  town = each(Round.all).morning().town
  expect (town.columns, town.cells.size) == (screen_columns, picture_rows)
}

test "a bigger window shows the whole screen, in its middle" {
  (columns, rows) = each((81, 25), (90, 30), (200, 60))
  var small = Player(), big = Player(size: (columns, rows))
  (left_margin, top_margin) = ((columns - 80) / 2, (rows - 24) / 2)
  shown = big.press("").lines()
  for row, line in small.press("").lines() {
    expect shown[top_margin + row].trim_end() == (" ".repeat(left_margin) + line).trim_end()
  }
}

test "the aim line shows which way he faces, and marks just his aim" {
  (key, arrow) = each((left, "←"), (right, "→"))
  (presses, name) = each((0, "drop"), (1, "glide"), (2, "long"), (3, "high"), (4, "up"))
  var player = Player()
  expect player.press(key + down.repeat(4) + up.repeat(presses)).contains("Aim {arrow}")

  marked = player.render().runs()[aim_row].filter(run => run.style.reverse)
  expect marked.map(run => run.text.trim()) == [name]
}

test "he's sent home once everyone is served, and not before" {
  var player = Player(), reminders = 0
  for keys in winning_keys(:market_street) {
    if player.press(keys).contains("Press g to take him home.") {
      expect player.state.today.waiting().is_empty()
      reminders += 1
    }
  }

  expect reminders > 0
}

test "the key line names h, and the help names h and b" {
  var player = Player()
  expect player.press("").contains("h hint  ? help")
  expect player.press("?").contains("h  hint") and player.press("").contains("b  go back")
}

test "the help says how to tell balloons apart without color" {
  var player = Player()
  expect player.press("?").contains("Without color, tell balloons apart by the lines below")
}

test "g after the last sale ends the day, and z puts him back in the cellar" {
  var player = Player()
  expect player.hears("{to_the_cellar}1") == offer_of_g
  in_cellar = player.state.today
  text = player.press("g")
  expect player.state.animation is none and text.contains("held 2  tied 0  sold 5")
  expect player.farewell() == "Home, with 5 coins, in 4 leaps. That's par!"

  done = player.state
  expect player.press("g") == text and player.state == done
  expect player.press("z").contains("0 waiting  leaps 4") and player.state.today == in_cellar
}

test "g with children waiting leaves him at home, and isn't part of the walk before it" {
  var player = Player()
  text = player.press("{right.repeat(12)}g")
  expect player.is_home() and player.state.facing == :right
  expect text.contains("held 7") and text.contains("5 waiting  leaps 0")

  home = player.state.today.spot
  _ = player.press("z")
  expect player.state.today.spot == Spot { ..home, column: home.column + 12 }
  expect player.hears("z") == "" and player.is_home()
  expect player.hears("z") == "There's nothing to undo."
}

test "g at home is refused, and leaves nothing to undo" {
  var player = Player()
  expect player.hears("g") == "He's home already."
  expect player.hears("z") == "There's nothing to undo."
}

test "g leaves what's tied, his facing, aim and color, and isn't part of the walk after it" {
  var player = Player()
  _ = player.press("n{right.repeat(4)}4t{up}")
  at_railing = player.state.today
  expect player.press("g").contains("held 6  tied 1") and player.is_home()
  expect player.state.round == :windy_quays and player.state.today.stock == at_railing.stock
  expect (player.state.facing, player.state.aim, player.state.picked) == (:right, :high, :red)

  _ = player.press("{right}{right}z")
  expect player.is_home()
  expect player.hears("z") == "Tied here: red." and player.state.today == at_railing
}

test "g in mid-leap acts from where he lands" {
  var player = Player()
  text = player.press("2xx g")
  expect player.is_home() and player.state.animation is none
  expect text.contains("held 5  tied 0  sold 0  lost 2") and text.contains("leaps 1,")
  expect player.press("z").contains("leaps 1,")
  expect player.state.today.spot == Spot { column: 33, row: 12 }
}

test "g takes away the hinted move and its ◆, and the day stays helped" {
  var player = Player()
  expect player.hears("{right.repeat(3)}hh") == "Walk 9 right, then leap right, aim long."
  expect player.press("").contains("◆")
  expect player.hears("g") == "" and not player.press("").contains("◆")
  expect player.hears("h") == "The day can be won in 4 more leaps, 4 in all."
  _ = player.press("{to_the_cellar}g")
  expect player.farewell().ends_with("That's par! With help.")
}

test "a refused g only covers the hinted move, and doesn't break a run of steps" {
  var player = Player()
  _ = player.press("{right.repeat(12)} ")
  landed = player.state.today
  move = player.hears("{left}{left}hh")
  expect player.hears("g") == no_walk_home and player.hears("1") == move
  _ = player.press("{left}z")
  expect player.state.today == landed
}

test "g says so if he's only too light for the steps on the way" {
  var player = Player()
  expect player.hears("{right.repeat(35)}g").starts_with("He's too light to go down steps.")
  _ = player.press("4xg")
  expect player.is_home()
}

test "g at any point of a winning route saves none of its leaps" {
  round = each(Round.all)
  var player = Player(round)
  for keys in winning_keys(round) {
    _ = player.press(keys)
    var state = copy player.state
    state.obey(:go_home)
    expect state.today.is_done()
      == (state.today.waiting().is_empty() and state.today.leaps == round.par)
  }
}

test "g doesn't get him out of a day that h calls lost" {
  var player = Player()
  expect player.hears("n{up} \rh") == lost_day
  expect player.hears("g") == no_walk_home and player.hears("h") == lost_day
}

test "g does nothing while the help is open" {
  var player = Player()
  _ = player.press("{right}?g ")
  expect not player.is_home()
}

test "the reminder offers g only once it would take him home" {
  var player = Player(:bell_tower), reminders = List<Text>()
  for keys in winning_keys(:bell_tower) {
    remark = player.hears(keys)
    if not remark.starts_with("Everyone has a balloon.") { continue }
    var state = copy player.state
    state.obey(:go_home)
    expect state.today.is_done() == remark.contains("Press g")
    reminders.push_unique(remark)
  }

  expect reminders == ["Everyone has a balloon. Now get him home to ⌂.", offer_of_g]
}

test "the help names g" {
  var player = Player()
  expect player.press("?").contains("g  go home")
}

test "q in mid-leap lands him and asks, and only a second q in a row quits" {
  var player = Player()
  expect not player.quits_at("{right.repeat(12)} q")
  expect player.hears("") == quit_question
  expect player.state.animation is none and player.press("").contains("leaps 1,")
  expect player.hears("1") == "This child wants green. Enter sells it, and then: 0 hovers."
  expect player.hears("q") == quit_question and not player.session.has_quit()
  expect player.quits_at("q")
}

test "q's question covers the hinted move, and leaves its ◆" {
  var player = Player()
  expect player.hears("{right.repeat(3)}hhq") == quit_question and player.press("").contains("◆")
  expect player.hears("1") == "Walk 9 right, then leap right, aim long."
  expect not player.quits_at("qz") and player.is_home()
  expect player.quits_at("q")
}

test "one q quits if there's nothing to undo, in the help, and once the day is done" {
  var player = Player()
  expect not player.quits_at(each("", "{left}{up}2h", "{right}?", "{to_the_cellar}g"))
  expect player.quits_at("q")
}

test "one q quits a day that's begun if the window is too small to ask" {
  var player = Player()
  _ = player.press(right)
  player.session.resize(each((79, 24), (80, 23), (1, 1), (0, 0)))
  expect player.quits_at("q")
}

test "h, b and ? withdraw q's question, and do what they would after a refusal" {
  var refused = Player(), asked = Player()
  (before, key) = (right + each("", "h", "hh"), each("h", "b", "? "))
  _ = refused.press("{before}t{key}")
  expect asked.hears("{before}q{key}") != quit_question
  expect key == "? " or asked.state == refused.state
  expect asked.hears("1") == refused.hears("1") and asked.state == refused.state
  expect not asked.quits_at("q")
}

test "q's question stands through time and through a key that the game doesn't use" {
  var player = Player()
  expect player.hears("xq") == quit_question and player.press("").contains("○")
  player.session.advance(1h)
  expect player.hears("w") == quit_question and player.quits_at("q")
}

test "no one key ends the game in a day that's begun" (round: Round, play: Play) {
  state = plays.app_after(round, play)
  if state.today == state.round.morning() or state.today.is_done() { return }

  for key in quick_keys() {
    var player = Player.of(state)
    expect not player.quits_at(key)
  }
}

test "a slip onto q changes nothing for a player who plays on" (round: Round, play: Play) {
  var careful = Player(round), clumsy = Player(round)
  for (command, presses) in play {
    plays.hold(edit careful.state, command, presses)
    plays.hold(edit clumsy.state, command, presses)
    expect clumsy.state == careful.state
    if careful.state.today != careful.state.round.morning() and not careful.state.today.is_done() {
      expect not clumsy.quits_at("q")
    }
  }
}

test "each number and balloon of In hand can be read on a white terminal" {
  var player = Player(each(Round.all))
  bunches = player.render().runs()[sum_row].filter(run => run.text.contains("●"))
  expect bunches.map(run => run.text[..1]).join("") == "1234"
  for bunch in bunches { expect pictures.contrast(bunch.style, :white) >= 3.0 }
}

fn expect_readable_on_any_terminal(frame: Frame) {
  rows = frame.runs()
  for run in rows[title_row] + rows[sum_row..].join([]) {
    on_white = pictures.contrast(run.style, :white)
    expect on_white >= 4.5 and on_white == pictures.contrast(run.style, :black)
  }
}

test "all text around the picture is as easy to read on white as on black" (
  round: Round,
  play: Play,
) {
  var player = Player.of(plays.app_after(round, play))
  expect_readable_on_any_terminal(player.render())
}

test "it's as easy to read all along a winning route, and in the farewell" {
  var player = Player()
  for keys in winning_keys(:market_street) {
    _ = player.press(keys)
    expect_readable_on_any_terminal(player.render())
  }

  expect player.farewell().starts_with("Home")
}

test "with 16 colors, the morning's balloons aren't on a shade of their own color" {
  (round, color, count) = each((Round.windy_quays, Color.red, 2), (:market_street, :yellow, 1))
  var player = Player(round)
  player.palette = :ansi16
  rows = pictures.on_terminal(player.render(), :ansi16).runs()
  behind = pictures.backgrounds_of(color, rows[picture_row..sum_row])
  expect behind.size == count
  for background in behind { expect not pictures.shades_of(color).has(background) }
}

test "the game can be played with Caps Lock on" {
  var player = Player()
  expect player.press("N{right.repeat(4)}4T").contains("held 6  tied 1")
  expect player.state.round == :windy_quays and player.press("U").contains("held 7")
  expect player.press("X").contains("held 6  tied 0  sold 0  lost 1")
  expect player.press("Z").contains("held 7") and not player.is_home()
  _ = player.press("G")
  expect player.is_home()
  expect player.hears("RH") == "The day can be won in 9 more leaps, 9 in all."
  expect player.hears(each("B", "1B")) == "The day can be won in 9 more leaps, 9 in all."
  expect player.hears("Q") == quit_question and player.quits_at("q")
}

type Situation = playing | asked_to_quit | reading_help | window_too_small

// The state, the screen and whether the game has ended, after one key.
fn outcome_of(key: Str, state: App, situation: Situation) -> (App, Text, Bool) {
  var player = Player.of(state)
  match situation {
    :playing => {}
    :asked_to_quit => _ = player.state.ask_to_quit()
    :reading_help => player.state.open_help()
    :window_too_small => player.session.resize((40, 10))
  }

  text = player.press(key)
  (player.state, text, player.session.has_quit())
}

test "a capital does just what its small letter does" (round: Round, play: Play, now: Situation) {
  state = plays.app_after(round, play)
  for key in quick_keys().filter(key => key.size == 1 and key[0] is 'A'..='Z') {
    expect outcome_of(key, state, now) == outcome_of(key.lower_ascii(), state, now)
  }
}

test "H and B do just what h and b do" {
  var player = Player()
  _ = player.press(each("", "h", "2xxx"))
  (key, now) = (each("H", "B"), each(Situation.all))
  expect outcome_of(key, player.state, now) == outcome_of(key.lower_ascii(), player.state, now)
}

test "beside a railing, the reminder still offers g, whether or not anything is tied there" {
  var player = Player()
  expect player.hears(to_the_cellar + left.repeat(41)) == offer_of_g
  expect player.hears("2t") == offer_of_g and player.press("").contains("held 1  tied 1")
  _ = player.press("g")
  expect player.farewell() == "Home, with 5 coins, in 4 leaps. That's par!"
}

test "following the hints in the bell tower, he's offered g when the last leap lands" {
  set_time_limit(240s)  // Each of some thirty moves takes a search.
  var player = Player()
  _ = player.press("nn")
  while not player.state.today.waiting().is_empty() { player.do_as_told(player.hears("hh")) }

  expect player.state.today.leaps == 13 and not player.hears("hh").contains("press g")
  expect player.hears("g") == no_walk_home
  while player.state.today.leaps < 17 { player.do_as_told(player.hears("hh")) }

  _ = player.watch()
  expect player.state.today.railing() is not none and player.hears("") == offer_of_g
}

test "the hinted walk home offers g, with the same count and ◆" {
  var player = Player()
  expect player.hears("{to_the_cellar}hh") == "Walk 73 left, or press g."
  expect player.hears(left.repeat(3)) == "Walk 71 left, or press g."
  expect player.press("").contains("◆")
  _ = player.press("g")
  expect player.farewell() == "Home, with 5 coins, in 4 leaps. That's par! With help."
}
