// The screen's lines, and the window around them. What the keys do is tested in playing/.
import ./playing/keys { down, left, right, up }
import ./playing/player { Player }
import ./rounds { Round }

test "the morning's screen shows the sum and where he would land" {
  var player = Player()
  text = player.press("")
  expect text.contains("Lift 18 - body 15 - coins 0 = +3 rises")
  expect text.contains(words.key_line)
  expect text.contains("He lands at ▼.") and text.contains(Round.market_street.advice)
}

// The other tests find a line by its name, so they'd pass with the lines in any order.
test "each line is on its own row" {
  var player = Player()
  lines = player.press("").lines()
  (row, start) = each(
    (0, " Market Street"),
    (20, " Lift 18"),
    (21, " Aim →"),
    (22, " Serve the high places"),
    (23, " ←→ walk"),
  )

  expect lines[row].starts_with(start)
}

test "a window that's too small asks for more room, and he waits" {
  var player = Player(size: each((79, 24), (80, 23)))
  expect player.press(" ").contains("at least 80 by 24") and player.state.today.leaps == 0
  _ = player.press("q")
  expect player.session.has_quit()
}

test "keys in a window that's too small leave the screen just as it was" {
  var player = Player()
  text = player.press("{right.repeat(3)}hh")
  expect text.contains("◆") and text.contains("Walk 9 right, then leap right, aim long.")

  before = player.render().runs()
  player.session.resize((60, 20))
  _ = player.press("{right}{right}zxn")
  player.session.resize((80, 24))
  expect player.render().runs() == before
}

test "a screen of any size can be drawn" (columns: u8, rows: u8) {
  var player = Player(size: (Int(columns), Int(rows)))
  _ = player.press(" ")
}

// The proofs keep everything inside the map, so all of the map has to be on the screen.
test "every town's map is exactly the size of the picture" {
  town = each(Round.all).morning().town
  expect (town.columns, town.cells.size) == (screen_columns, picture_rows)
}

test "a bigger window shows the whole screen, in its middle" {
  (columns, rows) = each((81, 25), (90, 30), (200, 60))
  var small = Player(), big = Player(size: (columns, rows))
  (left_margin, top_margin) = ((columns - 80) / 2, (rows - 24) / 2)
  shown = big.press("").lines()
  for row, line in small.press("").lines() {
    expect shown[top_margin + row].trim_end() == (" ".repeat(left_margin) + line).trim_end()
  }
}

test "the aim line shows which way he faces, and marks just his aim" {
  (key, arrow) = each((left, "←"), (right, "→"))
  (presses, name) = each((0, "drop"), (1, "glide"), (2, "long"), (3, "high"), (4, "up"))
  var player = Player()
  expect player.press(key + down.repeat(4) + up.repeat(presses)).contains("Aim {arrow}")

  marked = player.render().runs()[aim_row].filter(run => run.style.reverse)
  expect marked.map(run => run.text.trim()) == [name]
}
