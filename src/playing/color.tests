// The colors on the screen, on terminals of each kind.
import extra/tui { Frame }
import /src/pictures
import /src/plays { Play }
import /src/rounds { Round }
import /src/stock { Color }
import /src/view { picture_row, sum_row, title_row }
import ./keys { to_the_cellar }
import ./player { Player, winning_keys }

test "each number and balloon of In hand can be read on a white terminal" {
  var player = Player(each(Round.all))
  bunches = player.render().runs()[sum_row].filter(run => run.text.contains("●"))
  expect bunches.map(run => run.text[..1]).join("") == "1234"
  for bunch in bunches { expect pictures.contrast(bunch.style, :white) >= 3.0 }
}

fn expect_readable_on_any_terminal(frame: Frame) {
  rows = frame.runs()
  for run in rows[title_row] + rows[sum_row..].join([]) {
    on_white = pictures.contrast(run.style, :white)
    expect on_white >= 4.5 and on_white == pictures.contrast(run.style, :black)
  }
}

test "all text around the picture is as easy to read on white as on black" (
  round: Round,
  play: Play,
) {
  var player = Player.of(plays.app_after(round, play))
  expect_readable_on_any_terminal(player.render())
}

test "it's as easy to read all along a winning route, and in the farewell" {
  var player = Player()
  for keys in winning_keys(:market_street) {
    _ = player.press(keys)
    expect_readable_on_any_terminal(player.render())
  }

  expect player.farewell().starts_with("Home")
}

test "with 16 colors, the morning's balloons aren't on a shade of their own color" {
  (round, color, count) = each((Round.windy_quays, Color.red, 2), (:market_street, :yellow, 1))
  var player = Player(round)
  player.palette = :ansi16
  rows = pictures.on_terminal(player.render(), :ansi16).runs()
  behind = pictures.backgrounds_of(color, rows[picture_row..sum_row])
  expect behind.size == count
  for background in behind { expect not pictures.shades_of(color).has(background) }
}

fn top_left_sky(frame: Frame) -> tui.Color { frame.runs()[picture_row][0].style.background }

test "the sky darkens with each sale, and undo brings its light back" {
  var player = Player()
  expect top_left_sky(player.render()) == :rgb(28, 58, 108)
  _ = player.press(to_the_cellar)
  expect top_left_sky(player.render()) == :rgb(26, 20, 58)
  _ = player.press("z")
  expect top_left_sky(player.render()) == :rgb(27, 28, 68)
}
