// The arrows and Space: walking, aiming and leaping, and the score.
import /src/app { App }
import /src/flight { Aim }
import /src/rounds { Round }
import /src/spot { Spot }
import /src/view { picture_row }
import ./keys { down, left, right, up }
import ./player { Player, winning_keys }

test "he turns before he walks" {
  var player = Player()
  _ = player.press(left)
  expect (player.state.facing, player.state.today.spot.column) == (:left, 3)
  _ = player.press(left)
  expect player.state.today.spot.column == 2
}

test "he stops at the town's edge, and the refused step is nothing to undo" {
  var player = Player()
  expect player.hears(left.repeat(5)) == "He can't walk any further that way."
  expect player.state.today.spot.column == 0
  expect player.hears("z") == "" and player.is_home()
  expect player.hears("z") == "There's nothing to undo."
}

test "the aim stops at each end of its range" {
  var player = Player()
  _ = player.press(up.repeat(5))
  expect player.state.aim == :straight_up
  _ = player.press(down.repeat(9))
  expect player.state.aim == :drop
}

test "he lands on the cell that was marked" {
  var player = Player()
  marked = player.press(right.repeat(12)).lines()
  _ = player.press(" ")
  landed = player.state.today.spot
  expect landed.row == 6 and marked[picture_row + landed.row].char_list()[landed.column] == '▼'
}

test "a leap into the open sky is refused, with the reason" {
  var player = Player()
  expect player.press(right.repeat(8) + up + up + " ").contains("He'd float away. He stays put")
  expect player.state.today.leaps == 0
}

test "a drop into the water is refused, with the reason" {
  var player = Player()
  _ = player.press("4x" + right.repeat(35))  // He's heavy, and on the bridge.
  expect player.press(down + down + " ").contains("He'd fall in the water. He stays put")
}

test "a drop over a jetty's pier is refused for the stone, and not for being stuck in the air" {
  var player = Player(:windy_quays)
  _ = player.press("4x1x " + left.repeat(5) + down + down)
  before = player.state.today
  expect before.spot == Spot { column: 28, row: 14 }

  text = player.press(" ")
  expect text.contains("-1 sinks") and player.state.today == before
  expect not text.contains("stuck in the air")
  expect text.contains("There's stone in the way. He stays put until a leap has a landing place.")
}

// The colors that the screen says the leap would burst, in alphabetical order.
fn warned_colors(text: Str) -> List<Text> {
  (_, some(rest)) = text.cut_text("Bursts ") else return []
  (names, some(_)) = rest.cut('!') else panic("the warning is cut short")
  names.split_text(", ").map(name => "{name}").sorted()
}

fn burst_colors(state: App) -> List<Text> {
  state.today.stock.balloons
    .filter(balloon => balloon.place is :burst(_))
    .map(balloon => "{balloon.color.name}")
    .sorted()
}

test "each leap from a winning route costs just the balloons that the screen warned of" {
  var player = Player(:bell_tower), costly_leaps = 0
  for keys in winning_keys(:bell_tower) {
    _ = player.press(keys)
    _ = player.watch()  // Until he has landed, the screen is still about the last leap.
    for aim in Aim.all {
      var state = copy player.state
      while state.aim != aim and not state.today.is_done() {
        state.obey(if Int(state.aim) < Int(aim) { :aim_higher } else { :aim_lower })
      }

      var aiming = Player.of(state)
      (warned, earlier) = (warned_colors(aiming.press("")), burst_colors(state))
      state.obey(:leap)
      expect burst_colors(state) == (earlier + warned).sorted()
      if not warned.is_empty() { costly_leaps += 1 }
    }
  }

  expect costly_leaps > 0
}

test "the top line shows the score, and undo takes a leap off it" {
  var player = Player()
  _ = player.press(down)  // Each glide along the street lands on the next cell.
  for leaps in 1..=3 { expect player.press(" ").contains("leaps {leaps}, par 4") }

  expect player.press("z").contains("leaps 2, par 4")
}

test "each town can be played to its end, where he stays until the next" {
  round = each(Round.all)
  var player = Player(round)
  player.follow_route()
  expect player.press(left + left + " ").contains("in {round.par} leaps. That's par!")
  expect player.press("n").contains(round.next().advice)
}

test "a wasted leap counts against par" {
  var player = Player()
  _ = player.press(down + " ")  // A glide along the street takes him only to the next cell.
  player.follow_route()
  expect player.press("").contains("Home, with 5 coins, in 5 leaps. Par is 4.")
}
