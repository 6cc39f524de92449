// The seller, his balloons and the marks of his leap can all be seen, wherever play takes him.
import /src/plays { Play }
import /src/rounds { Round }
import /src/spot { Spot }
import /src/view { title_row }
import ./keys { down, right, to_the_tower, up }
import ./player { Player, picture_in, winning_keys }

fn shows_seller(text: Str) -> Bool { ["☻", "Λ"].all(mark => picture_in(text).count(mark) == 1) }

// How many ●, ○ and ʃ there are in the picture.
fn balloon_counts(text: Str) -> List<Int> {
  ["●", "○", "ʃ"].map(mark => picture_in(text).count(mark))
}

test "a leap to the very top of the bell tower is refused, with the reason" {
  var player = Player()
  _ = player.press("nn" + up + " " + down + "3x")
  aimed = player.watch()
  expect aimed.contains("He'd land out of sight.") and not picture_in(aimed).contains("▼")

  before = player.state.today
  text = player.press(" ")
  expect player.state.today == before and shows_seller(text)
  expect text.contains("He'd land out of sight. He stays put")
}

test "he can't walk up the bell tower and out of the picture" {
  var player = Player()
  for key in to_the_tower + List.filled(4, right) {
    _ = player.press(key)
    expect shows_seller(player.watch())
  }

  expect player.press("").contains("He'd be out of sight up there.")
  expect player.state.today.spot == Spot { column: 41, row: 1 }
}

test "the warning doesn't hide his head when he's at the top of the picture" {
  var player = Player()
  text = player.press(to_the_tower.join("") + up.repeat(4))
  expect text.contains("He'd float away.")
  expect shows_seller(text) and picture_in(text).count("!") == 1
}

test "his bunch stays in the picture on the way up the bell tower" {
  var player = Player()
  for key in to_the_tower + List.filled(4, right) {
    _ = player.press(key)
    expect balloon_counts(player.watch()) == [7, 0, 0]
  }
}

test "his bunch makes room for a child on the balcony above" {
  var player = Player()
  text = player.press("n" + right + right)
  expect balloon_counts(text) == [7, 0, 0]
  expect [9, 10].map(row => picture_in(text).lines()[row].char_list()[16]) == ['1', '☺']
}

test "held and sold balloons are all seen from the highest roof" {
  var player = Player()
  _ = player.press(right.repeat(12) + " \r ")
  text = player.watch()
  expect text.contains("held 6  tied 0  sold 1") and balloon_counts(text) == [7, 0, 0]
  expect player.sees('●', :green).has(Spot { column: 28, row: 5 })
}

test "a balloon that he has just tied is seen by the railing" {
  var player = Player()
  text = player.press("n" + right.repeat(4) + "4t")
  expect text.contains("held 6  tied 1") and balloon_counts(text) == [7, 0, 0]
  expect player.sees('●', :red) == [Spot { column: 19, row: 11 }, Spot { column: 19, row: 13 }]
}

test "a balloon that's let go on a high roof is seen beside his bunch" {
  var player = Player()
  _ = player.press("nn" + up + " " + down + "3x")
  expect balloon_counts(player.watch()) == [6, 1, 0]
  expect player.sees('○', :blue) == [Spot { column: 9, row: 0 }]
}

test "a lost balloon is seen beside the warning" {
  var player = Player()
  _ = player.press(right.repeat(8) + "2x" + up + up)
  text = player.watch()
  expect text.contains("He'd float away.") and picture_in(text).count("!") == 1
  expect balloon_counts(text) == [6, 1, 0]
  expect player.sees('○', :green) == [Spot { column: 12, row: 0 }]
}

test "all seven balloons are seen at each point of a winning route" {
  round = each(Round.all)
  var player = Player(round)
  for keys in winning_keys(round) {
    _ = player.press(keys)
    expect balloon_counts(player.watch()).sum() == 7
  }

  expect player.state.today.is_done() and player.state.today.leaps == [4, 9, 17][Int(round)]
}

test "the picture agrees with the top line and the aim line" (round: Round, play: Play) {
  var player = Player(round)
  for (command, presses) in play {
    plays.hold(edit player.state, command, presses)
    _ = player.press("")
    text = player.watch()
    [.., "held", held, "tied", tied, "sold", sold, "lost", lost] =
      text.lines()[title_row].words().list() else panic("the top line has no ledger")
    counts = balloon_counts(text)
    expect counts[0] == [held, tied, sold].sum(word => word.to_int() else panic("not a number"))
    expect counts[1] + counts[2] == lost.to_int()
    expect picture_in(text).count("▼") == text.count("He lands at ▼.")
    expect shows_seller(text)
  }
}
