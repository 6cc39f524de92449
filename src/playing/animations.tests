// A leap and an escaping balloon are played back, a picture at a time.
import /src/rounds { Round }
import ./keys { right }
import ./player { Player, winning_keys }

fn row_of(text: Str, mark: Str) -> Int? { text.lines().find_where(line => line.contains(mark)) }

test "he's seen on every row of his way up" {
  var player = Player()
  var rows: List<Int?> = [row_of(player.press(right.repeat(12) + " "), "Λ")]
  while player.state.animation is not none { rows.push(row_of(player.next_picture(), "Λ")) }
  rows.dedup()
  expect rows == List.filled_by(9, climbed => some(15 - climbed))
}

test "a balloon that's let go is seen rising" {
  var player = Player()
  expect not player.press("x").contains("○")
  for _ in 0..10 { _ = player.next_picture() }
  expect player.press("").lines()[2].contains("●")
  expect row_of(player.next_picture(), "○") == 1
}

test "the first leap of the day is played for its full time" {
  var player = Player(), elapsed = 0ms
  _ = player.press(right.repeat(12))
  ticks = player.state.preview().end().tick
  _ = player.press(" ")
  while player.state.animation is not none {
    elapsed += player.session.next_timeout() else panic("nothing is moving")
    _ = player.next_picture()
  }

  expect elapsed >= 25ms * ticks
}

test "every picture of a leap or an escaping balloon is shown for its own time" {
  round = each(Round.all)
  var player = Player(round)
  for keys in ["x", "z"].map(key => "{key}") + winning_keys(round) {
    _ = player.press(keys)
    while player.state.animation is some(playing) {
      expect player.session.next_timeout() == max(playing.pause(), 1ms)  // No timer is shorter.
      _ = player.next_picture()
    }
  }
}

test "a key that's typed during a leap acts where he lands" {
  var player = Player()
  expect player.press(right.repeat(12) + " \r").contains("sold 1")
}
