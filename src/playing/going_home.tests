// g: going home at once, and the remarks that offer it.
import /src/rounds { Round }
import /src/spot { Spot }
import ./keys { left, right, to_the_cellar, up }
import ./player { Player, winning_keys }
import ./remarks { lost_day, no_walk_home, offer_of_g }

test "g after the last sale ends the day, and z puts him back in the cellar" {
  var player = Player()
  expect player.hears("{to_the_cellar}1") == offer_of_g
  in_cellar = player.state.today
  text = player.press("g")
  expect player.state.animation is none and text.contains("held 2  tied 0  sold 5")
  expect player.farewell() == "Home, with 5 coins, in 4 leaps. That's par!"

  done = player.state
  expect player.press("g") == text and player.state == done
  expect player.press("z").contains("0 waiting  leaps 4") and player.state.today == in_cellar
}

test "g with children waiting leaves him at home, and isn't part of the walk before it" {
  var player = Player()
  text = player.press("{right.repeat(12)}g")
  expect player.is_home() and player.state.facing == :right
  expect text.contains("held 7") and text.contains("5 waiting  leaps 0")

  home = player.state.today.spot
  _ = player.press("z")
  expect player.state.today.spot == Spot { ..home, column: home.column + 12 }
  expect player.hears("z") == "" and player.is_home()
  expect player.hears("z") == "There's nothing to undo."
}

test "g leaves what's tied, his facing, aim and color, and isn't part of the walk after it" {
  var player = Player()
  _ = player.press("n{right.repeat(4)}4t{up}")
  at_railing = player.state.today
  expect player.press("g").contains("held 6  tied 1") and player.is_home()
  expect player.state.round == :windy_quays and player.state.today.stock == at_railing.stock
  expect (player.state.facing, player.state.aim, player.state.picked) == (:right, :high, :red)

  _ = player.press("{right}{right}z")
  expect player.is_home()
  expect player.hears("z") == "Tied here: red." and player.state.today == at_railing
}

test "g in mid-leap acts from where he lands" {
  var player = Player()
  text = player.press("2xx g")
  expect player.is_home() and player.state.animation is none
  expect text.contains("held 5  tied 0  sold 0  lost 2") and text.contains("leaps 1,")
  expect player.press("z").contains("leaps 1,")
  expect player.state.today.spot == Spot { column: 33, row: 12 }
}

test "g takes away the hinted move and its ◆, and the day stays hinted" {
  var player = Player()
  expect player.hears("{right.repeat(3)}hh") == "Walk 9 right, then leap right, aim long."
  expect player.press("").contains("◆")
  expect player.hears("g") == "" and not player.press("").contains("◆")
  expect player.hears("h") == "The day can be won in 4 more leaps, 4 in all."
  _ = player.press("{to_the_cellar}g")
  expect player.farewell().ends_with("That's par! With help.")
}

test "g at home is refused, and leaves nothing to undo" {
  var player = Player()
  expect player.hears("g") == "He's home already."
  expect player.hears("z") == "There's nothing to undo."
}

test "g says so if he's only too light for the steps on the way" {
  var player = Player()
  expect player.hears("{right.repeat(35)}g").starts_with("He's too light to go down steps.")
  _ = player.press("4xg")
  expect player.is_home()
}

test "a refused g only covers the hinted move, and doesn't break a run of steps" {
  var player = Player()
  _ = player.press("{right.repeat(12)} ")
  landed = player.state.today
  move = player.hears("{left}{left}hh")
  expect player.hears("g") == no_walk_home and player.hears("1") == move
  _ = player.press("{left}z")
  expect player.state.today == landed
}

test "g at any point of a winning route saves none of its leaps" {
  round = each(Round.all)
  var player = Player(round)
  for keys in winning_keys(round) {
    _ = player.press(keys)
    var state = copy player.state
    state.obey(:go_home)
    expect state.today.is_done()
      == (state.today.waiting().is_empty() and state.today.leaps == round.par)
  }
}

test "g doesn't get him out of a day that h calls lost" {
  var player = Player()
  expect player.hears("n{up} \rh") == lost_day
  expect player.hears("g") == no_walk_home and player.hears("h") == lost_day
}

test "the reminder comes once everyone is served, and offers g only once it would take him home" {
  round = each(Round.market_street, :bell_tower)
  var player = Player(round), reminders = List<Text>()
  for keys in winning_keys(round) {
    remark = player.hears(keys)
    if not remark.starts_with("Everyone has a balloon.") and not remark.contains("Press g") {
      continue
    }

    expect player.state.today.waiting().is_empty()
    var state = copy player.state
    state.obey(:go_home)
    expect state.today.is_done() == remark.contains("Press g")
    reminders.push_unique(remark)
  }

  expect reminders == match round {
    :bell_tower => ["Everyone has a balloon. Now get him home to ⌂.", offer_of_g]
    else => [offer_of_g]
  }
}

test "beside a railing, the reminder still offers g, whether or not anything is tied there" {
  var player = Player()
  expect player.hears(to_the_cellar + left.repeat(41)) == offer_of_g
  expect player.hears("2t") == offer_of_g and player.press("").contains("held 1  tied 1")
  _ = player.press("g")
  expect player.farewell() == "Home, with 5 coins, in 4 leaps. That's par!"
}

test "following the hints in the bell tower, he's offered g when the last leap lands" {
  set_time_limit(240s)  // Each of some thirty moves takes a search.
  var player = Player()
  _ = player.press("nn")
  while not player.state.today.waiting().is_empty() { player.do_as_told(player.hears("hh")) }

  expect player.state.today.leaps == 13 and not player.hears("hh").contains("press g")
  expect player.hears("g") == no_walk_home
  while player.state.today.leaps < 17 { player.do_as_told(player.hears("hh")) }

  _ = player.watch()
  expect player.state.today.railing() is not none and player.hears("") == offer_of_g
}
