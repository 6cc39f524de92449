// Compares the search with a plain model, which tries every key on every day that can be reached.
import random
import ./moves { Price, price_of }
import ./rounds { Round }
import ./spot { Spot }
import ./stock { Balloon }
import ./town { Side }

// Each day that one step or one action leads to, with its price.
fn plain_sequels(today: Day) -> List<(Day, Price)> {
  var sequels = List<(Day, Price)>()
  attempt(edit sequels, today, (0, 0), (edit day) => { _ = day.sell() })
  for side in Side.all {
    attempt(edit sequels, today, (0, 0), (edit day) => day.walk(side))
    for aim in Aim.all {
      attempt(edit sequels, today, (1, 0), (edit day) => { _ = day.leap(side, aim) })
    }
  }

  for color in Color.all {
    attempt(edit sequels, today, (0, 1), (edit day) => day.tie(color))
    attempt(edit sequels, today, (0, 1), (edit day) => day.untie(color))
    attempt(edit sequels, today, (0, 1), (edit day) => day.let_go(color))
  }

  sequels
}

fn attempt<E>(
  edit sequels: List<(Day, Price)>,
  today: Day,
  price: Price,
  deed: fn(edit Day) fails E,
) {
  var later = copy today
  deed(edit later) catch _ { return }
  sequels.push((later, price))
}

// Days are the same to the model if they differ only in the score, in how balloons were lost, or in
// which of two like balloons is which.
type Likeness = (Spot, List<Balloon>)

fn likeness(today: Day) -> Likeness {
  kept = today.stock.balloons.filter(balloon => balloon.place is not :let_go(_) | :burst(_))
  (
    today.spot,
    kept.sorted_by(
      balloon => (
        Int(balloon.color),
        match balloon.place {
          :tied(spot) => (1, spot.column)
          :sold(spot) => (2, spot.column)
          else => (0, 0)
        },
      )
    ),
  )
}

// Every day that this one can lead to, and the least that it costs to finish from there.
fn plain_prices(morning: Day) -> List<(Day, Price?)> {
  var days: List<Day> = [morning], numbers = Map<Likeness, Int>(), at = 0
  var edges = List<(Int, Int, Price)>()
  numbers[likeness(morning)] = 0
  while at < days.size {
    if not days[at].is_done() {
      for (later, price) in plain_sequels(days[at]) {
        to = copy numbers.get_or_insert(likeness(later), days.size)
        if to == days.size { days.push(later) }
        edges.push((at, to, price))
      }
    }

    at += 1
  }

  var prices = days.map(day => if day.is_done() { some((0, 0)) } else { none })
  var has_changed = true
  while replace(edit has_changed, false) {
    for (from, to, price) in reverse edges {
      rest = prices[to] else continue
      total = (price.0 + rest.0, price.1 + rest.1)
      if prices[from] is some(known) and known <= total { continue }
      (prices[from], has_changed) = (total, true)
    }
  }

  List.filled_by(days.size, number => (days[number], prices[number]))
}

// The moves of a player who only asks for the next one, and makes it.
fn follow_hints(edit search: Search, today: Day) -> List<Move> {
  var now = copy today, made = List<Move>()
  while not now.is_done() {
    move = moves.first_move(now, search.best_route(now) else panic("a hint lost the day"))
    expect move.action is not none or move.to != now.spot
    now = moves.after_move(now, move) else panic("a hint was refused")
    made.push(move)
    expect made.size < 100
  }

  made
}

// It asks one Search about all of the days, so what that remembers is tested too.
fn expect_the_models_prices(morning: Day, sample: Int) {
  var search = Search(morning.town)
  prices = plain_prices(morning)
  for at in reverse 0..prices.size {
    (today, price) = prices[at]
    if price is none or at % sample == 0 {
      expect search.best_route(today).map(route => price_of(route)) == price
    }

    if price is not none and at % (8 * sample) == 0 {
      expect price_of(follow_hints(edit search, today)) == price
    }
  }
}

const lane = """

       *
  y
  ==   <<  T
       << ==

   H T  g
  #######  r
  ####~######
  """

test "every day in a small town gets the model's price" {
  set_time_limit(120s)
  expect_the_models_prices(
    Day.new(Town.from_map(lane), [:yellow, :green, :red, :red, :red, :red]),
    7,
  )
}

test "a walk that has to turn back is given as two moves" {
  today = Day.new(Town.from_map("\n\ng\n===\nH  ##\n#####"), [:green])
  var search = Search(today.town)
  expect follow_hints(edit search, today) == [
    Move { to: Spot { column: 3, row: 3 }, action: none },
    Move { to: Spot { column: 1, row: 2 }, action: :sell },
    Move { to: Spot { column: 1, row: 2 }, action: :leap(:right, :drop) },
    Move { to: Spot { column: 0, row: 4 }, action: none },
  ]
}

// Rough ground, with ledges, thorns, wind and water anywhere, and two children far enough apart.
fn random_day(seed: Int) -> Day {
  (columns, rows) = (8, 9)
  var rng = random.new(seed), grid = List.filled(rows, List.filled(columns, u8(' ')))
  for column in 0..columns {
    for row in rows - 1 - rng.below(3)..rows { grid[row][column] = '#' }
  }

  for mark in "======**<<>>~".bytes { grid[rng.below(rows)][rng.below(columns)] = mark }

  colors: List<Color> = [:red, :red, :red, Color.all[rng.below(4)], Color.all[rng.below(4)]]
  wishes = colors[3..].map(color => color.name[0])
  for (mark, first_column) in [(u8('H'), 2), ('T', 3), (wishes[0], 0), (wishes[1], 5)] {
    var places = List<(Int, Int)>()
    for column in first_column..first_column + 3 {
      for row in 1..rows - 1 {
        is_clear = grid[row][column] == ' ' and grid[row - 1][column] != '#'
        if is_clear and grid[row + 1][column] is '#' | '=' { places.push((column, row)) }
      }
    }

    (column, row) = rng.choice(places) else return random_day(rng.below(1 << 30))
    grid[row][column] = mark
  }

  map = grid.map(line => line.utf8_lossy()).join("\n")
  Day.new(Town.from_map(map) catch e { panic("{e}") }, colors)
}

test "every day in a random town gets the model's price" (seed: Int) {
  expect_the_models_prices(random_day(seed), 3)
}

// Whether pressing the arrows can get him home.
fn plain_walks_home(today: Day) -> Bool {
  var days: List<Day> = [today], at = 0
  while at < days.size {
    for side in Side.all {
      var later = copy days[at]
      later.walk(side) catch _ { continue }
      if not days.any(day => day.spot == later.spot) { days.push(later) }
    }

    at += 1
  }

  days.any(day => day.spot == today.town.home)
}

// So the search needn't know about going home.
test "going home does just what walking could, and never makes a day cheaper" (seed: Int) {
  prices = plain_prices(random_day(seed))
  price_from = Map.of(prices, ((day, price)) => (likeness(day), price))
  for (today, price) in prices {
    var later = copy today
    later.go_home() catch _ {
      expect today.spot == today.town.home or not plain_walks_home(today)
      continue
    }

    expect plain_walks_home(today)
    if price_from[likeness(later)] is some(rest) { expect price is some(best) and best <= rest }
  }
}

// The real towns are too big for the model. But the search is as right in them as in the small
// ones if, from any day, it considers just what the rules allow on that terrace.
test "the search's efforts are the rules' own, in the real towns" (round: Round, seed: Int) {
  var today = round.morning(), search = Search(today.town), rng = random.new(seed)
  for _ in 0..40 {
    here = Position.of(today, search.terraces) else panic("he isn't short")
    var allowed = Set<(Position, Price)>(), onward_days = Map<Position, Day>()
    for spot in search.terraces.all[here.terrace].spots {
      for (later, price) in plain_sequels(moves.after_walk(today, spot) else panic("it's level")) {
        next = Position.of(later, search.terraces)
        expect (next is none) == (later.shortage() is not none)
        if next is some(other) and other != here {
          _ = allowed.add((other, price))
          onward_days[other] = later
        }
      }
    }

    var considered = Set<(Position, Price)>()
    for (effort, price) in [
      (Effort.leap, (1, 0)),
      (:handling, (0, 1)),
      (:stair, (0, 0)),
      (:sale, (0, 0)),
    ] {
      var onward = List<Position>()
      search.add_onward(edit onward, here, effort)
      for next in onward { _ = considered.add((next, price)) }
    }

    expect considered == allowed
    today = rng.choice(onward_days.values()) else return
  }
}

test "no route beats par" {
  round = each(Round.all)
  var search = Search(round.morning().town)
  expect search.best_route(round.morning()).map(route => moves.leaps_in(route)) == round.par
}
