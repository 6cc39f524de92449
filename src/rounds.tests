import extra/tui { Frame }
import ./flight
import ./painting
import ./pictures
import ./routes
import ./scene { Scene }
import ./spot { Spot }
import ./stock { Color, Stock }
import ./town { Side, standing_places }

test "every round can be won, in its par" {
  round = each(Round.all)
  var today = round.morning()
  for (column, planned) in routes.route_for(round) {
    expect not today.is_done()
    while today.spot.column != column {
      today.walk(if column < today.spot.column { :left } else { :right })
    }

    action = planned else continue
    match action {
      :leap(side, aim) => _ = today.leap(side, aim)
      :sell => _ = today.sell()
      :tie(color) => today.tie(color)
      :untie(color) => today.untie(color)
      :let_go(color) => today.let_go(color)
    }
  }

  expect today.is_done() and today.leaps == round.par
}

test "he starts each morning light enough to rise, with a balloon for everyone" {
  today = each(Round.all).morning()
  expect today.stock.buoyancy() > 0 and today.shortage() is none
}

// Walking never bursts a balloon, and he isn't asked which child or railing he means.
test "no standing place touches a thorn, or is in reach of two children or two railings" {
  town = each(Round.all).morning().town
  for spot in standing_places(town) {
    expect town.thorn_touching(spot) is none
    for things in [town.railings, town.children.map(child => child.spot)] {
      level = things.filter(thing => thing.row == spot.row)
      expect level.count(thing => (thing.column - spot.column).abs() <= 1) <= 1
    }
  }
}

test "the thorn by the bell tower's bridge bursts one balloon, though he falls back on it" {
  (town, thorn) = (Round.bell_tower.morning().town, Spot { column: 53, row: 9 })
  hovering = Stock.new([:yellow, :blue, :blue, :red, :red])
  leap = flight.plan(town, Spot { column: 57, row: 14 }, hovering, :left, :high)
  expect leap.ending == :landed and leap.end().stock.colors_at(:burst(thorn)) == [:red]
}

test "a seller who sinks is never stuck in the air, wherever he leaps from" {
  (town, side, aim) = (each(Round.all).morning().town, each(Side.all), each(flight.Aim.all))
  for spot in standing_places(town) {
    for lift in 0..15 {
      heavy = Stock.new(List.filled(lift, Color.yellow))
      expect flight.plan(town, spot, heavy, side, aim).ending != :stranded
    }
  }
}

// The characters that a mark on a map may be drawn as, if it's more than scenery.
table drawn_as(mark: Char) -> Str? {
  '#'                      => "─┴"
  '='                      => "▀"
  '^'                      => "▴"
  '~'                      => "~≈"
  '*'                      => "✶"
  'T'                      => "╥"
  'H'                      => "∏"
  'y' or 'g' or 'b' or 'r' => "☺"
  else                     => none
}

test "the picture shows all that's on the map, and which way the wind blows" {
  round = each(Round.all)
  town = round.morning().town
  var frame = Frame.new((town.columns, town.cells.size))
  bare = Scene { town, seller: Spot { column: 0, row: -1 }, stock: Stock.new([]) }
  painting.paint(bare, edit frame, :true_color)
  shown = frame.text().lines().map(line => line.char_list())

  for row, line in map_of(round).lines() {
    expect (shown[row].has('‹'), shown[row].has('›')) == (line.has('<'), line.has('>'))
    for column, mark in line.char_list() {
      if drawn_as(mark) is some(choices) { expect choices.char_list().has(shown[row][column]) }
    }
  }

  expect shown[town.home.row - 1][town.home.column] == '⌂'
  for child in town.children {
    expect pictures.spots_of('☺', frame, child.wants).has(child.spot)
  }
}
