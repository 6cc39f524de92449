// A short ledge in the middle of a tall, empty square.
fn square(air: Str = " ") -> Town {
  rows = (air.repeat(81) + "\n").repeat(9)
  edge = air.repeat(40)
  Town.from_map("{rows}{edge}H{edge}\n{edge}={edge}\n{rows}{"#".repeat(81)}")
}

fn stock_with(buoyancy: Int) -> Stock { Stock.new(List.filled(15 + buoyancy, Color.yellow)) }

fn leap(town: Town, buoyancy: Int, aim: Aim, side: Side = :right) -> Flight {
  plan(town, town.home, stock_with(buoyancy), side, aim)
}

fn rows_climbed(flight: Flight) -> Int {
  flight.path[0].spot.row - (flight.path.map(step => step.spot.row).min() else panic("no path"))
}

test "he rises, hovers or sinks by the exact total" (size: u8) {
  town = square()
  expect leap(town, 1 + size % 20, :drop).ending == :blown_away
  expect leap(town, 0, :drop).end().spot == town.home
  expect leap(town, -1 - size % 15, :drop).end().spot == Spot { column: 40, row: 19 }
}

test "the heavier he is, the lower he jumps and the faster he falls" {
  town = square()
  weights = [0, -1, -3, -6, -10, -15]
  expect weights.map(total => rows_climbed(leap(town, total, :straight_up))) == [6, 5, 4, 3, 3, 2]
  fall_times = weights[1..].map(total => leap(town, total, :drop).end().tick)
  expect every i in 1..fall_times.size { fall_times[i] < fall_times[i - 1] }
}

test "a leap to the left mirrors one to the right" {
  (buoyancy, aim) = (each(-15..=3), each(Aim.all))
  left =
    leap(square(), buoyancy, aim, :left).path.map(step => (80 - step.spot.column, step.spot.row))
  expect left == leap(square(), buoyancy, aim).path.map(step => (step.spot.column, step.spot.row))
}

const tunnel = """
  ##############################


  H                            T
  #                            #
  #~~~~~~~~~~~~~~~~~~~~~~~~~~~~#
  """

test "only an exact hover glides level" {
  town = Town.from_map(tunnel)
  expect leap(town, 0, :glide).end().spot == town.railings[0]
  expect leap(town, 1, :glide).ending == :stranded
  expect leap(town, -1, :glide).ending == :in_water
}

test "he drifts up a wall and onto its top" {
  town = Town.from_map("\n\n   T\n   #\n   #\n   #\n   #\n   #\n   #\n   #\nH  #\n####")
  flight = leap(town, 2, :long)
  expect flight.ending == :landed and flight.end().spot == town.railings[0]
}

test "he catches the first ledge on his way up" {
  town = Town.from_map("\n\n=\n\nT\n=\n\nH\n#")
  expect leap(town, 5, :straight_up).end().spot == town.railings[0]
}

test "he lands only where his head would be in the picture" {
  (sky_rows, ending) = each((0, Ending.out_of_sight), (1, Ending.out_of_sight), (2, Ending.landed))
  town = Town.from_map("\n".repeat(sky_rows) + "=\n\nH\n#")
  flight = leap(town, 0, :straight_up)
  expect flight.ending == ending and flight.end().spot.row == sky_rows - 1
}

test "the wind carries a big bunch further than a small one" {
  town = square(">")
  expect leap(town, -15, :drop).end().spot.column == 40
  expect 40 < leap(town, -10, :drop).end().spot.column < leap(town, -5, :drop).end().spot.column
  expect leap(town, 0, :glide, :left).end().spot.column >= 40
  expect leap(town, -10, :glide, :left).end().spot.column < 40
}

test "a coin holds him against the wind" {
  var sold = stock_with(0), tied = stock_with(0)
  expect sold.hand_over(:yellow, :sold(Spot { column: 0, row: 0 }))
  expect tied.hand_over(:yellow, :tied(Spot { column: 0, row: 0 }))
  expect wind_drift(sold) < wind_drift(tied) < wind_drift(stock_with(0))
}

test "a thorn bursts his biggest balloon, and he sinks from there" {
  town = Town.from_map("\n   *\n\nH\n#\n\n\n" + "#".repeat(40))
  flight = plan(town, town.home, Stock.new([:blue, :red, :red, :red]), :right, :glide)
  expect flight.ending == :landed and flight.end().spot.row == 6
  expect flight.end().stock.colors_at(:burst(Spot { column: 3, row: 1 })) == [:red]
  expect flight.end().stock.colors_at(:held) == [:blue, :red, :red]
}

test "a thorn that he passes on the way up and on the way down bursts one balloon" {
  town = Town.from_map("\n\n\n\n\n*\n\n\nH\n#")
  flight = leap(town, 0, :straight_up)
  expect rows_climbed(flight) > 3 and flight.end().spot == town.home
  expect flight.end().stock.lift() == 14
}

test "each thorn bursts a balloon of its own, for as long as he has any" {
  town = Town.from_map("\n\nH\n=\n\n*\n\n\n\n*\n\n\n\n*\n\n\n\n#")
  flight = plan(town, town.home, Stock.new([:green, :blue]), :right, :drop)
  expect flight.end().stock.balloons.map(balloon => balloon.place)
    == [:burst(Spot { column: 0, row: 9 }), :burst(Spot { column: 0, row: 5 })]
}
