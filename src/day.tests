const lane = """


      b
     ===

  H T  g
  #######  r
  ###########
  """

// His lift is 17, so he rises.
fn new_day() -> Day {
  Day.new(Town.from_map(lane) catch e { panic("{e}") }, [:green, :blue, :red, :red, :red])
}

fn Day.walk_to(edit self, column: Int) {
  while @spot.column != column {
    @walk(if column < @spot.column { :left } else { :right })
  }
}

test "a child buys one balloon, of the color that they want" {
  var day = new_day()
  expect day.sell() fails :nobody_waiting
  day.walk_to(4)
  expect day.sell().wants == :green
  expect day.stock.colors_at(:sold(Spot { column: 5, row: 5 })) == [:green]
  expect day.sell() fails :nobody_waiting
}

test "he can't sell a balloon that he has left on a railing" {
  var day = new_day()
  expect day.tie(:green) fails :no_railing
  day.walk_to(1)
  day.tie(:green)
  expect day.tie(:green) fails :not_holding(:green)
  day.walk_to(4)
  expect day.sell() fails :not_holding(:green)
  expect day.untie(:green) fails :no_railing
  day.walk_to(3)
  expect day.untie(:red) fails :not_tied_here(:red)
  day.untie(:green)
  expect day.stock == new_day().stock
}

test "he has to sink to go down stairs, but not to go up them" {
  var day = new_day()
  expect day.walk_to(7) fails :too_light_for_stairs
  day.let_go(:green)
  expect day.stock.buoyancy() == 0
  expect day.walk_to(7) fails :too_light_for_stairs
  day.let_go(:red)
  day.walk_to(10)
  expect day.walk(:right) fails :no_way_on
  day.walk_to(0)
}

test "a leap with no landing place is refused" {
  var day = new_day()
  expect day.leap(:right, :straight_up) fails :no_landing(:blown_away)
  expect day.spot == day.town.home and day.leaps == 0
}

test "he's short of a color once he has lost one that's needed" {
  var day = new_day()
  day.let_go(:red)
  day.let_go(:red)
  day.walk_to(2)
  day.tie(:red)
  expect day.shortage() is none
  day.let_go(:blue)
  expect day.shortage() == :blue
}

test "the day is done when everyone is served and he's home" {
  var day = new_day()
  expect not day.is_done()
  day.walk_to(3)
  _ = day.leap(:right, :straight_up)
  _ = day.sell()
  _ = day.leap(:right, :drop)
  day.walk_to(4)
  _ = day.sell()
  day.walk_to(8)
  _ = day.sell()
  expect not day.is_done()
  day.walk_to(0)
  expect day.is_done() and day.leaps == 2
}

test "he's short of a color once a thorn has burst one that's needed" {
  town = Town.from_map("\n\n\n*\n\n\nH r\n###")
  var day = Day.new(town, [:red, :blue, :blue, :blue])
  expect day.shortage() is none
  _ = day.leap(:right, :straight_up)
  expect day.shortage() == :red
}

test "going home leaves his balloons where they are, and costs no leap" {
  var day = new_day()
  expect day.go_home() fails :home_already
  day.walk_to(2)
  day.tie(:red)
  day.walk_to(10)
  stock = day.stock
  day.go_home()
  expect (day.spot, day.stock, day.leaps) == (day.town.home, stock, 0)
}

test "he can't go home from where he'd have to leap" {
  var day = new_day()
  day.walk_to(3)
  _ = day.leap(:right, :straight_up)
  before = copy day
  expect day.go_home() fails :no_walk_home
  expect day == before
}

test "he has to sink to go home down a stair" {
  var day = Day.new(Town.from_map("\n\n\nH ##\n####"), [:yellow, :blue, :red, :red, :red, :yellow])
  day.walk_to(3)
  for buoyancy in [2, 1, 0] {
    expect day.stock.buoyancy() == buoyancy
    expect day.go_home() fails :too_light_for_stairs
    day.let_go(if buoyancy > 0 { :yellow } else { :red })
  }

  day.go_home()
  expect day.spot == day.town.home
}

test "the way home may turn back at a stair" {
  var day = Day.new(Town.from_map("\n\nH\n===\n   ##\n#####"), [])
  _ = day.leap(:right, :drop)
  expect day.spot == Spot { column: 0, row: 4 }
  day.go_home()
  expect day.spot == Spot { column: 0, row: 2 }
}

test "the way home can't go over the top of the picture" {
  var day = Day.new(Town.from_map("\n  =\nH= =\n#####"), [])
  day.walk_to(1)
  expect day.walk(:right) fails :too_high_to_see
  day.spot = Spot { column: 3, row: 1 }
  expect day.go_home() fails :no_walk_home
}
