import ./town { Town }

// Walking right takes him up a stair. From there, walking left takes him up to the child.
const switchback = """


  g
  ===
  H  ##
  #####
  """

fn new_day() -> Day {
  Day.new(Town.from_map(switchback) catch e { panic("{e}") }, [:green, :red])
}

fn move_to(column: Int, row: Int, action: Action? = none) -> Move {
  Move { to: Spot { column, row }, action }
}

const route = [
  move_to(3, 3),
  move_to(2, 2),
  move_to(1, 2, :sell),
  move_to(1, 2, :leap(:right, :drop)),
  move_to(0, 4),
]

test "a walk follows the stairs, but doesn't turn back" {
  on_stair = after_walk(new_day(), Spot { column: 4, row: 3 }) else panic("he didn't get there")
  expect on_stair.spot == Spot { column: 4, row: 3 }
  expect after_walk(new_day(), Spot { column: 1, row: 2 }) is none
  expect after_walk(on_stair, Spot { column: 1, row: 2 }) is not none
  expect after_walk(on_stair, Spot { column: 5, row: 3 }) is none
}

test "a route wins only if every move is allowed, and the last one ends the day" {
  expect wins(new_day(), route) and leaps_in(route) == 1
  expect not wins(new_day(), route[..4])
  expect not wins(new_day(), route[1..])
  expect not wins(new_day(), route + [move_to(0, 4)])
  expect not wins(new_day(), [move_to(0, 4, :tie(:red))] + route)
  expect not wins(new_day(), [move_to(0, 4, :let_go(:green))] + route)
  expect wins(new_day(), [move_to(0, 4, :let_go(:red))] + route)
}

test "the first move runs on to the first action, unless he has to turn back before it" {
  expect first_move(new_day(), route) == route[0]

  on_stair = after_move(new_day(), route[0]) else panic("he didn't get there")
  expect first_move(on_stair, route[1..]) == route[2]
}
