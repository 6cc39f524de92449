import ./town { Town }

// What a route costs: its leaps, and then its ties, unties and lettings go.
pub type Price = (Int, Int)

pub fn price_of(route: [Move]) -> Price {
  (
    route.count(move => move.action is some(:leap(_, _))),
    route.count(move => move.action is some(:tie(_) | :untie(_) | :let_go(_))),
  )
}

// Walking right takes him up a stair. From there, walking left takes him up to the child.
const switchback = """


  g
  ===
  H  ##
  #####
  """

fn new_day() -> Day {
  Day.new(Town.from_map(switchback) catch e { panic("{e}") }, [:green, :red])
}

fn move_to(column: Int, row: Int, action: Action? = none) -> Move {
  Move { to: Spot { column, row }, action }
}

const zigzag = [
  move_to(3, 3),
  move_to(2, 2),
  move_to(1, 2, :sell),
  move_to(1, 2, :leap(:right, :drop)),
  move_to(0, 4),
]

test "a walk follows the stairs, but doesn't turn back" {
  on_stair = after_walk(new_day(), Spot { column: 4, row: 3 }) else panic("he didn't get there")
  expect on_stair.spot == Spot { column: 4, row: 3 }
  expect after_walk(new_day(), Spot { column: 1, row: 2 }) is none
  expect after_walk(on_stair, Spot { column: 1, row: 2 }) is not none
  expect after_walk(on_stair, Spot { column: 5, row: 3 }) is none
}

test "a route wins only if every move is allowed, and the last one ends the day" {
  expect wins(new_day(), zigzag) and leaps_in(zigzag) == 1
  expect not wins(new_day(), zigzag[..4])
  expect not wins(new_day(), zigzag[1..])
  expect not wins(new_day(), zigzag + [move_to(0, 4)])
  expect not wins(new_day(), [move_to(0, 4, :tie(:red))] + zigzag)
  expect not wins(new_day(), [move_to(0, 4, :let_go(:green))] + zigzag)
  expect wins(new_day(), [move_to(0, 4, :let_go(:red))] + zigzag)
}

test "the first move runs on to the first action, unless he has to turn back before it" {
  expect first_move(new_day(), zigzag) == zigzag[0]

  on_stair = after_move(new_day(), zigzag[0]) else panic("he didn't get there")
  expect first_move(on_stair, zigzag[1..]) == zigzag[2]
}
