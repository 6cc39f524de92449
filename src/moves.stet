// The moves that a hint can ask for, and what they do to a day.
import ./day { Day }
import ./flight { Aim }
import ./spot { Spot }
import ./stock { Color }
import ./town { Side }

pub type Action = sell | tie(Color) | untie(Color) | let_go(Color) | leap(Side, Aim)

// He walks in one direction to `to`, unless he's there already, and then does the action.
pub data Move { to: Spot, action: Action? }

// The day after a walk in one direction, or none if no such walk ends on that spot.
pub fn after_walk(today: Day, to: Spot) -> Day? {
  claim if result is some(later) {
    later.spot == to and later.stock == today.stock and later.leaps == today.leaps
  }

  side: Side = if to.column < today.spot.column { :left } else { :right }
  var later = copy today
  while later.spot.column != to.column {
    later.walk(side) catch _ { return none }
  }

  if later.spot == to { later } else { none }
}

// The day after a move, or none if the rules refuse it.
pub fn after_move(today: Day, move: Move) -> Day? {
  claim if result is some(later) {
    later.leaps == today.leaps + if move.action is some(:leap(_, _)) { 1 } else { 0 }
  }

  var later = try after_walk(today, move.to)
  if move.action is some(action) {
    act(edit later, action) catch _ { return none }
  }

  later
}

// Whether he can still make this move from where he stands, and hasn't made it yet.
pub fn is_ahead(today: Day, move: Move) -> Bool {
  is_made = today.is_done() or (move.action is none and move.to == today.spot)
  not is_made and after_walk(today, move.to) is not none
}

fn act(edit today: Day, action: Action) {
  match action {
    :sell => _ = today.sell()
    :tie(color) => today.tie(color)
    :untie(color) => today.untie(color)
    :let_go(color) => today.let_go(color)
    :leap(side, aim) => _ = today.leap(side, aim)
  }
}

pub fn leaps_in(route: [Move]) -> Size { route.count(move => move.action is some(:leap(_, _))) }

// The day after these moves, or none if one is refused or the day is done before it.
fn after_route(today: Day, route: [Move]) -> Day? {
  // So the total that a verdict gives is the score that its route ends on.
  claim if result is some(end) { end.leaps == today.leaps + leaps_in(route) }

  var now = copy today
  for move in route {
    if now.is_done() { return none }
    now = try after_move(now, move)
  }

  now
}

pub fn wins(today: Day, route: [Move]) -> Bool {
  after_route(today, route) is some(end) and end.is_done()
}

// A route's first move, taking in any walks that lead up to it as far as one direction will do.
pub fn first_move(today: Day, route: [Move]) -> Move {
  require route.size > 0

  var first = route[0]
  for move in route[1..] {
    if first.action is not none or after_walk(today, move.to) is none { break }
    first = move
  }

  first
}
