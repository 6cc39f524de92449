// Finds a best route to the end of a day: one with the fewest leaps, and of those, the fewest ties,
// unties and lettings go.
//
// It's Dijkstra's search over positions, of which the bell tower has nearly a million. So it takes
// all those of one cost together, and only works out where they lead when that cost comes up.
import ./bunch { Bunch }
import ./day { Day }
import ./flight { Aim }
import ./landings { Landings }
import ./moves { Action, Move }
import ./position { Position, Tally }
import ./stock { Color }
import ./terraces { Terraces }
import ./town { Town }

// Leaps, then ties, unties and lettings go, and then stairs and sales. The last are free to the
// player, but counting them means that each hint gets him nearer, so none can lead in a circle.
type Cost = (Int, Int, Int)

type Effort = leap | handling | stair | sale

table plus(cost: Cost, effort: Effort) -> Cost {
  _ | :leap           => (cost.0 + 1, cost.1, cost.2)
  _ | :handling       => (cost.0, cost.1 + 1, cost.2)
  _ | :stair or :sale => (cost.0, cost.1, cost.2 + 1)
}

// A position, and which earlier visit it was reached from. The first is its own parent.
data Visit { position: Position, parent: Size }

// One more effort from each of a range of visits, and the cost of the positions that it leads to.
data Wave { cost: Cost, effort: Effort, first: Size, end: Size }

fn is_cheaper(a: Wave, b: Wave) -> Bool { a.cost < b.cost }

// It's for one town. Asking it about many lost days costs little more than asking about the first.
pub type Search {
  town: Frozen<Town>,
  terraces: Terraces,
  landings: Landings = Landings(),
  // The positions that have been visited, as a bit for each terrace. Between searches it has only
  // those that are known to be lost.
  seen: Map<Tally, u64> = Map(),
}

pub fn Search.new(town: Frozen<Town>) -> Search { Search { town, terraces: Terraces(town) } }

// Returns none if the day can't be won.
pub fn Search.best_route(edit self, today: Day) -> List<Move>? {
  claim if result is some(route) { moves.wins(today, route) }

  start = try Position.of(today, @terraces)
  path = try @cheapest_path(start)
  @seen.clear()

  route = @moves_along(today, path)
  if not moves.wins(today, route) { panic("the search has the rules wrong") }
  route
}

// The positions after `start`, as far as one that's on home's terrace with everyone served.
fn Search.cheapest_path(edit self, start: Position) -> List<Position>? {
  if not @is_new(start) { return none }

  (home, everyone) = (@terraces.number_at(@town.home), @town.children.size)
  var visits: List<Visit> = [Visit { position: start, parent: 0 }]
  var waves = Heap<Wave>(), onward = List<Position>(), cost: Cost = (0, 0, 0), first = 0
  loop {
    // The visits from `first` on are those that have this cost.
    for at in first..visits.size {
      here = visits[at].position
      if here.terrace == home and here.tally.load().coins == everyone { return path_to(visits, at) }
    }

    if first < visits.size {
      for effort in Effort.all {
        waves.push(Wave { cost: plus(cost, effort), effort, first, end: visits.size }, is_cheaper)
      }
    }

    (cost, first) = ((try waves.peek()).cost, visits.size)
    while waves.peek()?.cost == cost and waves.pop(is_cheaper) is some(wave) {
      for parent in wave.first..wave.end {
        onward.clear()
        @add_onward(edit onward, visits[parent].position, wave.effort)
        for next in onward {
          if @is_new(next) { visits.push(Visit { position: next, parent }) }
        }
      }
    }
  }
}

// Marks it as seen, too.
fn Search.is_new(edit self, here: Position) -> Bool {
  edit on = @seen.get_or_insert(here.tally, 0)
  bit = u64(1) << here.terrace
  was_new = (on & bit) == 0
  on |= bit
  was_new
}

// Adds the positions that one effort of this kind leads to. It takes anything on his terrace to be
// in reach, as it is if no spot is beside two children or two railings.
fn Search.add_onward(edit self, edit onward: List<Position>, here: Position, effort: Effort) {
  (tally, terrace) = (here.tally, @terraces.all[here.terrace])
  match effort {
    :leap => for landing in @landings.from_terrace(@town, @terraces, here.terrace, tally.load()) {
      if landing.terrace != here.terrace or not landing.burst.is_empty() {
        add(edit onward, landing.terrace, tally.after_losing(landing.burst))
      }
    }
    :handling => for color in Color.all {
      add(edit onward, here.terrace, tally.after_losing(Bunch.of([color])))
      for railing in terrace.railings {
        add(edit onward, here.terrace, tally.after_tying(color, railing))
        add(edit onward, here.terrace, tally.after_untying(color, railing))
      }
    }
    :stair => for stair in terrace.stairs {
      if not stair.goes_down or tally.sinks() { add(edit onward, stair.to, tally) }
    }
    :sale => for child in terrace.children {
      add(edit onward, here.terrace, tally.after_sale(child, @town.children[child].wants))
    }
  }
}

fn add(edit onward: List<Position>, terrace: Size, outcome: Tally?) {
  if outcome is some(tally) { onward.push(Position { terrace, tally }) }
}

fn path_to(visits: [Visit], last: Size) -> List<Position> {
  var path = List<Position>(), at = last
  while at != 0 {
    path.push(visits[at].position)
    at = visits[at].parent
  }

  path.reversed()
}

// Turns a path into moves, by playing it under the game's own rules.
fn Search.moves_along(self, today: Day, path: [Position]) -> List<Move> {
  var now = copy today, route = List<Move>()
  for next in path {
    (move, later) = @move_to(now, next) else panic("the search has the rules wrong")
    route.push(move)
    now = later
  }

  if not now.is_done() { route.push(Move { to: @town.home, action: none }) }
  route
}

// A move from his terrace to that position, and the day after it. It's a stair if one will do, or
// else the action that takes the shortest walk.
fn Search.move_to(self, today: Day, next: Position) -> (Move, Day)? {
  terrace = @terraces.all[@terraces.number_at(today.spot)]
  var choices = terrace.stairs.map(stair => Move { to: stair.end, action: none })
  for to in terrace.spots.sorted_by(spot => (spot.column - today.spot.column).abs()) {
    for action in every_action() { choices.push(Move { to, action }) }
  }

  for move in choices {
    if moves.after_move(today, move) is some(later) and Position.of(later, @terraces) == next {
      return (move, later)
    }
  }

  none
}

// Leaps come last, so that he isn't sent to a thorn with a balloon that he could let go.
fn every_action() -> List<Action> {
  var actions: List<Action> = [:sell]
  for color in Color.all { actions.extend([:tie(color), :untie(color), :let_go(color)]) }
  for aim in Aim.all {
    for side in aim.sides() { actions.push(:leap(side, aim)) }
  }

  actions
}
