// The terms in which flight.stet's claims are stated. None of this is run.
part of flight

// He moves one cell at a time, and never into a wall. He goes down only if he's heavier than his
// lift, and up only if `may_rise`.
pub spec fn is_fair_move(town: Town, from: Step, to: Step, may_rise: Bool) -> Bool {
  town.has_room(to.spot)
    and (to.spot.column - from.spot.column).abs() + (to.spot.row - from.spot.row).abs() == 1
    and (to.spot.row <= from.spot.row or from.stock.buoyancy() < 0)
    and (to.spot.row >= from.spot.row or may_rise)
}

// Only thorns have changed the stock.
pub spec fn only_bursts(before: Stock, after: Stock) -> Bool {
  after.balloons.size == before.balloons.size and every i in 0..before.balloons.size {
    after.balloons[i] == before.balloons[i]
      or (before.balloons[i].place is :held
        and after.balloons[i].place is :burst(_)
        and after.balloons[i].color == before.balloons[i].color)
  }
}

// He has lost the biggest balloon in his hand to this thorn, or else he had none to lose.
pub spec fn lost_biggest(before: Stock, after: Stock, thorn: Spot) -> Bool {
  if every balloon in before.balloons { balloon.place is not :held } { return after == before }

  any color: Color {
    one_moved(before.balloons, after.balloons, color, :held, :burst(thorn))
      and every balloon in before.balloons {
        if balloon.place is :held { balloon.color.lift <= color.lift }
      }
  }
}

// Step `at` costs him a balloon if it's the first to touch some thorn, and otherwise nothing.
pub spec fn is_fair_toll(town: Town, path: [Step], at: Int) -> Bool {
  if not 0 < at < path.size { return false }

  if town.thorn_touching(path[at].spot) is some(thorn)
      and every i in 0..at { town.thorn_touching(path[i].spot) != thorn } {
    lost_biggest(path[at - 1].stock, path[at].stock, thorn)
  } else {
    path[at].stock == path[at - 1].stock
  }
}

// Each balloon that he has lost on the way is on a thorn that he passed, and no thorn has two.
pub spec fn one_per_thorn(town: Town, path: [Step]) -> Bool {
  if path.size == 0 { return false }

  (before, after) = (path[0].stock.balloons, path[path.size - 1].stock.balloons)
  after.size == before.size and every i in 0..before.size {
    if after[i] != before[i] {
      after[i].place is :burst(thorn)
        and town.tile(thorn.column, thorn.row) is :thorn
        and path.any(step => town.thorn_touching(step.spot) == thorn)
        and every j in 0..before.size {
          j == i or after[j] == before[j] or after[j].place != after[i].place
        }
    }
  }
}

// How many rows he can go up from step `at` if he has no lift to spare there. At the start that's
// a jump. Later he may be coasting at top speed, when a thorn has just burst a balloon.
spec fn rows_of_momentum(at: Int) -> Int {
  if at == 0 { 6 } else { 9 }
}

// Only spare lift can keep him going up.
pub spec fn runs_out_of_momentum(path: [Step]) -> Bool {
  every first in 0..path.size {
    every last in first..path.size {
      if path[first].stock.buoyancy() <= 0 {
        path[first].spot.row - path[last].spot.row <= rows_of_momentum(first)
      }
    }
  }
}
