// The terms in which flight.stet's claims are stated. None of this is run.
part of flight

// He moves one cell at a time, and never into a wall. He goes down only if he's heavier than his
// lift, and up only if `may_rise`.
pub spec fn is_fair_move(town: Town, from: Step, to: Step, may_rise: Bool) -> Bool {
  town.has_room(to.spot)
    and (to.spot.column - from.spot.column).abs() + (to.spot.row - from.spot.row).abs() == 1
    and (to.spot.row <= from.spot.row or from.stock.buoyancy() < 0)
    and (to.spot.row >= from.spot.row or may_rise)
}

pub spec fn moves_fairly(town: Town, path: [Step], may_rise: Bool) -> Bool {
  opaque

  every i in 1..path.size { is_fair_move(town, path[i - 1], path[i], may_rise) }
}

// He goes sideways only the way that he leapt, or the way that the wind blows where he is.
pub spec fn is_pushed(town: Town, from: Spot, to: Spot, push: Int) -> Bool {
  across = to.column - from.column
  across == 0
    or across == push.sign()
    or (town.tile(from.column, from.row) is :wind(way) and across == way.step)
}

// Every sideways move has a cause, and time passes: he enters at most two cells on a tick.
pub spec fn drifts_fairly(town: Town, path: [Step], push: Int) -> Bool {
  opaque

  every i in 1..path.size {
    is_pushed(town, path[i - 1].spot, path[i].spot, push)
      and path[i].tick >= path[i - 1].tick
      and (i == 1 or path[i].tick > path[i - 2].tick)
  }
}

// Only thorns have changed the stock.
pub spec fn only_bursts(before: Stock, after: Stock) -> Bool {
  after.balloons.size == before.balloons.size and every i in 0..before.balloons.size {
    after.balloons[i] == before.balloons[i]
      or (before.balloons[i].place is :held
        and after.balloons[i].place is :burst(_)
        and after.balloons[i].color == before.balloons[i].color)
  }
}

// He has lost the biggest balloon in his hand to this thorn, or else he had none to lose.
pub spec fn lost_biggest(before: Stock, after: Stock, thorn: Spot) -> Bool {
  if every balloon in before.balloons { balloon.place is not :held } { return after == before }

  any color: Color {
    one_moved(before.balloons, after.balloons, color, :held, :burst(thorn))
      and every balloon in before.balloons {
        if balloon.place is :held { balloon.color.lift <= color.lift }
      }
  }
}

// Step `at` costs him a balloon if it's the first to touch some thorn, and otherwise nothing.
pub spec fn is_fair_toll(town: Town, path: [Step], at: Int) -> Bool {
  if not 0 < at < path.size { return false }

  if town.thorn_touching(path[at].spot) is some(thorn)
      and every i in 0..at { town.thorn_touching(path[i].spot) != thorn } {
    lost_biggest(path[at - 1].stock, path[at].stock, thorn)
  } else {
    path[at].stock == path[at - 1].stock
  }
}

pub spec fn pays_every_toll(town: Town, path: [Step]) -> Bool {
  opaque

  every at in 1..path.size { is_fair_toll(town, path, at) }
}

// Each balloon that he has lost on the way is on a thorn that he passed, and no thorn has two.
pub spec fn one_per_thorn(town: Town, path: [Step]) -> Bool {
  opaque

  if path.size == 0 { return false }

  (before, after) = (path[0].stock.balloons, path[path.size - 1].stock.balloons)
  after.size == before.size and every i in 0..before.size {
    if after[i] != before[i] {
      after[i].place is :burst(thorn)
        and town.tile(thorn.column, thorn.row) is :thorn
        and path.any(step => town.thorn_touching(step.spot) == thorn)
        and every j in 0..before.size {
          j == i or after[j] == before[j] or after[j].place != after[i].place
        }
    }
  }
}

// How many rows he can go up from step `at` if he has no lift to spare there. At the start that's
// a jump. Later he may be coasting at top speed, when a thorn has just burst a balloon.
spec fn rows_of_momentum(at: Int) -> Int {
  if at == 0 { 6 } else { 9 }
}

// Only spare lift can keep him going up.
pub spec fn runs_out_of_momentum(path: [Step]) -> Bool {
  every first in 0..path.size {
    every last in first..path.size {
      if path[first].stock.buoyancy() <= 0 {
        path[first].spot.row - path[last].spot.row <= rows_of_momentum(first)
      }
    }
  }
}

// He has found footing or water, or is rising through the open sky.
pub spec fn ends_a_leap(town: Town, step: Step) -> Bool {
  town.can_stand(step.spot)
    or town.tile(step.spot.column, step.spot.row) is :water
    or (step.spot.row < 0 and step.stock.buoyancy() > 0)
}

// What he's told about a leap is true of the step that it ends on.
pub spec fn is_true_ending(town: Town, end: Step, ending: Ending) -> Bool {
  (column, row) = (end.spot.column, end.spot.row)
  match ending {
    :landed => town.can_stand(end.spot) and row >= 1
    :out_of_sight => town.can_stand(end.spot) and row < 1
    :blown_away => row < 0 and end.stock.buoyancy() > 0
    :in_water => town.tile(column, row) is :water
    :wedged => not ends_a_leap(town, end) and town.tile(column, row + 1) is :wall
    :stranded => not ends_a_leap(town, end) and town.tile(column, row + 1) is not :wall
  }
}

// The tick on which the flight is over. If nothing ends it, that's when its time runs out.
pub spec fn last_tick(town: Town, path: [Step]) -> Int {
  if path.size > 1 and ends_a_leap(town, path[path.size - 1]) {
    path[path.size - 1].tick
  } else {
    2000
  }
}

// Which way the sum takes him from this step. It's `neither` if he hovers, or stone is in the way.
pub type Pull = up | down | neither

pub spec fn pull(town: Town, step: Step) -> Pull {
  (column, row) = (step.spot.column, step.spot.row)
  if step.stock.buoyancy() > 0 and town.fits_seller(column, row - 1) { return :up }
  if step.stock.buoyancy() < 0 and town.fits_seller(column, row + 1) { return :down }
  :neither
}

// Turns an upward distance or speed into one along the pull.
spec fn along(way: Pull, upward: Int) -> Int {
  if way is :down { -upward } else { upward }
}

// If he has been going up, he may coast on for 8 rows before he starts to sink.
spec fn rows_excused(way: Pull, may_rise: Bool) -> Int {
  if way is :down and may_rise { 8 } else { 0 }
}

// Over any stretch of the path on which he's pulled one way, he goes at least a row that way for
// every 24 ticks after the first 40. `until` is the tick on which the path ends.
pub spec fn follows_the_sum(town: Town, path: [Step], until: Int, may_rise: Bool) -> Bool {
  opaque

  every first in 0..path.size {
    every last in first..path.size {
      way = pull(town, path[last])
      if way is not :neither and every i in first..last { pull(town, path[i]) == way } {
        rows = along(way, path[first].spot.row - path[last].spot.row)
        leaves = if last + 1 < path.size { path[last + 1].tick } else { until }
        24 * (rows + rows_excused(way, may_rise)) >= leaves - path[first].tick - 40
      }
    }
  }
}
