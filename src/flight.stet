// Works out a whole leap in advance, so that it can be shown before it's made.
//
// It uses only whole numbers, so a total of exactly zero really hovers. A distance is in
// thousandths of a cell, and a speed is the distance covered in one tick.
part flight_rules, proofs/flight

import ./spot { Spot }
import ./stock { Color, Stock, one_moved }
import ./town { Side, Town, is_in_sight }

const cell_size = 1000
const half_cell = cell_size / 2

// The air holds him to a cell for each tick, so he can't skip over a wall or a ledge.
const top_speed = cell_size

// His speed settles at this much for each unit of buoyancy.
const speed_per_buoyancy = 50

// How fast the wind carries him when he hovers.
const wind_speed = 600

// The slowest rise or fall crosses a town in under a quarter of this. Someone who's still in the
// air after it is pinned somewhere.
const max_ticks = 2000

// The speeds that his legs give him.
pub table Aim | across: Int | upward: Int {
  drop        | 0           | 0
  glide       | 500         | 0
  long        | 500         | 550
  high        | 200         | 750
  straight_up | 0           | 750
}

// The sides that give different leaps. With no speed across, either one stands for both.
pub fn Aim.sides(self) -> [Side] {
  if @across == 0 { [:right] } else { [:left, :right] }
}

// A cell that he passes through, and his balloons as he leaves it.
pub data Step { spot: Spot, tick: Int, stock: Stock }

// With `out_of_sight` he would find footing, but too high up for all of him to be in the picture.
// With `wedged` he would stop on stone where he can't stand, as in a deck that lies on a pier.
pub type Ending = landed | out_of_sight | blown_away | in_water | wedged | stranded

// The path starts where he stood.
pub data Flight { path: List<Step>, ending: Ending } where path.size > 0

pub fn Flight.end(self) -> Step { @path[@path.size - 1] }

// Only wind and thorns depend on which balloons and coins make up his buoyancy. A flight that meets
// neither goes the same way for any stock with that buoyancy, and landings.stet relies on that.
pub fn Flight.meets_wind_or_thorn(self, town: Town) -> Bool {
  @path.any(step => {
    town.tile(step.spot.column, step.spot.row) is :wind(_)
      or town.thorn_touching(step.spot) is not none
  })
}

// Drag takes an eighth of the gap between his upward speed and the one that it's settling at.
fn next_climb(climb: Int, buoyancy: Int) -> Int {
  claim if climb == 0 { result.sign() == buoyancy.sign() }

  ((climb * 7 + buoyancy * speed_per_buoyancy) / 8).clamp(-top_speed, top_speed)
}

// Balloons catch the wind, and coins hold him against it.
fn wind_drift(stock: Stock) -> Int {
  claim result >= 0

  wind_speed * stock.lift() / stock.weight()
}

// Says which way he leaves a cell when he's this far from its middle, or 0 if he's still in it.
fn crossing(offset: Int) -> Int {
  if offset > half_cell { 1 } else if offset < -half_cell { -1 } else { 0 }
}

fn touchdown(footing: Spot) -> Ending {
  if is_in_sight(footing) { :landed } else { :out_of_sight }
}

// How a leap ends if he gets no further than this.
fn standstill(town: Town, spot: Spot) -> Ending {
  if town.can_stand(spot) { return touchdown(spot) }
  if town.tile(spot.column, spot.row + 1) is :wall { :wedged } else { :stranded }
}

// Moves him into a cell, and returns how the flight ends if it ends there. A thorn bursts his
// biggest balloon when he first touches it, and spares him for the rest of that leap.
fn enter(edit path: List<Step>, town: Town, spot: Spot, tick: Int) -> Ending? {
  require path.size > 0

  claim path.size == old path.size + 1 and every i in 0..old path.size { path[i] == (old path)[i] }
  claim path[path.size - 1].spot == spot and path[path.size - 1].tick == tick
  claim path[..path.size - 1] == old path
  claim (result is not none) == ends_a_leap(town, path[path.size - 1])
  claim every may_rise: Bool {
    if left_each_cell_on_time(town, old path, may_rise)
        and is_on_time(town, old path, tick, may_rise) {
      left_each_cell_on_time(town, path, may_rise)
    }
  }

  claim every may_rise: Bool {
    if moves_fairly(town, old path, may_rise)
        and is_fair_move(town, path[path.size - 2], path[path.size - 1], may_rise) {
      moves_fairly(town, path, may_rise)
    }
  }

  claim if pays_every_toll(town, old path) { pays_every_toll(town, path) }
  claim if one_per_thorn(town, old path) { one_per_thorn(town, path) }
  claim only_bursts(path[path.size - 2].stock, path[path.size - 1].stock)
  claim path[path.size - 1].stock.buoyancy() <= path[path.size - 2].stock.buoyancy()
  claim if result is some(ending) { is_true_ending(town, path[path.size - 1], ending) }
  claim (result is some(:landed | :out_of_sight)) == town.can_stand(spot)
  claim (result == some(Ending.landed)) == (town.can_stand(spot) and is_in_sight(spot))

  last = path[path.size - 1]
  var stock = copy last.stock
  if town.thorn_touching(spot) is some(thorn)
      and not path.any(step => town.thorn_touching(step.spot) == thorn) {
    if biggest_held(stock) is some(color) { _ = stock.hand_over(color, :burst(thorn)) }
  }

  is_rising = stock.buoyancy() > 0
  path.push(Step { spot, tick, stock })
  if town.can_stand(spot) { return touchdown(spot) }
  if town.tile(spot.column, spot.row) is :water { return :in_water }
  if spot.row < 0 and is_rising { :blown_away } else { none }
}

fn biggest_held(stock: Stock) -> Color? {
  claim if result is some(color) { stock.has(color, :held) }
  claim every balloon in stock.balloons {
    if balloon.place is :held { result is some(color) and balloon.color.lift <= color.lift }
  }

  stock.colors_at(:held).max_by(color => color.lift)
}

// He lands on the first place that his feet find, whether he's going up, across or down.
pub fn plan(town: Town, from: Spot, stock: Stock, side: Side, aim: Aim) -> Flight {
  spec may_rise = aim.upward > 0 or stock.buoyancy() > 0
  claim result.path[0] == Step { spot: from, tick: 0, stock }
  claim pays_every_toll(town, result.path)
  claim one_per_thorn(town, result.path)
  claim runs_out_of_momentum(result.path)
  claim every i in 1..result.path.size - 1 { not ends_a_leap(town, result.path[i]) }
  claim follows_the_sum(town, result.path, last_tick(town, result.path), may_rise) by {
    punctual_path_follows_the_sum(town, result.path, last_tick(town, result.path), may_rise)
  }

  claim (result.ending is :landed)
    == (town.can_stand(result.end().spot) and result.end().spot.row >= 1)
  claim if town.can_stand(from) { is_true_ending(town, result.end(), result.ending) }
  claim only_bursts(stock, result.end().stock)
  claim moves_fairly(town, result.path, may_rise)
  claim drifts_fairly(town, result.path, aim.across * side.step)

  var path: List<Step> = [Step { spot: from, tick: 0, stock }]
  var spot = from, climb = aim.upward

  // How far he is from the middle of his cell, upward and to the right.
  var height = 0, shift = 0
  for tick in 1..max_ticks {
    invariant path.size > 0
      and path[0] == Step { spot: from, tick: 0, stock }
      and path[path.size - 1].spot == spot
    invariant pays_every_toll(town, path)
    invariant one_per_thorn(town, path)
    invariant runs_out_of_momentum(path)
    invariant peak_is_in_range(path, altitude(spot, height) + 8 * max(climb, 0))
    invariant every i in 1..path.size { not ends_a_leap(town, path[i]) }
    invariant left_each_cell_on_time(town, path, may_rise)
    invariant is_on_pace(town, path, tick, height, climb, may_rise)
    invariant only_bursts(stock, path[path.size - 1].stock)
    invariant path[path.size - 1].stock.buoyancy() <= stock.buoyancy()
    invariant -half_cell <= height <= half_cell and -top_speed <= climb <= top_speed
    invariant climb >= 0 or path[path.size - 1].stock.buoyancy() < 0
    invariant climb <= 0 or may_rise
    invariant moves_fairly(town, path, may_rise)
    invariant drifts_fairly(town, path, aim.across * side.step)
    invariant -half_cell <= shift <= half_cell and path[path.size - 1].tick < tick

    prove is_on_time(town, path, tick, may_rise)
    height += climb
    up = crossing(height)
    if up != 0 {
      next = Spot { ..spot, row: spot.row - up }
      if town.has_room(next) {
        (spot, height) = (next, height - up * cell_size)
        ending = enter(edit path, town, spot, tick)
        prove left_each_cell_on_time(town, path, may_rise)  // This keeps the proof quick.
        if ending is some(how) { return Flight { path, ending: how } }
      } else {
        (height, climb) = (0, 0)
      }
    }

    carried = path[path.size - 1].stock
    climb = next_climb(climb, carried.buoyancy())
    prove is_on_pace(town, path, tick + 1, height, climb, may_rise)
    prove is_on_time(town, path, tick, may_rise)
    var speed = aim.across * side.step
    if town.tile(spot.column, spot.row) is :wind(way) { speed += way.step * wind_drift(carried) }

    shift += speed.clamp(-top_speed, top_speed)
    right = crossing(shift)
    if right != 0 {
      next = Spot { ..spot, column: spot.column + right }
      if town.has_room(next) {
        (spot, shift) = (next, shift - right * cell_size)
        ending = enter(edit path, town, spot, tick)
        prove left_each_cell_on_time(town, path, may_rise)  // This keeps the proof quick.
        if ending is some(how) { return Flight { path, ending: how } }
      } else {
        // He slides along the wall, and goes on as soon as he's past it.
        shift = right * half_cell
      }
    }
  }

  Flight { path, ending: standstill(town, spot) }
}

// The plainest case of the sum deciding. If he just lets go in still air, his first move is the way
// that the sum pulls him, and if it doesn't pull him he stays where he is.
pub proof fn the_sum_decides(town: Town, from: Spot, stock: Stock, side: Side) {
  require town.tile(from.column, from.row) is not :wind(_)

  claim if plan(town, from, stock, side, :drop) returns flight {
    match pull(town, flight.path[0]) {
      :up => flight.path.size > 1 and flight.path[1].spot == Spot { ..from, row: from.row - 1 }
      :down => flight.path.size > 1 and flight.path[1].spot == Spot { ..from, row: from.row + 1 }
      :neither => flight.path.size == 1
    }
  }
}
