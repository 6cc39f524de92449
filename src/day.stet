// One day's round of a town, and all that the seller can do on it. An action that's refused
// changes nothing.
part proofs/day

import ./flight { Aim, Ending, Flight, only_bursts }
import ./spot { Spot }
import ./stock { Balloon, Color, Stock, follows, one_moved }
import ./town { Child, Side, Town, is_in_sight, is_next_to }

pub type Day {
  pub readonly town: Frozen<Town>,
  pub readonly stock: Stock,
  pub readonly spot: Spot,
  pub readonly leaps: Size = 0,
}
  // He's never left in the air, in the water or in a wall.
  claim @town.can_stand(@spot)

  // His feet, and his head in the row above them, are inside the map, which is what's drawn.
  claim 0 <= @spot.column < @town.columns and 0 <= @spot.row - 1 and @spot.row < @town.cells.size

  // A sold balloon is with a child who wanted that color, and a tied one is on a railing.
  claim every balloon in @stock.balloons {
    match balloon.place {
      :sold(spot) => @town.children.has(Child { spot, wants: balloon.color })
      :tied(spot) => @town.railings.has(spot)
      :held | :let_go(_) | :burst(_) => true
    }
  }

  claim every method { @town == old @town }

  // He never gets further than a step without its counting as a leap, unless he goes home from
  // where he could have walked there. The score never falls.
  claim every method {
    @leaps == old @leaps + 1
      or (@leaps == old @leaps
        and (@spot.column - old @spot.column).abs() <= 1
        and (@spot.row - old @spot.row).abs() <= 1)
      or (@leaps == old @leaps and @spot == @town.home and (old self).can_walk_home())
  }

  // No balloon appears, vanishes or changes color, and none comes back once it's sold or lost.
  claim every method { follows(old @stock.balloons, @stock.balloons) }

  // A tied balloon stays where it is, until he takes it back from beside its railing.
  claim every method {
    every i in 0..(old @stock.balloons).size {
      if (old @stock.balloons)[i].place is :tied(railing) {
        @stock.balloons[i].place == :tied(railing)
          or (@stock.balloons[i].place is :held and is_in_reach(old @spot, railing))
      }
    }
  }

spec fn is_in_reach(seller: Spot, thing: Spot) -> Bool {
  thing.row == seller.row and seller.column - 1 <= thing.column <= seller.column + 1
}

// He's on the same spot, with the same score.
pub spec fn stays_put(before: Day, after: Day) -> Bool {
  after.spot == before.spot and after.leaps == before.leaps
}

pub type Refusal =
  | no_way_on
  | too_high_to_see
  | too_light_for_stairs
  | home_already
  | no_walk_home
  | no_landing(Ending)
  | nobody_waiting
  | no_railing
  | not_holding(Color)
  | not_tied_here(Color)

pub fn Day.new(take town: Town, colors: [Color]) -> Day {
  require town.can_stand(town.home), is_in_sight(town.home)

  claim result.town == town and result.spot == town.home and result.leaps == 0
  claim result.stock.balloons == colors.map(color => Balloon { color, place: :held })

  spot = town.home
  Day { town: Frozen.of(town), stock: Stock.new(colors), spot }
}

// He holds on to things as he walks, so he never floats off. But he can't pull himself downstairs.
fn after_step(town: Town, from: Spot, side: Side, sinks: Bool) -> Spot {
  next = town.step_from(from, side) else fail Refusal.no_way_on
  if not is_in_sight(next) { fail Refusal.too_high_to_see }
  if next.row > from.row and not sinks { fail Refusal.too_light_for_stairs }
  next
}

pub fn Day.walk(edit self, side: Side) {
  claim succeeds
    == (@town.step_from(old @spot, side) is some(footing)
      and footing.row >= 1
      and (footing.row <= old @spot.row or @stock.buoyancy() < 0))
  claim if succeeds {
    is_next_to(old @spot, side, @spot) and @town.step_from(old @spot, side) == @spot
  }

  claim @stock == old @stock and @leaps == old @leaps
  claim if @spot.row > old @spot.row { @stock.buoyancy() < 0 }
  claim if fails { self == old self }

  @spot = after_step(@town, @spot, side, sinks: @stock.buoyancy() < 0)
}

// One step to either side can take him from the one spot to the other.
spec fn is_step(town: Town, from: Spot, to: Spot, sinks: Bool) -> Bool {
  (town.step_from(from, :left) == to or town.step_from(from, :right) == to)
    and to.row >= 1
    and (to.row <= from.row or sinks)
}

spec fn leads(town: Town, from: Spot, to: Spot, steps: Int, sinks: Bool) -> Bool {
  if steps <= 0 { return to == from }
  any before: Spot {
    leads(town, from, before, steps - 1, sinks) and is_step(town, before, to, sinks)
  }
}

// This Int has no limit, where the one in `any steps: Int` would have 64 bits.
spec data Steps { count: Int }

spec fn can_walk(town: Town, from: Spot, to: Spot, sinks: Bool) -> Bool {
  any steps: Steps { leads(town, from, to, steps.count, sinks) }
}

// It tries both sides from every spot, since the way home may turn back at a stair.
fn has_walk_home(town: Town, from: Spot, sinks: Bool) -> Bool {
  claim result == can_walk(town, from, town.home, sinks)
  claim if result and from != town.home { town.can_stand(town.home) and is_in_sight(town.home) }

  var reached: List<Spot> = [from], at = 0
  while at < reached.size {
    invariant every spot in reached { can_walk(town, from, spot, sinks) }
    invariant every spot in reached { spot == from or (town.can_stand(spot) and is_in_sight(spot)) }

    // The spots before `at` aren't home, and every step from them has been tried.
    invariant every i in 0..at {
      reached[i] != town.home and every next: Spot {
        if is_step(town, reached[i], next, sinks) { reached.has(next) }
      }
    }

    here = reached[at]
    if here == town.home { return true }
    for side in Side.all {
      next = after_step(town, here, side, sinks) catch _ { continue }
      proof one_more_step(town, from, here, next, sinks)
      reached.push_unique(next)
    }

    at += 1
  }

  prove every steps: Steps { not leads(town, from, town.home, steps.count, sinks) } by {
    stays_among(reached, town, from, steps.count, sinks)
  }

  false
}

pub fn Day.can_walk_home(self) -> Bool {
  claim result == can_walk(@town, @spot, @town.home, @stock.buoyancy() < 0)

  has_walk_home(@town, @spot, sinks: @stock.buoyancy() < 0)
}

// It only saves him a walk. If it saved him a leap, par and the hints would be wrong.
pub fn Day.go_home(edit self) {
  claim succeeds == (old @spot != @town.home and (old self).can_walk_home())
  claim @stock == old @stock and @leaps == old @leaps
  claim if succeeds { @spot == @town.home } else { self == old self }

  if @spot == @town.home { fail Refusal.home_already }
  if not @can_walk_home() {
    if has_walk_home(@town, @spot, sinks: true) { fail Refusal.too_light_for_stairs }
    fail Refusal.no_walk_home
  }

  @spot = @town.home
}

pub fn Day.preview(self, side: Side, aim: Aim) -> Flight {
  // So all that's proved of a plan is true of his own town, spot and balloons.
  claim result == flight.plan(@town, @spot, @stock, side, aim)

  flight.plan(@town, @spot, @stock, side, aim)
}

// He only makes a leap that has a landing place.
pub fn Day.leap(edit self, side: Side, aim: Aim) -> Flight {
  claim succeeds == ((old self).preview(side, aim).ending is :landed)
  claim if succeeds {
    @spot == (old self).preview(side, aim).end().spot
      and @stock == (old self).preview(side, aim).end().stock
      and only_bursts(old @stock, @stock)
      and @leaps == old @leaps + 1
      and result == (old self).preview(side, aim)
  } else {
    self == old self
  }

  shown = @preview(side, aim)
  if shown.ending is not :landed { fail Refusal.no_landing(shown.ending) }
  end = shown.end()
  (@spot, @stock, @leaps) = (end.spot, end.stock, @leaps + 1)
  shown
}

fn is_beside(a: Spot, b: Spot) -> Bool { a.row == b.row and (a.column - b.column).abs() <= 1 }

// The child within his reach who's still waiting.
pub fn Day.customer(self) -> Child? {
  claim (result is not none) == any child in @town.children {
    is_in_reach(@spot, child.spot) and not @stock.has_served(child.spot)
  }

  claim if result is some(child) {
    @town.children.has(child)
      and is_in_reach(@spot, child.spot)
      and not @stock.has_served(child.spot)
  }

  @town.children.first_where(
    child => is_beside(child.spot, @spot) and not @stock.has_served(child.spot)
  )
}

// The railing within his reach.
pub fn Day.railing(self) -> Spot? {
  claim (result is not none) == any railing in @town.railings { is_in_reach(@spot, railing) }
  claim if result is some(railing) { @town.railings.has(railing) and is_in_reach(@spot, railing) }

  @town.railings.first_where(railing => is_beside(railing, @spot))
}

pub fn Day.sell(edit self) -> Child {
  claim stays_put(old self, self)
  claim succeeds == ((old self).customer() is some(child) and (old @stock).has(child.wants, :held))
  claim if succeeds {
    is_in_reach(@spot, result.spot)
      and one_moved(old @stock.balloons, @stock.balloons, result.wants, :held, :sold(result.spot))
      and @stock.coins() == (old @stock).coins() + 1
      and @stock.buoyancy() == (old @stock).buoyancy() - result.wants.lift - 1
  } else {
    self == old self
  }

  child = @customer() else fail Refusal.nobody_waiting
  if not @stock.hand_over(child.wants, :sold(child.spot)) { fail Refusal.not_holding(child.wants) }
  child
}

pub fn Day.tie(edit self, color: Color) {
  claim stays_put(old self, self)
  claim succeeds == (@railing() is not none and (old @stock).has(color, :held))
  claim if succeeds {
    @railing() is some(railing)
      and one_moved(old @stock.balloons, @stock.balloons, color, :held, :tied(railing))
  } else {
    self == old self
  }

  railing = @railing() else fail Refusal.no_railing
  if not @stock.hand_over(color, :tied(railing)) { fail Refusal.not_holding(color) }
}

pub fn Day.untie(edit self, color: Color) {
  claim stays_put(old self, self)
  claim succeeds == (@railing() is some(railing) and (old @stock).has(color, :tied(railing)))
  claim if succeeds {
    @railing() is some(railing)
      and one_moved(old @stock.balloons, @stock.balloons, color, :tied(railing), :held)
  } else {
    self == old self
  }

  railing = @railing() else fail Refusal.no_railing
  if not @stock.untie(color, railing) { fail Refusal.not_tied_here(color) }
}

pub fn Day.let_go(edit self, color: Color) {
  claim stays_put(old self, self)
  claim succeeds == (old @stock).has(color, :held)
  claim if succeeds {
    one_moved(old @stock.balloons, @stock.balloons, color, :held, :let_go(@spot))
  } else {
    self == old self
  }

  if not @stock.hand_over(color, :let_go(@spot)) { fail Refusal.not_holding(color) }
}

spec fn Day.is_empty_handed(self, child: Child) -> Bool {
  every balloon in @stock.balloons { balloon.place != :sold(child.spot) }
}

// The balloons of this color that aren't sold or lost won't go around.
spec fn Day.is_short_of(self, color: Color) -> Bool {
  @stock.balloons.count(
    balloon => balloon.color == color and balloon.place is not :sold(_) | :let_go(_) | :burst(_)
  ) < @town.children.filter(child => @is_empty_handed(child)).count(child => child.wants == color)
}

pub fn Day.waiting(self) -> List<Child> {
  claim result == @town.children.filter(child => @is_empty_handed(child))

  @town.children.filter(child => not @stock.has_served(child.spot))
}

// A color of which he has lost too many to serve everyone who wants it.
pub fn Day.shortage(self) -> Color? {
  claim if result is some(color) {
    @is_short_of(color)
  } else {
    every color: Color { not @is_short_of(color) }
  }

  Color.all.first_where(color => {
    unsold =
      @stock.balloons.count(balloon => balloon.color == color and balloon.place is :held | :tied(_))
    unsold < @waiting().count(child => child.wants == color)
  })
}

pub fn Day.is_done(self) -> Bool {
  claim result
    == (@spot == @town.home and every child in @town.children {
      any balloon in @stock.balloons { balloon.place == :sold(child.spot) }
    })

  @spot == @town.home and @waiting().is_empty()
}

// Everyone is served, and all that's left is to walk home.
pub fn Day.has_only_walk_left(self) -> Bool {
  @spot != @town.home and @waiting().is_empty() and @can_walk_home()
}
