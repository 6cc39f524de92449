// One day's round of a town, and all that the seller can do on it. An action that's refused
// changes nothing.
import ./flight { Aim, Ending, Flight }
import ./spot { Spot }
import ./stock { Color, Stock }
import ./town { Child, Side, Town }

pub type Day {
  pub readonly town: Frozen<Town>,
  pub readonly stock: Stock,
  pub readonly spot: Spot,
  pub readonly leaps: Size = 0,
}

pub type Refusal =
  | no_way_on
  | too_light_for_stairs
  | no_landing(Ending)
  | nobody_waiting
  | no_railing
  | not_holding(Color)
  | not_tied_here(Color)

pub fn Day.new(take town: Town, colors: [Color]) -> Day {
  spot = town.home
  Day { town: Frozen.of(town), stock: Stock.new(colors), spot }
}

// He holds on to things as he walks, so he never floats off. But he can't pull himself downstairs.
pub fn Day.walk(edit self, side: Side) {
  next = @town.step_from(@spot, side) else fail Refusal.no_way_on
  if next.row > @spot.row and @stock.buoyancy() >= 0 { fail Refusal.too_light_for_stairs }
  @spot = next
}

pub fn Day.preview(self, side: Side, aim: Aim) -> Flight {
  flight.plan(@town, @spot, @stock, side, aim)
}

// He only makes a leap that has a landing place.
pub fn Day.leap(edit self, side: Side, aim: Aim) -> Flight {
  shown = @preview(side, aim)
  if shown.ending is not :landed { fail Refusal.no_landing(shown.ending) }
  end = shown.end()
  (@spot, @stock, @leaps) = (end.spot, end.stock, @leaps + 1)
  shown
}

fn is_beside(a: Spot, b: Spot) -> Bool { a.row == b.row and (a.column - b.column).abs() <= 1 }

// The child within his reach who's still waiting.
pub fn Day.customer(self) -> Child? {
  @town.children.first_where(
    child => is_beside(child.spot, @spot) and not @stock.has_served(child.spot)
  )
}

// The railing within his reach.
pub fn Day.railing(self) -> Spot? {
  @town.railings.first_where(railing => is_beside(railing, @spot))
}

pub fn Day.sell(edit self) -> Child {
  child = @customer() else fail Refusal.nobody_waiting
  if not @stock.hand_over(child.wants, :sold(child.spot)) { fail Refusal.not_holding(child.wants) }
  child
}

pub fn Day.tie(edit self, color: Color) {
  railing = @railing() else fail Refusal.no_railing
  if not @stock.hand_over(color, :tied(railing)) { fail Refusal.not_holding(color) }
}

pub fn Day.untie(edit self, color: Color) {
  railing = @railing() else fail Refusal.no_railing
  if not @stock.untie(color, railing) { fail Refusal.not_tied_here(color) }
}

pub fn Day.let_go(edit self, color: Color) {
  if not @stock.hand_over(color, :let_go(@spot)) { fail Refusal.not_holding(color) }
}

pub fn Day.waiting(self) -> List<Child> {
  @town.children.filter(child => not @stock.has_served(child.spot))
}

// A color of which he has lost too many to serve everyone who wants it.
pub fn Day.shortage(self) -> Color? {
  Color.all.first_where(color => {
    unsold =
      @stock.balloons.count(balloon => balloon.color == color and balloon.place is :held | :tied(_))
    unsold < @waiting().count(child => child.wants == color)
  })
}

pub fn Day.is_done(self) -> Bool { @spot == @town.home and @waiting().is_empty() }
