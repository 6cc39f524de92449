// The seller's balloons, and the sum that decides whether he floats.
//
// A balloon is never added to the stock or taken out of it. Only its place changes. His lift and
// his coins are worked out from those places, so they can't disagree with them.
import ./spot { Spot }

pub const body_weight = 15
pub const coin_weight = 1

pub table Color | lift: Int {
  yellow        | 1
  green         | 2
  blue          | 3
  red           | 4
}

// Each spot is where the player can see that balloon.
pub type Place =
  | held
  | tied(railing: Spot)
  | sold(child: Spot)
  | let_go(from: Spot)
  | burst(thorn: Spot)

pub data Balloon { color: Color, place: Place }

pub type Stock { pub readonly balloons: List<Balloon> }
  // No child has two balloons.
  claim every i in 0..@balloons.size {
    every j in 0..i {
      if @balloons[i].place is :sold(_) { @balloons[i].place != @balloons[j].place }
    }
  }

  claim every method { follows(old @balloons, @balloons) }

// They're the same balloons, and any that was sold or lost has stayed where it went.
pub spec fn follows(before: [Balloon], after: [Balloon]) -> Bool {
  after.size == before.size and every i in 0..before.size {
    after[i].color == before[i].color
      and (before[i].place is :held | :tied(_) or after[i].place == before[i].place)
  }
}

// One balloon of this color went from one place to the other, and no other balloon moved.
pub spec fn one_moved(
  before: [Balloon],
  after: [Balloon],
  color: Color,
  from: Place,
  to: Place,
) -> Bool {
  after.size == before.size and any moved in 0..before.size {
    before[moved] == Balloon { color, place: from }
      and after[moved] == Balloon { color, place: to }
      and every i in 0..before.size { i == moved or after[i] == before[i] }
  }
}

pub fn Stock.new(colors: [Color]) -> Stock {
  claim result.balloons.size == colors.size
  claim every i in 0..colors.size {
    result.balloons[i] == Balloon { color: colors[i], place: :held }
  }

  Stock { balloons: colors.map(color => Balloon { color, place: :held }) }
}

pub fn Stock.has(self, color: Color, place: Place) -> Bool {
  @balloons.has(Balloon { color, place })
}

pub fn Stock.colors_at(self, place: Place) -> List<Color> {
  @balloons.filter(balloon => balloon.place == place).map(balloon => balloon.color)
}

pub fn Stock.has_served(self, child: Spot) -> Bool {
  @balloons.any(balloon => balloon.place == :sold(child))
}

// How many of this color are in his hand.
spec fn Stock.in_hand(self, color: Color) -> Int {
  @balloons.count(balloon => balloon.place is :held and balloon.color == color)
}

pub fn Stock.lift(self) -> Int {
  @balloons.sum(balloon => if balloon.place is :held { balloon.color.lift } else { 0 })
}

pub fn Stock.coins(self) -> Int { @balloons.count(balloon => balloon.place is :sold(_)) }

pub fn Stock.weight(self) -> Int { body_weight + @coins() * coin_weight }

// He rises if this is above zero, hovers if it's zero, and sinks if it's below.
pub fn Stock.buoyancy(self) -> Int {
  // These are the numbers that the player is told, written out so that no slip above can hide.
  claim result
    == @in_hand(:yellow)
      + 2 * @in_hand(:green)
      + 3 * @in_hand(:blue)
      + 4 * @in_hand(:red)
      - 15
      - @balloons.count(balloon => balloon.place is :sold(_))

  @lift() - @weight()
}

// Gives up a balloon from his hand. Returns false if he isn't holding that color.
pub fn Stock.hand_over(edit self, color: Color, to: Place) -> Bool {
  proved require to is not :held
  proved require if to is :sold(child) { not @has_served(child) }

  claim result == (old self).has(color, :held)
  claim if result {
    one_moved(old @balloons, @balloons, color, :held, to)
      and @lift() == (old self).lift() - color.lift
      and @coins() == (old self).coins() + if to is :sold(_) { 1 } else { 0 }
  } else {
    self == old self
  }

  index = @balloons.find(Balloon { color, place: :held }) else return false
  @balloons[index].place = to
  true
}

// Takes a balloon back from a railing. Returns false if that color isn't tied there.
pub fn Stock.untie(edit self, color: Color, railing: Spot) -> Bool {
  claim result == (old self).has(color, :tied(railing))
  claim if result {
    one_moved(old @balloons, @balloons, color, :tied(railing), :held)
      and @lift() == (old self).lift() + color.lift
      and @coins() == (old self).coins()
  } else {
    self == old self
  }

  index = @balloons.find(Balloon { color, place: :tied(railing) }) else return false
  @balloons[index].place = :held
  true
}
