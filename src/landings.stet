// Finds where he can leap to from a terrace, and remembers it. Planning flights is the slowest part
// of a search, so this plans as few as it can.
import ./bunch { Bunch }
import ./flight { Aim, Flight }
import ./spot { Spot }
import ./stock { Color, Stock }
import ./terraces { Terraces }
import ./town { Side, Town }

// All that a flight depends on, of what has become of his balloons.
pub data Load { held: Bunch, coins: Int }

pub data Landing { terrace: Size, burst: Bunch }

data Takeoff { spot: Spot, side: Side, aim: Aim }

// The leaps from a terrace at one buoyancy. Most end the same way for any load that has it, and the
// others have to be planned for each load.
data Survey { sure: List<Landing> = [], unsure: List<Takeoff> = [] }

// It's for one town.
pub type Landings {
  surveys: Map<(Size, Int), Survey> = Map(),
  known: Map<(Size, Load), List<Landing>> = Map(),
}

pub fn Landings.new() -> Landings { Landings {} }

pub fn Landings.from_terrace(
  edit self,
  town: Town,
  terraces: Terraces,
  terrace: Size,
  load: Load,
) -> edit [Landing] {
  @known.get_or_insert_by((terrace, load), () => {
    carried = stock_with(load)
    surveyed = @surveys.get_or_insert_by(
      (terrace, carried.buoyancy()),
      () => survey(town, terraces, terrace, carried),
    )

    var found = copy surveyed.sure
    for takeoff in surveyed.unsure {
      leap = flight.plan(town, takeoff.spot, carried, takeoff.side, takeoff.aim)
      if landing_of(leap, terraces) is some(landing) { found.push_unique(landing) }
    }

    found
  })
}

fn survey(town: Town, terraces: Terraces, terrace: Size, carried: Stock) -> Survey {
  var found = Survey {}
  for spot in terraces.all[terrace].spots {
    for aim in Aim.all {
      for side in aim.sides() {
        leap = flight.plan(town, spot, carried, side, aim)
        if leap.meets_wind_or_thorn(town) {
          found.unsure.push(Takeoff { spot, side, aim })
        } else if landing_of(leap, terraces) is some(landing) {
          found.sure.push_unique(landing)
        }
      }
    }
  }

  found
}

fn landing_of(leap: Flight, terraces: Terraces) -> Landing? {
  if leap.ending is not :landed { return none }
  (before, after) = (leap.path[0].stock.colors_at(:held), leap.end().stock.colors_at(:held))
  burst = Bunch.of(before).without(Bunch.of(after)) else panic("a leap gains no balloon")
  Landing { terrace: terraces.number_at(leap.end().spot), burst }
}

// A stock that flies as this load does. It doesn't matter what he sold for the coins, or to whom.
fn stock_with(load: Load) -> Stock {
  var carried = Stock.new(load.held.colors() + List.filled(load.coins, Color.yellow))
  for column in 0..load.coins {
    child = Spot { column, row: 0 }
    if carried.has_served(child) or not carried.hand_over(:yellow, :sold(child)) {
      panic("there's a new child and a balloon for each coin")
    }
  }

  carried
}
