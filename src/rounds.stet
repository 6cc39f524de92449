// The towns that he visits, and the balloons that he takes to each.
import ./day { Day }
import ./stock { Color }
import ./town { Town }

// `par` is the number of leaps in the best route.
pub table Round | title: Str        | par: Int | advice: Str {
  market_street | "Market Street"   | 4        | "Serve the high places while he's still light, and the cellar last."
  windy_quays   | "The Windy Quays" | 9        | "Try hovering across the water. Tie something up, and come back for it."
  bell_tower    | "The Bell Tower"  | 17       | "Both roofs need a light seller. A railing can keep some lift for later."
}

const market_street_map: Str = embed "towns/market_street.txt"
const windy_quays_map: Str = embed "towns/windy_quays.txt"
const bell_tower_map: Str = embed "towns/bell_tower.txt"

table map_of(round: Round) -> Str {
  :market_street => market_street_map
  :windy_quays   => windy_quays_map
  :bell_tower    => bell_tower_map
}

table balloons_for(round: Round) -> List<Color> {
  :market_street => [:yellow, :green, :green, :green, :blue, :red, :red]
  :windy_quays   => [:yellow, :green, :green, :blue, :blue, :red, :red]
  :bell_tower    => [:yellow, :yellow, :green, :blue, :blue, :red, :red]
}

pub fn Round.morning(self) -> Day {
  town = Town.from_map(map_of(self)) catch e { panic("the map of {@title} is wrong: {e}") }
  Day.new(town, balloons_for(self))
}

// The first round comes again after the last.
pub fn Round.next(self) -> Round { Round.all[(Int(self) + 1) % Round.all.size] }
