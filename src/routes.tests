// A winning route for each round, for other tests to follow.
import ./moves { Action }
import ./rounds { Round }

// Each stop is a column to walk to, and what to do there. At the last he only has to arrive.
pub fn route_for(round: Round) -> List<(Int, Action?)> {
  match round {
    :market_street => [
      (15, :leap(:right, :long)),
      (28, :sell),
      (30, :leap(:right, :glide)),
      (49, :sell),
      (52, :leap(:right, :long)),
      (73, :sell),
      (71, :leap(:left, :long)),
      (40, :sell),
      (76, :sell),
      (3, none),
    ]
    :windy_quays => [
      (18, :tie(:red)),
      (13, :leap(:right, :long)),
      (64, :leap(:right, :high)),
      (75, :sell),
      (66, :leap(:left, :long)),
      (18, :untie(:red)),
      (12, :leap(:right, :high)),
      (16, :sell),
      (13, :leap(:right, :long)),
      (42, :sell),
      (56, :sell),
      (61, :leap(:right, :long)),
      (65, :sell),
      (64, :leap(:left, :glide)),
      (37, :leap(:left, :long)),
      (28, :sell),
      (25, :leap(:left, :long)),
      (2, :sell),
      (14, none),
    ]
    :bell_tower => [
      (13, :tie(:red)),
      (2, :leap(:right, :long)),
      (20, :leap(:right, :long)),
      (57, :leap(:right, :high)),
      (66, :sell),
      (59, :leap(:right, :drop)),
      (58, :sell),
      (57, :leap(:left, :long)),
      (37, :leap(:left, :glide)),
      (8, :leap(:right, :long)),
      (14, :leap(:left, :long)),
      (13, :untie(:red)),
      (12, :leap(:right, :long)),
      (20, :leap(:left, :long)),
      (7, :sell),
      (3, :leap(:right, :long)),
      (22, :sell),
      (24, :leap(:right, :long)),
      (44, :sell),
      (48, :leap(:right, :long)),
      (77, :sell),
      (55, :leap(:left, :long)),
      (37, :leap(:left, :long)),
      (12, :leap(:right, :high)),
      (14, :leap(:right, :high)),
      (4, none),
    ]
  }
}
