import ./spot { Spot }
import ./town { Town }

// He's at home in column 80, so g isn't offered.
fn said(across: Int, action: Action?) -> Text {
  move = Move { to: Spot { column: 80 + across, row: 3 }, action }
  town = Town.from_map("\n".repeat(5) + " ".repeat(80) + "H\n" + "#".repeat(81))
  directions(move, Day.new(town, []))
}

test said {
  12, :leap(:right, :long)       => "Walk 12 right, then leap right, aim long."
  -73, none                      => "Walk 73 left."
  0, :sell                       => "Sell."
  -1, :tie(:red)                 => "Walk 1 left, then tie red."
  0, :untie(:blue)               => "Untie blue."
  0, :let_go(:green)             => "Let green go."
  0, :leap(:left, :glide)        => "Leap left, aim glide."
  0, :leap(:right, :straight_up) => "Leap, aim up."
  2, :leap(:left, :drop)         => "Walk 2 right, then leap, aim drop."
}

test "a thorn's toll is shown before the leap" {
  town = Town.from_map("\n   *\n\nH\n#\n\n\n" + "#".repeat(40))
  leap = flight.plan(town, town.home, Stock.new([:blue, :red, :red, :red]), :right, :glide)
  expect forecast(leap) == "He lands at ▼. Bursts red!"
}

test "every burst is warned of, even if he lands where he stood" {
  town = Town.from_map("\n\n\n\n*\n\n*\n\n\nH\n#")
  carried = Stock.new([:blue, :blue, :green, :green, :yellow, :red])
  leap = flight.plan(town, town.home, carried, :right, :straight_up)
  expect forecast(leap) == "He lands here. Bursts blue, red!"
}

test "a shortage comes before the child beside him, and the child before a railing" {
  town = Town.from_map("\nrHT\n###")
  expect prompt(Day.new(town, [:blue])).starts_with("There aren't enough red balloons")
  expect prompt(Day.new(town, [:red])).starts_with("This child wants red.")
}
