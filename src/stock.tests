const here = Spot { column: 3, row: 4 }
const there = Spot { column: 9, row: 4 }

fn morning_stock() -> Stock { Stock.new([:red, :red, :red, :blue, :green, :yellow]) }

test "he starts with every balloon in his hand, and no coins" {
  stock = morning_stock()
  expect (stock.lift(), stock.weight(), stock.buoyancy()) == (18, 15, 3)
}

test "a sale takes away the balloon's lift and adds a coin" {
  var stock = morning_stock()
  expect stock.hand_over(:green, :sold(here))
  expect (stock.lift(), stock.coins(), stock.buoyancy()) == (16, 1, 0)
  expect stock.has_served(here) and not stock.has_served(there)
}

test "a balloon that's tied up or lost earns nothing" {
  var stock = morning_stock()
  expect stock.hand_over(:red, each(Place.tied(here), :let_go(here), :burst(here)))
  expect (stock.lift(), stock.coins()) == (14, 0)
}

test "he can't give up a color that he isn't holding" {
  var stock = morning_stock()
  expect stock.hand_over(:blue, :tied(here))
  expect not stock.hand_over(:blue, :sold(there))
  expect stock.colors_at(:tied(here)) == [:blue]
}

test "a balloon comes back only from its own railing" {
  var stock = morning_stock()
  expect stock.hand_over(:blue, :tied(here))
  expect not stock.untie(:blue, there) and not stock.untie(:red, here)
  expect stock.untie(:blue, here)
  expect stock == morning_stock()
}
