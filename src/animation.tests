import ./spot { Spot }
import ./stock { Stock }
import ./town { Town }

test "in mid-leap a balloon is whole until he reaches the thorn, and the ▼ stays where it was" {
  town = Frozen.of(Town.from_map("\n   *\n\nH\n#\n\n\n" + "#".repeat(40)))
  leap = flight.plan(town, town.home, Stock.new([:blue, :red, :red, :red]), :right, :glide)
  column = each(0..=3)
  var now = Scene { town, seller: leap.end().spot, stock: leap.end().stock }
  Animation.leaping(leap, column).rewind(edit now)
  expect now.seller == Spot { column, row: 3 } and now.preview == leap
  expect now.stock.lift() == if column < 3 { 15 } else { 11 }
}
