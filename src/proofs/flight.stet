// What the loop in `plan` keeps true from tick to tick.
part of flight

// How far up he is. Rows are counted downward, so this is negative inside the map.
spec fn altitude(spot: Spot, height: Int) -> Int { height - spot.row * cell_size }

// Drag stops him within eight ticks' travel. So `peak` is the highest that he can coast to.
spec fn peak_is_in_range(path: [Step], peak: Int) -> Bool {
  every first in 0..path.size {
    if path[first].stock.buoyancy() <= 0 {
      path[path.size - 1].stock.buoyancy() <= 0
        and peak <= altitude(path[first].spot, rows_of_momentum(first) * cell_size)
    }
  }
}
