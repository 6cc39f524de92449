// What the loop in `plan` keeps true from tick to tick.
part of flight

// How far up he is. Rows are counted downward, so this is negative inside the map.
spec fn altitude(spot: Spot, height: Int) -> Int { height - spot.row * cell_size }

// Drag stops him within eight ticks' travel. So `peak` is the highest that he can coast to.
spec fn peak_is_in_range(path: [Step], peak: Int) -> Bool {
  every first in 0..path.size {
    if path[first].stock.buoyancy() <= 0 {
      path[path.size - 1].stock.buoyancy() <= 0
        and peak <= altitude(path[first].spot, rows_of_momentum(first) * cell_size)
    }
  }
}

// How many ticks ahead he is of someone who goes a row that way in every 24.
spec fn lead(way: Pull, row: Int, tick: Int) -> Int { 24 * along(way, -row) - tick }

// His best lead at any step since the pull last changed.
spec fn best_lead(town: Town, path: [Step]) -> Int {
  last = path.last() else return 0
  here = lead(pull(town, last), last.spot.row, last.tick)
  if path.size == 1 or pull(town, path[path.size - 2]) != pull(town, last) { return here }
  max(here, best_lead(town, path[..path.size - 1]))
}

// It isn't too late for him to be in the path's last cell.
spec fn is_on_time(town: Town, path: [Step], tick: Int, may_rise: Bool) -> Bool {
  last = path.last() else return true
  way = pull(town, last)
  way is :neither
    or lead(way, last.spot.row, tick) + 24 * rows_excused(way, may_rise) + 40
      >= best_lead(town, path)
}

spec fn left_each_cell_on_time(town: Town, path: [Step], may_rise: Bool) -> Bool {
  opaque

  every next in 1..path.size { is_on_time(town, path[..next], path[next].tick, may_rise) }
}

// The same in thousandths, and counting the speed that he has gathered. With the least buoyancy
// that settles at 43. So on each tick that he's pulled one way, his travel plus eight times his
// speed, up to that 43, grows by at least 43, which is more than a 24th of a cell.
spec fn is_on_pace(
  town: Town,
  path: [Step],
  tick: Int,
  height: Int,
  climb: Int,
  may_rise: Bool,
) -> Bool {
  last = path.last() else return true
  way = pull(town, last)
  gathered = along(way, height) + half_cell + 8 * min(along(way, climb), 43)
  way is :neither
    or cell_size * (lead(way, last.spot.row, tick - 1) + 24 * rows_excused(way, may_rise))
        + 24 * gathered
      >= cell_size * best_lead(town, path)
}

proof fn punctual_path_follows_the_sum(town: Town, path: [Step], until: Int, may_rise: Bool) {
  require left_each_cell_on_time(town, path, may_rise), is_on_time(town, path, until, may_rise)

  claim follows_the_sum(town, path, until, may_rise)

  prove every first in 0..path.size {
    every last in first..path.size {
      if every i in first..last { pull(town, path[i]) == pull(town, path[last]) } {
        best_lead(town, path[..last + 1])
          >= lead(pull(town, path[last]), path[first].spot.row, path[first].tick)
      }
    }
  }
}
