// Finds room in the picture for a mark that would hide something, or be hidden itself.
import ./spot { Spot }

// The size of the picture.
pub data Area { columns: Size, rows: Size }

fn Area.has(self, spot: Spot) -> Bool { 0 <= spot.column < @columns and 0 <= spot.row < @rows }

// A cell is about twice as tall as it's wide. Ties go to the same row, then up, then to the right.
fn remoteness(spot: Spot, from: Spot) -> (Int, Int, Int, Int) {
  (across, down) = (spot.column - from.column, spot.row - from.row)
  (across * across + 4 * down * down, down.abs(), down, -across)
}

// The free cell that looks closest to `wanted`, which may itself be outside the picture.
pub fn Area.nearest_free(self, wanted: Spot, taken: [Spot]) -> Spot {
  claim 0 <= result.column < @columns and 0 <= result.row < @rows and not taken.has(result)

  if @has(wanted) and not taken.has(wanted) { return wanted }

  var nearest: Spot? = none
  for row in 0..@rows {
    for column in 0..@columns {
      spot = Spot { column, row }
      if nearest is some(best) and remoteness(best, wanted) < remoteness(spot, wanted) { continue }
      if not taken.has(spot) { nearest = spot }
    }
  }

  nearest else panic("a town has more cells than there are marks")
}
