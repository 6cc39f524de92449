// Finds room in the picture for a mark that would hide something, or be hidden itself.
import ./spot { Spot }

// The size of the picture.
pub data Area { columns: Size, rows: Size }

pub fn Area.has(self, spot: Spot) -> Bool { 0 <= spot.column < @columns and 0 <= spot.row < @rows }

// A cell is about twice as tall as it's wide. Ties go to the same row, then up, then to the right.
fn remoteness(spot: Spot, from: Spot) -> (Int, Int, Int, Int) {
  (across, down) = (spot.column - from.column, spot.row - from.row)
  (across * across + 4 * down * down, down.abs(), down, -across)
}

// The free cell that looks closest to `wanted`, which may itself be outside the picture.
pub fn Area.nearest_free(self, wanted: Spot, taken: [Spot]) -> Spot {
  claim 0 <= result.column < @columns and 0 <= result.row < @rows and not taken.has(result)

  if @has(wanted) and not taken.has(wanted) { return wanted }

  var nearest: Spot? = none
  for row in 0..@rows {
    for column in 0..@columns {
      spot = Spot { column, row }
      if nearest is some(best) and remoteness(best, wanted) < remoteness(spot, wanted) { continue }
      if not taken.has(spot) { nearest = spot }
    }
  }

  nearest else panic("a town has more cells than there are marks")
}

// A mark's usual cell, and the cell to stay close to if it can't have that one.
pub data Wish { usual: Spot, anchor: Spot }

// Gives a cell to each wish. If two have the same usual cell, the earlier one gets it.
pub fn Area.arrange(self, wishes: [Wish], keep_clear: [Spot]) -> List<Spot> {
  // Each mark has a cell of its own, which is in the picture and hides nothing.
  claim result.size == wishes.size
  claim every spot in result {
    0 <= spot.column < @columns and 0 <= spot.row < @rows and not keep_clear.has(spot)
  }

  claim every i in 0..result.size {
    every j in 0..i { result[i] != result[j] }
  }

  var spots = List<Spot>()
  for wish in wishes {
    taken = keep_clear + spots
    if @has(wish.usual) and not taken.has(wish.usual) {
      spots.push(wish.usual)
    } else {
      // It leaves the usual cells alone, so that one mark's move doesn't force another's.
      spots.push(@nearest_free(wish.anchor, taken + wishes.map(other => other.usual)))
    }
  }

  spots
}
