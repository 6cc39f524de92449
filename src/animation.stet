// Plays back something that has already happened. The game never waits for it.
import ./flight { Flight }
import ./scene { Scene }
import ./stock { Balloon }

const tick_time = 25ms

// A slow drift is sped up to this many ticks for each cell, so that it isn't dull to watch.
const max_ticks_per_cell = 5

pub type Animation = leaping(Flight, step: Size) | escaping(Balloon, row: Int)

// Returns the next picture, or none at the end.
pub fn Animation.advanced(self) -> Animation? {
  match self {
    :leaping(leap, step) => if step + 2 < leap.path.size { :leaping(leap, step + 1) } else { none }
    :escaping(balloon, row) => if row > 1 { :escaping(balloon, row - 1) } else { none }
  }
}

// Tells this picture from the others of its animation.
pub fn Animation.picture_name(self) -> Text {
  match self {
    :leaping(_, step) => "step {step}"
    :escaping(_, row) => "row {row}"
  }
}

// How long this picture is shown.
pub fn Animation.pause(self) -> Duration {
  match self {
    :leaping(leap, step) => {
      next = leap.path.get(step + 1) else return tick_time
      tick_time * min(next.tick - leap.path[step].tick, max_ticks_per_cell)
    }
    :escaping(_, _) => tick_time * max_ticks_per_cell
  }
}

// Changes the scene of how things have ended up into the one for this moment.
pub fn Animation.rewind(self, edit outcome: Scene) {
  match self {
    :leaping(leap, step) => {
      (outcome.seller, outcome.stock) = (leap.path[step].spot, leap.path[step].stock)
      outcome.preview = leap
    }
    :escaping(balloon, row) => outcome.escaping = (balloon, row)
  }
}
