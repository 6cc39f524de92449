// Reads marks back from a picture, as a player would see them.
import extra/tui { Frame }
import ./scene
import ./spot { Spot }
import ./stock { Color }

// Where a balloon's mark is drawn in this color, in reading order.
pub fn balloons_in(frame: Frame, mark: Char, color: Color) -> List<Spot> {
  var spots = List<Spot>()
  for row, runs in frame.runs() {
    var column = 0
    for run in runs {
      for shown in run.text.chars {
        if shown == mark and run.style.color == scene.balloon_color(color) {
          spots.push(Spot { column, row })
        }

        column += 1
      }
    }
  }

  spots
}
