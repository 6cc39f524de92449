// A number of balloons of each color. It's small and plain, since a search makes millions.
import ./stock { Color }

pub type Bunch { counts: [u8; 4] = [0; 4] }

pub fn Bunch.of(colors: [Color]) -> Bunch {
  var bunch = Bunch {}
  for color in colors { bunch.add(color) }
  bunch
}

pub fn Bunch.colors(self) -> List<Color> {
  Color.all.flat_map(color => List.filled(@counts[Int(color)], color))
}

pub fn Bunch.lift(self) -> Int { Color.all.sum(color => color.lift * @counts[Int(color)]) }

pub fn Bunch.add(edit self, color: Color) { @counts[Int(color)] += 1 }

// Returns false if there's none of that color.
pub fn Bunch.remove(edit self, color: Color) -> Bool {
  if @counts[Int(color)] == 0 { return false }
  @counts[Int(color)] -= 1
  true
}

// What's left when those are taken away, or none if they aren't all there.
pub fn Bunch.without(self, others: Bunch) -> Bunch? {
  var rest = Bunch {}
  for at, count in @counts { rest.counts[at] = try u8.of(Int(count) - others.counts[at]) }
  rest
}
