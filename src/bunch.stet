// A number of balloons of each color. It's one word, since a search hashes millions.
import ./stock { Color }

// It has a byte for each color.
pub type Bunch { counts: u32 }

pub fn Bunch.of(colors: [Color]) -> Bunch {
  var bunch = Bunch { counts: 0 }
  for color in colors { bunch.add(color) }
  bunch
}

fn unit(color: Color) -> u32 { 1 << (8 * Int(color)) }

fn Bunch.count(self, color: Color) -> Int { (@counts >> (8 * Int(color))) & 0xff }

pub fn Bunch.is_empty(self) -> Bool { @counts == 0 }

pub fn Bunch.colors(self) -> List<Color> {
  Color.all.flat_map(color => List.filled(@count(color), color))
}

pub fn Bunch.lift(self) -> Int { Color.all.sum(color => color.lift * @count(color)) }

pub fn Bunch.add(edit self, color: Color) {
  require @count(color) < 0xff

  @counts += unit(color)
}

// Returns false if there's none of that color.
pub fn Bunch.remove(edit self, color: Color) -> Bool {
  if @count(color) == 0 { return false }
  @counts -= unit(color)
  true
}

// What's left when those are taken away, or none if they aren't all there.
pub fn Bunch.without(self, others: Bunch) -> Bunch? {
  if Color.all.any(color => others.count(color) > @count(color)) { return none }
  Bunch { counts: @counts - others.counts }
}
