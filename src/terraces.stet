// Divides a town into terraces, which are its runs of level footing. He can walk all over a terrace
// for nothing, whatever he carries, so a search only has to know which one he's on.
import ./spot { Spot }
import ./town { Side, Town, is_in_sight }

// `end` is the spot that the stair takes him to, on terrace `to`.
pub data Stair { to: Size, end: Spot, goes_down: Bool }

// The children and the railings are positions in the town's lists of them.
pub data Terrace {
  spots: List<Spot>,
  stairs: List<Stair>,
  children: List<Size>,
  railings: List<Size>,
}

pub type Terraces { pub readonly all: List<Terrace>, numbers: Map<Spot, Size> }

pub fn Terraces.new(town: Town) -> Terraces {
  var runs = List<List<Spot>>(), numbers = Map<Spot, Size>()
  for row in 0..town.cells.size {
    for column in 0..town.columns {
      spot = Spot { column, row }
      if not (town.can_stand(spot) and is_in_sight(spot)) { continue }
      if not numbers.has(Spot { column: column - 1, row }) { runs.push([]) }
      runs[runs.size - 1].push(spot)
      numbers[spot] = runs.size - 1
    }
  }

  children = town.children.map(child => child.spot)
  all = runs.map(spots => Terrace {
    spots,
    stairs: stairs_from(town, spots, numbers),
    children: positions_on(spots, children),
    railings: positions_on(spots, town.railings),
  })

  Terraces { all, numbers }
}

fn stairs_from(town: Town, spots: [Spot], numbers: Map<Spot, Size>) -> List<Stair> {
  [(spots[0], Side.left), (spots[spots.size - 1], Side.right)].filter_map(((end, side)) => {
    next = try town.step_from(end, side)
    Stair { to: try numbers.get(next), end: next, goes_down: next.row > end.row }
  })
}

fn positions_on(spots: [Spot], things: [Spot]) -> List<Size> {
  var positions = List<Size>()
  for position, thing in things {
    if spots.has(thing) { positions.push(position) }
  }

  positions
}

pub fn Terraces.number_at(self, spot: Spot) -> Size {
  @numbers.get(spot) else panic("wherever he can be is on a terrace")
}
