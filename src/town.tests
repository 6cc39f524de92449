// Every cell that he could stand on, even in the top row, where his head would be out of sight.
pub fn standing_places(town: Town) -> List<Spot> {
  var places = List<Spot>()
  for row in 0..town.cells.size {
    for column in 0..town.columns {
      if town.can_stand(Spot { column, row }) { places.push(Spot { column, row }) }
    }
  }

  places
}

const yard = """
  ::::    *  >>
  :o:b
  :===   ##
  ::::
  H:T:  #    r
  ######## ####
  ########~####
  """

fn at(column: Int, row: Int) -> Spot { Spot { column, row } }

test "a map gives the home, the railings and each child's wish" {
  town = Town.from_map(yard)
  expect town.home == at(0, 4) and town.railings == [at(2, 4)]
  expect town.children
    == [Child { spot: at(3, 1), wants: :blue }, Child { spot: at(11, 4), wants: :red }]
  expect town.tile(11, 0) == :wind(:right)
}

test "a balcony has the same backdrop as the wall above it" {
  expect Town.from_map(yard).cells[2][2] == Cell { tile: :ledge, backdrop: :cream }
}

test "a map with a mistake is refused" {
  expect Town.from_map("H?\n##") fails MapError.unknown_mark(at(1, 0))
  expect Town.from_map(each("", "HH\n##")) fails MapError.not_one_home
  expect Town.from_map("Hr\n#~") fails MapError.no_footing(at(1, 0))
}

test "he stands on walls and ledges that have room for his head" {
  town = Town.from_map(yard)
  expect town.can_stand(each(at(1, 1), at(1, 4), at(7, 1)))
  expect not town.can_stand(each(at(4, 1), at(6, 4), at(8, 5), at(-1, 4), at(13, 4)))
  expect not town.has_room(at(7, 3))
}

test "he walks up and down single stairs, but not off an edge" {
  town = Town.from_map(yard)
  expect town.step_from(at(4, 4), :right) == at(5, 4)
  expect town.step_from(at(5, 4), :right) == at(6, 3)
  expect town.step_from(at(6, 3), :left) == at(5, 4)
  expect town.step_from(at(3, 1), :right) is none
  expect town.step_from(at(9, 4), :left) is none
}

test "a thorn reaches his balloons two cells above his feet" {
  town = Town.from_map(yard)
  expect town.thorn_touching(at(8, each(0..=2))) == at(8, 0)
  expect town.thorn_touching(each(at(8, 3), at(7, 1))) is none
}

test "where one stair leads up and another down, he takes the one up" {
  town = Town.from_map("\n\nH=\n#\n##")
  expect town.can_stand(at(1, 3)) and town.step_from(town.home, :right) == at(1, 1)
}
