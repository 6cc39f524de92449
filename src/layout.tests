const area = Area { columns: 9, rows: 4 }

fn at(column: Int, row: Int) -> Spot { Spot { column, row } }

test "a mark moves sideways before it moves up or down" {
  var taken = List<Spot>()
  for _ in 0..7 { taken.push(area.nearest_free(at(4, 2), taken)) }
  expect taken == [at(4, 2), at(5, 2), at(3, 2), at(6, 2), at(2, 2), at(4, 1), at(4, 3)]
}

test "a mark stays at the edge that it's nearest to" {
  expect area.nearest_free(at(4, -3), []) == at(4, 0)
  expect area.nearest_free(at(-1, 2), []) == at(0, 2)
  expect area.nearest_free(at(8, 0), [at(8, 0)]) == at(7, 0)
}

test "only a mark whose usual cell is taken moves, and it stays by its anchor" {
  wishes = [at(4, 0), at(4, 0), at(5, 2), at(0, -1)].map(usual => Wish { usual, anchor: at(4, 2) })
  expect area.arrange(wishes, [at(4, 2)]) == [at(4, 0), at(3, 2), at(5, 2), at(6, 2)]
}
