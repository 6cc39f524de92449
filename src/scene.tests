const courtyard = """


                *


     r
     =

                        T
   H                   ===
  ############################
  """

fn courtyard_scene() -> Scene {
  town = Town.from_map(courtyard) catch e { panic("{e}") }
  Scene {
    seller: town.home,
    town: Frozen.of(town),
    stock: Stock.new([:red, :red, :blue, :green, :yellow]),
  }
}

fn picture(scene: Scene) -> Text {
  var frame = Frame.new((scene.town.columns, scene.town.cells.size))
  scene.paint(edit frame)
  frame.text()
}

fn mark_at(scene: Scene, column: Int, row: Int) -> Char {
  picture(scene).lines()[row].char_list()[column]
}

test "a child shows their wish, and then their balloon" {
  var scene = courtyard_scene()
  expect mark_at(scene, 3, 4) == '4'
  expect scene.stock.hand_over(:red, :sold(scene.town.children[0].spot))
  expect mark_at(scene, 3, 4) == '●'
}

test "each balloon is drawn, wherever it has gone" {
  var scene = courtyard_scene()
  scene.seller.column = 8
  expect picture(scene).count("●") == 5
  expect scene.stock.hand_over(:blue, :tied(scene.town.railings[0]))
  expect scene.stock.hand_over(:red, :let_go(scene.seller))
  expect scene.stock.hand_over(:green, :let_go(scene.seller))
  expect scene.stock.hand_over(:red, :burst(Spot { column: 14, row: 2 }))
  expect mark_at(scene, 22, 7) == '●'
  expect ["●", "○", "ʃ"].map(mark => picture(scene).count(mark)) == [2, 2, 1]
}

test "the landing place is marked, even if a child is standing on it" {
  var scene = courtyard_scene()
  scene.seller.column = 3
  scene.preview = flight.plan(scene.town, scene.seller, scene.stock, :right, :straight_up)
  expect mark_at(scene, 3, 5) == '▼'
}

test "a leap with no landing place has a warning instead" {
  var scene = courtyard_scene()
  scene.stock = Stock.new(List.filled(4, Color.red))
  scene.preview = flight.plan(scene.town, scene.seller, scene.stock, :right, :straight_up)
  expect mark_at(scene, 1, 0) == '!' and not picture(scene).contains("▼")
}
