import ./flight { Aim }
import ./rounds { Round }
import ./town { Side }

const courtyard = """


                *


     r
     =

                        T
   H                   ===
  ############################
  """

fn courtyard_scene() -> Scene {
  town = Town.from_map(courtyard) catch e { panic("{e}") }
  Scene {
    seller: town.home,
    town: Frozen.of(town),
    stock: Stock.new([:red, :red, :blue, :green, :yellow]),
  }
}

fn picture(scene: Scene) -> Text {
  var frame = Frame.new((scene.town.columns, scene.town.cells.size))
  scene.paint(edit frame)
  frame.text()
}

fn mark_at(scene: Scene, column: Int, row: Int) -> Char {
  picture(scene).lines()[row].char_list()[column]
}

test "a child shows their wish, and then their balloon" {
  var scene = courtyard_scene()
  expect mark_at(scene, 3, 4) == '4'
  expect scene.stock.hand_over(:red, :sold(scene.town.children[0].spot))
  expect mark_at(scene, 3, 4) == '●'
}

test "each balloon is drawn, wherever it has gone" {
  var scene = courtyard_scene()
  scene.seller.column = 8
  expect picture(scene).count("●") == 5
  expect scene.stock.hand_over(:blue, :tied(scene.town.railings[0]))
  expect scene.stock.hand_over(:red, :let_go(scene.seller))
  expect scene.stock.hand_over(:green, :let_go(scene.seller))
  expect scene.stock.hand_over(:red, :burst(Spot { column: 14, row: 2 }))
  expect mark_at(scene, 22, 7) == '●'
  expect ["●", "○", "ʃ"].map(mark => picture(scene).count(mark)) == [2, 2, 1]
}

test "the landing place is marked, even if a child is standing on it" {
  var scene = courtyard_scene()
  scene.seller.column = 3
  scene.preview = flight.plan(scene.town, scene.seller, scene.stock, :right, :straight_up)
  expect mark_at(scene, 3, 5) == '▼'
}

test "a leap with no landing place has a warning instead" {
  var scene = courtyard_scene()
  scene.stock = Stock.new(List.filled(4, Color.red))
  scene.preview = flight.plan(scene.town, scene.seller, scene.stock, :right, :straight_up)
  expect mark_at(scene, 1, 0) == '!' and not picture(scene).contains("▼")
}

// Every place that he might walk to or land on. Day's claims rule out the top row.
fn standing_places(town: Town) -> List<Spot> {
  var places = List<Spot>()
  for row in 1..town.cells.size {
    for column in 0..town.columns {
      if town.can_stand(Spot { column, row }) { places.push(Spot { column, row }) }
    }
  }

  places
}

fn spots_of(mark: Str, picture: Str) -> List<Spot> {
  var spots = List<Spot>()
  for row, line in picture.lines() {
    pieces = line.split_text(mark).map(piece => piece.char_count())
    var column = -1
    for width in pieces[..pieces.size - 1] {
      column += width + 1
      spots.push(Spot { column, row })
    }
  }

  spots
}

// He's all there, and so is the one mark that says how his leap would end.
fn expect_seller_and_his_aim(scene: Scene, shown: Str) {
  expect spots_of("Λ", shown) == [scene.seller]
  expect spots_of("☻", shown) == [Spot { ..scene.seller, row: scene.seller.row - 1 }]

  leap = scene.preview else panic("he isn't aiming")
  (lands, end) = (leap.ending is :landed, leap.end().spot)
  landing: List<Spot> = if lands and end != scene.seller { [end] } else { [] }
  expect spots_of("▼", shown) == landing
  expect shown.count("!") == if lands { 0 } else { 1 }
}

test "he and the end of his leap are seen from every standing place" {
  (town, side, aim) = (each(Round.all).morning().town, each(Side.all), each(Aim.all))
  stock = Stock.new([:red, :red, :red, each(:green, :blue, :red)])  // He sinks, hovers or rises.
  for seller in standing_places(town) {
    scene = Scene { town, seller, stock, preview: flight.plan(town, seller, stock, side, aim) }
    expect_seller_and_his_aim(scene, picture(scene))
  }
}
