import ./day { Day }
import ./flight { Aim }
import ./pictures { spots_of }
import ./rounds { Round }
import ./stock { Color, Place, Stock }
import ./town { Side, Town, standing_places }

const courtyard = """


                *


     r
     =

                        T
   H                   ===
  ############################
  """

fn courtyard_scene() -> Scene {
  town = Town.from_map(courtyard) catch e { panic("{e}") }
  Scene {
    seller: town.home,
    town: Frozen.of(town),
    stock: Stock.new([:red, :red, :blue, :green, :yellow]),
  }
}

fn painted(scene: Scene, palette: ColorSupport = :true_color) -> Frame {
  var frame = Frame.new((scene.town.columns, scene.town.cells.size))
  paint(scene, edit frame, palette)
  frame
}

fn picture(scene: Scene) -> Text { painted(scene).text() }

fn mark_at(scene: Scene, column: Int, row: Int) -> Char {
  picture(scene).lines()[row].char_list()[column]
}

test "a child shows their wish, and then their balloon" {
  var scene = courtyard_scene()
  expect mark_at(scene, 3, 4) == '4'
  expect scene.stock.hand_over(:red, :sold(scene.town.children[0].spot))
  expect mark_at(scene, 3, 4) == '●'
}

test "each balloon is drawn, wherever it has gone" {
  var scene = courtyard_scene()
  scene.seller.column = 8
  expect picture(scene).count("●") == 5
  expect scene.stock.hand_over(:blue, :tied(scene.town.railings[0]))
  expect scene.stock.hand_over(:red, :let_go(scene.seller))
  expect scene.stock.hand_over(:green, :let_go(scene.seller))
  expect scene.stock.hand_over(:red, :burst(Spot { column: 14, row: 2 }))
  expect mark_at(scene, 22, 7) == '●'
  expect ["●", "○", "ʃ"].map(mark => picture(scene).count(mark)) == [2, 2, 1]
}

test "the landing place is marked, even if a child is standing on it" {
  var scene = courtyard_scene()
  scene.seller.column = 3
  scene.preview = flight.plan(scene.town, scene.seller, scene.stock, :right, :straight_up)
  expect mark_at(scene, 3, 5) == '▼'
}

test "a leap with no landing place has a warning instead" {
  var scene = courtyard_scene()
  scene.stock = Stock.new(List.filled(4, Color.red))
  scene.preview = flight.plan(scene.town, scene.seller, scene.stock, :right, :straight_up)
  expect mark_at(scene, 1, 0) == '!' and not picture(scene).contains("▼")
}

// Every place that he might walk to or land on. Day's claims rule out the top row.
fn places_in_sight(town: Town) -> List<Spot> { standing_places(town).filter(spot => spot.row > 0) }

// He's all there, and so is the one mark that says how his leap would end.
fn expect_seller_and_his_aim(scene: Scene, frame: Frame) {
  expect spots_of('Λ', frame) == [scene.seller]
  expect spots_of('☻', frame) == [Spot { ..scene.seller, row: scene.seller.row - 1 }]

  leap = scene.preview else panic("he isn't aiming")
  (lands, end) = (leap.ending is :landed, leap.end().spot)
  landing: List<Spot> = if lands and end != scene.seller { [end] } else { [] }
  expect spots_of('▼', frame) == landing
  expect frame.text().count("!") == if lands { 0 } else { 1 }
}

test "he and the end of his leap are seen from every standing place" {
  (town, side, aim) = (each(Round.all).morning().town, each(Side.all), each(Aim.all))
  stock = Stock.new([:red, :red, :red, each(:green, :blue, :red)])  // He sinks, hovers or rises.
  for seller in places_in_sight(town) {
    scene = Scene { town, seller, stock, preview: flight.plan(town, seller, stock, side, aim) }
    expect_seller_and_his_aim(scene, painted(scene))
  }
}

// What becomes of a balloon. It all happens as near to the seller as it can, to crowd the picture.
type Fate = held | tied | sold | let_go(Offset) | burst
type Offset = Int where -2 <= it <= 2

fn stock_after(today: Day, fates: [Fate], seller: Spot) -> Stock {
  var stock = copy today.stock
  for index, fate in fates {
    color = stock.balloons[index].color
    candidates: List<Place> = match fate {
      :held => []
      :tied => today.town.railings.map(railing => Place.tied(railing))
      :sold => today.town.children
        .filter(child => child.wants == color and not stock.has_served(child.spot))
        .map(child => Place.sold(child.spot))
      :let_go(offset) => [
        :let_go(Spot {
          ..seller,
          column: (seller.column + offset).clamp(0, today.town.columns - 1),
        }),
      ]
      :burst => thorns_in(today.town).map(thorn => Place.burst(thorn))
    }

    nearest = candidates.min_by(place => (belongs_at(place, seller).column - seller.column).abs())
    if nearest is some(place) { expect stock.hand_over(color, place) }
  }

  stock
}

fn thorns_in(town: Town) -> List<Spot> {
  var thorns = List<Spot>()
  for row, cells in town.cells {
    for column, cell in cells {
      if cell.tile is :thorn { thorns.push(Spot { column, row }) }
    }
  }

  thorns
}

// Where a player would look for a balloon.
fn belongs_at(place: Place, seller: Spot) -> Spot {
  match place {
    :held => Spot { ..seller, row: seller.row - 2 }
    :tied(owner) | :sold(owner) => Spot { ..owner, row: owner.row - 1 }
    :let_go(from) => Spot { ..from, row: 0 }
    :burst(thorn) => Spot { ..thorn, row: thorn.row + 1 }
  }
}

table expected_mark(place: Place) -> Char {
  :held or :tied(_) or :sold(_) => '●'
  :let_go(_)                    => '○'
  :burst(_)                     => 'ʃ'
}

// There's one mark of the right shape and color for each balloon, close to where it belongs.
fn expect_every_balloon(scene: Scene, frame: Frame) {
  (balloons, shown) = (scene.stock.balloons, frame.text())
  expect ["●", "○", "ʃ"].sum(mark => shown.count(mark)) == balloons.size
  for balloon in balloons {
    mark = expected_mark(balloon.place)
    spots = spots_of(mark, frame, balloon.color)
    expect spots.size == balloons.count(
      other => other.color == balloon.color and expected_mark(other.place) == mark
    )

    center = belongs_at(balloon.place, scene.seller)
    (columns, rows) = if balloon.place is :sold(_) { (2, 1) } else { (3, 2) }
    close = spots.count(spot => {
      (spot.column - center.column).abs() <= columns and (spot.row - center.row).abs() <= rows
    })

    expect close >= balloons.count(other => other == balloon)
  }
}

// Only the seller or his landing place can be in front of a child, or of a waiting child's number.
fn expect_every_child(scene: Scene, shown: Str) {
  for child in scene.town.children {
    (column, row) = (child.spot.column, child.spot.row)
    expect shown.lines()[row].char_list()[column] is '☺' | 'Λ' | '▼'
    if not scene.stock.has_served(child.spot) {
      wish = shown.lines()[row - 1].char_list()[column]
      expect wish == '☻' or wish.to_digit(10) == child.wants.lift
    }
  }
}

fn expect_nothing_hidden(round: Round, fates: [Fate], side: Side, aim: Aim) {
  today = round.morning()
  for seller in places_in_sight(today.town) {
    stock = stock_after(today, fates, seller)
    preview = flight.plan(today.town, seller, stock, side, aim)
    scene = Scene { town: today.town, seller, stock, preview }
    frame = painted(scene)
    expect_every_balloon(scene, frame)
    expect_every_child(scene, frame.text())
    expect_seller_and_his_aim(scene, frame)
  }
}

test "nothing is hidden when all the balloons go the same way" {
  fate = each(Fate.held, :tied, :sold, :let_go(0), :burst)
  expect_nothing_hidden(each(Round.all), [fate; 7], :right, :straight_up)
}

test "nothing is hidden, wherever he and his balloons are" (
  round: Round,
  fates: [Fate; 7],
  side: Side,
  aim: Aim,
) {
  set_time_limit(120s)  // Each case paints a few hundred pictures.
  expect_nothing_hidden(round, fates, side, aim)
}

// The marks that a terminal with these colors would draw in the color of their own background.
fn invisible_marks(scene: Scene, palette: ColorSupport) -> Text {
  var marks = ""
  for runs in pictures.on_terminal(painted(scene, palette), palette).runs() {
    for run in runs.filter(run => run.style.color == run.style.background) {
      for mark in run.text.chars {
        if mark != ' ' and not marks.contains("{mark}") { marks.push_char(mark) }
      }
    }
  }

  marks
}

test "the wind is seen on a terminal with 16 colors" {
  today = Round.windy_quays.morning()
  scene = Scene { town: today.town, seller: today.spot, stock: today.stock }
  expect not invisible_marks(scene, :ansi16).contains("‹")
}

test "no mark vanishes into its background, at any time of day or with any number of colors" {
  (today, palette) = (each(Round.all).morning(), each(ColorSupport.ansi16, :ansi256, :true_color))
  var stock = copy today.stock
  for child in today.town.children[..each(0..=today.town.children.size)] {
    expect stock.hand_over(child.wants, :sold(child.spot))
  }

  places = places_in_sight(today.town)
  for index in 0..places.size by 8 {
    preview = flight.plan(today.town, places[index], stock, :right, :long)
    walk_end = places[places.size - 1 - index]
    scene = Scene { town: today.town, seller: places[index], stock, preview, walk_end }
    expect invisible_marks(scene, palette) == ""
  }
}

type Row = Int where 0 <= it < 19

// In a leap he can be at any height, and the sky changes with each sale.
test "with 16 colors, no balloon is on a shade of its own color, wherever it is" (
  round: Round,
  fates: [Fate; 7],
  row: Row,
) {
  today = round.morning()
  for column in 0..today.town.columns by 3 {
    seller = Spot { column, row }
    scene = Scene { town: today.town, seller, stock: stock_after(today, fates, seller) }
    rows = pictures.on_terminal(painted(scene, :ansi16), :ansi16).runs()
    for color in Color.all {
      behind = pictures.backgrounds_of(color, rows)
      expect behind.size == scene.stock.balloons.count(balloon => balloon.color == color)
      for background in behind { expect not pictures.shades_of(color).has(background) }
    }
  }
}

test "with more than 16 colors, the scenery shows behind a balloon" {
  bunch = painted(courtyard_scene(), each(:ansi256, :true_color))
    .runs()
    .join([])
    .filter(run => run.text.contains("●"))
  expect not bunch.is_empty()
    and bunch.all(run => run.style.background != theme.to_color(theme.ink))
}

test "dots show the path of a leap, and leave a ledge as it is" {
  var scene = courtyard_scene()
  (scene.seller, scene.stock) = (scene.town.children[0].spot, Stock.new([]))
  scene.preview = flight.plan(scene.town, scene.seller, scene.stock, :right, :drop)
  expect [5, 6, 7, 8, 9].map(row => mark_at(scene, 3, row)) == ['Λ', '▀', '·', '·', '▼']
}

test "the ◆ is on the end of a walk, unless that would cover someone, the ▼ or the !" {
  today = each(Round.all).morning()
  (aim, places) = (each(Aim.long, :straight_up), places_in_sight(today.town))
  for index in 0..places.size by 16 {
    stock =
      stock_after(today, [:tied, :tied, :sold, :let_go(0), :burst, :held, :held], places[index])
    preview = flight.plan(today.town, places[index], stock, :right, aim)
    plain = Scene { town: today.town, seller: places[index], stock, preview }
    without = picture(plain).lines().map(line => line.char_list())

    // Besides every sort of mark near him, these take in the children and their numbers.
    near = places.filter(spot => (spot.column - plain.seller.column).abs() <= 2)
    marked = ['☻', '☺', '1', '▼', '!', '●'].flat_map(mark => spots_of(mark, painted(plain)))
    for end in near + marked {
      scene = Scene { ..plain, walk_end: end }
      frame = painted(scene)
      is_taken = without[end.row].get(end.column) is some('Λ' | '☻' | '☺' | '1'..='4' | '▼' | '!')
      expected: List<Spot> = if is_taken { [] } else { [end] }
      expect spots_of('◆', frame) == expected
      expect_every_balloon(scene, frame)
      expect_every_child(scene, frame.text())
      expect_seller_and_his_aim(scene, frame)
    }
  }
}
