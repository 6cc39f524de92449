// Paints the town and everyone in it. The frame's cells are the town's cells.
import colors { ColorSupport }
import extra/tui { Frame, Style }
import ./flight { Flight }
import ./layout { Area, Wish }
import ./spot { Spot }
import ./stock { Balloon, Color, Place, Stock }
import ./theme { Rgb }
import ./town { Backdrop, Cell, Town }

// All that a picture shows. In the middle of a leap, the spot and the stock are those of the
// moment.
pub data Scene {
  town: Frozen<Town>,
  seller: Spot,
  stock: Stock,
  preview: Flight? = none,
  // A balloon that was just let go, and the row that it has risen to.
  escaping: (Balloon, Int)? = none,
  // Where a hint has told him to walk to.
  walk_end: Spot? = none,
}

// A balloon's character, and the cell that it's drawn in.
data Mark { balloon: Balloon, shape: Char, spot: Spot }

// Where the marks go that have to find room. `leap_end` is the cell of the ▼ or the !, and
// `walk_end` is that of the ◆.
data Layout { leap_end: Spot?, walk_end: Spot?, balloons: List<Mark> }

// The sky goes from morning to evening as the children are served.
fn Scene.sky(self, row: Int) -> Rgb {
  (served, everyone) = (@stock.coins(), max(@town.children.size, 1))
  top = theme.blend((28, 58, 108), (26, 20, 58), served, everyone)
  horizon = theme.blend((74, 116, 150), (138, 74, 72), served, everyone)
  theme.blend(top, horizon, row, @town.cells.size)
}

fn Scene.backdrop(self, backdrop: Backdrop, row: Int) -> Rgb {
  match backdrop {
    :sky => @sky(row)
    :cream => (104, 88, 66)
    :rose => (98, 62, 74)
    :slate => (62, 66, 82)
    :cellar => (30, 26, 26)
  }
}

// A cell's character, the color of that, and the color behind it.
fn Scene.look(self, cell: Cell, spot: Spot) -> (Str, Rgb, Rgb) {
  behind = @backdrop(cell.backdrop, spot.row)
  match cell.tile {
    :air => (" ", behind, behind)
    :window =>
      (if spot.column % 2 == 0 { "▕" } else { "▏" }, behind, theme.blend(behind, theme.ink, 1, 2))
    :wall =>
      (if (spot.column + spot.row * 2) % 4 == 0 { "┴" } else { "─" }, (48, 44, 42), (98, 92, 86))
    :ledge => ("▀", (214, 200, 172), behind)
    :roof => ("▴", (210, 112, 80), (168, 84, 56))
    :water =>
      (if (spot.column + spot.row * 2) % 3 == 0 { "≈" } else { "~" }, (70, 130, 170), (18, 52, 92))
    :thorn => ("✶", theme.chalk, behind)
    :wind(side) => {
      is_gust = (spot.column + spot.row * 2) % 4 == 0
      mark = if not is_gust { " " } else if side is :left { "‹" } else { "›" }
      (mark, theme.blend(behind, theme.chalk, 3, 4), theme.blend(behind, theme.chalk, 1, 20))
    }
  }
}

fn Scene.background(self, spot: Spot) -> Rgb {
  (_, _, behind) = @look(@town.cells[spot.row][spot.column], spot)
  behind
}

fn put(edit frame: Frame, spot: Spot, text: Str, style: Style) {
  frame.put(spot.column, spot.row, text, style)
}

// Draws a character in front of the scenery, unless it's off the map.
fn Scene.overlay(self, edit frame: Frame, spot: Spot, mark: Str, rgb: Rgb) {
  if @area().has(spot) {
    put(edit frame, spot, mark, theme.bold(rgb, @background(spot)))
  }
}

fn above(spot: Spot, rows: Int) -> Spot { Spot { ..spot, row: spot.row - rows } }

fn Scene.area(self) -> Area { Area { columns: @town.columns, rows: @town.cells.size } }

spec fn Scene.is_in_picture(self, spot: Spot) -> Bool {
  0 <= spot.column < @town.columns and 0 <= spot.row < @town.cells.size
}

// A mark here would cover his feet, his head, a child or a waiting child's number.
spec fn Scene.would_hide_someone(self, spot: Spot) -> Bool {
  (spot.column == @seller.column and 0 <= @seller.row - spot.row <= 1)
    or any child in @town.children {
      spot == child.spot
        or (spot.column == child.spot.column
          and spot.row == child.spot.row - 1
          and not @stock.has_served(child.spot))
    }
}

// The cells of the seller, the children, and the numbers of those who are waiting.
fn Scene.people(self) -> List<Spot> {
  claim every spot: Spot { result.has(spot) == @would_hide_someone(spot) }

  var spots: List<Spot> = [@seller, above(@seller, 1)]
  for child in @town.children {
    spots.push(child.spot)
    if not @stock.has_served(child.spot) { spots.push(above(child.spot, 1)) }
  }

  spots
}

// The ▼ is in front of the people, and the ! goes around them. The ◆ is left out if any of those
// has its cell, and the balloons go around them all.
fn Scene.lay_out(self) -> Layout {
  claim if @preview is some(leap) {
    result.leap_end is some(spot)
      and if leap.ending is :landed {
        spot == leap.end().spot
      } else {
        @is_in_picture(spot) and not @would_hide_someone(spot)
      }
  }

  claim result.walk_end
    == if @walk_end is some(spot) and not @would_hide_someone(spot) and result.leap_end != spot {
      @walk_end
    } else {
      none
    }

  // There's one mark for each balloon, and it has a cell of its own that hides nothing.
  claim is_permutation(result.balloons.map(mark => mark.balloon), @stock.balloons)
  claim every i, mark in result.balloons {
    @is_in_picture(mark.spot)
      and not @would_hide_someone(mark.spot)
      and result.leap_end != mark.spot
      and result.walk_end != mark.spot
      and every j in 0..i { result.balloons[j].spot != mark.spot }
  }

  claim if @escaping is none {
    every mark in result.balloons { mark.shape == resting_shape(mark.balloon.place) }
  }

  var keep_clear = @people(), leap_end: Spot? = none
  if @preview is some(leap) {
    end = leap.end().spot
    spot = if leap.ending is :landed { end } else { @area().nearest_free(end, keep_clear) }
    keep_clear.push(spot)
    leap_end = spot
  }

  var walk_end: Spot? = none
  if @walk_end is some(spot) and not keep_clear.has(spot) {
    keep_clear.push(spot)
    walk_end = spot
  }

  Layout { leap_end, walk_end, balloons: @place_balloons(keep_clear) }
}

pub fn Scene.paint(self, edit frame: Frame, palette: ColorSupport) {
  @paint_scenery(edit frame)
  if @preview is some(leap) { @paint_arc(edit frame, leap) }
  @paint_railings(edit frame)
  @paint_children(edit frame)
  @overlay(edit frame, above(@seller, 1), "☻", theme.skin)
  @overlay(edit frame, @seller, "Λ", theme.chalk)

  marks = @lay_out()
  if @preview is some(leap) and marks.leap_end is some(spot) {
    @paint_ending(edit frame, leap, spot)
  }

  if marks.walk_end is some(spot) { put(edit frame, spot, "◆", theme.badge(theme.chalk)) }
  for mark in marks.balloons {
    behind = @behind_balloon(mark.spot, palette)
    put(
      edit frame,
      mark.spot,
      "{mark.shape}",
      theme.bold(theme.balloon(mark.balloon.color), behind),
    )
  }
}

// With 16 colors, a wall or the sky can come out as a shade of the balloon's own color.
fn Scene.behind_balloon(self, spot: Spot, palette: ColorSupport) -> Rgb {
  if palette is :ansi16 { theme.ink } else { @background(spot) }
}

fn Scene.paint_scenery(self, edit frame: Frame) {
  for row, cells in @town.cells {
    for column, cell in cells {
      spot = Spot { column, row }
      (mark, front, behind) = @look(cell, spot)
      put(edit frame, spot, mark, theme.plain(front, behind))
    }
  }

  @overlay(edit frame, @town.home, "∏", theme.home)
  sign = Spot { column: @town.home.column - 1, row: @town.home.row - 1 }
  put(edit frame, sign, " ⌂ ", theme.badge(theme.home))
}

fn Scene.paint_arc(self, edit frame: Frame, leap: Flight) {
  rgb = if leap.ending is :landed { theme.chalk } else { theme.warning }
  for step in leap.path {
    if @town.tile(step.spot.column, step.spot.row) is not :ledge | :roof | :thorn {
      @overlay(edit frame, step.spot, "·", rgb)
    }
  }
}

fn Scene.paint_ending(self, edit frame: Frame, leap: Flight, spot: Spot) {
  if leap.ending is not :landed {
    @overlay(edit frame, spot, "!", theme.warning)
  } else if spot != @seller {
    put(edit frame, spot, "▼", theme.badge(theme.chalk))
  }
}

fn Scene.paint_railings(self, edit frame: Frame) {
  for railing in @town.railings {
    for offset, mark in ["╓", "╥", "╖"] {
      spot = Spot { ..railing, column: railing.column + offset - 1 }
      if @town.can_stand(spot) { @overlay(edit frame, spot, mark, theme.railing) }
    }
  }
}

// A child who's waiting shows the number of the color that they want.
fn Scene.paint_children(self, edit frame: Frame) {
  for child in @town.children {
    rgb = theme.balloon(child.wants)
    if @stock.has_served(child.spot) {
      @overlay(edit frame, child.spot, "☺", theme.skin)
    } else {
      @overlay(edit frame, child.spot, "☺", rgb)
      put(edit frame, above(child.spot, 1), "{child.wants.lift}", theme.badge(rgb))
    }
  }
}

// Of two balloons with the same usual cell, the one with the lower number keeps it.
table precedence(place: Place) -> Int {
  :sold(_)                => 0
  :held                   => 1
  :tied(_)                => 2
  :let_go(_) or :burst(_) => 3
}

// A bunch is stacked in threes, upward from its knot.
fn in_bunch(knot: Spot, position: Int) -> Wish {
  usual = Spot { column: knot.column + [0, -1, 1][position % 3], row: knot.row - position / 3 }
  Wish { usual, anchor: knot }
}

fn alone_at(spot: Spot) -> Wish { Wish { usual: spot, anchor: spot } }

// A balloon's character, and where it belongs. `earlier` has the balloons that come before it.
// One that was let go hangs at the top of the sky, and one that burst leaves a rag under its thorn.
fn Scene.mark_for(self, balloon: Balloon, earlier: [Balloon]) -> (Char, Wish) {
  position = earlier.count(other => other.place == balloon.place)
  match balloon.place {
    :held => ('●', in_bunch(above(@seller, 2), position))
    :tied(railing) => ('●', in_bunch(above(railing, 1), position))
    :sold(child) => ('●', alone_at(above(child, 1)))
    :let_go(from)
      if @escaping is some((rising, row)) and rising == balloon and not earlier.has(rising) =>
        ('●', alone_at(Spot { ..from, row }))
    :let_go(from) => ('○', alone_at(Spot { ..from, row: 0 }))
    :burst(thorn) => ('ʃ', alone_at(above(thorn, -1)))
  }
}

spec fn resting_shape(place: Place) -> Char {
  match place {
    :held | :tied(_) | :sold(_) => '●'
    :let_go(_) => '○'
    :burst(_) => 'ʃ'
  }
}

fn Scene.place_balloons(self, keep_clear: [Spot]) -> List<Mark> {
  balloons = @stock.balloons.sorted_by(balloon => precedence(balloon.place))
  marks = List.filled_by(balloons.size, index => @mark_for(balloons[index], balloons[..index]))
  spots = @area().arrange(marks.map(((_, wish)) => wish), keep_clear)
  List.filled_by(balloons.size, index => Mark {
    balloon: balloons[index],
    shape: marks[index].0,
    spot: spots[index],
  })
}
