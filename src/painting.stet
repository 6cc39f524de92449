// Paints a scene: the town, and everyone in it. The frame's cells are the town's cells.
import colors { ColorSupport }
import extra/tui { Frame, Style }
import ./flight { Flight }
import ./scene { Scene }
import ./spot { Spot }
import ./theme { Rgb }
import ./town { Backdrop, Cell }

// Each layer is in front of the ones before it.
pub fn paint(scene: Scene, edit frame: Frame, palette: ColorSupport) {
  paint_scenery(scene, edit frame)
  if scene.preview is some(leap) { paint_arc(scene, edit frame, leap) }
  paint_railings(scene, edit frame)
  paint_children(scene, edit frame)
  overlay(scene, edit frame, scene.seller.above(1), "☻", theme.skin)
  overlay(scene, edit frame, scene.seller, "Λ", theme.chalk)

  marks = scene.lay_out()
  if scene.preview is some(leap) and marks.leap_end is some(spot) {
    paint_ending(scene, edit frame, leap, spot)
  }

  if marks.walk_end is some(spot) { put(edit frame, spot, "◆", theme.badge(theme.chalk)) }
  for mark in marks.balloons {
    style = theme.bold(theme.balloon(mark.balloon.color), behind_balloon(scene, mark.spot, palette))
    put(edit frame, mark.spot, "{mark.shape}", style)
  }
}

fn paint_scenery(scene: Scene, edit frame: Frame) {
  for row, cells in scene.town.cells {
    for column, cell in cells {
      spot = Spot { column, row }
      (mark, front, behind) = look(scene, cell, spot)
      put(edit frame, spot, mark, theme.plain(front, behind))
    }
  }

  overlay(scene, edit frame, scene.town.home, "∏", theme.home)
  sign = Spot { column: scene.town.home.column - 1, row: scene.town.home.row - 1 }
  put(edit frame, sign, " ⌂ ", theme.badge(theme.home))
}

fn paint_arc(scene: Scene, edit frame: Frame, leap: Flight) {
  rgb = if leap.ending is :landed { theme.chalk } else { theme.warning }
  for step in leap.path {
    if scene.town.tile(step.spot.column, step.spot.row) is not :ledge | :roof | :thorn {
      overlay(scene, edit frame, step.spot, "·", rgb)
    }
  }
}

fn paint_railings(scene: Scene, edit frame: Frame) {
  for railing in scene.town.railings {
    for offset, mark in ["╓", "╥", "╖"] {
      spot = Spot { ..railing, column: railing.column + offset - 1 }
      if scene.town.can_stand(spot) { overlay(scene, edit frame, spot, mark, theme.railing) }
    }
  }
}

// A child who's waiting shows the number of the color that they want.
fn paint_children(scene: Scene, edit frame: Frame) {
  for child in scene.town.children {
    rgb = theme.balloon(child.wants)
    if scene.stock.has_served(child.spot) {
      overlay(scene, edit frame, child.spot, "☺", theme.skin)
    } else {
      overlay(scene, edit frame, child.spot, "☺", rgb)
      put(edit frame, child.spot.above(1), "{child.wants.lift}", theme.badge(rgb))
    }
  }
}

fn paint_ending(scene: Scene, edit frame: Frame, leap: Flight, spot: Spot) {
  if leap.ending is not :landed {
    overlay(scene, edit frame, spot, "!", theme.warning)
  } else if spot != scene.seller {
    put(edit frame, spot, "▼", theme.badge(theme.chalk))
  }
}

// With 16 colors, a wall or the sky can come out as a shade of the balloon's own color.
fn behind_balloon(scene: Scene, spot: Spot, palette: ColorSupport) -> Rgb {
  if palette is :ansi16 { theme.ink } else { background(scene, spot) }
}

// Draws a character in front of the scenery, unless it's off the map.
fn overlay(scene: Scene, edit frame: Frame, spot: Spot, mark: Str, rgb: Rgb) {
  if scene.area().has(spot) {
    put(edit frame, spot, mark, theme.bold(rgb, background(scene, spot)))
  }
}

fn put(edit frame: Frame, spot: Spot, text: Str, style: Style) {
  frame.put(spot.column, spot.row, text, style)
}

fn background(scene: Scene, spot: Spot) -> Rgb {
  (_, _, behind) = look(scene, scene.town.cells[spot.row][spot.column], spot)
  behind
}

// A cell's character, the color of that, and the color behind it.
fn look(scene: Scene, cell: Cell, spot: Spot) -> (Str, Rgb, Rgb) {
  behind = backdrop_color(scene, cell.backdrop, spot.row)
  match cell.tile {
    :air => (" ", behind, behind)
    :window =>
      (if spot.column % 2 == 0 { "▕" } else { "▏" }, behind, theme.blend(behind, theme.ink, 1, 2))
    :wall =>
      (if (spot.column + spot.row * 2) % 4 == 0 { "┴" } else { "─" }, (48, 44, 42), (98, 92, 86))
    :ledge => ("▀", (214, 200, 172), behind)
    :roof => ("▴", (210, 112, 80), (168, 84, 56))
    :water =>
      (if (spot.column + spot.row * 2) % 3 == 0 { "≈" } else { "~" }, (70, 130, 170), (18, 52, 92))
    :thorn => ("✶", theme.chalk, behind)
    :wind(side) => {
      is_gust = (spot.column + spot.row * 2) % 4 == 0
      mark = if not is_gust { " " } else if side is :left { "‹" } else { "›" }
      (mark, theme.blend(behind, theme.chalk, 3, 4), theme.blend(behind, theme.chalk, 1, 20))
    }
  }
}

fn backdrop_color(scene: Scene, backdrop: Backdrop, row: Int) -> Rgb {
  match backdrop {
    :sky => sky_color(scene, row)
    :cream => (104, 88, 66)
    :rose => (98, 62, 74)
    :slate => (62, 66, 82)
    :cellar => (30, 26, 26)
  }
}

// The sky goes from morning to evening as the children are served.
fn sky_color(scene: Scene, row: Int) -> Rgb {
  (served, everyone) = (scene.stock.coins(), max(scene.town.children.size, 1))
  top = theme.blend((28, 58, 108), (26, 20, 58), served, everyone)
  horizon = theme.blend((74, 116, 150), (138, 74, 72), served, everyone)
  theme.blend(top, horizon, row, scene.town.cells.size)
}
