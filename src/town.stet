// A town as seen from the side, and where in it the seller can be.
//
// The seller is two cells tall, and his spot is the cell of his feet.
import ./spot { Spot }
import ./stock { Color }

pub type Tile =
  | air
  | window
  | wall
  // He can stand on a ledge or a roof, and can also pass through one.
  | ledge
  | roof
  | water
  | thorn
  | wind(Side)

pub table Side | step: Int {
  left         | -1
  right        | 1
}

// What's behind a tile. It's only scenery.
pub type Backdrop = sky | cream | rose | slate | cellar

pub data Cell { tile: Tile, backdrop: Backdrop }
pub data Child { spot: Spot, wants: Color }

pub type Town {
  pub readonly columns: Size,
  pub readonly cells: List<List<Cell>>,
  pub readonly home: Spot,
  pub readonly children: List<Child>,
  pub readonly railings: List<Spot>,
}

pub type MapError = unknown_mark(Spot) | not_one_home | no_footing(Spot)

// These marks stand on a map's ground: H is home, T is a railing, and y, g, b or r is a child who
// wants that color.
table tile_for(mark: u8) -> Tile? {
  ' ' or ':' or ';' or ',' or '.'        => :air
  'H' or 'T' or 'y' or 'g' or 'b' or 'r' => :air
  'o'                                    => :window
  '#'                                    => :wall
  '='                                    => :ledge
  '^'                                    => :roof
  '~'                                    => :water
  '*'                                    => :thorn
  '<'                                    => :wind(:left)
  '>'                                    => :wind(:right)
  else                                   => none
}

// Any other mark has the same backdrop as the cell above it.
table backdrop_for(mark: u8) -> Backdrop? {
  ' ' or '<' or '>' => :sky
  ':'               => :cream
  ';'               => :rose
  ','               => :slate
  '.'               => :cellar
  else              => none
}

table wish_for(mark: u8) -> Color? {
  'y'  => :yellow
  'g'  => :green
  'b'  => :blue
  'r'  => :red
  else => none
}

// Reads a map, which has a line for each row. A short line is filled out with sky.
pub fn Town.from_map(map: Str) -> Town {
  lines = map.lines()
  columns = lines.map(line => line.size).max() else 0
  var cells = List<List<Cell>>(), homes = List<Spot>()
  var children = List<Child>(), railings = List<Spot>()
  for row, line in lines {
    var row_cells = List<Cell>()
    for column, mark in line.pad_end(columns).bytes {
      spot = Spot { column, row }
      tile = tile_for(mark) else fail MapError.unknown_mark(spot)
      above = if row == 0 { Backdrop.sky } else { cells[row - 1][column].backdrop }
      row_cells.push(Cell { tile, backdrop: backdrop_for(mark) else above })
      if mark == 'H' { homes.push(spot) }
      if mark == 'T' { railings.push(spot) }
      if wish_for(mark) is some(wants) { children.push(Child { spot, wants }) }
    }

    cells.push(row_cells)
  }

  [home] = homes else fail MapError.not_one_home
  town = Town { columns, cells, home, children, railings }
  for spot in homes + railings + children.map(child => child.spot) {
    if not town.can_stand(spot) { fail MapError.no_footing(spot) }
  }

  town
}

// Above the map is open sky. Its other three sides are walls.
pub fn Town.tile(self, column: Int, row: Int) -> Tile {
  if not 0 <= column < @columns { return :wall }
  if row < 0 { return :air }
  cell = @cells.get(row)?.get(column) else return :wall
  cell.tile
}

// A wall on the map, or anything beside the map or below it.
spec fn Town.is_stone(self, column: Int, row: Int) -> Bool {
  if not 0 <= column < @columns { return true }
  if row < 0 { return false }
  row >= @cells.size or column >= @cells[row].size or @cells[row][column].tile is :wall
}

pub spec fn Town.fits_seller(self, column: Int, row: Int) -> Bool {
  opaque

  not @is_stone(column, row) and not @is_stone(column, row - 1)
}

// Whether he can be here without his head or his feet being in a wall.
pub fn Town.has_room(self, spot: Spot) -> Bool {
  claim result == @fits_seller(spot.column, spot.row)

  @tile(spot.column, spot.row) is not :wall and @tile(spot.column, spot.row - 1) is not :wall
}

pub fn Town.can_stand(self, spot: Spot) -> Bool {
  // He never stands in stone, in water or on a thorn, and there's something solid under his feet.
  claim if result {
    @fits_seller(spot.column, spot.row)
      and @tile(spot.column, spot.row) is not :water | :thorn
      and @tile(spot.column, spot.row + 1) is not :air | :window | :wind(_) | :water | :thorn
  }

  // Any stone, ledge or roof is footing, if he fits on it and his feet are clear.
  claim if @fits_seller(spot.column, spot.row)
      and @tile(spot.column, spot.row) is not :ledge | :roof | :water | :thorn
      and (@is_stone(spot.column, spot.row + 1)
        or @tile(spot.column, spot.row + 1) is :ledge | :roof) {
    result
  }

  @has_room(spot)
    and @tile(spot.column, spot.row) is :air | :window | :wind(_)
    and @tile(spot.column, spot.row + 1) is :wall | :ledge | :roof
}

// The picture ends at the map's top row, and his head is a row above his feet.
pub fn is_in_sight(spot: Spot) -> Bool { spot.row >= 1 }

// `to` is in the next column on that side, and at most one stair up or down.
pub spec fn is_next_to(from: Spot, side: Side, to: Spot) -> Bool {
  to.column == from.column + (if side is :left { -1 } else { 1 }) and (to.row - from.row).abs() <= 1
}

// Level footing comes first, then a stair up, and then a stair down.
spec fn stair_rank(from: Spot, to: Spot) -> Int {
  if to.row == from.row { 0 } else if to.row < from.row { 1 } else { 2 }
}

// Where one step to that side takes him: straight on, or else up or down one stair.
pub fn Town.step_from(self, spot: Spot, side: Side) -> Spot? {
  claim if result is some(next) { @can_stand(next) and is_next_to(spot, side, next) }

  claim every footing: Spot {
    if is_next_to(spot, side, footing) and @can_stand(footing) {
      result is some(next) and stair_rank(spot, next) <= stair_rank(spot, footing)
    }
  }

  for drop in [0, -1, 1] {
    next = Spot { column: spot.column + side.step, row: spot.row + drop }
    if @can_stand(next) { return next }
  }

  none
}

// His balloons are just above his head, and a thorn can catch him anywhere from there to his feet.
pub spec fn Town.is_thorn_in_reach(self, thorn: Spot, seller: Spot) -> Bool {
  @tile(thorn.column, thorn.row) is :thorn
    and thorn.column == seller.column
    and 0 <= seller.row - thorn.row <= 2
}

// The thorn that catches him here. If two are in reach, it's the upper one.
pub fn Town.thorn_touching(self, spot: Spot) -> Spot? {
  claim if result is some(thorn) { @is_thorn_in_reach(thorn, spot) }
  claim every thorn: Spot {
    if @is_thorn_in_reach(thorn, spot) { result is some(upper) and upper.row <= thorn.row }
  }

  for row in spot.row - 2..=spot.row {
    if @tile(spot.column, row) is :thorn { return Spot { column: spot.column, row } }
  }

  none
}
