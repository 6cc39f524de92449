// What a picture shows, and which cell each of its marks goes in. painting.stet draws it.
import ./flight { Flight }
import ./layout { Area, Wish }
import ./spot { Spot }
import ./stock { Balloon, Color, Place, Stock }
import ./town { Town }

// All that a picture shows. In the middle of a leap, the spot and the stock are those of the
// moment.
pub data Scene {
  town: Frozen<Town>,
  seller: Spot,
  stock: Stock,
  preview: Flight? = none,
  // A balloon that was just let go, and the row that it has risen to.
  escaping: (Balloon, Int)? = none,
  // Where a hint has told him to walk to.
  walk_end: Spot? = none,
}

// A balloon's character, and the cell that it's drawn in.
pub data Mark { balloon: Balloon, shape: Char, spot: Spot }

// Where the marks go that have to find room. `leap_end` is the cell of the ▼ or the !, and
// `walk_end` is that of the ◆.
pub data Layout { leap_end: Spot?, walk_end: Spot?, balloons: List<Mark> }

pub fn Scene.area(self) -> Area { Area { columns: @town.columns, rows: @town.cells.size } }

spec fn Scene.is_in_picture(self, spot: Spot) -> Bool {
  0 <= spot.column < @town.columns and 0 <= spot.row < @town.cells.size
}

// A mark here would cover his feet, his head, a child or a waiting child's number.
spec fn Scene.would_hide_someone(self, spot: Spot) -> Bool {
  (spot.column == @seller.column and 0 <= @seller.row - spot.row <= 1)
    or any child in @town.children {
      spot == child.spot
        or (spot.column == child.spot.column
          and spot.row == child.spot.row - 1
          and not @stock.has_served(child.spot))
    }
}

// The cells of the seller, the children, and the numbers of those who are waiting.
fn Scene.people(self) -> List<Spot> {
  claim every spot: Spot { result.has(spot) == @would_hide_someone(spot) }

  var spots: List<Spot> = [@seller, @seller.above(1)]
  for child in @town.children {
    spots.push(child.spot)
    if not @stock.has_served(child.spot) { spots.push(child.spot.above(1)) }
  }

  spots
}

// The ▼ is in front of the people, and the ! goes around them. The ◆ is left out if any of those
// has its cell, and the balloons go around them all.
pub fn Scene.lay_out(self) -> Layout {
  claim if @preview is some(leap) {
    result.leap_end is some(spot)
      and if leap.ending is :landed {
        spot == leap.end().spot
      } else {
        @is_in_picture(spot) and not @would_hide_someone(spot)
      }
  }

  claim result.walk_end
    == if @walk_end is some(spot) and not @would_hide_someone(spot) and result.leap_end != spot {
      @walk_end
    } else {
      none
    }

  // There's one mark for each balloon, and it has a cell of its own that hides nothing.
  claim is_permutation(result.balloons.map(mark => mark.balloon), @stock.balloons)
  claim every i, mark in result.balloons {
    @is_in_picture(mark.spot)
      and not @would_hide_someone(mark.spot)
      and result.leap_end != mark.spot
      and result.walk_end != mark.spot
      and every j in 0..i { result.balloons[j].spot != mark.spot }
  }

  claim if @escaping is none {
    every mark in result.balloons { mark.shape == resting_shape(mark.balloon.place) }
  }

  var keep_clear = @people(), leap_end: Spot? = none
  if @preview is some(leap) {
    end = leap.end().spot
    spot = if leap.ending is :landed { end } else { @area().nearest_free(end, keep_clear) }
    keep_clear.push(spot)
    leap_end = spot
  }

  var walk_end: Spot? = none
  if @walk_end is some(spot) and not keep_clear.has(spot) {
    keep_clear.push(spot)
    walk_end = spot
  }

  Layout { leap_end, walk_end, balloons: @place_balloons(keep_clear) }
}

// Of two balloons with the same usual cell, the one with the lower number keeps it.
table precedence(place: Place) -> Int {
  :sold(_)                => 0
  :held                   => 1
  :tied(_)                => 2
  :let_go(_) or :burst(_) => 3
}

// A bunch is stacked in threes, upward from its knot.
fn in_bunch(knot: Spot, position: Int) -> Wish {
  usual = Spot { column: knot.column + [0, -1, 1][position % 3], row: knot.row - position / 3 }
  Wish { usual, anchor: knot }
}

fn alone_at(spot: Spot) -> Wish { Wish { usual: spot, anchor: spot } }

// A balloon's character, and where it belongs. `earlier` has the balloons that come before it.
// One that was let go hangs at the top of the sky, and one that burst leaves a rag under its thorn.
fn Scene.mark_for(self, balloon: Balloon, earlier: [Balloon]) -> (Char, Wish) {
  position = earlier.count(other => other.place == balloon.place)
  match balloon.place {
    :held => ('●', in_bunch(@seller.above(2), position))
    :tied(railing) => ('●', in_bunch(railing.above(1), position))
    :sold(child) => ('●', alone_at(child.above(1)))
    :let_go(from)
      if @escaping is some((rising, row)) and rising == balloon and not earlier.has(rising) =>
        ('●', alone_at(Spot { ..from, row }))
    :let_go(from) => ('○', alone_at(Spot { ..from, row: 0 }))
    :burst(thorn) => ('ʃ', alone_at(thorn.above(-1)))
  }
}

spec fn resting_shape(place: Place) -> Char {
  match place {
    :held | :tied(_) | :sold(_) => '●'
    :let_go(_) => '○'
    :burst(_) => 'ʃ'
  }
}

fn Scene.place_balloons(self, keep_clear: [Spot]) -> List<Mark> {
  balloons = @stock.balloons.sorted_by(balloon => precedence(balloon.place))
  marks = List.filled_by(balloons.size, index => @mark_for(balloons[index], balloons[..index]))
  spots = @area().arrange(marks.map(((_, wish)) => wish), keep_clear)
  List.filled_by(balloons.size, index => Mark {
    balloon: balloons[index],
    shape: marks[index].0,
    spot: spots[index],
  })
}
