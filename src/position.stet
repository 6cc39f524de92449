// A day as the search sees it, with all that can't matter to the rest of the day left out: the
// score, where he is on his terrace, and where the lost balloons went.
import ./bunch { Bunch }
import ./day { Day }
import ./landings { Load }
import ./stock { Color }
import ./terraces { Terraces }

// The most in any of the towns. A tally has a fixed size, so that making one allocates nothing.
const max_railings = 4

// Where his balloons are.
pub data Tally {
  held: Bunch,
  // What's on each of the town's railings.
  tied: [Bunch; max_railings],
  // What he can still lose, and have enough for everyone.
  spare: Bunch,
  // It has a bit for each of the town's children.
  served: u32,
}

pub data Position { terrace: Size, tally: Tally }

// Returns none if he's short of a color, since nothing is to be gained by searching from there.
pub fn Position.of(today: Day, terraces: Terraces) -> Position? {
  var tied = [Bunch.of([]); max_railings], unsold = today.stock.colors_at(:held)
  for number, railing in today.town.railings {
    colors = today.stock.colors_at(:tied(railing))
    tied[number] = Bunch.of(colors)
    unsold.extend(colors)
  }

  var served: u32 = 0
  for number, child in today.town.children {
    if today.stock.has_served(child.spot) { served |= 1 << number }
  }

  spare = try Bunch.of(unsold).without(Bunch.of(today.waiting().map(child => child.wants)))
  held = Bunch.of(today.stock.colors_at(:held))
  Position { terrace: terraces.number_at(today.spot), tally: Tally { held, tied, spare, served } }
}

pub fn Tally.load(self) -> Load { Load { held: @held, coins: @served.count_ones() } }

pub fn Tally.sinks(self) -> Bool {
  @held.lift() < stock.body_weight + @served.count_ones() * stock.coin_weight
}

// Each of these gives the tally after a change, or none if he can't make it or would be left short.

pub fn Tally.after_sale(self, child: Size, wants: Color) -> Tally? {
  var next = Tally { ..self, served: @served | (1 << child) }
  if next.served != @served and next.held.remove(wants) { next } else { none }
}

pub fn Tally.after_tying(self, color: Color, railing: Size) -> Tally? {
  var next = copy self
  if not next.held.remove(color) { return none }
  next.tied[railing].add(color)
  next
}

pub fn Tally.after_untying(self, color: Color, railing: Size) -> Tally? {
  var next = copy self
  if not next.tied[railing].remove(color) { return none }
  next.held.add(color)
  next
}

pub fn Tally.after_losing(self, lost: Bunch) -> Tally? {
  Tally { ..self, held: try @held.without(lost), spare: try @spare.without(lost) }
}
