// What the game says to the player, apart from each town's name and advice, which are in
// rounds.stet. Each sentence has to fit on one line of the screen.
import ./app { App, Notice }
import ./day { Day, Refusal }
import ./flight { Aim, Ending, Flight }
import ./moves { Action, Move }
import ./stock { Stock }
import ./town { Side }

pub const game_name = "The Lightest Salesman"

pub const key_line =
  "←→ walk  ↑↓ aim  Space leap  Enter sell  1-4 pick t tie u untie  h hint  ? help"

pub const help = """
  Sell each child ☺ the balloon that they want, then go home ⌂.

  His balloons are his lift: yellow 1, green 2, blue 3 and red 4.
  He weighs {stock.body_weight}, and each sale adds a coin that weighs {stock.coin_weight}.
  With more lift than weight he rises. With less he sinks.
  With exactly as much he hovers, and can glide level.

  Wind ‹ › pushes a big bunch hardest. A thorn ✶ bursts a balloon.
  Without color, tell balloons apart by the lines below the picture.

  ← →    turn and walk          1-4  pick a color
  ↑ ↓    aim. He lands at ▼     t    tie one to a railing ╓╥╖
  Space  leap                   u    untie one
  Enter  sell                   x    let one go, for good

  g  go home at once, if he could walk there
  h  hint: can the day be won? Again for a move, walking to ◆
  b  go back to when the day could be won
  z  undo     r  restart     n  next town     q  quit

  Press Space to play.
  """

pub fn ask_for_room(columns: Int, rows: Int) -> Text {
  "Please make the window at least {columns} by {rows}, or press q to quit."
}

// What follows the town's name on the top line.
pub fn progress(state: App) -> Text {
  "{state.today.waiting().size} waiting  leaps {state.today.leaps}, par {state.round.par}"
}

pub fn motion(buoyancy: Int) -> Text {
  if buoyancy > 0 {
    "+{buoyancy} rises"
  } else if buoyancy == 0 {
    "0 hovers"
  } else {
    "{buoyancy} sinks"
  }
}

pub fn sum(carried: Stock) -> Text {
  "Lift {carried.lift()} - body {stock.body_weight} - coins {carried.coins() * stock.coin_weight} ="
}

pub const hand_label = "In hand"

pub table aim_label(facing: Side) -> Str {
  :left  => "Aim ←"
  :right => "Aim →"
}

pub table aim_name(aim: Aim) -> Str {
  :drop        => "drop"
  :glide       => "glide"
  :long        => "long"
  :high        => "high"
  :straight_up => "up"
}

table outcome(ending: Ending) -> Str {
  :landed       => "He lands at ▼."
  :out_of_sight => "He'd land out of sight."
  :blown_away   => "He'd float away."
  :in_water     => "He'd fall in the water."
  :wedged       => "There's stone in the way."
  :stranded     => "He'd be stuck in the air."
}

pub fn forecast(leap: Flight) -> Text {
  (start, end) = (leap.path[0], leap.end())
  if leap.ending is not :landed { return outcome(leap.ending) }

  landing = if end.spot == start.spot { "He lands here." } else { outcome(leap.ending) }
  var burst = List<Str>()
  for index, balloon in end.stock.balloons {
    if balloon != start.stock.balloons[index] { burst.push(balloon.color.name) }
  }

  if burst.is_empty() { landing } else { "{landing} Bursts {burst.join(", ")}!" }
}

fn excuse(refusal: Refusal) -> Text {
  match refusal {
    :no_way_on => "He can't walk any further that way."
    :too_high_to_see => "He'd be out of sight up there. He can't climb any higher."
    :too_light_for_stairs => "He's too light to go down steps. He has to sink for that."
    :home_already => "He's home already."
    :no_walk_home => "He can't walk home from here. He'd have to leap."
    :no_landing(ending) => "{outcome(ending)} He stays put until a leap has a landing place."
    :nobody_waiting => "No child is waiting beside him."
    :no_railing => "There's no railing ╓╥╖ here."
    :not_holding(color) => "He isn't holding a {color.name} balloon."
    :not_tied_here(color) => "No {color.name} balloon is tied here."
  }
}

pub fn remark(state: App) -> Text {
  // No remark offers g unless it would end the day. If it would, only a notice or a hinted action
  // keeps the offer off the line.
  claim if offers_g(result) { would_end_at_g(state.today) }
  claim if would_end_at_g(state.today) and state.notice is none {
    offers_g(result) or (state.next_move is some(move) and move.action is not none)
  }

  if state.notice is some(notice) { return announce(notice, state) }
  move = state.next_move else return prompt(state.today)
  directions(move, state.today)
}

fn announce(notice: Notice, state: App) -> Text {
  match notice {
    :advice => state.round.advice
    :refused(refusal) => excuse(refusal)
    :sold(color) => "The {color.name} balloon goes, and a coin drops in his pocket."
    :nothing_to_undo => "There's nothing to undo."
    :winnable(route, 0) => promise(route, state.today)
    :winnable(route, 1) => "Took back 1 move. {promise(route, state.today)}"
    :winnable(route, count) => "Took back {count} moves. {promise(route, state.today)}"
    :lost => "The day can't be won from here. Press b to go back to when it could."
    :quit_question => "Press q again to quit. Nothing is saved."
  }
}

fn promise(route: [Move], today: Day) -> Text {
  more = moves.leaps_in(route)
  leaps = if more == 0 {
    "with no more leaps"
  } else {
    "in {more.with_noun("more leap", "more leaps")}"
  }

  "The day can be won {leaps}, {today.leaps + more} in all."
}

// Each step takes him one column, whether or not it's on a stair.
fn directions(move: Move, today: Day) -> Text {
  across = move.to.column - today.spot.column
  walk = "Walk {across.abs()} {if across < 0 { "left" } else { "right" }}"
  action = move.action else {
    return if today.has_only_walk_left() { "{walk}, or press g." } else { "{walk}." }
  }

  deed = action_name(action)
  if across == 0 { "{deed[..1].upper_ascii()}{deed[1..]}." } else { "{walk}, then {deed}." }
}

fn action_name(action: Action) -> Text {
  match action {
    :sell => "sell"
    :tie(color) => "tie {color.name}"
    :untie(color) => "untie {color.name}"
    :let_go(color) => "let {color.name} go"
    :leap(_, aim) if aim.across == 0 => "leap, aim {aim_name(aim)}"
    :leap(side, aim) => "leap {side.name}, aim {aim_name(aim)}"
  }
}

spec fn offers_g(remark: Str) -> Bool {
  (remark.starts_with("Walk ") and remark.ends_with(", or press g."))
    or remark == "Everyone has a balloon. Press g to take him home."
}

// It tries the key's own action, so that it shares no mistake with the remarks.
spec fn would_end_at_g(today: Day) -> Bool {
  var later = copy today
  later.go_home() catch _ { return false }
  later.is_done()
}

// The most useful thing to know where he's standing.
fn prompt(today: Day) -> Text {
  claim (result == "Everyone has a balloon. Press g to take him home.") == would_end_at_g(today)

  if today.is_done() {
    "Press n for the next town, r to try this one again, or q to quit."
  } else if today.waiting().is_empty() {
    homeward_prompt(today)
  } else {
    selling_prompt(today)
  }
}

// The order is a rule. A railing mustn't hide the offer of g. But if he still has to leap, what's
// tied there may be the lift that he needs.
fn homeward_prompt(today: Day) -> Text {
  if today.has_only_walk_left() { return "Everyone has a balloon. Press g to take him home." }
  about_railing(today) else "Everyone has a balloon. Now get him home to ⌂."
}

// The order is a rule. A shortage has lost him the day, so nothing that's beside him may hide it.
// A child comes before a railing.
fn selling_prompt(today: Day) -> Text {
  about_shortage(today) else about_customer(today) else about_railing(today) else ""
}

fn about_shortage(today: Day) -> Text? {
  color = try today.shortage()
  "There aren't enough {color.name} balloons left. Press z to undo, or r to restart."
}

fn about_customer(today: Day) -> Text? {
  child = try today.customer()
  var sold = copy today
  _ = sold.sell() catch _ {
    return "This child wants {child.wants.name}, and he isn't holding one."
  }

  "This child wants {child.wants.name}. Enter sells it, and then: {motion(sold.stock.buoyancy())}."
}

fn about_railing(today: Day) -> Text? {
  railing = try today.railing()
  tied = today.stock.colors_at(:tied(railing)).map(color => color.name)
  if tied.is_empty() {
    return "A railing. Pick a color with 1 to 4, and t ties it here."
  }

  "Tied here: {tied.join(", ")}."
}

pub fn farewell(state: App) -> Text {
  (leaps, par) = (state.today.leaps, state.round.par)
  verdict = if leaps < par {
    "That beats par!"
  } else if leaps == par {
    "That's par!"
  } else {
    "Par is {par}."
  }

  hint_note = if state.is_hinted() { " With help." } else { "" }
  "Home, with {state.today.stock.coins()} coins, in {leaps.with_noun("leap", "leaps")}. {verdict}{hint_note}"
}

// Where all of the balloons are.
pub fn ledger(carried: Stock) -> Text {
  spec in_hand = carried.balloons.count(balloon => balloon.place is :held)
  spec on_railings = carried.balloons.count(balloon => balloon.place is :tied(_))
  spec with_children = carried.balloons.count(balloon => balloon.place is :sold(_))
  spec others = carried.balloons.size - in_hand - on_railings - with_children
  claim result == "held {in_hand}  tied {on_railings}  sold {with_children}  lost {others}"

  var held = 0, tied = 0, sold = 0, lost = 0
  for balloon in carried.balloons {
    match balloon.place {
      :held => held += 1
      :tied(_) => tied += 1
      :sold(_) => sold += 1
      :let_go(_) | :burst(_) => lost += 1
    }
  }

  "held {held}  tied {tied}  sold {sold}  lost {lost}"
}
