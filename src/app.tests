// Plays at random in the real towns.
import ./plays { Play }
import ./town { Town }
import ./words

test "a leap moves him only to the place that was shown" (round: Round, play: Play) {
  var state = App.new(round)
  for (command, presses) in play {
    plays.hold(edit state, command, presses)
    (shown, before) = (state.preview(), state.today)
    state.obey(:leap)
    if shown.ending is :landed and not before.is_done() {
      expect (state.today.spot, state.today.stock) == (shown.end().spot, shown.end().stock)
    } else {
      expect state.today == before
    }

    // What goes up while he's heavy has to come down.
    expect before.stock.buoyancy() >= 0
      or shown.ending is :landed | :out_of_sight | :in_water | :wedged
  }
}

test "undo always leads back to the first morning" (round: Round, play: Play) {
  var state = plays.app_after(round, play)
  state.obey(:undo)
  while state.notice is not some(:nothing_to_undo) { state.obey(:undo) }
  expect state.round == round and state.today == round.morning()
}

test "undo retraces each deed, and each run of steps as one" (round: Round, play: Play) {
  var state = App.new(round), trail = List<(Round, Day)>(), was_walking = false
  for (command, presses) in play {
    // A few presses are enough for any key but an arrow.
    for _ in 0..if command is :go(_) { presses } else { 1 + presses % 3 } {
      before = (state.round, state.today)
      state.obey(command)
      after = (state.round, state.today)
      if command is :undo {
        expect after == (trail.pop() else before)
        was_walking = false
      } else if after != before {
        if not (was_walking and command is :go(_)) { trail.push(before) }
        was_walking = command is :go(_)
      } else if command is :restart {
        was_walking = false
      }
    }
  }

  for earlier in reverse trail {
    state.obey(:undo)
    expect (state.round, state.today) == earlier
  }
}

test "the towns come in order, and then the first again" {
  expect Round.all.map(round => round.next()) == [:windy_quays, :bell_tower, :market_street]
}

test "every remark fits on its line" (round: Round, play: Play) {
  var state = App.new(round)
  for (command, presses) in play {
    for _ in 0..presses {
      expect words.remark(state).char_count() < 80
      state.obey(command)
    }
  }
}

test "a day that's done in fewer leaps than par is praised for it" {
  var state = App { round: :market_street, today: Day.new(Town.from_map("\nHr\n##"), [:red]) }
  state.obey(:sell)
  expect state.today.is_done() and words.farewell(state).ends_with("in 0 leaps. That beats par!")
}

fn app_in(map: Str, colors: [Color]) -> App {
  App { round: :market_street, today: Day.new(Town.from_map(map) catch e { panic("{e}") }, colors) }
}

fn App.hear_next_move(edit self) -> Text {
  @hint()
  @hint()
  words.remark(self)
}

test "a walk to where he has to turn back is a move of its own, and goes when he's there" {
  var state = app_in("\n\ng\n===\nH  ##\n#####", [:green])
  expect state.hear_next_move() == "Walk 3 right."
  for _ in 0..3 { state.obey(:go(:right)) }
  expect state.next_move is none
  expect state.hear_next_move() == "Walk 2 left, then sell."
}

test "a railing keeps its words when everyone is served, if he can't walk home from it" {
  var state = app_in("\n\nH r  T\n###~##", [:red, :red, :red, :red, :red])
  for command in [Command.go(:right), :sell, :go(:right), :aim_lower, :leap] { state.obey(command) }
  expect state.today.waiting().is_empty() and words.remark(state).starts_with("A railing.")
  for command in [Command.pick(:red), :tie] { state.obey(command) }
  expect words.remark(state) == "Tied here: red."
}

test "the move goes when he takes a stair that doesn't lead back to it" {
  var state = app_in("\n\n\n   ==\nr  H ##\n#######", [:red])
  expect state.hear_next_move() == "Walk 2 left, then sell."
  state.obey(:go(:right))
  expect words.remark(state) == "Walk 3 left, then sell."
  state.obey(:go(:right))
  expect state.today.spot.row == 3 and state.next_move is none
}

fn can_be_won(today: Day) -> Bool {
  var search = Search(today.town)
  search.best_route(today) is not none
}

// It's small, so that a search is quick, and there are many ways to lose.
const yard = "\n     *\ny\n==\n\n\n H T  g\n#######  r\n###########"

// Restart and a change of town would leave the yard.
type YardCommand = Command where it is not :restart | :next_round
type YardPlay = List<YardCommand> where it.size <= 60

fn app_in_yard() -> App { app_in(yard, [:yellow, :green, :red, :red, :red, :blue]) }

test "b does what z does, until the day can be won" (play: YardPlay) {
  var state = app_in_yard()
  for command in play { state.obey(command) }
  if state.today.is_done() { return }

  var undone = copy state, presses = 0
  while not can_be_won(undone.today) {
    undone.obey(:undo)
    presses += 1
  }

  state.go_back()
  expect state.notice is some(:winnable(_, taken_back)) and taken_back == presses
  expect state == App { ..undone, notice: state.notice, animation: none, hinted: [true] }
}

test "b takes back thousands of moves, and its answer still fits on the line" {
  var state = App.new(:windy_quays)
  for command in [Command.aim_higher, :leap, :aim_lower, :aim_lower] { state.obey(command) }
  for _ in 0..6000 {
    for command in [Command.go(:left), :leap, :go(:right), :leap] { state.obey(command) }
  }

  state.go_back()
  expect words.remark(state)
    == "Took back 12001 moves. The day can be won in 9 more leaps, 9 in all."
}

test "hints change nothing but the words, however they're mixed in" (
  play: YardPlay,
  asks: [u8; 60],
) {
  var plain = app_in_yard(), asking = app_in_yard(), has_asked = false
  for at, command in play {
    for _ in 0..asks[at] % 3 {
      has_asked = has_asked or not asking.today.is_done()
      asking.hint()
    }

    plain.obey(command)
    asking.obey(command)
    expect asking.is_hinted() == has_asked and not plain.is_hinted()
    expect plain == App { ..asking, notice: plain.notice, next_move: none, hinted: [false] }
  }
}

test "a move that's on show always begins a best route" (play: YardPlay) {
  var state = app_in_yard(), search = Search(state.today.town)
  for command in play {
    if state.next_move is none { _ = state.hear_next_move() }
    for _ in 0..if command is :go(_) { 3 } else { 1 } { state.obey(command) }
    move = state.next_move else continue
    later = moves.after_move(state.today, move) else panic("he can't make it")
    rest = search.best_route(later) else panic("it loses the day")
    expect search.best_route(state.today).map(best => moves.price_of(best))
      == moves.price_of([move] + rest)
  }
}

// The yard, just after the last sale of its best route.
fn app_in_served_yard() -> App {
  var today = app_in_yard().today, search = Search(today.town)
  route = search.best_route(today) else panic("the yard can be won")
  for move in route {
    if today.waiting().is_empty() { break }
    today = moves.after_move(today, move) else panic("he can't make it")
  }

  App { round: :market_street, today }
}

test "a hinted move names g exactly when g would end the day" (play: YardPlay, is_served: Bool) {
  var state = if is_served { app_in_served_yard() } else { app_in_yard() }
  for command in play {
    if state.today.is_done() { return }
    var gone_home = copy state
    gone_home.obey(:go_home)
    expect state.hear_next_move().lower_ascii().contains("press g") == gone_home.today.is_done()
    state.obey(command)
  }
}
