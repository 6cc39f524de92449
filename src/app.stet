// The state of the interface, and what the player can do to it. The game's rules are in day.stet.
part app_rules, proofs/app

import ./animation { Animation }
import ./day { Day, Refusal }
import ./flight { Aim, Flight }
import ./moves { Move }
import ./rounds { Round }
import ./search { Search }
import ./stock { Balloon, Color, Place, follows, one_moved }
import ./town { Side, is_next_to }

pub type Command =
  | go(Side)
  | go_home
  | aim_higher
  | aim_lower
  | leap
  | sell
  | pick(Color)
  | tie
  | untie
  | let_go
  | undo
  | restart
  | next_round

// These put another day in today's place. The rest are played within it.
fn Command.replaces_the_day(self) -> Bool { self is :undo | :restart | :next_round }

// A message that has the remark's line until a later key replaces it or takes it away.
pub type Notice =
  // The town's advice, which opens each day.
  | advice
  // What a command came to.
  | sold(Color)
  | refused(Refusal)
  | nothing_to_undo
  // The verdict of h or b.
  | winnable(route: List<Move>, taken_back: Size)
  | lost
  // q has been pressed once.
  | quit_question

// What undo goes back to.
data Snapshot {
  round: Round,
  today: Day,
  facing: Side,
  aim: Aim,
  picked: Color,
  day_number: DayNumber,
}

// The first day is 1, and each restart or change of town begins the next.
type DayNumber = Size where it > 0

// Whether h or b was pressed in each day that has been begun and not undone, with today's last.
type HintRecord = List<Bool> where it.size > 0

pub type App {
  pub readonly round: Round,
  pub readonly today: Day,
  pub readonly facing: Side = :right,
  pub readonly aim: Aim = :long,
  // The color that he ties, unties or lets go.
  pub readonly picked: Color = :yellow,
  pub readonly notice: Notice? = :advice,
  // The move that a hint has asked for. It has the remark's line whenever there's no notice.
  pub readonly next_move: Move? = none,
  pub readonly animation: Animation? = none,
  pub readonly is_reading_help: Bool = false,
  past: List<Frozen<Snapshot>> = [],
  // A run of steps is undone all at once.
  is_mid_walk: Bool = false,
  // It isn't in a Snapshot, since undoing a move doesn't take back a hint that came after it.
  hinted: HintRecord = [false],
}

pub fn App.new(round: Round) -> App {
  claim result.round == round and result.today == round.morning()
  claim result.past.is_empty() and not result.is_mid_walk

  App { round, today: round.morning() }
}

fn App.snapshot(self) -> Snapshot {
  Snapshot {
    round: @round,
    today: @today,
    facing: @facing,
    aim: @aim,
    picked: @picked,
    day_number: @day_number(),
  }
}

fn App.day_number(self) -> DayNumber { @hinted.size }

// Nothing has changed since today began, so undo would go back to an earlier day, if anywhere.
fn App.has_nothing_to_undo_today(self) -> Bool { @past.last()?.day_number != @day_number() }

pub fn App.is_hinted(self) -> Bool { @hinted[@hinted.size - 1] }

pub fn App.preview(self) -> Flight { @today.preview(@facing, @aim) }

pub fn App.animate(edit self) {
  claim self == App { ..old self, animation: @animation }

  @animation = @animation?.advanced()
}

// A command cuts any animation short, so typing ahead does the same as waiting.
pub fn App.obey(edit self, command: Command) {
  claim undoes_or_remembers(old self, command, self)
  claim tracks_the_run_of_steps(old self, command, self)
  claim keeps_the_day_or_begins_one(old self, command, self)
  claim moves_only_the_balloon_asked_for(old self, command, self)
  claim moves_him_only_as_asked(old self, command, self)
  claim leaps_as_shown(old self, command, self)
  claim keeps_track_of_hinted_days(old self, command, self)
  claim withdraws_verdict_and_question(old self, self)
  claim keeps_or_drops_the_hinted_move(old self, command, self)

  @animation = none
  if @today.is_done() and not command.replaces_the_day() { return }

  before = @snapshot()
  @notice = none
  @attempt(command) catch refusal { @notice = :refused(refusal) }
  if @next_move is some(move) and not @still_wants(move, command) { @next_move = none }
  if command is :undo or (@round == before.round and @today == before.today) { return }

  is_step = command is :go(_)
  if not (is_step and @is_mid_walk) { @past.push(Frozen.of(before)) }
  @is_mid_walk = is_step
}

fn App.attempt(edit self, command: Command) {
  match command {
    // He turns before he walks, so that he can leap either way from any spot.
    :go(side) => if side == @facing { @today.walk(side) } else { @facing = side }
    :go_home => @today.go_home()
    :aim_higher => @aim = Aim.all.get(Int(@aim) + 1) else @aim
    :aim_lower => @aim = Aim.all.get(Int(@aim) - 1) else @aim
    :leap => @animation = :leaping(@today.leap(@facing, @aim), 0)
    :sell => @notice = :sold(@today.sell().wants)
    :pick(color) => @picked = color
    :tie => @today.tie(@picked)
    :untie => @today.untie(@picked)
    :let_go => {
      @today.let_go(@picked)
      @animation =
        :escaping(Balloon { color: @picked, place: :let_go(@today.spot) }, @today.spot.row - 3)
    }
    :undo => @undo()
    :restart => @begin(@round)
    :next_round => @begin(@round.next())
  }
}

// Whether a hinted move outlasts the command that was just given. Walking is free, so a move that
// began a best route still does, from anywhere that he walks to and can make it from.
fn App.still_wants(self, move: Move, command: Command) -> Bool {
  if @notice is some(:refused(_) | :nothing_to_undo) { return true }

  match command {
    :go(_) => moves.is_ahead(@today, move)
    :aim_higher | :aim_lower | :pick(_) => true
    :go_home | :leap | :sell | :tie | :untie | :let_go | :undo | :restart | :next_round => false
  }
}

// h and b cut any animation short, as a command does. Returns false if the day is done, and
// otherwise marks it as hinted.
fn App.accept_hint_key(edit self) -> Bool {
  @animation = none
  if @today.is_done() { return false }
  @hinted[@hinted.size - 1] = true
  true
}

// Says whether the day can be won, and if he has just been told that it can, what to do next.
pub fn App.hint(edit self) {
  // It costs him nothing but the words "With help.", and not even those once the day is done.
  claim self
    == if (old @today).is_done() {
      App { ..old self, animation: none }
    } else {
      App { ..old self, animation: none, notice: @notice, next_move: @next_move, hinted: @hinted }
    }

  claim if not @today.is_done() {
    @has_had_hint_since(old self) and @notice is not some(:quit_question)
  }

  claim if (old self).can_keep_its_promise() { @can_keep_its_promise() }

  if not @accept_hint_key() or @notice is some(:lost) { return }

  if @notice is some(:winnable(route, _)) { @next_move = moves.first_move(@today, route) }
  if @next_move is not none {
    @notice = none  // This uncovers the move.
  } else {
    var search = Search(@today.town)
    @notice = if search.best_route(@today) is some(route) { :winnable(route, 0) } else { :lost }
  }
}

// Undoes just enough to reach a day that can be won, and gives its verdict.
pub fn App.go_back(edit self) {
  // It takes back as many changes as it says, as undo would, and forgets no others.
  claim if (old @today).is_done() {
    self == App { ..old self, animation: none }
  } else {
    @notice is some(:winnable(_, count))
      and @past.size == old @past.size - count
      and @past == (old @past)[..@past.size]
      and @is_back_at(if count == 0 { (old self).snapshot() } else { (old @past)[@past.size] })
      and @has_had_hint_since(old self)
  }

  claim if (old self).can_keep_its_promise() { @can_keep_its_promise() }

  if not @accept_hint_key() { return }

  // A key that's held down doesn't search again for each press.
  if @notice is some(:winnable(route, _)) {
    @notice = :winnable(route, 0)
    return
  }

  var search = Search(@today.town), taken_back: Size = 0
  loop {
    if search.best_route(@today) is some(route) {
      @notice = :winnable(route, taken_back)
      return
    }

    // b never leaves today. It needn't, since undoing all of a day gives its morning.
    if @has_nothing_to_undo_today() { panic("every morning can be won") }
    @obey(:undo)
    taken_back += 1
  }
}

// Returns true if the game should end. If that would throw any play away, it asks first.
pub fn App.ask_to_quit(edit self) -> Bool {
  claim result == (old @notice is some(:quit_question) or @today.is_done() or @past.is_empty())

  // The question costs him nothing, and doesn't even end a run of steps.
  claim result or self == App { ..old self, notice: :quit_question, animation: none }

  if @notice is some(:quit_question) or @today.is_done() or @past.is_empty() { return true }
  (@notice, @animation) = (:quit_question, none)
  false
}

pub fn App.open_help(edit self) {
  claim self == App { ..old self, is_reading_help: true, notice: @notice }
  claim @notice == if old @notice is some(:quit_question) { none } else { old @notice }

  @is_reading_help = true
  if @notice is some(:quit_question) { @notice = none }
}

pub fn App.close_help(edit self) {
  claim self == App { ..old self, is_reading_help: false }

  @is_reading_help = false
}

// The past is kept, so that a slip of the finger can be undone.
fn App.begin(edit self, round: Round) {
  self = App { ..App.new(round), past: @past, hinted: @hinted + [false] }
}

fn App.undo(edit self) {
  earlier = @past.pop() else {
    @notice = :nothing_to_undo
    return
  }

  (@round, @today) = (earlier.round, earlier.today)
  (@facing, @aim, @picked) = (earlier.facing, earlier.aim, earlier.picked)
  @hinted.truncate(earlier.day_number)
  @is_mid_walk = false
}
