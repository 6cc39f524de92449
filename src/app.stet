// The state of the interface, and what the player can do to it. The game's rules are in day.stet.
import ./animation { Animation }
import ./day { Day, Refusal }
import ./flight { Aim, Flight }
import ./rounds { Round }
import ./stock { Balloon, Color }
import ./town { Side }

pub type Command =
  | go(Side)
  | aim_higher
  | aim_lower
  | leap
  | sell
  | pick(Color)
  | tie
  | untie
  | let_go
  | undo
  | restart
  | next_round

// What the last command came to, if there's anything to say about it.
pub type Notice = advice | nothing | sold(Color) | refused(Refusal) | nothing_to_undo

// What undo goes back to.
data Snapshot { round: Round, today: Day, facing: Side, aim: Aim }

pub type App {
  pub readonly round: Round,
  pub readonly today: Day,
  pub readonly facing: Side = :right,
  pub readonly aim: Aim = :long,
  // The color that he ties, unties or lets go.
  pub readonly picked: Color = :yellow,
  pub readonly notice: Notice = :advice,
  pub readonly animation: Animation? = none,
  pub is_reading_help: Bool = false,
  past: List<Frozen<Snapshot>> = [],
  // A run of steps is undone all at once.
  is_mid_walk: Bool = false,
}

pub fn App.new(round: Round) -> App { App { round, today: round.morning() } }

pub fn App.preview(self) -> Flight { @today.preview(@facing, @aim) }

pub fn App.animate(edit self) { @animation = @animation?.advanced() }

// A command cuts any animation short, so typing ahead does the same as waiting.
pub fn App.obey(edit self, command: Command) {
  @animation = none
  if @today.is_done() and command is not :undo | :restart | :next_round { return }

  before = Snapshot { round: @round, today: @today, facing: @facing, aim: @aim }
  @notice = :nothing
  @attempt(command) catch refusal { @notice = :refused(refusal) }
  if command is :undo or @today == before.today { return }

  is_step = command is :go(_)
  if not (is_step and @is_mid_walk) { @past.push(Frozen.of(before)) }
  @is_mid_walk = is_step
}

fn App.attempt(edit self, command: Command) {
  match command {
    // He turns before he walks, so that he can leap either way from any spot.
    :go(side) => if side == @facing { @today.walk(side) } else { @facing = side }
    :aim_higher => @aim = Aim.all.get(Int(@aim) + 1) else @aim
    :aim_lower => @aim = Aim.all.get(Int(@aim) - 1) else @aim
    :leap => @animation = :leaping(@today.leap(@facing, @aim), 0)
    :sell => @notice = :sold(@today.sell().wants)
    :pick(color) => @picked = color
    :tie => @today.tie(@picked)
    :untie => @today.untie(@picked)
    :let_go => {
      @today.let_go(@picked)
      @animation =
        :escaping(Balloon { color: @picked, place: :let_go(@today.spot) }, @today.spot.row - 3)
    }
    :undo => @undo()
    :restart => @begin(@round)
    :next_round => @begin(@round.next())
  }
}

// The past is kept, so that a slip of the finger can be undone.
fn App.begin(edit self, round: Round) { self = App { ..App.new(round), past: @past } }

fn App.undo(edit self) {
  earlier = @past.pop() else {
    @notice = :nothing_to_undo
    return
  }

  (@round, @today, @facing, @aim) = (earlier.round, earlier.today, earlier.facing, earlier.aim)
  @is_mid_walk = false
}
