// The state of the interface, and what the player can do to it. The game's rules are in day.stet.
import ./day { Day, Refusal }
import ./flight { Aim, Flight }
import ./rounds { Round }
import ./stock { Color }
import ./town { Side }

pub type Command =
  | go(Side)
  | aim_higher
  | aim_lower
  | leap
  | sell
  | pick(Color)
  | tie
  | untie
  | let_go

// What the last command came to, if there's anything to say about it.
pub type Notice = advice | nothing | sold(Color) | refused(Refusal)

pub type App {
  pub readonly round: Round,
  pub readonly today: Day,
  pub readonly facing: Side = :right,
  pub readonly aim: Aim = :long,
  // The color that he ties, unties or lets go.
  pub readonly picked: Color = :yellow,
  pub readonly notice: Notice = :advice,
}

pub fn App.new(round: Round) -> App { App { round, today: round.morning() } }

pub fn App.preview(self) -> Flight { @today.preview(@facing, @aim) }

pub fn App.obey(edit self, command: Command) {
  @notice = :nothing
  @attempt(command) catch refusal { @notice = :refused(refusal) }
}

fn App.attempt(edit self, command: Command) {
  match command {
    // He turns before he walks, so that he can leap either way from any spot.
    :go(side) => if side == @facing { @today.walk(side) } else { @facing = side }
    :aim_higher => @aim = Aim.all.get(Int(@aim) + 1) else @aim
    :aim_lower => @aim = Aim.all.get(Int(@aim) - 1) else @aim
    :leap => _ = @today.leap(@facing, @aim)
    :sell => @notice = :sold(@today.sell().wants)
    :pick(color) => @picked = color
    :tie => @today.tie(@picked)
    :untie => @today.untie(@picked)
    :let_go => @today.let_go(@picked)
  }
}
