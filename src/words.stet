// What the game says to the player. Each sentence has to fit on one line of the screen.
import ./app { App }
import ./day { Refusal }
import ./flight { Aim, Ending, Flight }
import ./stock { Stock }

pub fn motion(buoyancy: Int) -> Text {
  if buoyancy > 0 {
    "+{buoyancy} rises"
  } else if buoyancy == 0 {
    "0 hovers"
  } else {
    "{buoyancy} sinks"
  }
}

pub fn sum(carried: Stock) -> Text {
  "Lift {carried.lift()} - body {stock.body_weight} - coins {carried.coins() * stock.coin_weight} ="
}

pub table aim_name(aim: Aim) -> Str {
  :drop        => "drop"
  :glide       => "glide"
  :long        => "long"
  :high        => "high"
  :straight_up => "up"
}

table outcome(ending: Ending) -> Str {
  :landed     => "He lands at ▼."
  :blown_away => "He'd float away."
  :in_water   => "He'd fall in the water."
  :stranded   => "He'd be stuck in the air."
}

pub fn forecast(leap: Flight) -> Text {
  (start, end) = (leap.path[0], leap.end())
  if leap.ending is not :landed { return outcome(leap.ending) }

  landing = if end.spot == start.spot { "He lands here." } else { outcome(leap.ending) }
  var burst = List<Str>()
  for index, balloon in end.stock.balloons {
    if balloon != start.stock.balloons[index] { burst.push(balloon.color.name) }
  }

  if burst.is_empty() { landing } else { "{landing} Bursts {burst.join(", ")}!" }
}

fn excuse(refusal: Refusal) -> Text {
  match refusal {
    :no_way_on => "He can't walk any further that way."
    :too_light_for_stairs => "He's too light to go down steps. He has to sink for that."
    :no_landing(ending) => "{outcome(ending)} He stays put until a leap has a landing place."
    :nobody_waiting => "No child is waiting beside him."
    :no_railing => "There's no railing ╓╥╖ here."
    :not_holding(color) => "He isn't holding a {color.name} balloon."
    :not_tied_here(color) => "No {color.name} balloon is tied here."
  }
}

pub fn remark(state: App) -> Text {
  match state.notice {
    :advice => state.round.advice
    :refused(refusal) => excuse(refusal)
    :nothing => ""
  }
}
