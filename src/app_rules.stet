// The terms in which app.stet's claims are stated. None of this is run.
//
// The rules of `App.obey` come first. Each compares the App before a command with the one after it.
part of app

// Undo goes back to the last thing that was remembered, and forgets only that. Any other change is
// remembered, unless it only carries on a run of steps.
spec fn undoes_or_remembers(before: App, command: Command, after: App) -> Bool {
  if command is :undo {
    if before.past.last() is some(earlier) {
      after.is_back_at(earlier) and after.past == before.past[..before.past.size - 1]
    } else {
      after.is_back_at(before.snapshot()) and after.past.is_empty()
    }
  } else if after.differs_from(before) and not (command is :go(_) and before.is_mid_walk) {
    after.past.size == before.past.size + 1
      and after.past[..before.past.size] == before.past
      and before.is_back_at(after.past[before.past.size])
  } else {
    after.past == before.past
  }
}

// A step begins or carries on a run of steps, and any other change ends it.
spec fn tracks_the_run_of_steps(before: App, command: Command, after: App) -> Bool {
  (if after.differs_from(before) { after.is_mid_walk == (command is :go(_)) })
    and (if before.remembers_its_walk() { after.remembers_its_walk() })
}

// Within a day he keeps his town and his balloons, and only a leap that's made adds to the score.
// A new day begins with its town's morning.
spec fn keeps_the_day_or_begins_one(before: App, command: Command, after: App) -> Bool {
  if is_within_the_day(command) {
    after.round == before.round
      and follows(before.today.stock.balloons, after.today.stock.balloons)
      and after.today.leaps == before.today.leaps + if before.makes_leap(command) { 1 } else { 0 }
  } else if command is :restart | :next_round {
    after.round == (if command is :restart { before.round } else { before.round.next() })
      and after.today == after.round.morning()
  } else {
    true
  }
}

// He moves the one balloon that was asked for, if it's there. Walking and aiming cost him none.
spec fn moves_only_the_balloon_asked_for(before: App, command: Command, after: App) -> Bool {
  if command is :leap or not is_within_the_day(command) { return true }

  if not before.today.is_done()
      and before.balloon_asked_for(command) is some((color, from, to))
      and before.today.stock.has(color, from) {
    one_moved(before.today.stock.balloons, after.today.stock.balloons, color, from, to)
  } else {
    after.today.stock == before.today.stock
  }
}

// Leaps aside, he moves only by a step to the side asked, or by going home. That changes only where
// he is, and not even that unless he could have walked there.
spec fn moves_him_only_as_asked(before: App, command: Command, after: App) -> Bool {
  if command is :leap or not is_within_the_day(command) { return true }

  (from, to) = (before.today.spot, after.today.spot)
  match command {
    :go(side) => to == from or is_next_to(from, side, to)
    :go_home => to == (if before.today.can_walk_home() { after.today.town.home } else { from })
      and after.is_back_at(Snapshot { ..before.snapshot(), today: after.today })
    else => to == from
  }
}

// A leap ends as its preview did, and one that isn't made changes nothing.
spec fn leaps_as_shown(before: App, command: Command, after: App) -> Bool {
  if before.makes_leap(command) {
    shown = before.preview().end()
    after.today.spot == shown.spot and after.today.stock == shown.stock
  } else {
    command is not :leap or not after.differs_from(before)
  }
}

// Only a new day begins without a hint, and only undo goes back to an earlier day's. What's
// remembered for undo says which day it was in.
spec fn keeps_track_of_hinted_days(before: App, command: Command, after: App) -> Bool {
  is_record_right = match command {
    :restart | :next_round => after.hinted == before.hinted + [false]
    :undo if before.past.last() is some(earlier) =>
      after.hinted == before.hinted[..min(earlier.day_number, before.hinted.size)]
    else => after.hinted == before.hinted
  }

  is_record_right
    and if after.past.size > before.past.size {
      after.past[before.past.size].day_number == before.hinted.size
    }
}

// A verdict or q's question lasts until the next command, and no command warns him that the day is
// lost.
spec fn withdraws_verdict_and_question(before: App, after: App) -> Bool {
  if after.notice is some(:winnable(_, _) | :lost | :quit_question) {
    after.notice == before.notice and after.today == before.today and after.today.is_done()
  }
}

// A hinted move stays while he only turns, aims or picks, or is refused. Once the day has changed
// it's gone, unless he took a step and can still make it.
spec fn keeps_or_drops_the_hinted_move(before: App, command: Command, after: App) -> Bool {
  move = before.next_move else return after.next_move is none
  is_kept = after.next_move == move
  (is_kept or after.next_move is none)
    and (if is_within_the_day(command) and after.today == before.today {
      is_kept or (command is :go(_) and not moves.is_ahead(after.today, move))
    })
    and (if after.differs_from(before) {
      is_kept == (command is :go(_) and moves.is_ahead(after.today, move))
    })
}

// It doesn't call `Command.replaces_the_day`, so that a slip there can't change the rules too.
spec fn is_within_the_day(command: Command) -> Bool {
  command is not :undo | :restart | :next_round
}

spec fn App.makes_leap(self, command: Command) -> Bool {
  command is :leap and @preview().ending is :landed and not @today.is_done()
}

// The color that a command asks him to move, from where and to where, if he's in reach of those.
spec fn App.balloon_asked_for(self, command: Command) -> (Color, Place, Place)? {
  match command {
    :sell if @today.customer() is some(child) => (child.wants, :held, :sold(child.spot))
    :tie if @today.railing() is some(railing) => (@picked, :held, :tied(railing))
    :untie if @today.railing() is some(railing) => (@picked, :tied(railing), :held)
    :let_go => (@picked, :held, :let_go(@today.spot))
    else => none
  }
}

spec fn App.is_back_at(self, earlier: Snapshot) -> Bool {
  @round == earlier.round
    and @today == earlier.today
    and @facing == earlier.facing
    and @aim == earlier.aim
    and @picked == earlier.picked
}

spec fn App.differs_from(self, other: App) -> Bool {
  @round != other.round or @today != other.today
}

// In a run of steps, undo would take back nothing but the walking.
spec fn App.remembers_its_walk(self) -> Bool {
  not @is_mid_walk
    or (@past.last() is some(start)
      and start.round == @round
      and start.today.stock == @today.stock
      and start.today.leaps == @today.leaps)
}

// A verdict that the day can be won comes with a route that wins it from here.
spec fn App.can_keep_its_promise(self) -> Bool {
  if @notice is some(:winnable(route, _)) { moves.wins(@today, route) } else { true }
}

// Today counts as hinted, and the earlier days are as they were left.
spec fn App.has_had_hint_since(self, before: App) -> Bool {
  @hinted == before.hinted[..before.hinted.size - 1] + [true]
}
