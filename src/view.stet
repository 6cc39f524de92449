// What the screen shows, and what each key does.
import colors { ColorSupport }
import extra/term_ui as ui
import extra/tui { Frame, Key, Run, Style }
import ./app { App, Command }
import ./flight { Aim }
import ./painting
import ./scene { Scene }
import ./stock { Color, Stock }
import ./theme
import ./words

// The whole town is always in view, so that no landing place is off the screen.
const screen_columns = 80
const screen_rows = 24
pub const picture_rows = 19

// The screen's lines, from the top. The sum shares its line with the balloons in his hand, and the
// farewell takes the aim's.
pub const title_row = 0
pub const picture_row = title_row + 1
pub const sum_row = picture_row + picture_rows
pub const aim_row = sum_row + 1
pub const remark_row = aim_row + 1
const key_row = remark_row + 1

const bindings: List<(Key, Command)> = [
  (:left, :go(:left)),
  (:right, :go(:right)),
  (:char('g'), :go_home),
  (:up, :aim_higher),
  (:down, :aim_lower),
  (:char(' '), :leap),
  (:enter, :sell),
  (:char('1'), :pick(:yellow)),
  (:char('2'), :pick(:green)),
  (:char('3'), :pick(:blue)),
  (:char('4'), :pick(:red)),
  (:char('t'), :tie),
  (:char('u'), :untie),
  (:char('x'), :let_go),
  (:char('z'), :undo),
  (:char('r'), :restart),
  (:char('n'), :next_round),
]

// This runs again after every key or timer, so change the state only inside a handler.
pub fn show(edit state: App, palette: ColorSupport) {
  ui.with_size((columns, rows) => {
    if columns < screen_columns or rows < screen_rows {
      if is_pressed(:char('q')) { ui.quit() }
      return ui.text(words.ask_for_room(screen_columns, screen_rows))
    }

    for (key, command) in bindings {
      if is_pressed(key) { state.obey(command) }
    }

    if is_pressed(:char('h')) { state.hint() }
    if is_pressed(:char('b')) { state.go_back() }
    if is_pressed(:char('q')) and state.ask_to_quit() { ui.quit() }

    // Each picture has its own timer, since a longer period wouldn't delay a running one's next
    // beat.
    if state.animation is some(playing) and ui.every(playing.picture_name(), playing.pause()) {
      state.animate()
    }

    ui.canvas((edit frame) => {
      shown = screen(state, palette)
      frame.put_frame((columns - screen_columns) / 2, (rows - screen_rows) / 2, shown)
    })

    if is_pressed(:char('?')) { state.open_help() }
    if state.is_reading_help { help_dialog(edit state) }
  })
}

// A letter counts in either case, since Caps Lock may be on.
fn is_pressed(key: Key) -> Bool {
  ui.is_pressed(key)
    or (key is :char(letter) and letter is 'a'..='z' and ui.is_pressed(:char(letter.upper_ascii())))
}

fn help_dialog(edit state: App) {
  ui.dialog("help", words.game_name, width: :fixed(70), () => {
    for line in words.help.lines() { ui.label(line) }
    for key in [Key.char(' '), :enter, :escape, :char('?')] {
      if is_pressed(key) { state.close_help() }
    }

    // A dialog takes every key, and this one covers the line where q would ask.
    if is_pressed(:char('q')) { ui.quit() }
  })
}

// What the picture and the lines around it show at this moment.
fn scene_of(state: App) -> Scene {
  claim result.town == state.today.town and result.walk_end == state.next_move?.to
  claim if state.animation is none {
    result.seller == state.today.spot
      and result.stock == state.today.stock
      and result.escaping is none
      and (state.today.is_done() or result.preview == state.preview())
  }

  var now = Scene {
    town: state.today.town,
    seller: state.today.spot,
    stock: state.today.stock,
    preview: if state.today.is_done() { none } else { state.preview() },
    walk_end: state.next_move?.to,
  }

  if state.animation is some(playing) { playing.rewind(edit now) }
  now
}

fn screen(state: App, palette: ColorSupport) -> Frame {
  now = scene_of(state)
  is_in_flight = state.animation is some(:leaping(_, _))

  var picture = Frame.new((screen_columns, picture_rows))
  painting.paint(now, edit picture, palette)

  var frame = Frame.new((screen_columns, screen_rows))
  frame.put_row(1, title_row, title_line(state))
  put_right(edit frame, title_row, [Run { text: words.ledger(now.stock) }])
  frame.put_frame(0, picture_row, picture)
  frame.put_row(1, sum_row, sum_line(now.stock))
  put_right(edit frame, sum_row, hand_line(now.stock, state.picked))
  if state.today.is_done() and not is_in_flight {
    frame.put(1, aim_row, " {words.farewell(state)} ", theme.badge(theme.farewell))
  } else {
    frame.put_row(1, aim_row, aim_line(state, now))
  }

  frame.put(1, remark_row, if is_in_flight { "" } else { words.remark(state) }, Style {
    bold: state.notice is some(:refused(_) | :quit_question),
  })

  frame.put(1, key_row, words.key_line, Style { dim: true })
  frame
}

fn put_right(edit frame: Frame, row: Int, runs: [Run]) {
  frame.put_row(frame.columns - 1 - tui.row_width(runs), row, runs)
}

fn title_line(state: App) -> List<Run> {
  [
    Run { text: state.round.title, style: Style { bold: true } },
    Run { text: "  {words.progress(state)}" },
  ]
}

fn sum_line(carried: Stock) -> List<Run> {
  buoyancy = carried.buoyancy()
  [
    Run { text: "{words.sum(carried)} " },
    Run { text: words.motion(buoyancy), style: theme.bold(theme.motion(buoyancy)) },
  ]
}

// The balloons in his hand. Each color's number is both its key and its lift.
fn hand_line(carried: Stock, picked: Color) -> List<Run> {
  held = carried.colors_at(:held)
  var runs: List<Run> = [Run { text: "{words.hand_label} " }]
  for color in Color.all {
    (open, close) = if color == picked { ("[", "]") } else { (" ", " ") }
    bunch = "●".repeat(held.count(other => other == color))
    runs.push(Run { text: open })
    runs.push(Run { text: "{color.lift}{bunch}", style: theme.plain(theme.balloon(color)) })
    runs.push(Run { text: close })
  }

  runs
}

fn aim_line(state: App, now: Scene) -> List<Run> {
  var runs: List<Run> = [Run { text: "{words.aim_label(state.facing)} " }]
  for aim in Aim.all {
    style = Style { reverse: aim == state.aim, dim: aim != state.aim }
    runs.push(Run { text: " {words.aim_name(aim)} ", style })
  }

  if now.preview is some(leap) { runs.push(Run { text: "  {words.forecast(leap)}" }) }
  runs
}
