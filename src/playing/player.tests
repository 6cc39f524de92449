// Someone at the keyboard, for the tests in this folder. A Session runs the view with no terminal.
import colors { ColorSupport }
import extra/term_ui as ui
import extra/tui { Frame }
import /src/app { App }
import /src/flight { Aim }
import /src/moves { Action }
import /src/pictures
import /src/rounds { Round }
import /src/routes
import /src/spot { Spot }
import /src/stock { Color }
import /src/town { Side }
import /src/view { aim_row, picture_row, picture_rows, remark_row, sum_row }
import ./keys { down, left, right, to_the_cellar, up }

pub type Player {
  pub state: App,
  pub session: ui.Session,
  pub palette: ColorSupport = :true_color,
  typed: List<Text> = [],
}

pub fn Player.new(round: Round = :market_street, size: (Int, Int) = (80, 24)) -> Player {
  Player { state: App.new(round), session: ui.Session.new(size) }
}

// A player who takes over a game at this point.
pub fn Player.of(take state: App) -> Player { Player { state, session: ui.Session.new((80, 24)) } }

pub fn Player.render(edit self) -> Frame {
  @session.render((edit provider) => with ui.View = edit provider {
    view.show(edit @state, @palette)
  })
}

// Returns the text on the screen after these keys are typed.
pub fn Player.press(edit self, keys: Str) -> Text {
  @typed.push(keys)
  @session.send_keys(keys)
  @render().text()
}

// Returns the remark line after these keys are typed.
pub fn Player.hears(edit self, keys: Str) -> Text { @press(keys).lines()[remark_row].trim() }

pub fn Player.quits_at(edit self, keys: Str) -> Bool {
  _ = @press(keys)
  @session.has_quit()
}

// Lets any animation run to its end, and returns the screen.
pub fn Player.watch(edit self) -> Text {
  while @state.animation is not none { _ = @next_picture() }
  @press("")
}

pub fn Player.next_picture(edit self) -> Text {
  @session.advance(@session.next_timeout() else panic("nothing is moving"))
  @press("")
}

pub fn Player.farewell(edit self) -> Text { @watch().lines()[aim_row].trim() }

pub fn Player.is_home(self) -> Bool { @state.today.spot == @state.today.town.home }

// The cells of the town that show this mark in this color.
pub fn Player.sees(edit self, mark: Char, color: Color) -> List<Spot> {
  pictures.spots_of(mark, @render(), color)
    .map(spot => Spot { ..spot, row: spot.row - picture_row })
    .filter(spot => 0 <= spot.row < picture_rows)
}

// The picture of the town, without the lines above and below it.
pub fn picture_in(text: Str) -> Text { text.lines()[picture_row..sum_row].join("\n") }

fn Player.face(edit self, side: Side) {
  if @state.facing != side { _ = @press(arrow_for(side)) }
}

fn arrow_for(side: Side) -> Str {
  if side is :left { left } else { right }
}

fn Player.walk(edit self, side: Side, steps: Int) {
  if steps > 0 { @face(side) }
  for _ in 0..steps { _ = @press(arrow_for(side)) }
  expect @state.notice is not some(:refused(_))
}

fn Player.act(edit self, action: Action) {
  if action is :leap(side, _) { @face(side) }
  _ = @press(match action {
    :leap(_, aim) => down.repeat(4) + up.repeat(Int(aim)) + " "
    :sell => "\r"
    :tie(color) => "{color.lift}t"
    :untie(color) => "{color.lift}u"
    :let_go(color) => "{color.lift}x"
  })

  expect @state.notice is not some(:refused(_))
}

pub fn Player.follow_route(edit self) {
  for (column, planned) in routes.route_for(@state.round) {
    distance = column - @state.today.spot.column
    @walk(if distance < 0 { :left } else { :right }, distance.abs())
    if planned is some(action) { @act(action) }
  }
}

// The keys of a town's winning route, with an item for each turn, step or action.
pub fn winning_keys(round: Round) -> List<Text> {
  var guide = Player(round)
  guide.follow_route()
  guide.typed
}

// Plays Market Street from its morning with no hints, and returns the farewell.
pub fn Player.win_at_par(edit self) -> Text {
  @face(:right)
  _ = @press(to_the_cellar + left.repeat(74))
  @farewell()
}

// Does what a hint says, going only by its words. He walks even where g is offered.
pub fn Player.do_as_told(edit self, hint: Str) {
  move = hint.trim_suffix(".").trim_suffix(", or press g")
  for part in move.lower_ascii().split_text(", then ") {
    match part.replace(",", "").words().list() {
      ["walk", steps, side] =>
        @walk(side_named(side), steps.to_int() else panic("it isn't a number"))
      ["leap", side, "aim", aim] => @act(:leap(side_named(side), aim_named(aim)))
      ["leap", "aim", aim] => @act(:leap(@state.facing, aim_named(aim)))
      ["sell"] => @act(:sell)
      ["tie", color] => @act(:tie(color_named(color)))
      ["untie", color] => @act(:untie(color_named(color)))
      ["let", color, "go"] => @act(:let_go(color_named(color)))
      else => panic("that isn't a move: {hint}")
    }
  }
}

fn side_named(word: Str) -> Side { Side.from_name(word) else panic("it isn't a side") }

fn color_named(word: Str) -> Color { Color.from_name(word) else panic("it isn't a color") }

fn aim_named(word: Str) -> Aim {
  Aim.all[["drop", "glide", "long", "high", "up"].find(word) else panic("it isn't an aim")]
}
