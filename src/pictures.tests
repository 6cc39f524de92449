// Reads marks back from a picture, as a player would see them.
import colors { ColorSupport }
import extra/tui { Frame, Run, Style }
import ./spot { Spot }
import ./stock { Color }
import ./theme

// Where a mark is drawn, in reading order. With a color, it has to be in that balloon's color.
pub fn spots_of(mark: Char, frame: Frame, color: Color? = none) -> List<Spot> {
  wanted = color.map(balloon => theme.to_color(theme.balloon(balloon)))
  var spots = List<Spot>()
  for row, runs in frame.runs() {
    var column = 0
    for run in runs {
      for shown in run.text.chars {
        if shown == mark and (wanted is none or wanted == run.style.color) {
          spots.push(Spot { column, row })
        }

        column += 1
      }
    }
  }

  spots
}

// The frame as a terminal with these colors shows it. It has a spare row, so that it won't scroll.
pub fn on_terminal(frame: Frame, palette: ColorSupport) -> Frame {
  var terminal = tui.Pane.new(80, 25, 0)
  for runs in frame.runs() { _ = terminal.push("{tui.format_runs(runs, palette)}\r\n") }

  terminal.frame(0)
}

// The plain and bright shades of a color, among 16. A blue balloon is so light that it's cyan.
pub table shades_of(color: Color) -> List<tui.Color> {
  :yellow => [:yellow, :numbered(11)]
  :green  => [:green, :numbered(10)]
  :blue   => [:blue, :numbered(12), :cyan, :numbered(14)]
  :red    => [:red, :numbered(9)]
}

// What's behind each balloon of this color, in rows from a terminal with 16 colors.
pub fn backgrounds_of(color: Color, rows: [List<Run>]) -> List<tui.Color> {
  rows.join([]).filter(run => shades_of(color).has(run.style.color)).flat_map(run => {
    List.filled(["●", "○", "ʃ"].sum(mark => run.text.count(mark)), run.style.background)
  })
}

// How much light a color gives, from 0 to 1. `usual` is that of the terminal's own color.
fn luminance(color: tui.Color, usual: F64) -> F64 {
  if color is :usual { return usual }
  :rgb(red, green, blue) = color else panic("each terminal has its own shade of {color}")
  light = [red, green, blue].map(channel => colors.srgb_to_linear(F64(channel) / 255.0))
  0.2126 * light[0] + 0.7152 * light[1] + 0.0722 * light[2]
}

// A terminal with black text on white, or with white text on black.
pub table Paper | luminance: F64 {
  white         | 1.0
  black         | 0.0
}

// The ratio that WCAG defines, from 1 to 21. It's the same for text that's reversed.
pub fn contrast(style: Style, paper: Paper) -> F64 {
  text = luminance(style.color, usual: 1.0 - paper.luminance)
  behind = luminance(style.background, usual: paper.luminance)
  (max(text, behind) + 0.05) / (min(text, behind) + 0.05)
}
