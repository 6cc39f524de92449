// The colors of the marks and the text, and the styles that everything is drawn in. The scenery's
// colors are in painting.stet.
//
// Each is an Rgb, since a terminal's own cyan, green and yellow can be dark on a light background.
import extra/tui { Style }
import ./stock { Color }

pub type Rgb = (Int, Int, Int)

pub const chalk: Rgb = (250, 245, 235)
pub const ink: Rgb = (20, 20, 28)
pub const skin: Rgb = (255, 215, 175)
pub const home: Rgb = (255, 200, 110)
pub const railing: Rgb = (200, 205, 215)
pub const warning: Rgb = (255, 140, 120)

const cyan: Rgb = (90, 225, 235)
const yellow: Rgb = (255, 225, 60)
const green: Rgb = (90, 235, 110)
const blue: Rgb = (95, 195, 255)
const red: Rgb = (255, 85, 85)

pub const farewell: Rgb = yellow

pub table balloon(color: Color) -> Rgb {
  :yellow => yellow
  :green  => green
  :blue   => blue
  :red    => red
}

// The color of the words that say whether he rises, hovers or sinks.
pub fn motion(buoyancy: Int) -> Rgb {
  if buoyancy > 0 { cyan } else if buoyancy == 0 { green } else { yellow }
}

pub fn blend(from: Rgb, to: Rgb, part: Int, whole: Int) -> Rgb {
  (
    from.0 + (to.0 - from.0) * part / whole,
    from.1 + (to.1 - from.1) * part / whole,
    from.2 + (to.2 - from.2) * part / whole,
  )
}

// Colored text always brings its own background, since the terminal's may be of any color.
pub fn plain(color: Rgb, behind: Rgb = ink) -> Style {
  Style { color: to_color(color), background: to_color(behind) }
}

pub fn bold(color: Rgb, behind: Rgb = ink) -> Style { Style { ..plain(color, behind), bold: true } }

// Dark text on a patch of color.
pub fn badge(color: Rgb) -> Style { Style { ..bold(color), reverse: true } }

pub fn to_color(rgb: Rgb) -> tui.Color { :rgb(u8(rgb.0), u8(rgb.1), u8(rgb.2)) }
