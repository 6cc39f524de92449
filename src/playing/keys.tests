// The keys that the tests type, and the scripts that several of them share.

pub const up = "\x1b[A"
pub const down = "\x1b[B"
pub const right = "\x1b[C"
pub const left = "\x1b[D"

// In Market Street, these land him by the first child, who's the next to be served.
pub const to_the_first_child = right.repeat(12) + " " + left

// These serve everyone in Market Street at par, and leave him in the cellar.
pub const to_the_cellar = [
  right.repeat(12) + " " + left.repeat(2) + "\r",
  right.repeat(3) + down + " " + right.repeat(3) + "\r",
  right.repeat(3) + up + " " + right.repeat(5) + "\r",
  left.repeat(3) + " " + left.repeat(6) + "\r",
  right.repeat(37) + "\r",
].join("")

// From the first town, these make a sale in the bell tower's, and glide to the tower.
pub const to_the_tower: List<Str> = ["n", "n", right, up, " ", down, down, "\r", right, right, " "]

// Every key of a plain keyboard, whether or not the game uses it.
fn every_key() -> List<Text> {
  List.filled_by(95, at => "{Char(u8(32 + at))}")
    + [up, down, left, right, "\r", "\t", "\x1b", "\x7f"].map(key => "{key}")
}

// h and b take a search, which is too slow for a drawn test. They have tests of their own.
pub fn quick_keys() -> List<Text> {
  every_key().filter(key => key.lower_ascii() is not "h" | "b")
}
