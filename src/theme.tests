// The other tests find a balloon by `theme.balloon`, so they'd pass with any colors at all.
test "each balloon looks like the color that it's called" {
  color = each(Color.all)
  :rgb(r, g, b) = to_color(balloon(color)) else panic("it isn't a 24-bit color")
  expect (r > 200, g > 200, b > 200) == match color {
    :yellow => (true, true, false)
    :green => (false, true, false)
    :blue => (false, false, true)
    :red => (true, false, false)
  }
}
