fn said(across: Int, action: Action?) -> Text {
  move = Move { to: Spot { column: 80 + across, row: 3 }, action }
  directions(move, Spot { column: 80, row: 5 }, can_skip_walk: false)
}

test said {
  12, :leap(:right, :long)       => "Walk 12 right, then leap right, aim long."
  -73, none                      => "Walk 73 left."
  0, :sell                       => "Sell."
  -1, :tie(:red)                 => "Walk 1 left, then tie red."
  0, :untie(:blue)               => "Untie blue."
  0, :let_go(:green)             => "Let green go."
  0, :leap(:left, :glide)        => "Leap left, aim glide."
  0, :leap(:right, :straight_up) => "Leap, aim up."
  2, :leap(:left, :drop)         => "Walk 2 right, then leap, aim drop."
}
