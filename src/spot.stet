// A cell of a town, counted from its top left corner.
pub data Spot { column: Int, row: Int }

pub fn Spot.above(self, rows: Int) -> Spot { Spot { ..self, row: @row - rows } }
