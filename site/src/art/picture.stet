// The map's coordinates. Each thing is drawn around the origin, and then moved to its square.
import ../rules/grid { Spot }

pub const square = 60
pub const width = grid.columns * square
pub const height = grid.rows * square

pub data Point { x: F64 = 0.0, y: F64 = 0.0 }
pub Point is vector

pub fn center(spot: Spot) -> Point {
  Point { x: F64(spot.x * square + square / 2), y: F64(spot.y * square + square / 2) }
}

pub fn Point.translation(self) -> Text { "translate({@x.to_fixed(1)} {@y.to_fixed(1)})" }

pub fn place(spot: Spot) -> Text { center(spot).translation() }
