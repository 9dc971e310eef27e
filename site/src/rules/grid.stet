// The squares of the map. The top and bottom rows are lanes, and the rest is inside the fence.
import json { Json }

pub const columns = 15
pub const rows = 11
pub const square_count = columns * rows

pub type Column = Int where 0 <= it < columns
pub type Row = Int where 0 <= it < rows

pub data Spot { x: Column, y: Row }
pub Spot is Json

pub table Direction | dx: Int | dy: Int {
  north             | 0       | -1
  east              | 1       | 0
  south             | 0       | 1
  west              | -1      | 0
}

pub Direction is Json

// Every square, in reading order.
pub const all_spots: List<Spot> =
  List.filled_by(square_count, i => Spot { x: i % columns, y: i / columns })

pub proof fn no_spot_is_left_out() {
  claim every spot: Spot { all_spots.has(spot) }

  prove every spot: Spot { all_spots[spot.index()] == spot }
}

// The square's place in reading order.
pub fn Spot.index(self) -> Int { @y * columns + @x }

pub fn Spot.is_inside_fence(self) -> Bool { 0 < @y < rows - 1 }

// Returns none at the edge of the map.
pub fn Spot.neighbor(self, way: Direction) -> Spot? {
  Spot { x: try Column.of(@x + way.dx), y: try Row.of(@y + way.dy) }
}

// Distances are only ever compared, so leaving them squared keeps them whole numbers.
pub fn Spot.squared_distance(self, other: Spot) -> Int {
  claim result >= 0 and (result == 0) == (self == other)

  (@x - other.x) * (@x - other.x) + (@y - other.y) * (@y - other.y)
}
