// Short ways to write the parts of a `Plan.of`, for the order book and the tests.
import ./cards { Species }
import ./grid { Column, Direction, Row, Spot }
import ./plan { Day, Delivery, Gate, Lane, Load, Visit }

pub fn van(day: Day, count: Load, species: Species, lane: Lane = :front) -> (Day, Delivery) {
  (day, Delivery { species, count, lane })
}

pub fn gate(x: Column, y: Row, way: Direction) -> Gate { Gate { at: Spot { x, y }, way } }

pub fn visit(day: Day, x: Column, y: Row, way: Direction?) -> (Day, Visit) {
  (day, Visit { at: Spot { x, y }, way })
}
