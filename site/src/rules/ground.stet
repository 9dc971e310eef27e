// The parts of a garden that stay put all month, and what can be seen across them.
import ./grid { Spot }

pub table Terrain | symbol: u8 | is_solid: Bool | is_tall: Bool {
  lawn            | '.'        | false          | false
  lane            | '='        | false          | false
  entrance        | 'E'        | false          | false
  gateposts       | '+'        | false          | false
  fence           | '#'        | true           | false
  hedge           | 'H'        | true           | true
  tree            | 'T'        | true           | true
  shed            | 'S'        | true           | true
  pond            | '~'        | false          | false
  trampoline      | 'o'        | false          | false
  bench           | 'b'        | false          | false
  kennel          | 'k'        | false          | false
  deckchair       | 'd'        | false          | false
}

pub type Ground { squares: List<Terrain> } where squares.size == grid.square_count

// Reads a map that has a symbol for each square. Any other symbol is something on the lawn.
pub fn Ground.new(map: Str) -> Ground {
  lines = map.lines()
  Ground { squares: grid.all_spots.map(spot => terrain_of(lines[spot.y][spot.x])) }
}

fn terrain_of(symbol: u8) -> Terrain {
  Terrain.all.first_where(terrain => terrain.symbol == symbol) else :lawn
}

pub fn Ground.at(self, spot: Spot) -> Terrain { @squares[spot.index()] }

pub fn Ground.spots_of(self, terrain: Terrain) -> List<Spot> {
  grid.all_spots.filter(spot => @at(spot) == terrain)
}

// Whether `to` is at most `range` squares away, with nothing tall in between.
pub fn Ground.is_in_sight(self, from: Spot, to: Spot, range: u8) -> Bool {
  from.squared_distance(to) <= Int(range) * range and @has_clear_line(from, to)
}

// Follows the line between two squares' centers, a row or a column at a time. Where it runs exactly
// between two squares, both have to be tall to block it, so the view is the same from either end.
fn Ground.has_clear_line(self, from: Spot, to: Spot) -> Bool {
  steps = max((to.x - from.x).abs(), (to.y - from.y).abs())
  for step in 1..steps {
    (left, right) = nearest_whole(from.x * (steps - step) + to.x * step, steps)
    (top, bottom) = nearest_whole(from.y * (steps - step) + to.y * step, steps)
    if @at(Spot { x: left, y: top }).is_tall and @at(Spot { x: right, y: bottom }).is_tall {
      return false
    }
  }

  true
}

// Rounds a fraction twice, first with a half going down and then with it going up.
fn nearest_whole(numerator: Int, denominator: Int) -> (Int, Int) {
  doubled = 2 * numerator + denominator
  ((doubled - 1) / (2 * denominator), doubled / (2 * denominator))
}
