// The parts of a garden that stay put all month, and what can be seen across them.
import ./grid { Spot }

pub table Terrain | symbol: u8 | is_solid: Bool | is_tall: Bool {
  lawn            | '.'        | false          | false
  lane            | '='        | false          | false
  entrance        | 'E'        | false          | false
  gap             | '+'        | false          | false
  fence           | '#'        | true           | false
  hedge           | 'H'        | true           | true
  tree            | 'T'        | true           | true
  shed            | 'S'        | true           | true
  pond            | '~'        | false          | false
  trampoline      | 'o'        | false          | false
  bench           | 'b'        | false          | false
  kennel          | 'k'        | false          | false
  deckchair       | 'd'        | false          | false
}

pub type Ground { squares: List<Terrain> } where squares.size == grid.square_count

// Reads a map that has a symbol for each square. Any other symbol is something on the lawn.
pub fn Ground.new(map: Str) -> Ground {
  lines = map.lines()
  Ground { squares: grid.all_spots.map(spot => terrain_of(lines[spot.y][spot.x])) }
}

fn terrain_of(symbol: u8) -> Terrain {
  Terrain.all.first_where(terrain => terrain.symbol == symbol) else :lawn
}

pub fn Ground.at(self, spot: Spot) -> Terrain { @squares[spot.index()] }

pub fn Ground.spots_of(self, terrain: Terrain) -> List<Spot> {
  grid.all_spots.filter(spot => @at(spot) == terrain)
}

// What the page's help says of the view. Somewhere on the line between the two squares' centers,
// taken a row or a column at a time, there's nothing but hedge, tree or shed.
pub spec fn Ground.hides(self, from: Spot, to: Spot) -> Bool {
  opaque

  steps = max((to.x - from.x).abs(), (to.y - from.y).abs())
  any step in 1..steps { @is_screened(from, to, step, steps) }
}

spec fn Ground.is_screened(self, from: Spot, to: Spot, step: Int, steps: Int) -> Bool {
  every spot: Spot {
    if passes(from.x, to.x, step, steps, spot.x) and passes(from.y, to.y, step, steps, spot.y) {
      @at(spot) is :hedge | :tree | :shed
    }
  }
}

// Whether the line is within half a square of `middle`, after `step` of its `steps`.
spec fn passes(from: Int, to: Int, step: Int, steps: Int, middle: Int) -> Bool {
  2 * ((to - from) * step - (middle - from) * steps).abs() <= steps
}

// Whether `to` is at most `range` squares away, with nothing tall in between.
pub fn Ground.is_in_sight(self, from: Spot, to: Spot, range: u8) -> Bool {
  spec across = to.x - from.x
  spec down = to.y - from.y
  claim result == (across * across + down * down <= Int(range) * range and not @hides(from, to))

  from.squared_distance(to) <= Int(range) * range and @has_clear_line(from, to)
}

// Follows the line between two squares' centers, a row or a column at a time. Where it runs exactly
// between two squares, both have to be tall to block it, so the view is the same from either end.
fn Ground.has_clear_line(self, from: Spot, to: Spot) -> Bool {
  claim result == not @hides(from, to)
  claim never panics

  steps = max((to.x - from.x).abs(), (to.y - from.y).abs())
  for step in 1..steps {
    invariant every earlier in 1..step { not @is_screened(from, to, earlier, steps) }

    (left, right) = nearest_whole(from.x, to.x, step, steps)
    (top, bottom) = nearest_whole(from.y, to.y, step, steps)
    if @at(Spot { x: left, y: top }).is_tall and @at(Spot { x: right, y: bottom }).is_tall {
      return false
    }
  }

  true
}

// A column, a row, or the distance between two of them.
type Squares = Int where 0 <= it < max(grid.columns, grid.rows)

// Rounds a point on the way twice, first with a half going down and then with it going up.
fn nearest_whole(from: Squares, to: Squares, step: Squares, steps: Squares) -> (Int, Int) {
  proved require 0 < step < steps
  claim every whole: Int {
    passes(from, to, step, steps, whole) == (result.0 <= whole <= result.1)
  }

  claim min(from, to) <= result.0 <= result.1 <= min(result.0 + 1, max(from, to))
  claim if (to - from).abs() == steps { result.0 == result.1 }

  doubled = 2 * (from * (steps - step) + to * step) + steps
  (low, high) = ((doubled - 1) / (2 * steps), doubled / (2 * steps))
  prove if (to - from).abs() == steps { low == high } by { cases steps }
  (low, high)
}
