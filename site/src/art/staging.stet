// Works out where each animal is drawn, and in what pose, at any time between two scenes.
import math
import ../rules/cards { Species }
import ../rules/clock { Tick, last_tick }
import ../rules/ground { Ground, Terrain }
import ../rules/month { Month }
import ../rules/scene { Act, Motive, Scene }
import ./beasts { Pose }
import ./picture { Point, center }

// For how many ticks an animal that has left is still seen, making off down the lane.
const getaway_ticks = 4.0

pub data Figure {
  key id: Size,
  species: Species,
  point: Point,
  faces_left: Bool,
  pose: Pose,
  remark: Text = "",
  opacity: F64 = 1.0,
}

// The figures come from back to front.
pub fn figures(month: Month, ground: Ground, time: F64) -> List<Figure> {
  tick: Tick = time.floor().to_int_clamped(0, last_tick)
  var found = List<Figure>()
  for id, animal in month.scenes[tick].animals {
    left = animal.left else {
      found.push(in_garden(month, ground, id, tick, time - F64(tick)))
      continue
    }

    progress = (time - F64(left + 1)) / getaway_ticks
    if progress >= 1.0 { continue }
    point = center(animal.at) - Point { x: 300.0 * progress }
    found.push(Figure {
      id,
      species: animal.species,
      point,
      faces_left: true,
      pose: :running,
      opacity: 1.0 - progress * progress,
    })
  }

  found.sorted_by(figure => figure.point.y.to_int_clamped(0, picture.height))
}

fn in_garden(month: Month, ground: Ground, id: Size, tick: Tick, progress: F64) -> Figure {
  next_tick = min(tick + 1, last_tick)
  (from, to) = (footing(month.scenes[tick], id), footing(month.scenes[next_tick], id))

  // What an animal is doing now is recorded in the next scene.
  animal = month.scenes[next_tick].animals[id]
  Figure {
    id,
    species: animal.species,
    point: from + (to - from) * progress,
    faces_left: faces_left(month, id, next_tick),
    pose: pose_for(animal.choice.motive, animal.choice.act, ground.at(animal.at)),
    remark: remark_for(animal.species, animal.choice.motive, animal.choice.act),
  }
}

// Animals that share a square stand in a ring, so that they can all be seen.
fn footing(scene: Scene, id: Size) -> Point {
  at = scene.animals[id].at
  crowd = scene.animals.count(other => other.at == at)
  if crowd == 1 or not at.is_inside_fence() { return center(at) }
  rank = scene.animals[..id].count(other => other.at == at)
  angle = 0.6 + math.tau * F64(rank) / F64(crowd)
  center(at) + Point { x: 20.0 * angle.cos(), y: 13.0 * angle.sin() }
}

// An animal faces the way that it last walked or bit sideways.
fn faces_left(month: Month, id: Size, tick: Tick) -> Bool {
  for scene in reverse month.scenes[..=tick] {
    animal = scene.animals.get(id) else break
    match animal.choice.act {
      :walk(way) if way.dx != 0 => return way.dx < 0
      :bite(spot) if spot.x != animal.at.x => return spot.x < animal.at.x
      else => continue
    }
  }

  false
}

table pose_for(motive: Motive, act: Act, terrain: Terrain) -> Pose {
  _                     | _        | :pond       => :swimming
  _                     | :bite(_) | _           => :chewing
  :flee(_) or :chase(_) | :walk(_) | _           => :running
  _                     | :walk(_) | _           => :walking
  :flee(_)              | _        | _           => :trembling
  _                     | _        | :trampoline => :bouncing
  _                     | _        | _           => :standing
}

table remark_for(species: Species, motive: Motive, act: Act) -> Str {
  :goat       | :flee(_)  | _     => "Meh!"
  :bossy_goat | :flee(_)  | _     => "I say!"
  :goose      | :flee(_)  | _     => "honk?"
  :postie     | :flee(_)  | _     => "Not again!"
  :bossy_goat | :chase(_) | _     => "Move along!"
  :goose      | :chase(_) | _     => "HONK"
  :dog        | :chase(_) | _     => "Friend!"
  :dog        | :loaf     | :stay => "z z z"
  _           | _         | _     => ""
}
