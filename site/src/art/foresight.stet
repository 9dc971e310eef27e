// Drawings that help with planning: where animals are about to go, and what one of them can see.
import ../rules/clock { Tick, last_tick, ticks_per_day }
import ../rules/grid
import ../rules/ground { Ground }
import ../rules/month { Month }
import ../rules/scene { Animal }
import ./picture { center, square }

// Each animal's path over the next day.
pub view Trails(month: Month, tick: Tick) {
  for id, animal in month.scenes[tick].animals key id {
    if animal.is_present() {
      <polyline class="trail species-{animal.species.name}" points={trail(month, tick, id)}/>
    }
  }
}

fn trail(month: Month, tick: Tick, id: Size) -> Text {
  ahead = month.scenes[tick..=min(tick + ticks_per_day, last_tick)]
  points = ahead.map(scene => center(scene.animals[id].at))
  points.map(point => "{point.x.to_fixed(0)},{point.y.to_fixed(0)}").join(" ")
}

// Shades every square that the animal can't see.
pub view BlindSpots(ground: Ground, animal: Animal) {
  <g class="blind-spots">
    for spot in grid.all_spots key spot {
      if ground.is_in_sight(animal.at, spot, animal.species.sight) { continue }
      <rect x={spot.x * square} y={spot.y * square} width={square} height={square}/>
    }
  </g>
}
