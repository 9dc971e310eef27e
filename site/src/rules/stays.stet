// Rent is worked out from each animal's recorded arrival and departure. This is the proof that
// those agree with where it stood in every scene.
import ./clock { last_tick }
import ./scene { Scene }
import ./turn

// The last scene's arrivals and departures say exactly which scenes have each animal inside.
pub spec fn are_recorded(scenes: [Scene]) -> Bool {
  last = scenes.last() else return true
  last.is_in_order() and every tick, scene in scenes {
    scene.animals.size <= last.animals.size and every id, animal in last.animals {
      scene.has_inside(id) == (animal.arrived <= tick <= (animal.left else last_tick))
    }
  }
}

// From one scene to the next, the old guests keep their records and any new ones are signed in.
pub spec fn follows(before: Scene, after: Scene) -> Bool {
  after.tick == before.tick + 1
    and before.animals.size <= after.animals.size
    and after.is_in_order()
    and every id, animal in after.animals {
      if id < before.animals.size {
        turn.is_same_guest(before.animals[id], animal, before.tick)
      } else {
        animal.arrived == after.tick
      }
    }
}

pub proof fn carry_over(scenes: [Scene], next: Scene) {
  require scenes.size == next.tick > 0 and are_recorded(scenes)
  require follows(scenes[scenes.size - 1], next)
  claim are_recorded(scenes + [next])
}
