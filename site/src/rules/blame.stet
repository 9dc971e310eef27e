// When a gate is at fault for how a month ends. Only claims use this file. A walk obeys the ground
// and the gates, and ignores plants and animals.
import ./clock { Tick, last_tick }
import ./garden { Garden }
import ./grid { Spot }
import ./month { Month }
import ./plan { Lane }
import ./routes { Layout }
import ./scene { Animal }

// The guest has no walk to a lane as the month ends.
pub spec fn is_shut_in(garden: Garden, month: Month, guest: Animal) -> Bool {
  layout = Layout { ground: garden.ground, gates: month.fittings[last_tick].gates }
  every walk: List<Spot> {
    if layout.is_walk(guest.species, guest.at, walk) { walk[walk.size - 1].is_inside_fence() }
  }
}

// Goats came, and some bramble that's left has no walk from either entrance at any time from the
// last turn that had a goat inside.
pub spec fn are_goats_shut_out(garden: Garden, month: Month) -> Bool {
  any last_turn in 0..last_tick {
    month.scenes[last_turn].present(:goat) > 0
      and (every later in last_turn + 1..last_tick { month.scenes[later].present(:goat) == 0 })
      and any plant in month.last_scene().plants {
        plant.crop == :bramble
          and plant.bites_left > 0
          and every tick in last_turn..=last_tick { is_cut_off(garden, month, tick, plant.at) }
      }
  }
}

// With this tick's gates, a goat has no walk to the spot from either entrance.
pub spec fn is_cut_off(garden: Garden, month: Month, tick: Tick, spot: Spot) -> Bool {
  layout = Layout { ground: garden.ground, gates: month.fittings[tick].gates }
  every lane: Lane {
    every walk: List<Spot> {
      if layout.is_walk(:goat, garden.entrance(lane), walk) { walk[walk.size - 1] != spot }
    }
  }
}
