// Works out whether a gate has shut a guest in, or the goats out, as blame.stet defines those.
import ./blame
import ./clock { Tick, last_tick }
import ./garden { Garden }
import ./grid { Spot }
import ./month { Month }
import ./plan { Lane }
import ./routes { Layout }
import ./scene { Animal }

pub fn is_shut_in(garden: Garden, month: Month, guest: Animal) -> Bool {
  claim result == blame.is_shut_in(garden, month, guest)

  layout = Layout { ground: garden.ground, gates: month.fittings[last_tick].gates }
  layout.routes(guest.species, guest.at, [], 0).all(route => route.to.is_inside_fence())
}

pub fn are_goats_shut_out(garden: Garden, month: Month) -> Bool {
  claim result == blame.are_goats_shut_out(garden, month)

  last_turn =
    month.scenes[..last_tick].find_last_where(scene => scene.present(:goat) > 0) else return false
  month.last_scene().plants.any(
    plant => plant.crop == :bramble
      and plant.is_standing()
      and stays_cut_off(garden, month, last_turn, plant.at)
  )
}

fn stays_cut_off(garden: Garden, month: Month, from: Tick, spot: Spot) -> Bool {
  claim result == every tick in from..=last_tick { blame.is_cut_off(garden, month, tick, spot) }

  for tick in from..=last_tick {
    // The gates seldom change, so most turns need no search.
    if tick > from and month.fittings[tick].gates == month.fittings[tick - 1].gates { continue }
    if not is_cut_off(garden, month, tick, spot) { return false }
  }

  true
}

fn is_cut_off(garden: Garden, month: Month, tick: Tick, spot: Spot) -> Bool {
  claim result == blame.is_cut_off(garden, month, tick, spot)

  layout = Layout { ground: garden.ground, gates: month.fittings[tick].gates }
  Lane.all.all(lane => layout.routes(:goat, garden.entrance(lane), [], 0).all(it => it.to != spot))
}
