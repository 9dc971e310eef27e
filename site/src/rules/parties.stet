// Which animals share a line of rent.
import ./cards { Species }
import ./plan { Day }

// There's one van a day, so `first` tells the vans apart. `last` splits a load that didn't leave
// together, since each animal owes for just its own days.
pub data Hire { is_resident: Bool, species: Species, first: Day, last: Day }

pub fn Hire.days(self) -> Int { @last - @first + 1 }

pub spec fn owed(hire: Hire) -> Int { hire.days() * hire.species.rent }

pub data Party { hire: Hire, ids: List<Size> }

// Gathers the animals with the same hire. Each hire's place in the list is its animal's id. This is
// what `group_by` does, but that has no claim about the order of its groups.
pub fn gather(hires: [Hire]) -> List<Party> {
  claim every party in result { is_complete(party, hires, hires.size) }
  claim every id in 0..hires.size { times_in(result, id) == 1 }
  claim result.sum(party => owed(party.hire) * party.ids.size) == hires.sum(owed)
  claim are_distinct_and_in_order(result)

  var parties = List<Party>()
  for id, hire in hires {
    invariant every party in parties { is_complete(party, hires, id) }
    invariant every past in 0..id {
      any party in parties { party.hire == hires[past] }
    }

    invariant every other in 0..hires.size { times_in(parties, other) == Int(other < id) }
    invariant parties.sum(party => owed(party.hire) * party.ids.size) == hires[..id].sum(owed)
    invariant are_distinct_and_in_order(parties)

    match parties.find_where(party => party.hire == hire) {
      some(at) => parties[at].ids.push(id)
      none => parties.push(Party { hire, ids: [id] })
    }
  }

  parties
}

// The party has just the animals with its hire, of those before `end`, and has them in order.
spec fn is_complete(party: Party, hires: [Hire], end: Int) -> Bool {
  party.ids.size > 0
    and (every id in party.ids { id < end and hires[id] == party.hire })
    and (every id in 0..end {
      if hires[id] == party.hire { party.ids.has(id) }
    })
    and every i in 1..party.ids.size { party.ids[i - 1] < party.ids[i] }
}

spec fn times_in(parties: [Party], id: Int) -> Int {
  parties.sum(party => party.ids.count(member => member == id))
}

spec fn are_distinct_and_in_order(parties: [Party]) -> Bool {
  every later, party in parties {
    every earlier in 0..later {
      parties[earlier].hire != party.hire and parties[earlier].ids[0] < party.ids[0]
    }
  }
}
