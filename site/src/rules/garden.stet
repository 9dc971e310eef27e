// A garden as it is on the first morning of the month.
import ./cards { Crop, Species }
import ./grid { Spot }
import ./ground { Ground }
import ./plan { Lane }
import ./scene { Plant }

pub type Inside = Spot where it.is_inside_fence()

// An animal that was delivered before the month began, and is still on hire.
pub data Resident { species: Species, at: Inside }

// `gate_limit` is how many gates may be up at once.
pub data Garden {
  ground: Ground,
  plants: List<Plant>,
  residents: List<Resident>,
  gate_limit: Size,
  back_entrance: Inside,
  front_entrance: Inside,
}

// The map has the terrain's symbols and the crops', with one entrance on each lane.
pub fn Garden.new(map: Str, residents: [Resident] = [], gate_limit: Size = 0) -> Garden {
  ground = Ground(map)
  [back_entrance, front_entrance] = ground.spots_of(:entrance) else panic("it needs two entrances")
  Garden { ground, plants: read_plants(map), residents, gate_limit, back_entrance, front_entrance }
}

table crop_of(symbol: u8) -> Crop? {
  '*'  => :bramble
  'r'  => :rose
  'l'  => :lettuce
  else => none
}

fn read_plants(map: Str) -> List<Plant> {
  lines = map.lines()
  grid.all_spots.filter_map(at => {
    crop = try crop_of(lines[at.y][at.x])
    Plant { at, crop, bites_left: crop.bites }
  })
}

pub fn Garden.entrance(self, lane: Lane) -> Inside {
  if lane == :front { @front_entrance } else { @back_entrance }
}
