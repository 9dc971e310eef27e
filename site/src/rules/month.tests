import ./cards { Crop, Species }
import ./grid { Direction, Spot }
import ./plan { Delivery }
import ./samples { full_chain, paddock }
import ./shorthand { gate, van }

fn lingering(links: Size) -> List<Species> {
  month = Month(paddock, Plan.of(full_chain[..links]))
  month.last_scene().animals.filter(animal => animal.is_present()).map(animal => animal.species)
}

test "each link of the chain drives out the last, and the dog sees itself out" {
  expect lingering(1) == [:goat, :goat]
  expect lingering(2) == [:bossy_goat]
  expect lingering(3) == [:goose]
  expect lingering(4).is_empty()
}

test "goats clear the brambles, unless they're driven off too soon" {
  expect Month(paddock, Plan()).last_scene().standing(:bramble) == 3
  expect Month(paddock, Plan.of(full_chain)).last_scene().standing(:bramble) == 0
  hasty = Plan.of([full_chain[0], van(2, 1, :bossy_goat)])
  expect Month(paddock, hasty).last_scene().standing(:bramble) == 2
}

test "a bramble lasts five bites, a rose three and a lettuce two" {
  (species, crop, bites) = each(
    (Species.goat, Crop.bramble, 5),
    (Species.bossy_goat, Crop.rose, 3),
    (Species.goose, Crop.lettuce, 2),
  )
  meal =
    paddock.plants.first_where(plant => plant.crop == crop) else panic("the paddock has each crop")
  scenes = Month(paddock, Plan.of([van(1, 1, species)])).scenes
  expect scenes.count(scene => scene.animals[0].choice.act == :bite(meal.at)) == bites
}

test "a van unloads at dawn, at its own lane's entrance" {
  month = Month(paddock, Plan.of([van(2, 3, :goose, lane: :back)]))
  expect month.scenes[5].animals.is_empty()
  expect month.scenes[6].animals.map(goose => goose.at) == List.filled(3, Spot { x: 3, y: 1 })
}

test "nobody jumps, stands on a plant, or is lost from the count" (
  vans: [(Day, Delivery); 5],
  way: Direction,
) {
  set_time_limit(120s)
  plan = Plan.of(vans, gates: [gate(8, 4, way)])
  scenes = Month(paddock, plan).scenes
  for tick in 0..last_tick {
    for id, animal in scenes[tick].animals {
      expect animal.at.squared_distance(scenes[tick + 1].animals[id].at) <= 1
      expect not paddock.ground.at(animal.at).is_solid
      expect not scenes[tick].plants.any(plant => plant.is_standing() and plant.at == animal.at)
    }
  }

  for species in Species.all {
    counted = scenes[last_tick].present(species) + scenes[last_tick].gone(species)
    expect headcount.delivered(paddock, plan, species, 30) == counted
  }
}
