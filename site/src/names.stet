import ./rules/cards { Species }
import ./rules/scene { Scene }
import ./words { listed }

table names_for(species: Species) -> [Str; 5] {
  :goat       => ["Doris", "Keith", "Mabel", "Nigel", "Pam"]
  :bossy_goat => ["Margaret", "Gerald", "Hyacinth", "Clive", "Prudence"]
  :goose      => ["Attila", "Boudica", "Genghis", "Medea", "Vlad"]
  :dog        => ["Biscuit", "Waffle", "Pickle", "Crumpet", "Scone"]
  :postie     => ["Dennis", "Priya", "Colin", "Bev", "Tariq"]
}

// Names go in order of arrival. When they run out, they start again as "Doris 2".
pub fn name_of(scene: Scene, id: Size) -> Text {
  species = scene.animals[id].species
  names = names_for(species)
  rank = scene.animals[..id].count(elder => elder.species == species)
  name = names[rank % names.size]
  if rank < names.size { name } else { "{name} {rank / names.size + 1}" }
}

// As in "Doris the goat".
pub fn full_name(scene: Scene, id: Size) -> Text {
  "{name_of(scene, id)} the {scene.animals[id].species.noun}"
}

// As in "Doris and Keith the goats", for one or more animals of one species.
pub fn full_names(scene: Scene, ids: [Size]) -> Text {
  if ids is [id] { return full_name(scene, id) }
  "{listed(ids.map(id => name_of(scene, id)))} the {scene.animals[ids[0]].species.plural}"
}
