import ./rules/cards { Species }
import ./rules/scene { Scene }

table names_for(species: Species) -> [Str; 5] {
  :goat       => ["Doris", "Keith", "Mabel", "Nigel", "Pam"]
  :bossy_goat => ["Margaret", "Gerald", "Hyacinth", "Clive", "Prudence"]
  :goose      => ["Attila", "Boudica", "Genghis", "Medea", "Vlad"]
  :dog        => ["Biscuit", "Waffle", "Pickle", "Crumpet", "Scone"]
  :postie     => ["Dennis", "Priya", "Colin", "Bev", "Tariq"]
}

// Names go in order of arrival. When they run out, they start again as "Doris 2".
pub fn name_of(scene: Scene, id: Size) -> Text {
  species = scene.animals[id].species
  names = names_for(species)
  rank = scene.animals[..id].count(elder => elder.species == species)
  name = names[rank % names.size]
  if rank < names.size { name } else { "{name} {rank / names.size + 1}" }
}

// As in "Doris the goat".
pub fn full_name(scene: Scene, id: Size) -> Text {
  "{name_of(scene, id)} the {scene.animals[id].species.noun}"
}
