// What each species costs and how it behaves. The simulation and the printed cards both read this.
import json { Json }
import ./ground { Terrain }

// All money is in whole pounds. `price` is what it costs to replace a plant that's been bitten.
pub table Crop | plural: Str | bites: Size | price: Int {
  bramble      | "brambles"  | 5           | 0
  rose         | "roses"     | 3           | 25
  lettuce      | "lettuces"  | 2           | 10
}

// `rent` is for one animal and one day, and `sight` is in squares.
pub table Species | noun: Str    | plural: Str   | rent: Int | sight: u8 | haunt: Terrain {
  goat            | "goat"       | "goats"       | 2         | 4         | :trampoline
  bossy_goat      | "bossy goat" | "bossy goats" | 4         | 5         | :bench
  goose           | "goose"      | "geese"       | 6         | 5         | :pond
  dog             | "dog"        | "dogs"        | 9         | 6         | :kennel
  postie          | "postie"     | "posties"     | 3         | 3         | :deckchair
}

pub Species is Json

// Who goes after whom. Each animal flees exactly those that chase it.
pub table chases(hunter: Species, quarry: Species) -> Bool {
  :bossy_goat | :goat                  => true
  :goose      | :bossy_goat or :postie => true
  :dog        | :goose or :postie      => true
  _           | _                      => false
}

pub fn flees(species: Species, threat: Species) -> Bool { chases(threat, species) }

// What it eats, with its favorite first.
pub fn Species.diet(self) -> List<Crop> {
  match self {
    :goat => [:bramble, :lettuce]
    :bossy_goat => [:rose]
    :goose => [:lettuce]
    :dog | :postie => []
  }
}

pub fn Species.can_swim(self) -> Bool { self == :goose }

// Other hunters stop at the fence. Nothing scares a dog, so this is how a chain comes to an end.
pub fn Species.follows_quarry_out(self) -> Bool { self == :dog }

// There's a way to be rid of every species.
claim every species: Species {
  any other: Species {
    flees(species, other) or (species.follows_quarry_out() and chases(species, other))
  }
}

// As in "1 goose" or "3 geese".
pub fn Species.counted(self, count: Int) -> Text { count.with_noun(@noun, @plural) }
