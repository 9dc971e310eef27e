// Puts what's happening in the garden into words.
import ./names { name_of }
import ./rules/fitter { Outcome }
import ./rules/ground { Ground }
import ./rules/job { Verdict }
import ./rules/scene { Scene }
import ./words

// What an animal was doing as this scene came about.
pub fn activity(ground: Ground, scene: Scene, id: Size) -> Text {
  animal = scene.animals[id]
  match (animal.choice.motive, animal.choice.act) {
    (:flee(_), :stay) => "cornered, and regretting everything"
    (:flee(_), _) => "running away"
    (:chase(quarry), :stay) => "glaring at {name_of(scene, quarry)}"
    (:chase(quarry), _) => "chasing {name_of(scene, quarry)}"
    (:eat(crop), :bite(_)) => "eating the {crop.plural}"
    (:eat(crop), _) => "making for the {crop.plural}"
    (:loaf, _) if ground.at(animal.at) == animal.species.haunt => words.pastime(animal.species)
    (:loaf, :stay) => "standing about"
    (:loaf, _) => "strolling to the {animal.species.haunt.name}"
  }
}

// What came of a visit. ui/docket.css keeps room for the longest of these.
pub table upshot(outcome: Outcome) -> Str {
  :hung       => "gate hung"
  :turned     => "gate turned"
  :taken_down => "gate taken down"
  :already_so => "wasted, as the gap is already as asked"
  :over_limit => "wasted, as the garden allows no more gates"
  :blocked    => "wasted, as an animal is in the gap all day"
}

pub fn headline(end: Scene, verdict: Verdict) -> Text {
  has_guests = end.animals.any(animal => animal.is_present())
  summing_up(end.standing(:bramble) > 0, has_guests, verdict.rosettes())
}

table summing_up(has_brambles: Bool, has_guests: Bool, rosettes: Int) -> Str {
  true  | true  | _ => "You now have two problems."
  true  | false | _ => "The brambles send their regards."
  false | true  | _ => "Well, the brambles have gone."
  false | false | 3 => "Nothing is left. Perfect."
  false | false | _ => "Nothing is left, at a price."
}
