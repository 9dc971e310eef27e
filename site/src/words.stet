// Small pieces of English that the whole page shares.
import ./rules/cards { Species }
import ./rules/grid { Direction, Spot }

pub fn pounds(amount: Int) -> Text { "£{amount.with_commas()}" }

pub fn date(day: Int) -> Text { "June {day}" }

// A gap goes by its column and row.
pub fn gap(at: Spot) -> Text { "({at.x}, {at.y})" }

pub fn gate(facing: Direction?) -> Text {
  if facing is some(way) { "gate leading {way.name}" } else { "no gate" }
}

pub fn capitalized(text: Str) -> Text {
  first = text.first_bytes(1)
  first.upper_ascii() + text[first.size..]
}

// As in "Doris, Mabel and Keith".
pub fn listed(items: [Text]) -> Text {
  last = items.last() else return ""
  if items.size == 1 { last } else { "{items[..items.size - 1].join(", ")} and {last}" }
}

// What an animal does when its card gives it nothing better.
pub table pastime(species: Species) -> Str {
  :goat       => "bouncing on the trampoline"
  :bossy_goat => "supervising from the bench"
  :goose      => "annexing the pond"
  :dog        => "dozing at the kennel"
  :postie     => "awaiting a signature in the deckchair"
}

expect pounds(1250) == "£1,250"
expect capitalized("bossy goat") == "Bossy goat" and capitalized("") == ""
expect listed(["a"]) == "a" and listed(["a", "b", "c"]) == "a, b and c"
