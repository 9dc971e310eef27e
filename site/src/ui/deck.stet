// The animals' cards, and the fitter's. What they say comes from the same tables as the rules use.
import ../art/beasts { Portrait }
import ../art/workman { FitterPortrait }
import ../office
import ../rules/bill { gate_fee, visit_fee }
import ../rules/cards { Species }
import ../words { capitalized, pounds }

pub view Deck() {
  if office.job.garden.gate_limit > 0 { <FitterCard/> }
  <section aria-label="Animals for hire">
    <ul>
      for species in Species.all { <Card species={species}/> }
    </ul>
  </section>
}

view FitterCard() {
  <section class="fitter-card fitter" aria-label="Gate fitter">
    <div class="picture"><FitterPortrait/></div>
    <div class="text">
      <h3>
        "Gate fitter"<small>" {pounds(visit_fee)} a visit · {pounds(gate_fee)} a new gate"</small>
      </h3>
      <p><b>"Hangs, turns or takes down"</b>" one gate, on the day."</p>
    </div>
    <button class="small" aria-label="Book the gate fitter" on.click={office.book_fitter()}>
      "Book"
    </button>
  </section>
}

view Card(species: Species) {
  <li class="animal-card species-{species.name}">
    <div class="picture"><Portrait species={species}/></div>
    <div class="text">
      <h3>
        {capitalized(species.noun)}
        <small>" {pounds(species.rent)} a day · sees {species.sight} squares"</small>
      </h3>
      <ol>
        for (verb, object) in habits(species) key verb { <li><b>{verb}</b>" {object}"</li> }
      </ol>
    </div>
    <button class="small" aria-label="Book a {species.noun}" on.click={office.book(species)}>
      "Book"
    </button>
  </li>
}

// What it does, in the order that it thinks of them.
fn habits(species: Species) -> List<(Text, Text)> {
  threats = Species.all.filter(other => cards.flees(species, other))
  quarries = Species.all.filter(other => cards.chases(species, other))
  how_far = if species.follows_quarry_out() { ", right out of the garden" } else { "" }
  all: List<(Text, Text)> = [
    ("Flees", plurals(threats)),
    ("Chases", plurals(quarries) + how_far),
    ("Eats", species.diet().map(crop => crop.plural).join(", then ")),
    ("Hogs", "the {species.haunt.name}"),
  ]
  all.filter(((_, object)) => not object.is_empty())
}

fn plurals(kinds: [Species]) -> Text { words.listed(kinds.map(species => "{species.plural}")) }
