// The month so far: the client's diary, and a headcount of each species.
import fields
import extra/data_table
import ../art/beasts { Portrait }
import ../art/workman { FitterPortrait }
import ../diary
import ../office
import ../playback
import ../rules/cards { Species }
import ../rules/headcount
import ../words { capitalized, date }

pub view Diary() {
  live whole_month = diary.entries(office.month, office.plan, office.job.garden.ground)
  live so_far = @whole_month.filter(entry => entry.tick <= playback.tick)

  <section class="panel so-far">
    <header><h2>"The client’s diary"</h2></header>
    <ol class="diary" tabindex="0" aria-label="Diary, newest first">
      for entry in @so_far.reversed() key (entry.tick, entry.text) {
        <li>
          <time>"{date(entry.day)} "</time>
          match entry.species {
            some(species) => <Portrait species={species}/>
            none => <FitterPortrait/>
          }
          <span>{entry.text}</span>
        </li>
      }
      if @so_far.is_empty() { <li>"Nothing yet. Looked at the brambles."</li> }
    </ol>
  </section>
}

data Tally { species: Text, delivered: Int, present: Int, gone: Int }
Tally is fields.Fields

pub view Headcount() {
  live columns = [
    data_table.column("species", "Species", sortable: false),
    data_table.column("delivered", "Delivered", sortable: false, numeric: true),
    data_table.column("present", "Present", sortable: false, numeric: true),
    data_table.column("gone", "Gone", sortable: false, numeric: true),
  ]
  live rows = Species.all.map(species => tally(species))
  live table = data_table.table(@rows, row => row.species, @columns)

  <section class="panel so-far">
    <header><h2>"Headcount on {date(playback.today)}"</h2></header>
    <data_table.Table table={@table} class="headcount ledger" label="Headcount" cards={false}/>
  </section>
}

fn tally(species: Species) -> Tally {
  Tally {
    species: capitalized(species.plural),
    delivered: headcount.delivered(office.job.garden, office.plan, species, playback.today),
    present: office.now.present(species),
    gone: office.now.gone(species),
  }
}
