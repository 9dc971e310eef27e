// How the month ended: the rosettes, the bill, and who's still here.
import widgets/dialog
import ../art/beasts { Portrait }
import ../art/rosette { Rosette }
import ../names { full_name }
import ../narration
import ../office
import ../playback
import ../rules/job { Verdict }
import ../rules/order_book { jobs }
import ../words { pounds }
import ./invoice { Invoice }

pub view Reckoning() {
  live has_next = office.verdict.is_cleared and office.job_number + 1 < jobs.size

  <dialog.Dialog class="reckoning" aria-label="The bill" on.close={playback.close_bill()}>
    <hgroup>
      <p>"The bill for June · {office.job.title}"</p>
      <h2 tabindex="-1" autofocus>
        {narration.headline(office.month.last_scene(), office.verdict)}
      </h2>
    </hgroup>
    <Rosettes verdict={office.verdict}/>
    <Invoice month={office.month} plan={office.plan} bill={office.bill}/>
    <LingeringGuests/>
    <footer>
      <button class.primary={not @has_next} on.click={playback.close_bill()}>
        "Back to the plan"
      </button>
      if @has_next {
        <button class="primary" on.click={office.open_job(office.job_number + 1)}>
          "Next garden"
        </button>
      }
    </footer>
  </dialog.Dialog>
}

view Rosettes(verdict: Verdict) {
  <ul class="prizes">
    <Prize is_won={verdict.is_cleared} title="Nothing left"/>
    <Prize is_won={verdict.is_unharmed} title="…with no damage"/>
    <Prize is_won={verdict.is_in_budget} title="…for {pounds(office.job.budget)} or less"/>
  </ul>
}

view Prize(is_won: Bool, title: Str) {
  <li>
    <Rosette is_won={is_won}/>
    <span>
      {title}
      <span class="sr-only">
        if is_won { " (won)" } else { " (not won)" }
      </span>
    </span>
  </li>
}

view LingeringGuests() {
  live end = office.month.last_scene()

  <h3>"Lingering guests"</h3>
  <ul class="lingering">
    for id, animal in @end.animals key id {
      if not animal.is_present() { continue }
      <li>
        <Portrait species={animal.species}/>
        <span>
          <b>{full_name(@end, id)}</b>", {narration.activity(office.job.garden.ground, @end, id)}"
        </span>
      </li>
    }
    if not @end.animals.any(animal => animal.is_present()) { <li>"None. It’s very quiet."</li> }
  </ul>
}
