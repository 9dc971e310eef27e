// Advice on the plan as it stands, and a hint for anyone who's stuck.
import icons { Icon }
import widgets/dialog
import ../advice { advise }
import ../office
import ../playback
import ../words { date }

pub view HeadOffice() {
  live memo = advise(office.job, office.outcome, office.charges)

  <aside aria-label="Advice">
    <p class="advice" role="status">
      <b>"Head office: "</b>
      if playback.today >= @memo.day { {@memo.text} } else { "Let’s see how that plays out." }
    </p>
    if @memo.is_day_to_book and playback.today > @memo.day {
      <button class="small" on.click={playback.go_to_day(@memo.day)}>
        "Go to {date(@memo.day)}"
      </button>
    }
    <button class="small" on.click={await offer_hint()}>
      <Icon name={icons.lightbulb}/>"Hint"
    </button>
  </aside>
}

fn offer_hint() {
  playback.pause()
  job = office.job
  wants_plan = await dialog.confirm(
    "A hint for {job.title}",
    detail: job.hint,
    accept: "Replace my plan with a winner",
    decline: "I’ll try that",
  )

  // Another tab may have opened a different garden meanwhile.
  if wants_plan and office.job.id == job.id { office.start_over(job.solution) }
}
