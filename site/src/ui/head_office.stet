// Advice on the plan as it stands, and a hint for anyone who's stuck.
import icons { Icon }
import widgets/dialog
import ../advice { advise, longest_advice }
import ../office
import ../playback
import ../words { date }

pub view HeadOffice() {
  live advice = advise(office.job, office.month, office.bill)

  <aside aria-label="Advice" data-longest="Head office: {longest_advice}">
    <p class="advice" role="status">
      <b>"Head office: "</b>
      if playback.today >= @advice.day { {@advice.text} } else { "Let’s see how that plays out." }
    </p>
    if @advice.is_day_to_book and playback.today > @advice.day {
      <button class="small go-to" on.click={playback.go_to_day(@advice.day)}>
        "Go to {date(@advice.day)}"
      </button>
    }
    <Hint/>
  </aside>
}

view Hint() {
  var is_open = false

  fn open() {
    playback.pause()
    @is_open = true
  }

  fn give_up() {
    office.start_over(office.job.solution)
    @is_open = false
  }

  <button class="small hint" on.click={open()}><Icon name={icons.lightbulb}/>"Hint"</button>
  if @is_open {
    <dialog.Dialog aria-label="A hint" on.close={@is_open = false}>
      <h2>"A hint for {office.job.title}"</h2>
      <p>{office.job.hint}</p>
      <footer>
        <button class="ghost" on.click={give_up()}>"Replace my plan with a winner"</button>
        <button class="primary" autofocus on.click={@is_open = false}>"I’ll try that"</button>
      </footer>
    </dialog.Dialog>
  }
}
