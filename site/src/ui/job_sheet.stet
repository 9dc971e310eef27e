// The choice of gardens, and the client's note about the one that's open.
import widgets/tabs
import ../art/rosette { Rosette }
import ../office
import ../rules/order_book { jobs }
import ../words { pounds }

const job_numbers: List<Size> = List.filled_by(jobs.size, number => number)

pub view JobTabs() {
  <tabs.Tabs
    id="jobs"
    class="jobs"
    aria-label="Gardens"
    items={job_numbers}
    selected={office.job_number}
    on.select={office.open_job(value)}
  >
    view label(number) {
      <JobLabel title={jobs[number].title} rosettes={office.rosettes_for(jobs[number].id)}/>
    }
  </tabs.Tabs>
}

view JobLabel(title: Str, rosettes: Int) {
  <span class="job-label">
    {title}
    <span class="rosettes">
      for place in 1..=3 { <Rosette is_won={place <= rosettes}/> }
    </span>
    if rosettes > 0 { <span class="sr-only">", {rosettes} of 3 rosettes"</span> }
  </span>
}

pub view Brief() {
  <div class="brief">
    <p><q>{office.job.brief}</q>" "<span class="client">"— {office.job.client}"</span></p>
    <dl>
      <div><dt>"Brambles"</dt><dd>{office.now.standing(:bramble)}</dd></div>
      <div><dt>"Guests"</dt><dd>{office.now.animals.count(animal => animal.is_present())}</dd></div>
      if office.job.garden.gate_limit > 0 {
        <div>
          <dt>"Gates"</dt>
          <dd class="gates-hung">"{office.gates_now.size}/{office.job.garden.gate_limit}"</dd>
        </div>
      }
      <div><dt>"Budget"</dt><dd>{pounds(office.job.budget)}</dd></div>
    </dl>
  </div>
}
