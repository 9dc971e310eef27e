// A puzzle in which each hired animal drives out the last. This file lays out the page.
import widgets/dialog
import widgets/shortcuts
import widgets/tabs
import widgets/toasts
import widgets/tooltips
import ./keys
import ./playback
import ./ui/calendar { Calendar }
import ./ui/deck { Deck }
import ./ui/docket { Docket }
import ./ui/head_office { HeadOffice }
import ./ui/help { Help }
import ./ui/job_sheet { Brief, JobTabs }
import ./ui/map { GardenMap }
import ./ui/month_so_far { Diary, Headcount }
import ./ui/plan_tools { PlanTools }
import ./ui/reckoning { Reckoning }
import ./ui/transport { Transport }

view Page() {
  var listener = shortcuts.Listener()

  <div
    class="page light"
    on.keydown={if @listener.press(event, keys.commands) is some(shortcut) { keys.run(shortcut) }}
  >
    <header class="masthead">
      <h1>"Goats " <em>"to Remove"</em> " Goats"</h1>
      <Help/>
      <JobTabs/>
    </header>
    <tabs.Panel id="jobs"><Workplace/></tabs.Panel>
    if playback.is_bill_open { <Reckoning/> }
    <dialog.ConfirmDialog/>
    <toasts.ToastList/>
    <tooltips.Tooltips/>
  </div>
}

view Workplace() {
  <main>
    <div class="half">
      <Brief/>
      <GardenMap/>
      <Transport/>
      <HeadOffice/>
      <Diary/>
    </div>
    <div class="half">
      <section class="panel">
        <header><h2>"June’s bookings"</h2><PlanTools/></header>
        <Calendar/>
        <Docket/>
      </section>
      <Deck/>
      <Headcount/>
    </div>
  </main>
}
