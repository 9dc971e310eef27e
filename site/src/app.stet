import widgets/toasts
import widgets/tooltips
import ./ui/calendar { Calendar }
import ./ui/deck { Deck }
import ./ui/docket { Docket }
import ./ui/map { GardenMap }
import ./ui/transport { Transport }

view Page() {
  <div class="page light">
    <header class="masthead">
      <h1>"Goats " <em>"to Remove"</em> " Goats"</h1>
    </header>
    <main>
      <div class="outdoors">
        <GardenMap/>
        <Transport/>
      </div>
      <div class="desk">
        <section class="panel">
          <header><h2>"June’s deliveries"</h2></header>
          <Calendar/>
          <Docket/>
        </section>
        <Deck/>
      </div>
    </main>
    <toasts.ToastList/>
    <tooltips.Tooltips/>
  </div>
}
