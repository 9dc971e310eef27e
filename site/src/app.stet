import ./art/picture
import ./art/plants { Plants }
import ./art/scenery { Scenery }
import ./rules/order_book { jobs }
import ./ui/deck { Deck }

view Page() {
  <div class="page light">
    <header class="masthead">
      <h1>"Goats " <em>"to Remove"</em> " Goats"</h1>
    </header>
    <main>
      <svg viewBox="0 0 {picture.width} {picture.height}" role="img" aria-label="The garden">
        <Scenery ground={jobs[0].garden.ground}/>
        <Plants plants={jobs[0].garden.plants}/>
      </svg>
      <Deck/>
    </main>
  </div>
}
