import ./rules/examples
import ./rules/layout
import ./views/frame { Frame }
import ./views/objects { Placed }
import ./views/strings { Strings }

view Page() {
  <main class="light">
    <header class="masthead"><h1>"Things in the Piano"</h1></header>
    <div class="layers">
      <Frame/>
      <Strings/>
      <svg viewBox="0 0 {layout.width} {layout.height}" role="img" aria-label="Inside the piano">
        for i, thing in examples.all[0].preparation.things key i { <Placed thing={thing}/> }
      </svg>
    </div>
  </main>
}
