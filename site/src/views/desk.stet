// The chart, and what can be done with it.
import icons { Icon }
import ../state/charts
import ./loader { Loader }
import ./sheet { Sheet }

pub view Desk() {
  var is_loading = false

  <section id="desk" class="desk">
    <div class="errands">
      <h2>"The chart"</h2>
      <p>
        "It records each object, its strings and its place, and follows the piano as you work. Click its title to name it."
      </p>
      <div class="buttons">
        <button on.click={Window.print()}><Icon name={icons.printer}/>"Print"</button>
        <button on.click={charts.download()}><Icon name={icons.download}/>"Save"</button>
        <button on.click={@is_loading = true}><Icon name={icons.folder_open}/>"Load"</button>
        <button on.click={charts.copy_link()}><Icon name={icons.link}/>"Copy a link"</button>
      </div>
    </div>
    <Sheet/>
  </section>
  if @is_loading { <Loader on.close={@is_loading = false}/> }
}
