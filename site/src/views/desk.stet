// The chart, and what can be done with it.
import icons { Icon }
import ./sheet { Sheet }

pub view Desk() {
  <section class="desk">
    <div class="errands">
      <h2>"The chart"</h2>
      <p>
        "It records each object, its strings and its place, and follows the piano as you work. Click its title to name it."
      </p>
      <div class="row">
        <button on.click={Window.print()}><Icon name={icons.printer}/>"Print"</button>
      </div>
    </div>
    <Sheet/>
  </section>
}
