// The page's title, and the buttons that act on the whole setup.
import icons { Icon }
import widgets/menus
import ../rules/chart { Chart }
import ../rules/examples
import ../rules/preparation { Preparation }
import ../state/charts
import ../state/setup
import ./help { Help }

pub view Masthead() {
  var shows_help = false

  <header class="masthead">
    <h1>"Things in the Piano"</h1>
    <p>"Wedge something in the strings, and hear what it does."</p>
    <div class="row">
      <Examples/>
      <button
        class="ghost"
        disabled={setup.prepared.things.is_empty()}
        on.click={setup.change(it => it.preparation = Preparation())}
      >
        "Empty it"
      </button>
      <button class="ghost" on.click={Window.scroll_to("desk")}>"Chart"</button>
      <button
        class="ghost icon"
        aria-label="Undo"
        data-tip="Undo"
        disabled={not setup.can_undo}
        on.click={setup.step_back()}
      >
        <Icon name={icons.undo_2}/>
      </button>
      <button
        class="ghost icon"
        aria-label="Redo"
        data-tip="Redo"
        disabled={not setup.can_redo}
        on.click={setup.step_forward()}
      >
        <Icon name={icons.redo_2}/>
      </button>
      <button
        class="ghost icon"
        aria-label="How to play"
        data-tip="How to play"
        on.click={@shows_help = true}
      >
        <Icon name={icons.circle_question_mark}/>
      </button>
    </div>
  </header>
  if @shows_help { <Help on.close={@shows_help = false}/> }
}

view Examples() {
  action choose(example: Chart) {
    skip if running

    _ = await charts.offer(example)
  }

  <menus.Menu>
    view label() { "Examples" <Icon name={icons.chevron_down}/> }
    for example in examples.all key example.title {
      <menus.MenuItem on.click={choose(example)}>{example.title}</menus.MenuItem>
    }
  </menus.Menu>
}
