// The page's title, and the buttons that act on the whole setup.
import icons { Icon }
import ../state/setup

pub view Masthead() {
  <header class="masthead">
    <h1>"Things in the Piano"</h1>
    <div class="row">
      <button
        class="ghost icon"
        aria-label="Undo"
        data-tip="Undo"
        disabled={not setup.can_undo}
        on.click={setup.step_back()}
      >
        <Icon name={icons.undo_2}/>
      </button>
      <button
        class="ghost icon"
        aria-label="Redo"
        data-tip="Redo"
        disabled={not setup.can_redo}
        on.click={setup.step_forward()}
      >
        <Icon name={icons.redo_2}/>
      </button>
    </div>
  </header>
}
