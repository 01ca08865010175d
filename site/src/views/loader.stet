// The dialog that takes a chart, from a file or as it's typed.
import storage
import uploads
import widgets/dialog
import ../rules/reading
import ../state/charts

pub view Loader(on.close) {
  // Typed rows are kept until they're loaded. A file's text is shown in their place, and replaces
  // them only if it's edited.
  live typed = storage.slot("typed-rows", Text(), area: :unsent)
  var opened: Text? = none
  live text = @opened else @typed.value
  var problem: Text? = none

  fn set_text(edited: Text) {
    // The browser's undo reports an edit even if it has changed nothing.
    if edited == @opened { return }
    @opened = none
    @typed.set(edited)
  }

  action open(file: File) {
    restart if running

    contents = await charts.text_in(file) else {
      @problem = "That file isn't a chart."
      return
    }

    // The box turns every line ending into LF. `parse` wouldn't mind, but `set_text` compares the
    // box's text with this, and would take the difference for an edit.
    @opened = reading.with_line_feeds(contents)
    await submit()
  }

  fn submit() {
    rows = copy @text
    offered = reading.parse(rows) catch unreadable {
      @problem = unreadable.reason()
      return
    }

    @problem = none
    if not await charts.offer(offered) { return }
    @typed.change(it => if it == rows { it = "" })
    await on.close()
  }

  <dialog.Dialog aria-label="Load a chart" on.close={on.close()}>
    <h2>"Load a chart"</h2>
    <uploads.DropZone on.files={for file in value { open(file) }}>
      <form on.submit={await submit()}>
        <label>
          "Open a saved chart, or type in a printed one"
          <textarea
            placeholder="Bolt C4.1 C4.3 40 cm\nPaper E3.1 F3.3 58 cm"
            spellcheck="false"
            style.font-family="monospace"
            style.max-height="45vh"
            value={@text}
            on.input={set_text(value)}
          ></textarea>
        </label>
        if @problem is some(reason) { <p class="alert danger" role="alert">{reason}</p> }
        <footer>
          <uploads.FileButton
            accept=".txt"
            multiple={false}
            on.files={for file in value { open(file) }}
          >
            "Open a file"
          </uploads.FileButton>
          <button type="button" on.click={on.close()}>"Cancel"</button>
          <button class="primary">"Load these rows"</button>
        </footer>
      </form>
    </uploads.DropZone>
  </dialog.Dialog>
}
