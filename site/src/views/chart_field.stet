// A field for part of the chart, which has the page's Undo and Redo in place of the browser's.
import browser
import ../state/commands
import ../state/setup

// `on.finish` comes when the field is left, or the browser reports a change. `on.revert` comes
// after an Undo or a Redo, when the field should drop what was typed and show the chart's own text.
pub view ChartField(has_unsaved_typing: Bool, on.finish, on.revert, ...input) {
  fn press(event: KeyEvent) {
    match commands.in_field(event) else return {
      // Typing that hasn't reached the chart is the first thing to be undone.
      :undo => if not has_unsaved_typing { setup.step_back() }
      :redo => setup.step_forward()
    }

    on.revert()
  }

  <input
    on.keydown={press(event)}
    on.beforeinput={refuse_browsers_undo(event.handle)}
    on.change={on.finish()}
    // The browser may take text that was undone for no change, and then it reports none.
    on.blur={on.finish()}
    ...
  />
}

// The browser keeps one history for all fields, so from anywhere on the page, its undo can put old
// text in one of the chart's.
fn refuse_browsers_undo(handle: EventHandle) {
  input = browser.event_of(handle)?.as<InputEvent>() else return
  if input.input_type is "historyUndo" | "historyRedo" { input.prevent_default() }
}
