// The soft pedal. A click latches it, and Shift holds it down for as long as the key is held.
import browser
import ../rules/piano { SoftPedal }

var is_latched = false
var is_held = false
pub live position = if @is_latched or @is_held { SoftPedal.down } else { SoftPedal.up }

pub fn toggle() { @is_latched = not @is_latched }

// In a text field, Shift is for typing.
pub fn follow_key(event: KeyEvent) { @is_held = event.shift and not event.in_text_field }

// Shift may have gone down in a field, a dialog or another window, so each press of the pointer
// is asked too. It's captured, so that the pedal is down before a piano key hears the same press.
pub fn follow_pointer_in(element: HTMLElement) {
  element.on_pointerdown(press => follow_press(press), capture: true)
}

fn follow_press(press: browser.PointerEvent) {
  // A dialog keeps its keys to itself, so Shift's release wouldn't be heard there.
  is_in_dialog = press.target?.as<Element>()?.closest("dialog") is not none
  if not is_in_dialog { @is_held = press.shift_key }
}

// A key that's let go in another window is never reported.
task release_on_blur {
  loop {
    await Window.wait_for(["blur"])
    @is_held = false
  }
}
