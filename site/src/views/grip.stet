// The pointer's handlers, which all the things that can be dragged share.
import ../state/hand

// A button that the hand follows once its `on.grab` has begun a gesture.
pub view Grip(on.grab: PointerEvent, children: view(), ...button) {
  <button
    class="plain"
    style.touch-action="none"
    on.pointerdown={on.grab(event)}
    on.pointermove={hand.drag(event)}
    on.pointerup={hand.release(event)}
    on.pointercancel={hand.cancel()}
    // A mouse's menu swallows the release.
    on.contextmenu={if event.touch { event.prevent_default() } else { hand.cancel() }}
    ...
  >
    children()
  </button>
}
