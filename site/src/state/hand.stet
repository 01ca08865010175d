// The pointer, and what it's carrying. Nothing in the piano changes until it lets go.
import page
import ../rules/gestures { Gesture }
import ../rules/layout { Spot }
import ./editing
import ./setup

// A press that moves by fewer pixels than this is a click.
const slack = 4.0

data Press { gesture: Gesture, pointer: Int, start: Spot }

var press: Press? = none
pub var is_dragging = false

// Where the pointer is, in the window and in the picture of the piano.
pub var cursor = Spot { x: 0.0, y: 0.0 }
var spot: Spot? = none

// A pointer that's only hovering shows what a click would add.
live gesture = @press?.gesture else Gesture.adding(editing.kind, editing.width)
pub live landing = if @spot is some(spot) { @gesture.landing(spot) } else { none }
pub live obstacle = if @landing is some(thing) { setup.prepared.obstacle(thing) } else { none }

pub fn spot_of(event: PointerEvent) -> Spot {
  picture = page.rect("#inside") else panic("the piano is always drawn")
  scale = layout.width / picture.width
  Spot { x: (event.client_x - picture.x) * scale, y: (event.client_y - picture.y) * scale }
}

pub fn hover(event: PointerEvent) {
  if @press is none and not event.touch { @spot = spot_of(event) }
}

pub fn stop_hovering() {
  if @press is none { @spot = none }
}

pub fn click(event: PointerEvent) {
  if @press is not none { return }
  @spot = none
  if @gesture.landing(spot_of(event)) is some(thing) { editing.put(thing) }
}

pub fn grab(event: PointerEvent, gesture: Gesture) {
  if event.button != 0 or @press is not none { return }
  @press = Press {
    gesture,
    pointer: event.id,
    start: Spot { x: event.client_x, y: event.client_y },
  }

  @spot = none
}

pub fn drag(event: PointerEvent) {
  held = @press else return
  if held.pointer != event.id { return }
  @cursor = Spot { x: event.client_x, y: event.client_y }
  if (@cursor.x - held.start.x).hypot(@cursor.y - held.start.y) > slack { @is_dragging = true }
  if @is_dragging { @spot = spot_of(event) }
}

pub fn release(event: PointerEvent) {
  if @press?.pointer != event.id { return }
  if @landing is some(thing) { editing.put(thing) }
  cancel()
}

pub fn cancel() {
  @press = none
  @spot = none
  @is_dragging = false
}
