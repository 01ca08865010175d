// The pointer, and what it's carrying. Nothing in the piano changes until it lets go.
import page
import ../rules/gestures { Gesture }
import ../rules/layout { Spot }
import ../rules/preparation { Preparation }
import ../rules/things { Thing }
import ./editing
import ./setup

// A press that moves by fewer pixels than this is a click.
const slack = 4.0

data Press { gesture: Gesture, pointer: Int, start: Spot }

var press: Press? = none
pub var is_dragging = false

// Where the pointer is, in the window and in the picture of the piano.
pub var cursor = Spot { x: 0.0, y: 0.0 }
var spot: Spot? = none

// A pointer that's only hovering shows what a click would add.
live gesture = @press?.gesture else Gesture.adding(editing.kind, editing.width)
pub live landing = if @spot is some(spot) { @gesture.landing(spot) } else { none }
pub live gripped = @gesture.lifted()
pub live lifted = if @is_dragging { @gripped } else { none }
pub live obstacle = find_obstacle()

// The piano as it would be after this drag, which is how it sounds meanwhile.
pub live preview = try_out()

fn find_obstacle() -> Thing? { setup.prepared.obstacle(try @landing, lifted: @lifted) }

fn try_out() -> Preparation {
  var prepared = copy setup.prepared
  if @is_dragging and @landing is some(thing) {
    prepared.put(thing, @lifted) catch _ {}
  }

  prepared
}

// A key or another tab may change the piano in the middle of a drag.
task let_go_on_change {
  restart on setup.prepared

  cancel()
}

pub fn spot_of(event: PointerEvent) -> Spot {
  picture = page.rect("#inside") else panic("the piano is always drawn")
  scale = layout.width / picture.width
  Spot { x: (event.client_x - picture.x) * scale, y: (event.client_y - picture.y) * scale }
}

pub fn hover(event: PointerEvent) {
  if @press is none and not event.touch { @spot = spot_of(event) }
}

pub fn stop_hovering() {
  if @press is none { @spot = none }
}

pub fn click(event: PointerEvent) {
  if @press is not none { return }
  @spot = none
  editing.put(@gesture.landing(spot_of(event)) else return)
  editing.focus_selected()
}

pub fn grab(event: PointerEvent, gesture: Gesture) {
  if event.button != 0 or @press is not none { return }
  @press = Press {
    gesture,
    pointer: event.id,
    start: Spot { x: event.client_x, y: event.client_y },
  }

  @spot = none
}

pub fn drag(event: PointerEvent) {
  held = @press else return
  if held.pointer != event.id { return }
  @cursor = Spot { x: event.client_x, y: event.client_y }
  if (@cursor.x - held.start.x).hypot(@cursor.y - held.start.y) > slack { @is_dragging = true }
  if @is_dragging { @spot = spot_of(event) }
}

pub fn release(event: PointerEvent) {
  if @press?.pointer != event.id { return }
  if @landing is some(thing) {
    editing.put(thing, lifted: @lifted)
    editing.focus_selected()
  } else if @gripped is some(thing) {
    if @is_dragging { editing.remove(thing) } else { editing.listen_to(thing) }
  }

  cancel()
}

pub fn cancel() {
  @press = none
  @spot = none
  @is_dragging = false
}
