// What's in the piano now. It's kept in the browser as a chart's text, and can be undone.
import storage
import extra/undo
import ../rules/chart { Chart }
import ../rules/examples
import ../rules/preparation { Preparation }
import ../rules/roll { Roll }
import ../rules/things { Thing }

var history = undo.History<Chart>.new()

live saved = storage.slot(
  "piano-chart",
  chart.write(examples.all[0]),
  from_text: if_readable,
  to_text: as_it_is,
  on.outside_change: @history.clear(),
)

fn if_readable(text: Str) -> Text? {
  _ = chart.parse(text) catch _ { return none }
  text
}

fn as_it_is(text: Text) -> Text { text }

pub live current = chart.parse(@saved.value) catch _ { panic("only readable charts are kept") }
pub live prepared = @current.preparation
pub live punched = @current.roll
pub live is_own_work = not examples.all.has(@current)
pub live can_undo = @history.can_undo()
pub live can_redo = @history.can_redo()

// The selection lapses by itself if its object goes.
var last_selected: Thing? = none
pub live selected = @prepared.things.first_where(thing => thing == @last_selected)

pub fn select(thing: Thing?) { @last_selected = thing }

pub fn change_to(next: Chart) {
  if next == @current { return }
  @history.record(@current)
  @saved.set(chart.write(next))
}

pub fn prepare(preparation: Preparation) { change_to(Chart { ..@current, preparation }) }

pub fn punch(punched: Roll) { change_to(Chart { ..@current, roll: punched }) }

pub fn retitle(typed: Str) {
  change_to(Chart { ..@current, title: chart.tidy_title(typed) })
}

pub fn step_back() {
  var restored = copy @current
  if @history.undo(edit restored) { restore(restored) }
}

pub fn step_forward() {
  var restored = copy @current
  if @history.redo(edit restored) { restore(restored) }
}

fn restore(restored: Chart) {
  if @selected is some(thing) { select(restored.preparation.new_place_of(thing, @prepared) else thing) }
  @saved.set(chart.write(restored))
}
