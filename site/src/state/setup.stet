// What's in the piano now. It's kept in the browser as a chart's text, and can be undone.
import storage
import extra/undo
import ../rules/chart { Chart }
import ../rules/examples
import ../rules/reading
import ../rules/things { Thing }
import ../rules/writing
import ./transport

// Earlier charts are kept as text, which takes far less memory if the roll is full.
var history = undo.History<Text>.new()

live saved = storage.slot(
  "piano-chart",
  writing.write(examples.all[0]),
  from_text: if_readable,
  to_text: as_it_is,
  on.outside_change: give_way(),
)

// A tab that's frozen in the background may not hear of another's saves, so this looks for one.
pub fn catch_up() { @saved.read_again() }

// Another tab has changed the chart.
fn give_way() {
  @history.clear()
  transport.end_take()
}

fn if_readable(text: Str) -> Text? {
  _ = reading.parse(text) catch _ { return none }
  text
}

fn as_it_is(text: Text) -> Text { text }

fn chart_in(text: Str) -> Chart {
  reading.parse(text) catch _ { panic("only readable charts are kept") }
}

pub live current = chart_in(@saved.value)
pub live prepared = @current.preparation
pub live punched = @current.roll
pub live can_undo = @history.can_undo()
pub live can_redo = @history.can_redo()

// The selection lapses by itself if its object goes.
var last_selected: Thing? = none
pub live selected = @prepared.things.first_where(thing => thing == @last_selected)

pub fn select(thing: Thing?) { @last_selected = thing }

// Whether the piano holds someone's own work, which neither `next` nor an example has.
pub fn would_be_lost_to(next: Chart) -> Bool {
  catch_up()
  @current != next and not examples.all.has(@current)
}

pub fn change<E>(make_change: pure fn(edit Chart) fails E) fails E {
  @history.record(save(make_change) else return)
  transport.end_take()
}

// A run of changes that are each saved at once, but are all undone in one step.
pub type Burst = retitling | recording(take_number: Int)

// The burst that already has its step in the history.
var open_burst: Burst? = none
pub live is_retitling = @open_burst == :retitling

pub fn change_in(burst: Burst, make_change: pure fn(edit Chart)) {
  before = save(make_change) else return
  if @open_burst != burst { @history.record(before) }
  @open_burst = burst
  if burst is not :recording(_) { transport.end_take() }
}

pub fn retitle(typed: Str) {
  change_in(:retitling, it => it.title = chart.tidy_title(typed))
}

pub fn finish_title() {
  if @is_retitling { @open_burst = none }
}

// Changes the newest chart, which another tab may have saved without this one hearing of it.
// Returns its text from before, unless nothing has changed.
fn save<E>(make_change: pure fn(edit Chart) fails E) -> Text? fails E {
  // A long roll is slow to read, and a key that's being recorded waits for this.
  (known_text, known) = (copy @saved.value, copy @current)
  @saved.change((edit text) => {
    newest = if text == known_text { known } else { chart_in(text) }
    var changed = copy newest
    make_change(edit changed)
    if changed == newest { return none }
    some(replace(edit text, writing.write(changed)))
  })
}

pub fn step_back() { restore((edit restored) => @history.undo(edit restored)) }
pub fn step_forward() { restore((edit restored) => @history.redo(edit restored)) }

fn restore(step: fn(edit Text) -> Bool) {
  // If this finds another tab's work, that clears the history.
  catch_up()
  var restored = copy @saved.value
  if not step(edit restored) { return }
  transport.end_take()
  if @selected is some(thing) {
    select(chart_in(restored).preparation.new_place_of(thing, @prepared) else thing)
  }

  @saved.set(restored)
}
