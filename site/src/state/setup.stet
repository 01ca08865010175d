// What's in the piano now. It's kept in the browser as a chart's text, and can be undone.
import storage
import extra/undo
import ../rules/chart { Chart }
import ../rules/examples
import ../rules/piano { Note }
import ../rules/recording { StepCount }
import ../rules/roll { Mark }
import ../rules/things { Thing }

// Earlier charts are kept as text, which takes far less memory if the roll is full.
var history = undo.History<Text>.new()

live saved = storage.slot(
  "piano-chart",
  chart.write(examples.all[0]),
  from_text: if_readable,
  to_text: as_it_is,
  on.outside_change: give_way(),
)

// Another tab has changed the chart.
fn give_way() {
  @history.clear()
  end_take()
}

fn if_readable(text: Str) -> Text? {
  _ = chart.parse(text) catch _ { return none }
  text
}

fn as_it_is(text: Text) -> Text { text }

fn chart_in(text: Str) -> Chart {
  chart.parse(text) catch _ { panic("only readable charts are kept") }
}

pub live current = chart_in(@saved.value)
pub live prepared = @current.preparation
pub live punched = @current.roll
pub live can_undo = @history.can_undo()
pub live can_redo = @history.can_redo()

// The selection lapses by itself if its object goes.
var last_selected: Thing? = none
pub live selected = @prepared.things.first_where(thing => thing == @last_selected)

pub fn select(thing: Thing?) { @last_selected = thing }

// Whether the piano holds someone's own work, which neither `next` nor an example has.
pub fn would_be_lost_to(next: Chart) -> Bool {
  @saved.read_again()
  @current != next and not examples.all.has(@current)
}

pub fn change<E>(make_change: pure fn(edit Chart) fails E) fails E {
  @history.record(save(make_change) else return)
  end_take()
}

// Changes the newest chart, which another tab may have saved without this one hearing of it.
// Returns its text from before, unless nothing has changed.
fn save<E>(make_change: pure fn(edit Chart) fails E) -> Text? fails E {
  // A long roll is slow to read, and a key that's being recorded waits for this.
  (known_text, known) = (copy @saved.value, copy @current)
  @saved.change((edit text) => {
    newest = if text == known_text { known } else { chart_in(text) }
    var changed = copy newest
    make_change(edit changed)
    if changed == newest { return none }
    some(replace(edit text, chart.write(changed)))
  })
}

// A title is saved at each letter, but undone in one step.
pub var is_retitling = false

pub fn retitle(typed: Str) {
  before = save(it => it.title = chart.tidy_title(typed)) else return
  if not @is_retitling { @history.record(before) }
  @is_retitling = true
  end_take()
}

pub fn finish_title() { @is_retitling = false }

// A take is saved at each key, but undone in one step. Any other change ends it.
pub var take_number: Int? = none
var takes_begun = 0
var is_take_in_history = false

pub fn begin_take() {
  // A save that this tab missed would otherwise end the take at its first key.
  @saved.read_again()
  @takes_begun += 1
  @take_number = @takes_begun
  @is_take_in_history = false
}

pub fn end_take() { @take_number = none }

pub fn record(count: StepCount, note: Note, mark: Mark) {
  // If this finds another tab's work, that ends the take.
  @saved.read_again()
  if @take_number is none { return }
  before = save(it => recording.record(edit it, count, note, mark)) else return
  if not @is_take_in_history { @history.record(before) }
  @is_take_in_history = true
}

pub fn step_back() { restore((edit restored) => @history.undo(edit restored)) }
pub fn step_forward() { restore((edit restored) => @history.redo(edit restored)) }

fn restore(step: fn(edit Text) -> Bool) {
  // If this finds another tab's work, that clears the history.
  @saved.read_again()
  var restored = copy @saved.value
  if not step(edit restored) { return }
  end_take()
  if @selected is some(thing) {
    select(chart_in(restored).preparation.new_place_of(thing, @prepared) else thing)
  }

  @saved.set(restored)
}
