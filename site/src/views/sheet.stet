// The chart, as a sheet of paper. It's all that the page prints.
import fields
import extra/data_table
import ../rules/layout { bridge_y, distance_y, string_x }
import ../rules/piano
import ../rules/things { Kind, Thing }
import ../rules/writing
import ../state/setup
import ./chart_field { ChartField }
import ./objects { Emblem, Placed }

pub data Row { kind: Kind, from: Text, to: Text, distance: Text }
pub Row is fields.Fields

live rows = setup.prepared.things.sorted_by(thing => (thing.first, thing.distance)).map(row_for)

fn row_for(thing: Thing) -> Row {
  Row {
    kind: thing.kind,
    from: piano.string_name(thing.first),
    to: piano.string_name(thing.last),
    distance: "{thing.distance} cm",
  }
}

pub view Sheet() {
  <article class="chart" aria-label="Chart">
    <p class="kicker">"Table of preparations"</p>
    <Title/>
    <Diagram/>
    <Rows/>
    if not setup.punched.is_blank() { <RollLines/> }
    <p class="footnote">
      "Distances are measured from the end nearest the keys. Each note's strings are numbered from the bass, and the soft pedal strikes only 1 and 2."
    </p>
  </article>
}

view Title() {
  // The chart's title is tidied, which mustn't happen to the field while someone is typing.
  var typed: Text? = none

  fn finish() {
    @typed = none
    setup.finish_title()
  }

  <ChartField
    class="title"
    aria-label="Title"
    maxlength="40"
    value={@typed else setup.current.title}
    has_unsaved_typing={@typed is not none and not setup.is_retitling}
    on.input={
      @typed = value
      setup.retitle(value)
    }
    on.finish={finish()}
    on.revert={finish()}
  />
}

view Diagram() {
  <svg viewBox="40 50 1240 475" role="img" aria-label="A plan of the objects that are listed below">
    for string in 0..piano.string_count {
      <path d="M{string_x(string)} {distance_y(0)}V{bridge_y(string)}"/>
    }
    for note in 0..piano.note_count {
      <text x={layout.note_x(note)} y={distance_y(0) + 26.0}>{piano.note_name(note)}</text>
    }
    for i, thing in setup.prepared.things key i { <Placed thing={thing}/> }
  </svg>
}

view Rows() {
  live columns = [
    data_table.column("kind", "Object", sortable: false),
    data_table.column("from", "From", sortable: false),
    data_table.column("to", "To", sortable: false),
    data_table.column("distance", "Distance", sortable: false, numeric: true),
  ]
  live table = data_table.table(
    @rows,
    row => "{row.from} {row.distance}",
    @columns,
    data_table.Query { page_size: 50 },
  )

  <data_table.Table
    table={@table}
    label="Objects in the piano"
    empty="There's nothing in the piano yet."
    cards={false}
  >
    view cell(row, field) {
      if field == "kind" {
        <span class="kind"><Emblem kind={row.kind}/>{row.kind.label}</span>
      } else {
        {@table.cell_text(row, field)}
      }
    }
  </data_table.Table>
}

// These have no heading, so that they can be copied along with the table and loaded.
view RollLines() {
  <div class="roll-lines">
    for i, line in writing.roll_text(setup.punched).trim().lines() key i { <div>{line}</div> }
  </div>
}
