// Every note about one obstacle, and what it counts for now.
import fields
import locale
import time { Date }
import extra/data_table
import ./condition { LaneState }
import ./crib { Status }
import ./evidence { ShelfLife, Standing, TripId }
import ./heights { Height }
import ./marks { Badge }
import ./store

// A repaving has no lane, height or standing.
data Row {
  number: Int,
  day: Date,
  lane: Int? = none,
  finding: Text,
  height: Height? = none,
  standing: Standing? = none,
  trip: Int,
}

Row is fields.Fields

fn rows_of(states: [LaneState], shelf_life: ShelfLife) -> List<Row> {
  var rows = List<Row>()
  for state in states {
    for note in state.evidence.notes {
      rows.push(Row {
        number: rows.size,
        day: note.day,
        lane: Int(state.lane),
        finding: note.kind.label,
        height: note.height,
        standing: state.evidence.standing(note, shelf_life),
        trip: Int(note.trip),
      })
    }
  }

  // Every lane has the same repavings.
  for repaving in states[0].evidence.repavings {
    rows.push(Row {
      number: rows.size,
      day: repaving.day,
      finding: "Repaved",
      trip: Int(repaving.trip),
    })
  }

  rows
}

table tone(standing: Standing) -> Status {
  :fresh        => :sure
  :stale        => :doubtful
  :canceled     => :unproven
  :contradicted => :too_low
  :limit        => :measured
}

pub view NotesTable(states: List<LaneState>, shelf_life: ShelfLife) {
  live columns = [
    data_table.column("day", "Date"),
    data_table.column("finding", "Finding"),
    data_table.column("lane", "Lane"),
    data_table.column("height", "Height"),
    data_table.column("standing", "Counts as"),
    data_table.column("source", "Trip", cell_class: "wrap", has_data: false),
  ]
  live rows = rows_of(states, shelf_life)
  live table = data_table.table(@rows, row => "{row.number}", @columns, default_sort: "-day")

  <data_table.Table table={@table} label="Notes" empty="Nothing has been noted here yet.">
    view cell(row, field) {
      match field {
        "day" => "{locale.date(row.day)}"
        "height" => if row.height is some(height) { "{store.units.show(height)}" }
        "lane" => if row.lane is some(lane) { "{lane}" } else { "All" }
        "standing" => if row.standing is some(it) { <Badge tone={tone(it)}>{it.label}</Badge> }
        "source" => <a href="/trips/{row.trip}">
          {store.book.trips.get(TripId(row.trip))?.title else ""}
        </a>
        else => "{row.finding}"
      }
    }
  </data_table.Table>
  if @table.page_count > 1 { <data_table.Footer table={@table}/> }
}
