// The log of trips.
import fields
import icons { Icon }
import locale
import time { Date }
import extra/data_table { DataTable }
import ./frame { Frame }
import ./heights { Height }
import ./records { Trip }
import ./store

data Row {
  id: Int,
  day: Date,
  title: Text,
  remarks: Text,
  pole: Height?,
  cleared: Int,
  touched: Int,
  measured: Int,
  repaved: Int,
}

Row is fields.Fields

fn row_of(trip: Trip) -> Row {
  Row {
    id: Int(trip.id),
    day: trip.day,
    title: trip.title,
    remarks: trip.remarks,
    pole: trip.pole,
    cleared: trip.count(:pass),
    touched: trip.count(:strike),
    measured: trip.count(:measurement),
    repaved: trip.repaved.size,
  }
}

view TripsScreen() at "/trips" in Frame {
  live columns = [
    data_table.column("title", "Trip", cell_class: "wrap", also_shows: ["remarks"]),
    data_table.column("day", "Date"),
    data_table.column("pole", "Pole", searchable: false),
    data_table.column("cleared", "Cleared", searchable: false),
    data_table.column("touched", "Touched", searchable: false),
    data_table.column("measured", "Measured", searchable: false),
    data_table.column("repaved", "Repaved", searchable: false),
  ]

  // Of two trips on one day, the one that was logged later comes first.
  live rows = store.book.trips.values().reversed().map(row_of)
  live table = data_table.table(@rows, row => "{row.id}", @columns, default_sort: "-day")

  <title>"Trips · Bridge Clearance Notebook"</title>
  <header>
    <hgroup><h1>"Trips"</h1><p>"Every figure in the notebook comes from one of these."</p></hgroup>
    <a class="button primary" href="/trips/new"><Icon name={icons.plus}/>"Log a trip"</a>
  </header>
  <DataTable
    table={@table}
    label="Trips"
    empty="No trips yet. Log one after your next run with the pole."
  >
    view cell(row, field) {
      match field {
        "title" => <div class="titled">
          <a class="row-link" href="/trips/{row.id}">{row.title}</a><small>{row.remarks}</small>
        </div>
        "day" => "{locale.date(row.day)}"
        "pole" => if row.pole is some(pole) { "{store.units.show(pole)}" } else { "No pole" }
        else => "{@table.cell_text(row, field)}"
      }
    }
  </DataTable>
}
