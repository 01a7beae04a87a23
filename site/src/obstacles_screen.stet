// Every obstacle, with its bounds and the state of its evidence.
import fields
import icons { Icon }
import locale
import time { Date }
import extra/data_table { DataTable, FilterOption }
import ./calendar
import ./condition { Condition }
import ./frame { Frame }
import ./marks { Badge }
import ./obstacle_dialog { ObstacleDialog }
import ./records { Obstacle }
import ./store
import ./words

data Row {
  id: Int,
  name: Text,
  place: Text,
  kind: Text,
  bounds: List<Text>,
  condition: Condition,
  last_noted: Date?,
}

Row is fields.Fields

fn row_of(obstacle: Obstacle) -> Row {
  states = condition.lane_states(store.book, obstacle, calendar.today)
  Row {
    id: Int(obstacle.id),
    name: obstacle.name,
    place: obstacle.place,
    kind: obstacle.structure.label,
    bounds: states.map(state => words.bounds(state.facts.bracket, store.units)),
    condition: condition.worst(states),
    last_noted: states.flat_map(state => state.evidence.notes.map(note => note.day)).max(),
  }
}

view ObstaclesScreen() at "/obstacles" in Frame {
  var adding: Obstacle? = none

  live conditions = Condition.all.map(it => FilterOption { value: it.name, label: it.label })
  live columns = [
    data_table.column("name", "Obstacle", cell_class: "wrap", also_shows: ["place"]),
    data_table.column("kind", "Kind", filter: true),
    data_table.column("lanes", "Clearance by lane", has_data: false),
    data_table.column("condition", "Evidence", options: @conditions),
    data_table.column("last_noted", "Last noted"),
  ]
  live rows = store.book.obstacles.values().map(row_of)
  live table = data_table.table(@rows, row => "{row.id}", @columns, default_sort: "condition")

  <title>"Obstacles · Bridge Clearance Notebook"</title>
  <header>
    <hgroup>
      <h1>"Obstacles"</h1>
      <p>"What's known of each clearance, and which evidence has gone stale."</p>
    </hgroup>
    <button class="primary" on.click={@adding = obstacle_dialog.blank("")}>
      <Icon name={icons.plus}/>"Add an obstacle"
    </button>
  </header>
  <DataTable
    table={@table}
    label="Obstacles"
    empty="No obstacles yet. Add the bridges and wires that you drive under."
  >
    view cell(row, field) {
      match field {
        "name" => <div class="titled">
          <a class="row-link" href="/obstacles/{row.id}">{row.name}</a><small>{row.place}</small>
        </div>
        "lanes" => <ol class="lane-bounds">
          for index, text in row.bounds key index { <li>{text}</li> }
        </ol>
        "condition" => <Badge tone={row.condition.tone}>{row.condition.label}</Badge>
        "last_noted" => if row.last_noted is some(day) { "{locale.date(day)}" } else { "Never" }
        else => "{@table.cell_text(row, field)}"
      }
    }
  </DataTable>
  if @adding is some(start) {
    <ObstacleDialog key={start.id} start={start} on.close={@adding = none}/>
  }
}
