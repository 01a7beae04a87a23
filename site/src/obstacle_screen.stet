// One obstacle, lane by lane.
import icons { Icon }
import ./calendar
import ./condition
import ./deleting
import ./frame { Frame }
import ./gauge { GaugeKey }
import ./lane_card { HistoryKey, LaneCard }
import ./notes_table { NotesTable }
import ./obstacle_dialog { ObstacleDialog }
import ./records { Obstacle, ObstacleId }
import ./scale
import ./store

view ObstacleScreen(id: Int) at "/obstacles/{id}" in Frame {
  if store.book.obstacles.get(ObstacleId(id)) is some(obstacle) {
    <Details obstacle={obstacle}/>
  } else {
    <p class="empty">"This obstacle isn't in the notebook."</p>
  }
}

view Details(obstacle: Obstacle) {
  var is_editing = false

  live states = condition.lane_states(store.book, obstacle, calendar.today)
  live heights = @states.flat_map(state => state.evidence.notes.map(note => Int(note.height)))
  live axis = scale.around(@heights, store.units)

  <title>"{obstacle.name} · Bridge Clearance Notebook"</title>
  <header>
    <hgroup>
      <h1>{obstacle.name}</h1>
      <p>
        {obstacle.structure.label} if obstacle.place != "" { " · {obstacle.place}" }
      </p>
    </hgroup>
    <div class="row">
      <button
        class="ghost icon"
        aria-label="Delete obstacle"
        on.click={deleting.delete_obstacle(obstacle)}
      >
        <Icon name={icons.trash}/>
      </button>
      <button on.click={@is_editing = true}><Icon name={icons.pencil}/>"Edit"</button>
      <a class="button primary" href="/trips/new?obstacle={Int(obstacle.id)}">
        "Log a finding here"
      </a>
    </div>
  </header>
  <div class="lane-cards">
    for state in @states {
      <LaneCard state={state} structure={obstacle.structure} axis={@axis}/>
    }
  </div>
  <div class="row muted"><GaugeKey/><HistoryKey/></div>
  <section>
    <h2>"Notes"</h2>
    <NotesTable states={@states} shelf_life={store.book.shelf_life(obstacle, calendar.today)}/>
  </section>
  if @is_editing {
    <ObstacleDialog key={obstacle.id} start={obstacle} on.close={@is_editing = false}/>
  }
}
