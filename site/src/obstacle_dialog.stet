// The dialog for adding an obstacle, or changing one.
import widgets/dialog
import ./records { Obstacle, ObstacleId, Structure, max_lanes }
import ./store

pub fn blank(name: Str) -> Obstacle {
  Obstacle { id: ObstacleId(store.new_id()), name, place: "", structure: :bridge, lanes: 2 }
}

pub view ObstacleDialog(start: Obstacle, on.save: Obstacle, on.close) {
  var obstacle = start
  var as_opened: Obstacle? = store.book.obstacles.get(start.id)
  var problem: Text? = none

  live heading = if @as_opened is none { "New obstacle" } else { "Edit obstacle" }

  fn save() {
    if @obstacle.name.is_blank() {
      @problem = "Give the obstacle a name."
      return
    }

    tidy = Obstacle { ..@obstacle, name: @obstacle.name.trim(), place: @obstacle.place.trim() }
    store.save_obstacle(tidy, @as_opened) catch refusal {
      @problem = refusal.message
      return
    }

    on.save(tidy)
    on.close()
  }

  <dialog.AlertDialog aria-label={@heading} on.close={on.close()}>
    <form
      on.submit={
        event.stop_propagation()
        save()
      }
    >
      <h2>{@heading}</h2>
      <label>"Name" <input autofocus value={edit @obstacle.name}/></label>
      <label>
        "Road, direction and place"
        <input
          aria-label="Road, direction and place"
          placeholder="Hwy 9 north, mile 6.8"
          value={edit @obstacle.place}
        />
        <small>"Add each direction of travel as its own obstacle, since the lanes differ."</small>
      </label>
      <label>
        "Kind of obstacle"
        <select value={edit @obstacle.structure}>
          for choice in Structure.all { <option value={choice.name}>{choice.label}</option> }
        </select>
      </label>
      <label>
        "Lanes"
        <select aria-label="Lanes" value={edit @obstacle.lanes}>
          for count in 1..=max_lanes { <option value="{count}">{count}</option> }
        </select>
        <small>
          "Lane 1 is on the driver's left, and lanes are added or removed on the right."
        </small>
      </label>
      if @problem is some(message) { <p class="alert danger" role="alert">{message}</p> }
      <footer>
        <button type="button" on.click={on.close()}>"Cancel"</button>
        <button class="primary">"Save obstacle"</button>
      </footer>
    </form>
  </dialog.AlertDialog>
}
