// A field for finding an obstacle by typing, which can also add one that isn't in the notebook.
import text_search
import widgets/combobox { Combobox }
import ./obstacle_dialog { ObstacleDialog }
import ./records { Obstacle, ObstacleId }
import ./store

type Choice = existing(Obstacle) | create

pub view ObstaclePicker(listed: List<ObstacleId>, on.pick: Obstacle) {
  var typed = ""
  var adding: Obstacle? = none

  live matches = store.book.obstacles.values().filter(it => {
    not listed.has(it.id) and text_search.contains("{it.name} {it.place}", @typed.trim())
  })

  live choices = @matches.first_items(50).map(it => Choice.existing(it)) + [Choice.create]

  fn choose(choice: Choice) {
    match choice {
      :existing(obstacle) => on.pick(obstacle)
      :create => @adding = obstacle_dialog.blank(@typed.trim())
    }

    @typed = ""
  }

  <label>
    "Add an obstacle"
    <Combobox
      aria-label="Add an obstacle"
      placeholder="Find one, or name a new one"
      mode={:auto_highlight}
      text={@typed}
      options={@choices}
      on.input={@typed = value}
      on.pick={choose(value)}
    >
      view row(choice) {
        match choice {
          :existing(obstacle) => <div class="titled">
            {obstacle.name}<small>{obstacle.place}</small>
          </div>
          :create => <b>"New obstacle…"</b>
        }
      }
    </Combobox>
  </label>
  if @adding is some(start) {
    <ObstacleDialog
      key={start.id}
      start={start}
      on.save={on.pick(value)}
      on.close={@adding = none}
    />
  }
}
