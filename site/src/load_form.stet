// The controls above a crib sheet.
import time { Date }
import ./calendar
import ./height_field { HeightField, MarginField }
import ./heights { Units, foot, read_height, read_margin }
import ./records { Route, RouteId }
import ./store
import ./verdicts { Load }

// A first visit starts with this, and so does the slider while there's no load.
pub const usual_height = 15 * foot

// What's in the controls, with the figures as they were typed.
pub data LoadFields { route: RouteId?, height: Text, margin: Text, since: Date? }

pub fn LoadFields.load(self, units: Units) -> Load? {
  Load { height: try read_height(@height, units), margin: try read_margin(@margin, units) }
}

// The first route stands in if none has been chosen, or the chosen one has been deleted.
pub fn LoadFields.route_among(self, routes: [Route]) -> Route? {
  routes.first_where(it => @route == it.id) else routes.first()
}

pub fn LoadFields.is_dated_after(self, today: Date) -> Bool { @since is some(day) and day > today }

pub view LoadForm(edit fields: LoadFields) {
  live routes = store.book.routes.values()

  <div class="load-form screen-only">
    <label>
      "Route"
      <select value={@fields.route_among(@routes)?.id} on.change={@fields.route = value}>
        for choice in @routes { <option value="{Int(choice.id)}">{choice.name}</option> }
      </select>
    </label>
    <HeightField label="Load height" units={store.units} text={edit @fields.height}/>
    <Slider text={edit @fields.height}/>
    <MarginField units={store.units} text={edit @fields.margin}/>
    <div class="since">
      <label>
        "Trips since"
        <input
          type="date"
          max={calendar.today}
          aria-invalid={@fields.is_dated_after(calendar.today)}
          value={edit @fields.since}
        />
      </label>
      // A phone's date picker may have no way to empty the field.
      <button aria-label="Clear the date" on.click={@fields.since = none}>"Clear"</button>
    </div>
  </div>
}

// A slider jumps to where a finger lands, even if it has only come to scroll. So this one heeds
// just a mouse and keys, and the style sheet leaves it off a phone.
view Slider(edit text: Text) {
  var is_touched = false

  live height = read_height(@text, store.units) else usual_height

  <input
    type="range"
    aria-label="Try other heights"
    aria-valuetext={@text}
    min={store.units.steps_down(12 * foot)}
    max={store.units.steps_down(19 * foot)}
    value={store.units.steps_up(@height)}
    on.pointerdown={@is_touched = event.touch or event.pen}
    on.keydown={@is_touched = false}
    on.input={if not @is_touched { @text = store.units.show(value * store.units.step) }}
  />
}
