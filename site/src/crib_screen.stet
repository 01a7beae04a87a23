// The first screen: a load and a route go in, and the crib sheet comes out.
import icons { Icon }
import json { Json }
import locale
import storage
import time { Date }
import ./crib
import ./crib_rows { CribRows }
import ./height_field { HeightField }
import ./frame { Frame }
import ./heights { Height, Margin, Units, foot, inch, min_height, read_height, read_margin }
import ./outlook
import ./profile { Profile }
import ./records { Route, RouteId }
import ./store
import ./summary { Sign, SurveyList }
import ./verdicts { Load }
import ./words

// The fields as they were last left. A figure that was refused is kept as a blank.
data Plan {
  route: RouteId? = none,
  height: Height = 15 * foot,
  margin: Margin = 6 * inch,
  since: Date? = none,
  is_height_blank: Bool = false,
  is_margin_blank: Bool = false,
}

Plan is Json

// A blank takes less room than any figure, so it replaces a piece of one even if storage is full.
fn Plan.of(route: RouteId?, height: Height?, margin: Margin?, since: Date?) -> Plan {
  Plan {
    route,
    height: height else min_height,
    margin: margin else 0,
    since,
    is_height_blank: height is none,
    is_margin_blank: margin is none,
  }
}

fn Plan.height_text(self, units: Units) -> Text {
  if @is_height_blank { "" } else { units.show_exactly(@height) }
}

fn Plan.margin_text(self, units: Units) -> Text {
  if @is_margin_blank { "" } else { units.show_margin(@margin) }
}

live last_plan = storage.slot("plan", Plan {})

pub fn remember_plan(route: RouteId?, height: Height?, margin: Margin?, since: Date?) {
  @last_plan.set(Plan.of(route, height, margin, since))
}

view CribScreen() at "/" in Frame {
  <title>"Crib sheet · Bridge Clearance Notebook"</title>

  // A bare number means something else in other units, so the fields start over when those change.
  if store.book.routes.is_empty() { <Welcome/> } else { <Planner key={store.units}/> }
}

view Welcome() {
  <h1>"Three steps to your first crib sheet"</h1>
  <ol class="welcome">
    <li class="panel">
      <h2>"Name a route"</h2>
      <p>"List the bridges and wires that it passes under, in driving order."</p>
      <a class="button primary" href="/routes">"Add a route"</a>
    </li>
    <li class="panel">
      <h2>"Log each trip"</h2>
      <p>
        "Note the pole's height, and which lanes it cleared or touched. Each trip narrows the bounds."
      </p>
    </li>
    <li class="panel">
      <h2>"Enter a load"</h2>
      <p>
        "This screen then gives the lane to take at each obstacle, and the places to survey again."
      </p>
    </li>
  </ol>
}

view Planner() {
  var route_id = @last_plan.value.route
  var height_text = @last_plan.value.height_text(store.units)
  var margin_text = @last_plan.value.margin_text(store.units)
  var since = @last_plan.value.since

  live routes = store.book.routes.values()
  live route = @routes.first_where(it => @route_id == it.id) else @routes.first()
  live height = read_height(@height_text, store.units)
  live margin = read_margin(@margin_text, store.units)
  live load = if @height is some(height) and @margin is some(margin) {
    some(Load { height, margin })
  } else {
    none
  }

  live is_in_future = @since is some(day) and day > store.today

  task remember {
    restart on @route_id, @height, @margin, @since

    remember_plan(@route_id, @height, @margin, @since)
  }

  <header>
    <hgroup>
      <h1>"Crib sheet"</h1>
      <p class="screen-only">
        "What past trips with the height pole say about this load, lane by lane."
      </p>
    </hgroup>
    <button class="screen-only" on.click={Window.print()}>
      <Icon name={icons.printer}/>"Print"
    </button>
  </header>
  <div class="load-form screen-only">
    <label>
      "Route"
      <select value={@route?.id} on.change={@route_id = value}>
        for choice in @routes { <option value="{Int(choice.id)}">{choice.name}</option> }
      </select>
    </label>
    <HeightField label="Load height" units={store.units} text={edit @height_text}/>
    <Slider height={@height else (15 * foot)} text={edit @height_text}/>
    <label>
      "Margin"
      <input
        autocomplete="off"
        aria-label="Margin"
        aria-invalid={@margin is none}
        value={edit @margin_text}
      />
      if @margin is some(margin) {
        <small>"Read as {store.units.show_margin(margin)}"</small>
      } else {
        <small class="danger">
          "Write it like {store.units.show_margin(6 * store.units.step)}"
        </small>
      }
    </label>
    <div class="since">
      <label>
        "Trips since"
        <input type="date" max={store.today} aria-invalid={@is_in_future} value={edit @since}/>
      </label>
      // A phone's date picker may have no way to empty the field.
      <button aria-label="Clear the date" on.click={@since = none}>"Clear"</button>
    </div>
  </div>
  if store.is_behind {
    <p class="empty" role="status">
      "There's no crib sheet, since this tab may be missing a strike."
    </p>
  } else if @is_in_future {
    <p class="empty" role="status">"Choose today or an earlier day."</p>
  } else if @route is some(route) and @load is some(load) {
    <Sheet route={route} load={load} since={@since}/>
  } else {
    <p class="empty" role="status">"Enter the load's height and a margin to see its crib sheet."</p>
  }
}

// A slider jumps to where a finger lands, even if it has only come to scroll. So this one heeds
// just a mouse and keys, and the style sheet leaves it off a phone.
view Slider(height: Height, edit text: Text) {
  var is_touched = false

  <input
    type="range"
    aria-label="Try other heights"
    aria-valuetext={@text}
    min={store.units.steps_down(12 * foot)}
    max={store.units.steps_down(19 * foot)}
    value={store.units.steps_up(height)}
    on.pointerdown={@is_touched = event.touch or event.pen}
    on.keydown={@is_touched = false}
    on.input={if not @is_touched { @text = store.units.show(value * store.units.step) }}
  />
}

view Sheet(route: Route, load: Load, since: Date?) {
  live stops = crib.sheet(store.book, route, load, store.today, since: since)

  <p class="print-only">
    <b>{route.name}</b>
    " · load {store.units.show_exactly(load.height)}"
    " · margin {store.units.show_margin(load.margin)}"
    if since is some(day) { " · {words.trips_since(day)}" }
    " · as of {locale.date(store.today)}"
  </p>
  if outlook.route_status(@stops) is some(status) {
    <Sign stops={@stops} status={status} load={load} since={since}/>
    <Profile stops={@stops} load={load}/>
    <div class="sheet">
      <SurveyList stops={@stops} route={route.id} load={load} since={since}/>
      <CribRows stops={@stops} since={since}/>
    </div>
    <p class="muted">
      "Lanes count from the driver's left. A past pass is no guarantee, so run the pole ahead of the load."
    </p>
  } else {
    <p class="empty">"This route has no obstacles yet, so nothing is known about it."</p>
  }
}
