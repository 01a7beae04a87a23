// The first screen: a load and a route go in, and the crib sheet comes out.
import icons { Icon }
import locale
import time { Date }
import ./calendar
import ./crib
import ./crib_rows { CribRows }
import ./frame { Frame }
import ./load_form { LoadFields, LoadForm }
import ./outlook
import ./profile { Profile }
import ./records { Route }
import ./remembering
import ./store
import ./summary { Sign, SurveyList }
import ./verdicts { Load }
import ./words

view CribScreen() at "/" in Frame {
  <title>"Crib sheet · Bridge Clearance Notebook"</title>

  // A bare number means something else in other units, so the fields start over when those change.
  if store.book.routes.is_empty() { <Welcome/> } else { <Planner key={store.units}/> }
}

view Welcome() {
  <h1>"Three steps to your first crib sheet"</h1>
  <ol class="welcome">
    <li class="panel">
      <h2>"Name a route"</h2>
      <p>"List the bridges and wires that it passes under, in driving order."</p>
      <a class="button primary" href="/routes">"Add a route"</a>
    </li>
    <li class="panel">
      <h2>"Log each trip"</h2>
      <p>
        "Note the pole's height, and which lanes it cleared or touched. Each trip narrows the bounds."
      </p>
    </li>
    <li class="panel">
      <h2>"Enter a load"</h2>
      <p>
        "This screen then gives the lane to take at each obstacle, and the places to survey again."
      </p>
    </li>
  </ol>
}

view Planner() {
  var fields = remembering.last_fields(store.units)

  live memory = remembering.remember(@fields, store.units)

  <header>
    <hgroup>
      <h1>"Crib sheet"</h1>
      <p class="screen-only">
        "What past trips with the height pole say about this load, lane by lane."
      </p>
    </hgroup>
    <button class="screen-only" on.click={Window.print()}>
      <Icon name={icons.printer}/>"Print"
    </button>
  </header>
  <LoadForm fields={edit @fields}/>
  <Answer fields={@fields}/>
}

// The crib sheet, or why there isn't one.
view Answer(fields: LoadFields) {
  live route = fields.route_among(store.book.routes.values())
  live load = fields.load(store.units)

  if store.is_behind {
    <NoSheet why="There's no crib sheet, since this tab may be missing a strike."/>
  } else if fields.is_dated_after(calendar.today) {
    <NoSheet why="Choose today or an earlier day."/>
  } else if @route is some(route) and @load is some(load) {
    <Sheet route={route} load={load} since={fields.since}/>
  } else {
    <NoSheet why="Enter the load's height and a margin to see its crib sheet."/>
  }
}

view NoSheet(why: Str) { <p class="empty" role="status">{why}</p> }

view Sheet(route: Route, load: Load, since: Date?) {
  live stops = crib.sheet(store.book, route, load, calendar.today, since: since)

  <p class="print-only">
    <b>{route.name}</b>
    " · load {store.units.show_exactly(load.height)}"
    " · margin {store.units.show_margin(load.margin)}"
    if since is some(day) { " · {words.trips_since(day)}" }
    " · as of {locale.date(calendar.today)}"
  </p>
  if outlook.route_status(@stops) is some(status) {
    <Sign stops={@stops} status={status} load={load} since={since}/>
    <Profile stops={@stops} load={load}/>
    <div class="sheet">
      <SurveyList stops={@stops} route={route.id} load={load} since={since}/>
      <CribRows stops={@stops} since={since}/>
    </div>
    <p class="muted">
      "Lanes count from the driver's left. A past pass is no guarantee, so run the pole ahead of the load."
    </p>
  } else {
    <p class="empty">"This route has no obstacles yet, so nothing is known about it."</p>
  }
}
