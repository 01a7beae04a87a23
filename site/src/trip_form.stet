// The form for logging a trip, or correcting one.
import icons { Icon }
import locale
import router
import widgets/dialog
import widgets/toasts
import ./calendar
import ./deleting
import ./draft { Draft }
import ./evidence { TripId }
import ./height_field { HeightField }
import ./frame { Frame }
import ./obstacle_picker { ObstaclePicker }
import ./records { Obstacle, ObstacleId, RouteId, Trip }
import ./store
import ./unsaved
import ./visit_row { VisitRow }

// A link can name the route or the one obstacle to start with.
view NewTrip(route: Int? = none, obstacle: Int? = none) at "/trips/new" in Frame {
  var id = TripId(store.new_id())

  <title>"Log a trip · Bridge Clearance Notebook"</title>
  <h1>"Log a trip"</h1>
  <TripForm start={new_draft(@id, route, obstacle)}/>
}

fn new_draft(id: TripId, route: Int?, obstacle: Int?) -> Draft {
  var draft = Draft { id, day: calendar.today, units: store.units }
  if obstacle is some(number) and store.book.obstacles.get(ObstacleId(number)) is some(found) {
    draft.title = "Visit to {found.name}"
    draft.add(found)
  } else if route is some(number) {
    draft.follow_route(store.book, RouteId(number))
  }

  draft
}

view EditTrip(id: Int) at "/trips/{id}" in Frame {
  <title>"Correct a trip · Bridge Clearance Notebook"</title>
  if store.book.trips.get(TripId(id)) is some(trip) {
    <header>
      <h1>"Correct a trip"</h1>
      <button class="ghost" on.click={deleting.delete_trip(trip)}>
        <Icon name={icons.trash}/>"Delete trip"
      </button>
    </header>
    <TripForm start={Draft.of(trip, store.book)}/>
  } else {
    <p class="empty">"This trip isn't in the notebook."</p>
  }
}

view TripForm(start: Draft) {
  var address: Text = router.url
  var restored = unsaved.find(@address)
  var draft = @restored?.draft else start
  var untouched = start
  var as_opened: Trip? = if @restored is some(it) {
    it.as_opened
  } else {
    store.book.trips.get(start.id)
  }

  var problem: Text? = none

  live strays = @draft.strays(store.book).map(obstacle => obstacle.name)
  live leaving = router.hold_before_leaving(@draft != @untouched, "Leave without saving this trip?")

  task follow_draft {
    restart on @draft

    @problem = none
    if @draft == @untouched { return unsaved.forget(@address) }
    form = unsaved.Form { draft: @draft, as_opened: @as_opened, example_day: store.example_day }
    unsaved.keep(@address, form)
  }

  fn discard() {
    unsaved.forget(@address)
    @leaving.go_on()
  }

  fn save() {
    trip = @draft.finish(calendar.today) catch lack {
      @problem = lack.message()
      return
    }

    route = if @draft.adds_strays { @draft.route } else { none }
    store.save_trip(trip, @as_opened, route) catch refusal {
      @problem = refusal.message
      return
    }

    unsaved.forget(@address)
    if not store.has_save_failed { announce(trip) }
    router.push("/trips")
  }

  <form on.submit={save()}>
    if @restored is not none {
      <p class="alert" role="status">
        "This is what you had written here, and it hasn't been saved yet."
      </p>
    }
    <div class="facts">
      <label>"Date" <input type="date" value={edit @draft.day}/></label>
      <HeightField label="Pole height" units={@draft.units} text={edit @draft.pole}/>
      <label>"Name of trip" <input value={edit @draft.title}/></label>
    </div>
    <Pickers draft={edit @draft}/>
    if @draft.visits.is_empty() {
      <p class="empty">"Choose the route that you drove, or add obstacles one at a time."</p>
    } else {
      <p class="muted">
        "Mark only the lanes that the pole went through. They count from the driver's left."
      </p>
      <ul class="visits">
        for index, visit in @draft.visits key visit.id {
          <VisitRow visit={edit @draft.visits[index]} units={@draft.units}/>
        }
      </ul>
    }
    if not @strays.is_empty() {
      <label>
        <input type="checkbox" checked={edit @draft.adds_strays}/>
        "Add {locale.list(@strays)} to the end of the route, so that its crib sheets cover that too"
      </label>
    }
    <label>"Remarks" <textarea value={edit @draft.remarks}></textarea></label>
    if @problem is some(message) { <p class="alert danger" role="alert">{message}</p> }
    <footer>
      <button class="primary">"Save trip"</button>
      <a class="button ghost" href="/trips">"Cancel"</a>
    </footer>
  </form>
  if @leaving.is_held {
    <dialog.AlertDialog aria-label="Unsaved trip" on.close={@leaving.cancel()}>
      <h2>"Leave without saving this trip?"</h2>
      <footer>
        <button autofocus on.click={@leaving.cancel()}>"Keep writing"</button>
        <button class="danger" on.click={discard()}>"Discard"</button>
      </footer>
    </dialog.AlertDialog>
  }
}

view Pickers(edit draft: Draft) {
  fn choose_route(id: RouteId) {
    book = store.book
    @draft.follow_route(book, id)
  }

  <div class="pickers">
    <label>
      "Route driven"
      <select value={@draft.route} on.change={if value is some(id) { choose_route(id) }}>
        <option value="">"Choose a route…"</option>
        for _, route in store.book.routes { <option value="{Int(route.id)}">{route.name}</option> }
      </select>
    </label>
    <ObstaclePicker listed={@draft.visits.map(visit => visit.id)} on.pick={@draft.add(value)}/>
  </div>
}

// A surprise is worth hearing about at once, while the driver still remembers the place.
fn announce(trip: Trip) {
  var warnings = ""
  if names(store.book.conflicts_with(trip)) is some(places) {
    warnings.add(" It conflicts with other notes at {places}, where the lower figure governs.")
  }

  if names(store.book.repaved_since(trip)) is some(places) {
    warnings.add(" Its passes at {places} don't count, since repaving is logged that day or later.")
  }

  if warnings.is_empty() { return toasts.show("Trip saved.", kind: :success) }
  toasts.show("Trip saved.{warnings}", kind: :warning, duration: 12s)
}

fn names(obstacles: [Obstacle]) -> Text? {
  if obstacles.is_empty() { none } else { locale.list(obstacles.map(obstacle => obstacle.name)) }
}
