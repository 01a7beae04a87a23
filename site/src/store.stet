// The notebook as it's kept in this browser.
import storage
import ./calendar
import ./evidence { TripId }
import ./example { example_notebook }
import ./merging/merge { Merge }
import ./notebook { Notebook }
import ./records { Obstacle, ObstacleId, Route, RouteId, Settings, Trip }
import ./unsaved

const storage_key = "notebook"

// Until it's saved, the example counts back from this day. That stays put while the page is open or
// has a half-written trip, since a correction is refused if its trip has changed.
pub var example_day = unsaved.example_day() else calendar.today

// The `:unsent` area is the one that outlasts a browser's crash.
live slot =
  storage.slot(storage_key, example_notebook(@example_day), area: :unsent, shows_notice: false)

pub live book = @slot.value
pub live units = @book.settings.units
pub live has_save_failed = @slot.has_failed
pub live is_unreadable = @slot.is_unreadable

// A tab is behind if it has changes that it couldn't save, and the saved text is no longer the one
// that they were made to. Until then, the slot follows other tabs by itself.
pub live is_behind = @slot.has_failed and @saved_text != @base_text

var saved_text: Text? = none
var base_text: Text? = none

live other_tabs = storage.watch(storage_key, on.outside_change: read_saved_text())

fn read_saved_text() { @saved_text = Storage.get(:unsent, storage_key) }

fn begin_save() {
  read_saved_text()  // A tab that was frozen hasn't heard of the others' saves.
  if not @slot.has_failed { @base_text = @saved_text }
}

fn change_book<E>(change: pure fn(edit Notebook) fails E) fails E {
  begin_save()
  @slot.change(change)
}

// Ids are random, so that two tabs don't hand out the same one.
pub fn new_id() -> Int { Random.below(1_000_000_000_000) }

// If a route is given, any of the trip's obstacles that it lacks are added to it.
pub fn save_trip(trip: Trip, seen: read Trip?, route: RouteId?) {
  change_book(book => {
    book.save_trip(trip, seen: seen)
    if route is some(id) { book.extend_route(id, trip.obstacles()) }
  })
}

pub fn save_obstacle(obstacle: Obstacle, seen: read Obstacle?) {
  change_book(book => book.save_obstacle(obstacle, seen: seen))
}

pub fn save_route(route: Route, seen: read Route?) {
  change_book(book => book.save_route(route, seen: seen))
}

pub fn remove_trip(id: TripId) { change_book(book => book.remove_trip(id)) }

pub fn remove_obstacle(id: ObstacleId) { change_book(book => book.remove_obstacle(id)) }

pub fn remove_route(id: RouteId) { change_book(book => book.remove_route(id)) }

pub fn change_settings(change: pure fn(edit Settings)) {
  change_book(book => change(edit book.settings))
}

pub fn merge_notebook(plan: Merge) { change_book(book => plan.apply(edit book)) }

pub table TabRefusal | message: Str {
  is_behind          | "Another tab has changed the notebook. Download your changes, reload, and merge them."
}

// A tab that's behind would erase notes that it has never shown.
pub fn replace_notebook(book: Notebook) {
  begin_save()
  if @is_behind { fail TabRefusal.is_behind }
  @slot.set(book)
}

// A notebook that can't be read stays in its place until the next save, which sets it aside.
pub fn unreadable_text() -> Text? {
  Storage.get(:unsent, if @is_unreadable { storage_key } else { "{storage_key}.unread" })
}
