// The notebook as it's kept in this browser, and today's date.
import locale
import storage
import time { Date }
import ./evidence { TripId }
import ./example { example_notebook }
import ./records { Obstacle, ObstacleId, Route, RouteId, Trip }

pub var today = local_today()

live slot = storage.slot("notebook", example_notebook(@today), area: :unsent)

pub live book = @slot.value
pub live units = @book.settings.units

fn local_today() -> Date { locale.local_date(Clock.now()) else time.date(Clock.now()) }

// Evidence goes on aging in a tab that's left open.
task follow_calendar {
  loop {
    await sleep(1m)
    @today = local_today()
  }
}

// Ids are random, so that two tabs don't hand out the same one.
pub fn new_id() -> Int { Random.below(1_000_000_000_000) }

// If a route is given, any of the trip's obstacles that it lacks are added to it.
pub fn save_trip(trip: Trip, route: RouteId?) {
  @slot.change(book => {
    book.save_trip(trip)
    if route is some(id) { book.extend_route(id, trip.obstacles()) }
  })
}

pub fn save_obstacle(obstacle: Obstacle) { @slot.change(book => book.save_obstacle(obstacle)) }

pub fn save_route(route: Route) { @slot.change(book => book.save_route(route)) }

pub fn remove_trip(id: TripId) { @slot.change(book => book.remove_trip(id)) }

pub fn remove_obstacle(id: ObstacleId) { @slot.change(book => book.remove_obstacle(id)) }

pub fn remove_route(id: RouteId) { @slot.change(book => book.remove_route(id)) }
