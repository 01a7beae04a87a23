// Short ways to write notes in tests. Days count from the start of 2026, and heights are in inches.
import time { Date }
import ./evidence { Kind, Note, Repaving, TripId }
import ./heights { Height, inch }
import ./notebook { Notebook }
import ./records { Lane, Obstacle, ObstacleId, Reading, Route, RouteId, Trip }

pub fn day(number: Int) -> Date {
  Date { year: 2026, month: 1, day: 1 }.plus_days(number) else panic("no such day")
}

pub fn inches(count: Int) -> Height { count * inch }

// Each day has one trip.
pub fn note(kind: Kind, height: Int, on_day: Int) -> Note {
  Note { trip: TripId(on_day), day: day(on_day), kind, height: inches(height) }
}

pub fn repaving(on_day: Int) -> Repaving { Repaving { trip: TripId(on_day), day: day(on_day) } }

pub fn bridge(id: Int, lanes: Lane) -> Obstacle {
  Obstacle { id: ObstacleId(id), name: "Bridge {id}", place: "", structure: :bridge, lanes }
}

pub fn route(stops: [Int]) -> Route {
  Route { id: RouteId(1), name: "Route", stops: stops.map(id => ObstacleId(id)) }
}

// Each finding is an obstacle, a lane and what happened there, at the pole's height.
pub fn trip(on_day: Int, pole: Int, findings: [(Int, Lane, Kind)], repaved: [Int] = []) -> Trip {
  Trip {
    id: TripId(on_day),
    day: day(on_day),
    title: "Day {on_day}",
    remarks: "",
    pole: inches(pole),
    readings: findings.map(((id, lane, kind)) => {
      Reading { obstacle: ObstacleId(id), lane, kind, height: inches(pole) }
    }),
    repaved: repaved.map(id => ObstacleId(id)),
  }
}

// The number of a day that's written like 2027-03-01.
pub fn on(date: Str) -> Int {
  (Date.parse(date) else panic("no such day")).day_number() - day(0).day_number()
}

pub fn named(id: Int, name: Str, place: Str = "", aliases: [Int] = []) -> Obstacle {
  Obstacle { ..bridge(id, 1), name, place, aliases: aliases.map(alias => ObstacleId(alias)) }
}

pub fn main_route(stops: [Int], id: Int = 1) -> Route {
  Route { ..route(stops), id: RouteId(id), name: "Main" }
}

pub fn named_trip(title: Str, date: Str, pole: Int, findings: [(Int, Lane, Kind)]) -> Trip {
  Trip { ..trip(on(date), pole, findings), title }
}

pub fn notebook_of(obstacles: [Obstacle], routes: [Route] = [], trips: [Trip] = []) -> Notebook {
  var book = Notebook()
  for obstacle in obstacles { book.save_obstacle(obstacle) }
  for listed in routes { book.save_route(listed) }
  for logged in trips { book.save_trip(logged) }
  book
}

// A notebook whose route passes under one bridge.
pub fn one_bridge(trips: [Trip], lanes: Lane = 1) -> Notebook {
  notebook_of([bridge(1, lanes)], routes: [route([1])], trips: trips)
}

pub const ash = 1
pub const birch = 2
pub const cedar = 3

// "Main" passes under Ash, Birch and Cedar, and one trip cleared all three at 17' 0".
pub fn three_bridges(passed: Str = "2026-12-31") -> Notebook {
  notebook_of(
    [named(ash, "Ash"), named(birch, "Birch"), named(cedar, "Cedar")],
    routes: [main_route([ash, birch, cedar])],
    trips: [trip(on(passed), 204, [(ash, 1, :pass), (birch, 1, :pass), (cedar, 1, :pass)])],
  )
}
