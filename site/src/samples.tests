// Short ways to write notes in tests. Days count from the start of 2026, and heights are in inches.
import time { Date }
import ./evidence { Kind, Note, Repaving, TripId }
import ./heights { Height, inch }
import ./notebook { Notebook }
import ./records { Lane, Obstacle, ObstacleId, Reading, Route, RouteId, Trip }

pub fn day(number: Int) -> Date {
  Date { year: 2026, month: 1, day: 1 }.plus_days(number) else panic("no such day")
}

pub fn inches(count: Int) -> Height { count * inch }

// Each day has one trip.
pub fn note(kind: Kind, height: Int, on_day: Int) -> Note {
  Note { trip: TripId(on_day), day: day(on_day), kind, height: inches(height) }
}

pub fn repaving(on_day: Int) -> Repaving { Repaving { trip: TripId(on_day), day: day(on_day) } }

pub fn bridge(id: Int, lanes: Lane) -> Obstacle {
  Obstacle { id: ObstacleId(id), name: "Bridge {id}", place: "", structure: :bridge, lanes }
}

pub fn route(stops: [Int]) -> Route {
  Route { id: RouteId(1), name: "Route", stops: stops.map(id => ObstacleId(id)) }
}

// Each finding is an obstacle, a lane and what happened there, at the pole's height.
pub fn trip(on_day: Int, pole: Int, findings: [(Int, Lane, Kind)], repaved: [Int] = []) -> Trip {
  Trip {
    id: TripId(on_day),
    day: day(on_day),
    title: "Day {on_day}",
    remarks: "",
    pole: inches(pole),
    readings: findings.map(((id, lane, kind)) => {
      Reading { obstacle: ObstacleId(id), lane, kind, height: inches(pole) }
    }),
    repaved: repaved.map(id => ObstacleId(id)),
  }
}

// The number of a day that's written like 2027-03-01.
pub fn on(date: Str) -> Int {
  (Date.parse(date) else panic("no such day")).day_number() - day(0).day_number()
}

// A notebook whose route passes under one bridge.
pub fn one_bridge(trips: [Trip], lanes: Lane = 1) -> Notebook {
  var book = Notebook()
  book.save_obstacle(bridge(1, lanes))
  book.save_route(route([1]))
  for logged in trips { book.save_trip(logged) }
  book
}

pub fn named(id: Int, name: Str, place: Str = "", aliases: [Int] = []) -> Obstacle {
  Obstacle { ..bridge(id, 1), name, place, aliases: aliases.map(alias => ObstacleId(alias)) }
}

pub fn notebook_of(obstacles: [Obstacle], routes: [Route] = [], trips: [Trip] = []) -> Notebook {
  var book = Notebook()
  for obstacle in obstacles { book.save_obstacle(obstacle) }
  for listed in routes { book.save_route(listed) }
  for logged in trips { book.save_trip(logged) }
  book
}
