// The notebook, and every way to change it.
import json { Json }
import time { Date }
import ./evidence { Evidence, Note, Repaving, ShelfLife, TripId }
import ./logged
import ./records { Lane, Obstacle, ObstacleId, Reading, Route, RouteId, Settings, Trip }

part merging/absorbing

// The claims are checked when a notebook is read from storage or a file, and proved for each
// change. So a crib sheet can't skip an obstacle, and a strike can't be left in a lane that's gone.
pub type Notebook {
  pub readonly obstacles: Map<ObstacleId, Obstacle>,
  pub readonly routes: Map<RouteId, Route>,
  pub readonly trips: Map<TripId, Trip>,
  pub settings: Settings,
  pub is_example: Bool = false,
}
  claim every id, obstacle in @obstacles { obstacle.id == id }
  // allow(slow-guard): it looks at each stop once.
  claim every id, route in @routes { route.id == id and has_stops(@obstacles, route) }
  // allow(slow-guard): it looks at each reading once.
  claim every id, trip in @trips { trip.id == id and has_place_for(@obstacles, trip) }
  // No other change touches the trips or takes an obstacle away, even one that's added later.
  claim every method except [save_trip, remove_trip, remove_obstacle, absorb] {
    identical(@trips, old @trips)
  }
  claim every method except [save_obstacle, remove_obstacle, absorb] {
    identical(@obstacles, old @obstacles)
  }
  claim every method except [save_route, extend_route, remove_route, remove_obstacle, absorb] {
    identical(@routes, old @routes)
  }

pub Notebook is Json

pub fn Notebook.new(settings: Settings = Settings {}) -> Notebook {
  Notebook { obstacles: Map(), routes: Map(), trips: Map(), settings }
}

fn has_stops(obstacles: Map<ObstacleId, Obstacle>, route: Route) -> Bool {
  route.stops.all(id => obstacles.has(id))
}

fn has_place_for(obstacles: Map<ObstacleId, Obstacle>, trip: Trip) -> Bool {
  trip.repaved.all(id => obstacles.has(id))
    and trip.readings.all(it => obstacles.get(it.obstacle) is some(over) and it.lane <= over.lanes)
}

pub table Refusal | message: Str {
  lane_has_notes  | "A lane that has notes can't be removed."
  place_is_gone   | "An obstacle or a lane in this has since been removed."
  is_outdated     | "This has been changed in another tab or by a merge. Start again from what's saved now."
}

// Each `save` adds a record, or replaces `seen`, which is that record as the screen last had it. So
// nobody saves over a change that they haven't seen.
pub fn Notebook.save_obstacle(edit self, obstacle: Obstacle, seen: read Obstacle? = none) {
  claim if succeeds { @obstacles.get(obstacle.id) == obstacle } else { identical(self, old self) }
  claim identical(@trips, old @trips)
  claim every id: ObstacleId {
    id == obstacle.id or @obstacles.get(id) == (old @obstacles).get(id)
  }

  spec loses_notes = any _, trip in old @trips {
    trip.readings.any(it => it.obstacle == obstacle.id and it.lane > obstacle.lanes)
  }

  claim succeeds == ((old @obstacles).get(obstacle.id) == seen and not loses_notes)

  if @obstacles.get(obstacle.id) != seen { fail Refusal.is_outdated }
  is_cut_off = @trips.any((_, trip) => {
    trip.readings.any(reading => reading.obstacle == obstacle.id and reading.lane > obstacle.lanes)
  })

  if is_cut_off { fail Refusal.lane_has_notes }
  @obstacles[obstacle.id] = obstacle
}

pub fn Notebook.save_route(edit self, route: Route, seen: read Route? = none) {
  claim if succeeds { @routes.get(route.id) == route } else { identical(self, old self) }
  claim every id: RouteId { id == route.id or @routes.get(id) == (old @routes).get(id) }
  claim succeeds
    == ((old @routes).get(route.id) == seen and route.stops.all(id => (old @obstacles).has(id)))

  if @routes.get(route.id) != seen { fail Refusal.is_outdated }
  if not has_stops(@obstacles, route) { fail Refusal.place_is_gone }
  @routes[route.id] = route
}

pub fn Notebook.extend_route(edit self, id: RouteId, stops: [ObstacleId]) {
  claim every other: RouteId {
    other == id or @routes.get(other) == (old @routes).get(other)
  }

  claim if stops.all(stop => (old @obstacles).has(stop)) { succeeds }

  // The stops that it had come first, and then it has all of the new ones and no others.
  claim if succeeds and (old @routes).get(id) is some(before) {
    @routes.get(id) is some(after)
      and after.stops.size >= before.stops.size
      and after.stops[..before.stops.size] == before.stops
      and stops.all(stop => after.stops.has(stop))
      and after.stops.all(stop => before.stops.has(stop) or stops.has(stop))
      and after.name == before.name
  }

  seen = copy (@routes.get(id) else return)
  var route = seen
  spec before = route.stops
  for at, stop in stops {
    invariant route.name == seen.name
    invariant route.stops.size >= before.size and route.stops[..before.size] == before
    invariant stops[..at].all(added => route.stops.has(added))
    invariant route.stops.all(it => before.has(it) or stops.has(it))

    route = route.including(stop, route.stops.size)
  }

  @save_route(route, seen: seen)
}

pub fn Notebook.save_trip(edit self, trip: Trip, seen: read Trip? = none) {
  claim if succeeds { @trips.get(trip.id) == trip } else { identical(self, old self) }
  claim every id, other in old @trips { id == trip.id or @trips.get(id) == other }
  claim every id, _ in @trips { id == trip.id or (old @trips).has(id) }

  spec has_places = trip.repaved.all(id => (old @obstacles).has(id)) and trip.readings.all(it => {
    (old @obstacles).get(it.obstacle) is some(over) and it.lane <= over.lanes
  })

  claim succeeds == ((old @trips).get(trip.id) == seen and has_places)

  if @trips.get(trip.id) != seen { fail Refusal.is_outdated }
  if not has_place_for(@obstacles, trip) { fail Refusal.place_is_gone }
  @trips[trip.id] = trip
}

pub fn Notebook.remove_route(edit self, id: RouteId) {
  claim not @routes.has(id)
  claim every other: RouteId {
    other == id or @routes.get(other) == (old @routes).get(other)
  }

  @routes.retain((other, _) => other != id)
}

pub fn Notebook.remove_trip(edit self, id: TripId) {
  claim not @trips.has(id)
  claim every other: TripId { other == id or @trips.get(other) == (old @trips).get(other) }

  @trips.retain((other, _) => other != id)
}

// Its notes go with it, and it leaves every route.
pub fn Notebook.remove_obstacle(edit self, id: ObstacleId) {
  claim not @obstacles.has(id)
  claim every other: ObstacleId {
    other == id or @obstacles.get(other) == (old @obstacles).get(other)
  }

  // Every route keeps its other stops in order, and every trip keeps all that it found elsewhere.
  claim every key, before in old @routes {
    @routes.get(key) is some(after)
      and after.name == before.name
      and after.stops == before.stops.filter(stop => stop != id)
  }

  claim every key, before in old @trips {
    @trips.get(key) is some(after)
      and (after.day, after.pole, after.title, after.remarks)
        == (before.day, before.pole, before.title, before.remarks)
      and after.readings == before.readings.filter(it => it.obstacle != id)
      and after.repaved == before.repaved.filter(other => other != id)
  }

  claim every key, _ in @routes { (old @routes).has(key) }
  claim every key, _ in @trips { (old @trips).has(key) }

  var obstacles = @obstacles, routes = Map<RouteId, Route>(), trips = Map<TripId, Trip>()
  obstacles.retain((other, _) => other != id)
  prove every other: ObstacleId { other == id or obstacles.get(other) == @obstacles.get(other) }

  for _, route in @routes {
    invariant every key, kept in routes { kept.id == key and has_stops(obstacles, kept) }
    invariant every key, before in @routes {
      _rest.has(key)
        or (routes.get(key) is some(after)
          and after.name == before.name
          and after.stops == before.stops.filter(stop => stop != id))
    }

    shorter = route.without(id)
    prove has_stops(obstacles, shorter)
    routes[route.id] = shorter
  }

  for _, trip in @trips {
    invariant every key, kept in trips { kept.id == key and has_place_for(obstacles, kept) }
    invariant every key, before in @trips { _rest.has(key) or trips.get(key) == before.without(id) }

    shorter = trip.without(id)
    prove has_place_for(obstacles, shorter)
    trips[trip.id] = shorter
  }

  (@obstacles, @routes, @trips) = (obstacles, routes, trips)
}

pub fn Notebook.obstacles_on(self, route: Route) -> List<Obstacle> {
  route.stops.map(id => @obstacles.get(id) else panic("a route names an obstacle that's gone"))
}

fn note_of(trip: Trip, reading: Reading) -> Note {
  Note { trip: trip.id, day: trip.day, kind: reading.kind, height: reading.height }
}

// Gathers what every trip says about one lane.
pub fn Notebook.evidence(self, id: ObstacleId, lane: Lane, since: Date? = none) -> Evidence {
  claim result.notes == logged.notes(self, id, lane) and result.since == since

  // Each note is from this lane of this obstacle, and none from there is left out.
  claim every note in result.notes {
    any _, trip in @trips {
      trip.readings.any(it => it.obstacle == id and it.lane == lane and note == note_of(trip, it))
    }
  }

  claim every _, trip in @trips {
    every it in trip.readings {
      if it.obstacle == id and it.lane == lane { result.notes.has(note_of(trip, it)) }
    }
  }

  // So too for the obstacle's repavings.
  claim every repaving in result.repavings {
    any _, trip in @trips {
      trip.repaved.has(id) and repaving == Repaving { trip: trip.id, day: trip.day }
    }
  }

  claim every _, trip in @trips {
    if trip.repaved.has(id) {
      result.repavings.has(Repaving { trip: trip.id, day: trip.day })
    }
  }

  // So the evidence cancels and contradicts just the notes that the rules do.
  claim every note in result.notes {
    result.is_canceled(note) == (note.kind != :strike and logged.is_paved_over(self, id, note))
  }

  claim every note in result.notes {
    result.vouches(note) == logged.shows_room(self, id, lane, note, since)
  }

  claim logged.are_conflicts(self, id, lane, result.conflicts())

  var notes = List<Note>(), repavings = List<Repaving>()
  for _, trip in @trips {
    here = trip.readings.filter(it => it.obstacle == id and it.lane == lane)
    notes.extend(here.map(reading => note_of(trip, reading)))
    if trip.repaved.has(id) { repavings.push(Repaving { trip: trip.id, day: trip.day }) }
  }

  Evidence { notes, repavings, since }
}

pub fn Notebook.shelf_life(self, obstacle: Obstacle, today: Date) -> ShelfLife {
  claim every note: Note {
    result.is_fresh(note) == logged.is_fresh(self, obstacle, note, today)
  }

  ShelfLife { today, days: @settings.fresh_days(obstacle.structure) }
}

// The latest of the trips that are dated after today, and how many others there are.
pub data Misdated { latest: Trip, others: Int }

pub fn Notebook.misdated(self, today: Date) -> Misdated? {
  claim (result is none) == every _, trip in @trips { trip.day <= today }
  claim if result is some(found) {
    @trips.get(found.latest.id) == found.latest
      and found.others + 1 == @trips.values().count(trip => trip.day > today)
      and every _, trip in @trips { trip.day <= found.latest.day }
  }

  ahead = @trips.values().filter(trip => trip.day > today)
  Misdated { latest: try ahead.max_by(trip => trip.day.day_number()), others: ahead.size - 1 }
}

// The obstacles where one of this trip's notes is part of a conflict that's still open.
pub fn Notebook.conflicts_with(self, trip: Trip) -> List<Obstacle> {
  @obstacles_where(trip, (lane, note) => {
    lane.conflicts().any(it => not it.is_settled and (it.lower == note or it.higher.has(note)))
  })
}

// The obstacles where repaving has canceled one of this trip's passes.
pub fn Notebook.repaved_since(self, trip: Trip) -> List<Obstacle> {
  @obstacles_where(trip, (lane, note) => note.kind == :pass and lane.is_canceled(note))
}

fn Notebook.obstacles_where(self, trip: Trip, holds: fn(Evidence, Note) -> Bool) -> List<Obstacle> {
  found = trip.readings.filter(it => holds(@evidence(it.obstacle, it.lane), note_of(trip, it)))
  @obstacles.values().filter(obstacle => found.any(reading => reading.obstacle == obstacle.id))
}
