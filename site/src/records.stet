// The things that a notebook holds.
import json { Json }
import time { Date }
import ./evidence { Kind, TripId }
import ./heights { Height, Units }
import ./merging/merge_rules

pub type ObstacleId = distinct Int
pub type RouteId = distinct Int

pub const max_lanes = 6

// Lanes are numbered from the driver's left.
pub type Lane = Int where 1 <= it <= max_lanes

// A sign gantry is as rigid as a bridge, and a signal hangs like a wire.
pub table Structure | label: Str | can_sag: Bool {
  bridge            | "Bridge"   | false
  wire              | "Wire"     | true
  gantry            | "Gantry"   | false
  signal            | "Signal"   | true
}

pub Structure is Json

// Something over the road, as it's met in one direction of travel. Its aliases are the ids that it
// has in other drivers' notebooks, which are learned by merging.
pub data Obstacle {
  key id: ObstacleId,
  name: Text,
  place: Text,
  structure: Structure,
  lanes: Lane,
  aliases: List<ObstacleId> = [],
}

pub Obstacle is Json

fn Obstacle.is_known_as(self, id: ObstacleId) -> Bool { id == @id or @aliases.has(id) }

// Whether the two come from one original, or from two that someone has paired.
pub fn Obstacle.is_shared_with(self, other: Obstacle) -> Bool {
  claim result == any id: ObstacleId {
    merge_rules.has_id(self, id) and merge_rules.has_id(other, id)
  }

  prove merge_rules.has_id(other, other.id)
  @is_known_as(other.id) or other.aliases.any(id => @is_known_as(id))
}

// Takes in another driver's copy, and is known by all of its ids from then on.
pub fn Obstacle.joined(self, other: Obstacle) -> Obstacle {
  claim merge_rules.is_joined_obstacle(result, self, other)

  learned = ([other.id] + other.aliases).filter(id => not @is_known_as(id))
  Obstacle { ..self, lanes: max(@lanes, other.lanes), aliases: @aliases + learned }
}

// New ids for obstacles. One that isn't listed keeps its own.
pub type Renumbering = Map<ObstacleId, ObstacleId>

fn new_id_of(id: ObstacleId, ids: Renumbering) -> ObstacleId { ids.get(id) else id }

pub fn Obstacle.renumbered(self, ids: Renumbering) -> Obstacle {
  claim merge_rules.is_moved_obstacle(result, self, ids)

  id = new_id_of(@id, ids)
  if id == @id { self } else { Obstacle { ..self, id, aliases: [@id] + @aliases } }
}

pub fn Obstacle.lane_numbers(self) -> List<Lane> { List.filled_by(@lanes, index => index + 1) }

// The stops are in driving order.
pub data Route { key id: RouteId, name: Text, stops: List<ObstacleId> }
  where Set.of(stops).size == stops.size

pub Route is Json

// A stop that's on the route already stays where it is.
pub fn Route.including(take self, id: ObstacleId, place: Size) -> Route {
  claim result.id == old @id and result.name == old @name and result.stops.has(id)
  claim (old @stops).all(stop => result.stops.has(stop))
  claim result.stops.filter(stop => stop != id) == (old @stops).filter(stop => stop != id)

  if not @stops.has(id) { @stops.insert(min(place, @stops.size), id) }
  self
}

pub fn Route.without(self, id: ObstacleId) -> Route {
  claim result.id == @id and result.stops.all(stop => stop != id and @stops.has(stop))
  claim result.stops == @stops.filter(stop => stop != id)

  Route { ..self, stops: @stops.filter(stop => stop != id) }
}

pub fn Route.renumbered(self, ids: Renumbering) -> Route {
  claim merge_rules.is_moved_route(result, self, ids)

  Route { ..self, stops: @stops.map(stop => new_id_of(stop, ids)) }
}

// Each stop that's missing goes straight after the one before it on the other route, or else first.
pub fn Route.joined(self, other: Route) -> Route {
  claim merge_rules.is_joined_route(result, self, other.stops)

  var route = self, place: Size = 0
  for at, stop in other.stops {
    invariant merge_rules.is_joined_route(route, self, other.stops[..at])

    spec before = route.stops
    spec cut = min(place, before.size)
    route = route.including(stop, place)
    proof inserting_keeps_order(before, cut, stop, @stops)
    place = (route.stops.find(stop) else panic("it has just been included")) + 1
  }

  route
}

// A stop that isn't one of ours doesn't disturb their order, wherever it's put.
proof fn inserting_keeps_order(
  stops: [ObstacleId],
  at: Int,
  added: ObstacleId,
  ours: [ObstacleId],
) {
  require 0 <= at <= stops.size
  claim ours.has(added)
    or (stops[..at] + [added] + stops[at..]).filter(stop => ours.has(stop))
      == stops.filter(stop => ours.has(stop))
}

pub data Reading { obstacle: ObstacleId, lane: Lane, kind: Kind, height: Height }
pub Reading is Json

// A trip with no pole can still report measurements and repaving.
pub data Trip {
  key id: TripId,
  day: Date,
  title: Text,
  remarks: Text,
  pole: Height?,
  readings: List<Reading>,
  repaved: List<ObstacleId>,
} where readings.all(reading => reading.kind == :measurement or pole == reading.height)

pub Trip is Json

pub fn Trip.without(self, id: ObstacleId) -> Trip {
  claim result.id == @id and result.repaved.all(other => other != id and @repaved.has(other))
  claim result.readings.all(reading => reading.obstacle != id and @readings.has(reading))

  // What the trip found anywhere else is kept, with its date.
  claim result.day == @day and result.pole == @pole
  claim @readings.all(reading => reading.obstacle == id or result.readings.has(reading))
  claim @repaved.all(other => other == id or result.repaved.has(other))

  readings = @readings.filter(reading => reading.obstacle != id)
  Trip { ..self, readings, repaved: @repaved.filter(other => other != id) }
}

pub fn Trip.renumbered(self, ids: Renumbering) -> Trip {
  claim merge_rules.is_moved_trip(result, self, ids)

  Trip {
    ..self,
    readings: @readings.map(it => Reading { ..it, obstacle: new_id_of(it.obstacle, ids) }),
    repaved: @repaved.map(id => new_id_of(id, ids)),
  }
}

// An obstacle is listed once for each thing that was found there.
pub fn Trip.obstacles(self) -> List<ObstacleId> {
  @readings.map(reading => reading.obstacle) + @repaved
}

pub fn Trip.count(self, kind: Kind) -> Int { @readings.count(reading => reading.kind == kind) }

pub type Days = Int where 1 <= it <= 3650, "Choose from 1 to 3,650 days."

// The days are how long a note stays fresh, for rigid obstacles and for those that can sag.
pub data Settings { units: Units = :feet, rigid_days: Days = 365, sagging_days: Days = 180 }
pub Settings is Json

pub fn Settings.fresh_days(self, structure: Structure) -> Days {
  if structure.can_sag { @sagging_days } else { @rigid_days }
}
