// The things that a notebook holds.
import json { Json }
import time { Date }
import ./evidence { Kind, TripId }
import ./heights { Height, Units }

part merging/joining

pub type ObstacleId = distinct Int
pub type RouteId = distinct Int

pub const max_lanes = 6

// Lanes are numbered from the driver's left.
pub type Lane = Int where 1 <= it <= max_lanes

// A sign gantry is as rigid as a bridge, and a signal hangs like a wire.
pub table Structure | label: Str | can_sag: Bool {
  bridge            | "Bridge"   | false
  wire              | "Wire"     | true
  gantry            | "Gantry"   | false
  signal            | "Signal"   | true
}

pub Structure is Json

// Something over the road, as it's met in one direction of travel. Its aliases are the ids that it
// has in other drivers' notebooks, which are learned by merging.
pub data Obstacle {
  key id: ObstacleId,
  name: Text,
  place: Text,
  structure: Structure,
  lanes: Lane,
  aliases: List<ObstacleId> = [],
}

pub Obstacle is Json

pub fn Obstacle.lane_numbers(self) -> List<Lane> { List.filled_by(@lanes, index => index + 1) }

// The stops are in driving order.
pub data Route { key id: RouteId, name: Text, stops: List<ObstacleId> }
  where Set.of(stops).size == stops.size

pub Route is Json

// A stop that's on the route already stays where it is.
pub fn Route.including(take self, id: ObstacleId, place: Size) -> Route {
  claim result.id == old @id and result.name == old @name and result.stops.has(id)
  claim (old @stops).all(stop => result.stops.has(stop))
  claim result.stops.filter(stop => stop != id) == (old @stops).filter(stop => stop != id)

  if not @stops.has(id) { @stops.insert(min(place, @stops.size), id) }
  self
}

pub fn Route.without(self, id: ObstacleId) -> Route {
  claim result.id == @id and result.stops.all(stop => stop != id and @stops.has(stop))
  claim result.stops == @stops.filter(stop => stop != id)

  Route { ..self, stops: @stops.filter(stop => stop != id) }
}

pub data Reading { obstacle: ObstacleId, lane: Lane, kind: Kind, height: Height }
pub Reading is Json

// A trip with no pole can still report measurements and repaving.
pub data Trip {
  key id: TripId,
  day: Date,
  title: Text,
  remarks: Text,
  pole: Height?,
  readings: List<Reading>,
  repaved: List<ObstacleId>,
} where readings.all(reading => reading.kind == :measurement or pole == reading.height)

pub Trip is Json

pub fn Trip.without(self, id: ObstacleId) -> Trip {
  claim result.id == @id and result.repaved.all(other => other != id and @repaved.has(other))
  claim result.readings.all(reading => reading.obstacle != id and @readings.has(reading))

  // What the trip found anywhere else is kept, with its date.
  claim result.day == @day and result.pole == @pole
  claim @readings.all(reading => reading.obstacle == id or result.readings.has(reading))
  claim @repaved.all(other => other == id or result.repaved.has(other))

  readings = @readings.filter(reading => reading.obstacle != id)
  Trip { ..self, readings, repaved: @repaved.filter(other => other != id) }
}

// An obstacle is listed once for each thing that was found there.
pub fn Trip.obstacles(self) -> List<ObstacleId> {
  @readings.map(reading => reading.obstacle) + @repaved
}

pub fn Trip.count(self, kind: Kind) -> Int { @readings.count(reading => reading.kind == kind) }

pub type Days = Int where 1 <= it <= 3650, "Choose from 1 to 3,650 days."

// The days are how long a note stays fresh, for rigid obstacles and for those that can sag.
pub data Settings { units: Units = :feet, rigid_days: Days = 365, sagging_days: Days = 180 }
pub Settings is Json

pub fn Settings.fresh_days(self, structure: Structure) -> Days {
  if structure.can_sag { @sagging_days } else { @rigid_days }
}
