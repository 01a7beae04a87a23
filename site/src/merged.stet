// What a merge does to one obstacle, route or trip.
//
// Only claims use these. They call none of the code that merges, so that a slip there can't change
// them too.
import ./records { Obstacle, ObstacleId, Reading, Renumbering, Route, Trip }

// Where an obstacle's notes and stops belong: with its partner, if it has one.
pub spec fn home(id: ObstacleId, partners: Renumbering) -> ObstacleId { partners.get(id) else id }

pub spec fn has_id(obstacle: Obstacle, id: ObstacleId) -> Bool {
  obstacle.id == id or obstacle.aliases.has(id)
}

spec fn looks_like(one: Obstacle, other: Obstacle) -> Bool {
  (one.name, one.place, one.structure) == (other.name, other.place, other.structure)
}

pub spec fn is_moved_obstacle(after: Obstacle, before: Obstacle, partners: Renumbering) -> Bool {
  after.id == home(before.id, partners)
    and looks_like(after, before)
    and after.lanes == before.lanes
    and every id: ObstacleId { has_id(after, id) == (has_id(before, id) or id == after.id) }
}

pub spec fn is_moved_route(after: Route, before: Route, partners: Renumbering) -> Bool {
  (after.id, after.name) == (before.id, before.name)
    and after.stops == before.stops.map(stop => home(stop, partners))
}

// Each note is at its own obstacle's home, and nothing else has changed.
pub spec fn is_moved_trip(after: Trip, before: Trip, partners: Renumbering) -> Bool {
  (after.id, after.day, after.title, after.remarks, after.pole)
      == (before.id, before.day, before.title, before.remarks, before.pole)
    and after.readings
      == before.readings.map(it => Reading { ..it, obstacle: home(it.obstacle, partners) })
    and after.repaved == before.repaved.map(id => home(id, partners))
}

// It's ours, with the greater number of lanes and the ids of both.
pub spec fn is_joined_obstacle(after: Obstacle, our: Obstacle, their: Obstacle) -> Bool {
  learns_nothing = every id: ObstacleId { not has_id(their, id) or has_id(our, id) }
  after.id == our.id
    and looks_like(after, our)
    and after.lanes == max(our.lanes, their.lanes)
    and (not learns_nothing or after.aliases == our.aliases)
    and every id: ObstacleId { has_id(after, id) == (has_id(our, id) or has_id(their, id)) }
}

// It's ours, in our order, with the stops of both and no others.
pub spec fn is_joined_route(after: Route, our: Route, their_stops: [ObstacleId]) -> Bool {
  (after.id, after.name) == (our.id, our.name)
    and after.stops.filter(stop => our.stops.has(stop)) == our.stops
    and every id: ObstacleId {
      after.stops.has(id) == (our.stops.has(id) or their_stops.has(id))
    }
}

pub spec fn is_named_apart(name: Str, their_name: Str, is_used: Bool) -> Bool {
  if is_used { name == "{their_name} (merged)" } else { name == their_name }
}
