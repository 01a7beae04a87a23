// How an obstacle, a route or a trip is matched with another driver's, renumbered and joined.
part of records

import ./merge_rules

fn Obstacle.is_known_as(self, id: ObstacleId) -> Bool { id == @id or @aliases.has(id) }

// Whether the two come from one original, or from two that someone has paired.
pub fn Obstacle.is_shared_with(self, other: Obstacle) -> Bool {
  claim result == any id: ObstacleId {
    merge_rules.has_id(self, id) and merge_rules.has_id(other, id)
  }

  prove merge_rules.has_id(other, other.id)
  @is_known_as(other.id) or other.aliases.any(id => @is_known_as(id))
}

// Takes in another driver's copy, and is known by all of its ids from then on.
pub fn Obstacle.joined(self, other: Obstacle) -> Obstacle {
  claim merge_rules.is_joined_obstacle(result, self, other)

  learned = ([other.id] + other.aliases).filter(id => not @is_known_as(id))
  Obstacle { ..self, lanes: max(@lanes, other.lanes), aliases: @aliases + learned }
}

// New ids for obstacles. One that isn't listed keeps its own.
pub type Renumbering = Map<ObstacleId, ObstacleId>

fn new_id_of(id: ObstacleId, ids: Renumbering) -> ObstacleId { ids.get(id) else id }

pub fn Obstacle.renumbered(self, ids: Renumbering) -> Obstacle {
  claim merge_rules.is_moved_obstacle(result, self, ids)

  id = new_id_of(@id, ids)
  if id == @id { self } else { Obstacle { ..self, id, aliases: [@id] + @aliases } }
}

pub fn Route.renumbered(self, ids: Renumbering) -> Route {
  claim merge_rules.is_moved_route(result, self, ids)

  Route { ..self, stops: @stops.map(stop => new_id_of(stop, ids)) }
}

// Each stop that's missing goes straight after the one before it on the other route, or else first.
pub fn Route.joined(self, other: Route) -> Route {
  claim merge_rules.is_joined_route(result, self, other.stops)

  var route = self, place: Size = 0
  for at, stop in other.stops {
    invariant merge_rules.is_joined_route(route, self, other.stops[..at])

    spec before = route.stops
    spec cut = min(place, before.size)
    route = route.including(stop, place)
    proof inserting_keeps_order(before, cut, stop, @stops)
    place = (route.stops.find(stop) else panic("it has just been included")) + 1
  }

  route
}

// A stop that isn't one of ours doesn't disturb their order, wherever it's put.
proof fn inserting_keeps_order(
  stops: [ObstacleId],
  at: Int,
  added: ObstacleId,
  ours: [ObstacleId],
) {
  require 0 <= at <= stops.size
  claim ours.has(added)
    or (stops[..at] + [added] + stops[at..]).filter(stop => ours.has(stop))
      == stops.filter(stop => ours.has(stop))
}

pub fn Trip.renumbered(self, ids: Renumbering) -> Trip {
  claim merge_rules.is_moved_trip(result, self, ids)

  Trip {
    ..self,
    readings: @readings.map(it => Reading { ..it, obstacle: new_id_of(it.obstacle, ids) }),
    repaved: @repaved.map(id => new_id_of(id, ids)),
  }
}
