// How a notebook takes in another. It's a part of notebook.stet, which alone may write the fields.
part of notebook

import ../records { Renumbering }
import ./merge_rules

// The same notebook, with its obstacles under the ids that another driver knows them by.
pub fn Notebook.renumbered(self, ids: Renumbering) -> Notebook {
  proved require every id, _ in @obstacles {
    every other, _ in @obstacles {
      id == other or merge_rules.home(id, ids) != merge_rules.home(other, ids)
    }
  }

  claim every id, it in @obstacles {
    result.obstacles.get(merge_rules.home(id, ids)) is some(moved)
      and merge_rules.is_moved_obstacle(moved, it, ids)
  }

  claim every new_id, _ in result.obstacles {
    any id, _ in @obstacles { merge_rules.home(id, ids) == new_id }
  }

  claim every id, _ in result.routes { @routes.has(id) }
  claim every id, it in @routes {
    result.routes.get(id) is some(moved) and merge_rules.is_moved_route(moved, it, ids)
  }

  claim every id, _ in result.trips { @trips.has(id) }
  claim every id, it in @trips {
    result.trips.get(id) is some(moved) and merge_rules.is_moved_trip(moved, it, ids)
  }

  var obstacles = Map<ObstacleId, Obstacle>()
  var routes = Map<RouteId, Route>()
  var trips = Map<TripId, Trip>()
  for _, obstacle in @obstacles {
    invariant every id, it in @obstacles {
      _rest.has(id)
        or (obstacles.get(merge_rules.home(id, ids)) is some(done)
          and merge_rules.is_moved_obstacle(done, it, ids))
    }

    moved = obstacle.renumbered(ids)
    obstacles[moved.id] = moved
  }

  for id, route in @routes {
    moved = route.renumbered(ids)
    prove route.stops.all(stop => obstacles.has(merge_rules.home(stop, ids)))
    prove has_stops(obstacles, moved)
    routes[id] = moved
  }

  for id, trip in @trips {
    moved = trip.renumbered(ids)

    // Each obstacle took its lanes to its new id, so the trip's notes still have their places.
    prove trip.repaved.all(it => obstacles.has(merge_rules.home(it, ids)))
    prove has_place_for(obstacles, moved)
    trips[id] = moved
  }

  Notebook { ..self, obstacles, routes, trips }
}

spec fn absorbs_obstacle(after: Obstacle?, ours: Obstacle?, theirs: Obstacle?) -> Bool {
  match (ours, theirs) {
    (some(our), some(their)) => after is some(it) and merge_rules.is_joined_obstacle(it, our, their)
    (none, _) => after == theirs
    (_, none) => after == ours
  }
}

spec fn absorbs_route(after: Route?, ours: Map<RouteId, Route>, their: Route) -> Bool {
  it = after else return false
  match ours.get(their.id) {
    some(our) => merge_rules.is_joined_route(it, our, their.stops)
    none => it.id == their.id
      and it.stops == their.stops
      and merge_rules.is_named_apart(it.name, their.name, any _, our in ours {
        our.name == their.name
      })
  }
}

// Adds all that another notebook has, where the same id means the same thing. A trip that both have
// stays as it is here, unless it's among those `taken`.
pub fn Notebook.absorb(edit self, other: Notebook, taken: [TripId]) {
  claim @settings == old @settings and @is_example == old @is_example
  claim every id: ObstacleId {
    absorbs_obstacle(@obstacles.get(id), (old @obstacles).get(id), other.obstacles.get(id))
  }

  claim every id: RouteId {
    other.routes.has(id) or @routes.get(id) == (old @routes).get(id)
  }

  claim every id, their in other.routes { absorbs_route(@routes.get(id), old @routes, their) }
  claim every id: TripId {
    if other.trips.has(id) and (taken.has(id) or not (old @trips).has(id)) {
      @trips.get(id) == other.trips.get(id)
    } else {
      @trips.get(id) == (old @trips).get(id)
    }
  }

  var obstacles = @obstacles, routes = @routes, trips = @trips
  for id, their in other.obstacles {
    invariant every key: ObstacleId {
      if _rest.has(key) {
        obstacles.get(key) == @obstacles.get(key)
      } else {
        absorbs_obstacle(obstacles.get(key), @obstacles.get(key), other.obstacles.get(key))
      }
    }

    obstacles[id] = if @obstacles.get(id) is some(our) { our.joined(their) } else { their }
  }

  for id, their in other.routes {
    invariant every key: RouteId { other.routes.has(key) or routes.get(key) == @routes.get(key) }
    invariant every key, it in other.routes {
      _rest.has(key) or absorbs_route(routes.get(key), @routes, it)
    }

    routes[id] = if @routes.get(id) is some(our) {
      our.joined(their)
    } else {
      told_apart(their, @routes)
    }
  }

  for id, their in other.trips {
    invariant every key: TripId {
      if other.trips.has(key) and not _rest.has(key) and (taken.has(key) or not @trips.has(key)) {
        trips.get(key) == other.trips.get(key)
      } else {
        trips.get(key) == @trips.get(key)
      }
    }

    if not @trips.has(id) or taken.has(id) { trips[id] = their }
  }

  (@obstacles, @routes, @trips) = (obstacles, routes, trips)
}

fn told_apart(route: Route, others: Map<RouteId, Route>) -> Route {
  is_used = others.any((_, other) => other.name == route.name)
  if is_used { Route { ..route, name: "{route.name} (merged)" } } else { route }
}
