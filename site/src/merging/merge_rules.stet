// The rules of merging, as README.md gives them, and the harms that they rule out.
//
// Only claims use these. They call none of the code that merges, so that a slip there can't change
// them too.
import ../evidence { TripId }
import ../notebook { Notebook }
import ../records { Obstacle, ObstacleId, Reading, Renumbering, Route, RouteId, Trip }
import ./dispute { Side }
import ./merge { Merge }
import ./pairing { Pairing }

// Where an obstacle's notes and stops belong: with its partner, if it has one.
pub spec fn home(id: ObstacleId, partners: Renumbering) -> ObstacleId { partners.get(id) else id }

pub spec fn has_id(obstacle: Obstacle, id: ObstacleId) -> Bool {
  obstacle.id == id or obstacle.aliases.has(id)
}

spec fn looks_like(one: Obstacle, other: Obstacle) -> Bool {
  (one.name, one.place, one.structure) == (other.name, other.place, other.structure)
}

pub spec fn is_moved_obstacle(after: Obstacle, before: Obstacle, partners: Renumbering) -> Bool {
  after.id == home(before.id, partners)
    and looks_like(after, before)
    and after.lanes == before.lanes
    and every id: ObstacleId { has_id(after, id) == (has_id(before, id) or id == after.id) }
}

pub spec fn is_moved_route(after: Route, before: Route, partners: Renumbering) -> Bool {
  (after.id, after.name) == (before.id, before.name)
    and after.stops == before.stops.map(stop => home(stop, partners))
}

// Each note is at its own obstacle's home, and nothing else has changed.
pub spec fn is_moved_trip(after: Trip, before: Trip, partners: Renumbering) -> Bool {
  (after.id, after.day, after.title, after.remarks, after.pole)
      == (before.id, before.day, before.title, before.remarks, before.pole)
    and after.readings
      == before.readings.map(it => Reading { ..it, obstacle: home(it.obstacle, partners) })
    and after.repaved == before.repaved.map(id => home(id, partners))
}

// It's ours, with the greater number of lanes and the ids of both.
pub spec fn is_joined_obstacle(after: Obstacle, our: Obstacle, their: Obstacle) -> Bool {
  learns_nothing = every id: ObstacleId { not has_id(their, id) or has_id(our, id) }
  after.id == our.id
    and looks_like(after, our)
    and after.lanes == max(our.lanes, their.lanes)
    and (not learns_nothing or after.aliases == our.aliases)
    and every id: ObstacleId { has_id(after, id) == (has_id(our, id) or has_id(their, id)) }
}

// It's ours, in our order, with the stops of both and no others.
pub spec fn is_joined_route(after: Route, our: Route, their_stops: [ObstacleId]) -> Bool {
  (after.id, after.name) == (our.id, our.name)
    and after.stops.filter(stop => our.stops.has(stop)) == our.stops
    and every id: ObstacleId {
      after.stops.has(id) == (our.stops.has(id) or their_stops.has(id))
    }
}

pub spec fn is_named_apart(name: Str, their_name: Str, is_used: Bool) -> Bool {
  if is_used { name == "{their_name} (merged)" } else { name == their_name }
}

// This trip is their version, in all but the order of its notes and which of a pair they name.
spec fn is_theirs(trip: Trip, their: Trip, pairing: Pairing) -> Bool {
  (trip.day, trip.title, trip.remarks, trip.pole)
      == (their.day, their.title, their.remarks, their.pole)
    and is_permutation(trip.readings, their.readings.map(it => Reading {
      ..it,
      obstacle: home(it.obstacle, pairing.partners),
    }))
    and is_permutation(trip.repaved, their.repaved.map(id => home(id, pairing.partners)))
}

pub spec fn is_disputed(id: TripId, pairing: Pairing) -> Bool {
  pairing.ours.trips.get(id) is some(our)
    and pairing.theirs.trips.get(id) is some(their)
    and not is_theirs(our, their, pairing)
}

// Every trip is theirs if we lacked it or took it in a dispute, and otherwise is just as we had it.
pub spec fn has_trips(book: Notebook, plan: Merge) -> Bool {
  (ours, theirs) = (plan.pairing.ours, plan.pairing.theirs)
  every id: TripId {
    is_taken = is_disputed(id, plan.pairing) and plan.choices.get(id) == Side.theirs
    if theirs.trips.get(id) is some(their) and (is_taken or not ours.trips.has(id)) {
      book.trips.get(id) is some(trip) and is_moved_trip(trip, their, plan.pairing.partners)
    } else {
      book.trips.get(id) == ours.trips.get(id)
    }
  }
}

// Each of their obstacles is joined to its partner, or else added. No other is added or changed.
pub spec fn has_obstacles(book: Notebook, pairing: Pairing) -> Bool {
  has_theirs = every id, their in pairing.theirs.obstacles {
    book.obstacles.get(home(id, pairing.partners)) is some(it)
      and match pairing.ours.obstacles.get(it.id) {
        some(our) => is_joined_obstacle(it, our, their)
        none => is_moved_obstacle(it, their, pairing.partners)
      }
  }

  has_theirs and every id: ObstacleId {
    book.obstacles.get(id) == pairing.ours.obstacles.get(id)
      or any their_id, _ in pairing.theirs.obstacles { home(their_id, pairing.partners) == id }
  }
}

// So too for their routes.
pub spec fn has_routes(book: Notebook, pairing: Pairing) -> Bool {
  has_theirs = every id, their in pairing.theirs.routes {
    stops = their.stops.map(stop => home(stop, pairing.partners))
    is_name_used = any _, our in pairing.ours.routes { our.name == their.name }
    book.routes.get(id) is some(it) and match pairing.ours.routes.get(id) {
      some(our) => is_joined_route(it, our, stops)
      none => it.stops == stops and is_named_apart(it.name, their.name, is_name_used)
    }
  }

  has_theirs and every id: RouteId {
    pairing.theirs.routes.has(id) or book.routes.get(id) == pairing.ours.routes.get(id)
  }
}

pub spec fn is_outcome(book: Notebook, plan: Merge) -> Bool {
  (book.settings, book.is_example) == (plan.pairing.ours.settings, plan.pairing.ours.is_example)
    and has_trips(book, plan)
    and has_obstacles(book, plan.pairing)
    and has_routes(book, plan.pairing)
}

pub spec fn is_settled(plan: Merge) -> Bool {
  every id: TripId {
    if is_disputed(id, plan.pairing) { plan.choices.has(id) }
  }
}

// The harm: one driver's pole struck, or they found a new surface, and the merged notebook doesn't
// know.
pub proof fn loses_no_note(plan: Merge, book: Notebook) {
  require is_settled(plan) and is_outcome(book, plan)
  claim every id, our in plan.pairing.ours.trips {
    plan.choices.get(id) == Side.theirs or book.trips.get(id) == our
  }

  claim every id, their in plan.pairing.theirs.trips {
    plan.choices.get(id) == Side.ours
      or (book.trips.get(id) is some(trip) and is_theirs(trip, their, plan.pairing))
  }
}

// The harm: a stop goes missing from a sheet, or comes up out of turn.
pub proof fn loses_no_stop(plan: Merge, book: Notebook) {
  require is_outcome(book, plan)
  claim every id, our in plan.pairing.ours.routes {
    book.routes.get(id) is some(it) and it.stops.filter(stop => our.stops.has(stop)) == our.stops
  } by {
    filter_all(our.stops, stop => our.stops.has(stop))
  }

  claim every id, their in plan.pairing.theirs.routes {
    book.routes.get(id) is some(it)
      and their.stops.all(stop => it.stops.has(home(stop, plan.pairing.partners)))
  }
}

// The harm: the same file doubles something, or goes on changing the notebook.
pub proof fn repeats_quietly(first: Merge, second: Merge, book: Notebook) {
  require is_outcome(second.pairing.ours, first) and is_outcome(book, second)
  require identical(second.pairing.theirs, first.pairing.theirs)
  require identical(second.choices, first.choices)
  claim book == second.pairing.ours

  finds_same_homes(first.pairing, second.pairing)
  repeats_obstacles(first.pairing, second.pairing, book)
  repeats_routes(first.pairing, second.pairing, book)
  repeats_trips(first, second, book)
}

spec fn has_same_homes(first: Pairing, second: Pairing) -> Bool {
  identical(second.theirs, first.theirs) and every id, _ in first.theirs.obstacles {
    home(id, second.partners) == home(id, first.partners)
  }
}

// Once a file has been merged, each of its obstacles is shared with the one that it became.
proof fn finds_same_homes(first: Pairing, second: Pairing) {
  require has_obstacles(second.ours, first) and identical(second.theirs, first.theirs)
  claim has_same_homes(first, second)

  prove every id, their in first.theirs.obstacles {
    second.ours.obstacles.get(home(id, first.partners)) is some(it)
      and has_id(it, id)
      and has_id(their, id)
      and it.is_shared_with(their)
  }
}

proof fn repeats_obstacles(first: Pairing, second: Pairing, book: Notebook) {
  require has_same_homes(first, second)
  require has_obstacles(second.ours, first) and has_obstacles(book, second)
  claim book.obstacles == second.ours.obstacles

  prove every id, their in first.theirs.obstacles {
    second.ours.obstacles.get(home(id, first.partners)) is some(once)
      and once.lanes >= their.lanes
      and every other: ObstacleId { not has_id(their, other) or has_id(once, other) }
  }

  prove every id, _ in first.theirs.obstacles {
    book.obstacles.get(home(id, first.partners))
      == second.ours.obstacles.get(home(id, first.partners))
  }
}

proof fn repeats_routes(first: Pairing, second: Pairing, book: Notebook) {
  require has_same_homes(first, second)
  require has_routes(second.ours, first) and has_routes(book, second)
  claim book.routes == second.ours.routes

  prove every id, their in first.theirs.routes {
    book.routes.get(id) == second.ours.routes.get(id)
  } by {
    stops = their.stops.map(stop => home(stop, first.partners))
    prove their.stops.map(stop => home(stop, second.partners)) == stops
    if book.routes.get(id) is some(twice) and second.ours.routes.get(id) is some(once) {
      filter_all(twice.stops, stop => once.stops.has(stop))
    }
  }

  prove every id: RouteId { book.routes.get(id) == second.ours.routes.get(id) }
}

proof fn repeats_trips(first: Merge, second: Merge, book: Notebook) {
  require has_same_homes(first.pairing, second.pairing) and identical(second.choices, first.choices)
  require has_trips(second.pairing.ours, first) and has_trips(book, second)
  claim book.trips == second.pairing.ours.trips

  (once, twice) = (first.pairing.partners, second.pairing.partners)
  prove every _, their in first.pairing.theirs.trips {
    their.repaved.map(id => home(id, twice)) == their.repaved.map(id => home(id, once))
      and their.readings.map(it => Reading { ..it, obstacle: home(it.obstacle, twice) })
        == their.readings.map(it => Reading { ..it, obstacle: home(it.obstacle, once) })
  }

  prove every id: TripId { book.trips.get(id) == second.pairing.ours.trips.get(id) }
}
