// What a merge would bring, found by comparing our notebook before and after it.
import ../evidence { Note }
import ../logged
import ../notebook { Notebook }
import ../records { Lane, Obstacle, ObstacleId, Route, Trip }

pub data LaneAt { obstacle: Obstacle, lane: Lane }
pub data StopOn { route: Route, obstacle: Obstacle }

// The stops and lanes are those that are gained by routes and obstacles that we already have.
pub data Gains {
  trips: List<Trip>,
  obstacles: List<Obstacle>,
  routes: List<Route>,
  stops: List<StopOn>,
  lanes: List<LaneAt>,
}

pub fn gains(before: Notebook, after: Notebook) -> Gains {
  Gains {
    trips: after.trips.values().filter(trip => not before.trips.has(trip.id)),
    obstacles: after.obstacles.values().filter(obstacle => not before.obstacles.has(obstacle.id)),
    routes: after.routes.values().filter(route => not before.routes.has(route.id)),
    stops: after.routes.values().flat_map(route => new_stops(before, after, route)),
    lanes: lanes_of(after).filter(it => {
      before.obstacles.get(it.obstacle.id) is some(narrower) and it.lane > narrower.lanes
    }),
  }
}

pub fn Gains.is_empty(self) -> Bool {
  @trips.size + @obstacles.size + @routes.size + @stops.size + @lanes.size == 0
}

fn new_stops(before: Notebook, after: Notebook, route: Route) -> List<StopOn> {
  shorter = before.routes.get(route.id) else return []
  after.obstacles_on(route)
    .filter(obstacle => not shorter.stops.has(obstacle.id))
    .map(obstacle => StopOn { route, obstacle })
}

fn lanes_at(obstacle: Obstacle) -> List<LaneAt> {
  claim every it: LaneAt {
    result.has(it) == (it.obstacle == obstacle and it.lane <= obstacle.lanes)
  }

  obstacle.lane_numbers().map(lane => LaneAt { obstacle, lane })
}

fn lanes_of(book: Notebook) -> List<LaneAt> {
  claim every it: LaneAt { result.has(it) == is_lane_of(book, it) }

  book.obstacles.values().flat_map(lanes_at)
}

spec fn is_lane_of(book: Notebook, it: LaneAt) -> Bool {
  book.obstacles.get(it.obstacle.id) == it.obstacle and it.lane <= it.obstacle.lanes
}

// A strike or a measurement is in an open conflict after, and wasn't in one before.
spec fn is_newly_in_conflict(
  before: Notebook,
  after: Notebook,
  id: ObstacleId,
  lane: Lane,
) -> Bool {
  logged.notes(after, id, lane).any(note => {
    logged.opens_conflict(after, id, lane, note) and not logged.notes(before, id, lane).any(it => {
      (it.trip, it.kind, it.height) == (note.trip, note.kind, note.height)
        and logged.opens_conflict(before, id, lane, it)
    })
  })
}

pub fn new_conflicts(before: Notebook, after: Notebook) -> List<LaneAt> {
  claim every it: LaneAt {
    result.has(it)
      == (is_lane_of(after, it) and is_newly_in_conflict(before, after, it.obstacle.id, it.lane))
  }

  lanes_of(after).filter(it => gains_conflict(before, after, it.obstacle.id, it.lane))
}

fn gains_conflict(before: Notebook, after: Notebook, id: ObstacleId, lane: Lane) -> Bool {
  claim result == is_newly_in_conflict(before, after, id, lane)

  known = in_open_conflict(before, id, lane)
  found = in_open_conflict(after, id, lane)
  found.any(note => not known.any(it => is_same_finding(note, it)))
}

fn in_open_conflict(book: Notebook, id: ObstacleId, lane: Lane) -> List<Note> {
  spec here = logged.notes(book, id, lane)
  claim result.all(note => here.has(note) and logged.opens_conflict(book, id, lane, note))
  claim here.all(note => not logged.opens_conflict(book, id, lane, note) or result.has(note))

  conflicts = book.evidence(id, lane).conflicts()
  prove every note in here {
    if logged.opens_conflict(book, id, lane, note) {
      conflicts.any(it => it.lower == note and not it.is_settled)
    }
  }

  conflicts.filter(it => not it.is_settled).map(it => it.lower)
}

// A trip whose date is corrected has still found what it found.
fn is_same_finding(one: Note, other: Note) -> Bool {
  one.trip == other.trip and one.kind == other.kind and one.height == other.height
}

// A trip's pass in this lane counted before, and is paved over after.
spec fn is_newly_paved(before: Notebook, after: Notebook, id: ObstacleId, lane: Lane) -> Bool {
  logged.notes(after, id, lane).any(note => {
    note.kind == :pass
      and logged.is_paved_over(after, id, note)
      and logged.notes(before, id, lane)
        .any(it => it.trip == note.trip and logged.clears(before, id, lane, 0, it, none))
  })
}

pub fn newly_repaved(before: Notebook, after: Notebook) -> List<Obstacle> {
  claim every obstacle: Obstacle {
    result.has(obstacle) == any it: LaneAt {
      it.obstacle == obstacle
        and is_lane_of(before, it)
        and is_newly_paved(before, after, obstacle.id, it.lane)
    }
  }

  lanes = lanes_of(before).filter(it => loses_pass(before, after, it.obstacle.id, it.lane))
  prove every it: LaneAt {
    lanes.has(it)
      == (is_lane_of(before, it) and is_newly_paved(before, after, it.obstacle.id, it.lane))
  }

  before.obstacles.values().filter(obstacle => lanes.any(it => it.obstacle.id == obstacle.id))
}

fn loses_pass(before: Notebook, after: Notebook, id: ObstacleId, lane: Lane) -> Bool {
  claim result == is_newly_paved(before, after, id, lane)

  passes = before.evidence(id, lane).vouching().filter(note => note.kind == :pass)
  counted = Set.of(passes.map(note => note.trip))
  found = after.evidence(id, lane)
  found.notes.any(note => note.kind == :pass and counted.has(note.trip) and found.is_canceled(note))
}
