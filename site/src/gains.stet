// What a merge would bring, found by comparing our notebook before and after it.
import ./evidence { Evidence, Note }
import ./notebook { Notebook }
import ./records { Lane, Obstacle, Route, Trip }

pub data LaneAt { obstacle: Obstacle, lane: Lane }
pub data StopOn { route: Route, obstacle: Obstacle }

// The stops and lanes are those that are gained by routes and obstacles that we already have.
pub data Gains {
  trips: List<Trip>,
  obstacles: List<Obstacle>,
  routes: List<Route>,
  stops: List<StopOn>,
  lanes: List<LaneAt>,
}

pub fn gains(before: Notebook, after: Notebook) -> Gains {
  Gains {
    trips: after.trips.values().filter(trip => not before.trips.has(trip.id)),
    obstacles: after.obstacles.values().filter(obstacle => not before.obstacles.has(obstacle.id)),
    routes: after.routes.values().filter(route => not before.routes.has(route.id)),
    stops: after.routes.values().flat_map(route => new_stops(before, after, route)),
    lanes: lanes_of(after).filter(it => {
      before.obstacles.get(it.obstacle.id) is some(narrower) and it.lane > narrower.lanes
    }),
  }
}

pub fn Gains.is_empty(self) -> Bool {
  @trips.size + @obstacles.size + @routes.size + @stops.size + @lanes.size == 0
}

fn new_stops(before: Notebook, after: Notebook, route: Route) -> List<StopOn> {
  shorter = before.routes.get(route.id) else return []
  after.obstacles_on(route)
    .filter(obstacle => not shorter.stops.has(obstacle.id))
    .map(obstacle => StopOn { route, obstacle })
}

fn lanes_of(book: Notebook) -> List<LaneAt> {
  book.obstacles.values().flat_map(obstacle => {
    obstacle.lane_numbers().map(lane => LaneAt { obstacle, lane })
  })
}

// The lanes where a strike or a measurement comes to be in an open conflict.
pub fn new_conflicts(before: Notebook, after: Notebook) -> List<LaneAt> {
  lanes_of(after).filter(it => {
    gains_conflict(
      before.evidence(it.obstacle.id, it.lane),
      after.evidence(it.obstacle.id, it.lane),
    )
  })
}

fn gains_conflict(before: Evidence, after: Evidence) -> Bool {
  known = in_open_conflict(before)
  in_open_conflict(after).any(note => not known.any(other => is_same_finding(note, other)))
}

fn in_open_conflict(lane: Evidence) -> List<Note> {
  lane.conflicts().filter(conflict => not conflict.is_settled).map(conflict => conflict.lower)
}

// A trip whose date is corrected has still found what it found.
fn is_same_finding(one: Note, other: Note) -> Bool {
  one.trip == other.trip and one.kind == other.kind and one.height == other.height
}

// The obstacles where a trip's pass counted before, and is canceled by repaving after.
pub fn newly_repaved(before: Notebook, after: Notebook) -> List<Obstacle> {
  before.obstacles.values().filter(obstacle => {
    obstacle.lane_numbers().any(lane => {
      loses_pass(before.evidence(obstacle.id, lane), after.evidence(obstacle.id, lane))
    })
  })
}

fn loses_pass(before: Evidence, after: Evidence) -> Bool {
  counted = Set.of(before.vouching().filter(note => note.kind == :pass).map(note => note.trip))
  after.notes.any(note => note.kind == :pass and counted.has(note.trip) and after.is_canceled(note))
}
