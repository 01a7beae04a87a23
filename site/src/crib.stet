// The crib sheet: a call for every lane along a route, and the lane to take.
import time { Date }
import ./evidence { Bracket, Conflict, ShelfLife }
import ./heights { Height }
import ./logged
import ./notebook { Notebook }
import ./records { Lane, Obstacle, ObstacleId, Route }
import ./verdicts { Doubt, Load, Verdict }

// From best to worst.
pub table Status | label: Str           | is_cleared: Bool {
  sure           | "Previously cleared" | true
  doubtful       | "Cleared, recheck"   | true
  measured       | "Measured only"      | false
  unproven       | "Not proven"         | false
  too_low        | "Too low"            | false
}

pub data Call {
  key lane: Lane,
  verdict: Verdict,
  doubt: Doubt?,
  bracket: Bracket,
  fresh_floor: Height?,
  conflicts: List<Conflict>,
  highest_pass: Height?,
}

pub fn Call.status(self) -> Status {
  claim result.is_cleared == (@verdict is :cleared(_))

  match @verdict {
    :cleared(_) => if @doubt is none { :sure } else { :doubtful }
    :measured(_) => :measured
    :unproven => :unproven
    :too_low(_) => :too_low
  }
}

// Whether a lane's verdict is the one that the trips call for.
spec fn is_judged(book: Notebook, id: ObstacleId, call: Call, load: Load) -> Bool {
  need = load.height + load.margin
  (call.verdict is :cleared(_)) == logged.is_borne_out(book, id, call.lane, need)
    and (call.verdict is :too_low(_)) == logged.is_ruled_out(book, id, call.lane, need)
}

pub fn shelf_life(book: Notebook, obstacle: Obstacle, today: Date) -> ShelfLife {
  ShelfLife { today, days: book.settings.fresh_days(obstacle.structure) }
}

fn call(book: Notebook, obstacle: Obstacle, lane: Lane, load: Load, today: Date) -> Call {
  claim result.lane == lane
  claim is_judged(book, obstacle.id, result, load)

  found = book.evidence(obstacle.id, lane)
  freshness = shelf_life(book, obstacle, today)
  Call {
    lane,
    verdict: verdicts.verdict(found, load),
    doubt: verdicts.doubt(found, load, freshness),
    bracket: found.bracket(),
    fresh_floor: found.fresh_floor(freshness),
    conflicts: found.conflicts(),
    highest_pass: verdicts.highest_pass(found),
  }
}

// Picks a cleared lane, and one that's in no doubt if there is one. Between equals it keeps to the
// lane that the load is in already, and then goes for the most room.
fn pick_lane(calls: [Call], current: Lane?) -> Lane? {
  claim match result {
    some(lane) => calls.any(it => it.lane == lane and it.verdict is :cleared(_))
    none => not calls.any(it => it.verdict is :cleared(_))
  }

  claim if calls.any(it => it.status() == :sure) {
    calls.any(it => result == it.lane and it.status() == :sure)
  }

  cleared = calls.filter(it => it.verdict is :cleared(_))
  cleared.min_by(it => (Int(it.status()), current != it.lane, -(it.highest_pass else 0)))?.lane
}

// The number is its place on the route, from 1.
pub data Stop { key number: Int, obstacle: Obstacle, calls: List<Call>, pick: Lane? }

// An obstacle is as good as its best lane.
pub fn Stop.status(self) -> Status {
  claim result.is_cleared == @calls.any(it => it.verdict is :cleared(_))

  @calls.min_by(it => Int(it.status()))?.status() else :unproven
}

spec fn is_sound(book: Notebook, stop: Stop, load: Load) -> Bool {
  (id, need) = (stop.obstacle.id, load.height + load.margin)
  stop.calls.all(it => is_judged(book, id, it, load))
    and (stop.pick is not some(lane)
      or (logged.is_borne_out(book, id, lane, need)
        and not logged.is_ruled_out(book, id, lane, need)))
}

fn next_stop(book: Notebook, earlier: [Stop], obstacle: Obstacle, load: Load, today: Date) -> Stop {
  claim result.obstacle == obstacle and is_sound(book, result, load)

  calls = obstacle.lane_numbers().map(lane => call(book, obstacle, lane, load, today))
  Stop { number: earlier.size + 1, obstacle, calls, pick: pick_lane(calls, earlier.last()?.pick) }
}

pub fn sheet(book: Notebook, route: Route, load: Load, today: Date) -> List<Stop> {
  // No obstacle is left out or moved.
  claim result.map(stop => stop.obstacle.id) == route.stops
  claim every stop in result { is_sound(book, stop, load) }

  var stops = List<Stop>()
  for obstacle in book.obstacles_on(route) {
    stops.push(next_stop(book, stops, obstacle, load, today))
  }

  stops
}
