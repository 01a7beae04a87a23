// The crib sheet: a call for every lane along a route, and the lane to take. crib_rules.stet says
// what the claims here mean.
import time { Date }
import ./crib_proof
import ./crib_rules { is_called, is_well_called, is_well_ordered, is_well_picked }
import ./lane_facts { LaneFacts }
import ./notebook { Notebook }
import ./records { Lane, Obstacle, Route }
import ./verdicts { Doubt, Load, Verdict }

// What's asked at every stop: does this load fit today, by this notebook's trips since that day?
pub data Question { book: read Notebook, load: Load, today: Date, since: Date? }

pub fn sheet(
  book: Notebook,
  route: Route,
  load: Load,
  today: Date,
  since: Date? = none,
) -> List<Stop> {
  // No obstacle is left out or moved, and each is as the notebook has it.
  claim result.map(stop => stop.obstacle.id) == route.stops
  claim every index, stop in result {
    stop.number == index + 1 and book.obstacles.get(stop.obstacle.id) == stop.obstacle
  }

  spec asked = Question { book, load, today, since }
  claim every stop in result { is_called(asked, stop) }
  claim every stop in result { is_well_picked(asked, stop) }
  claim every stop in result { is_well_ordered(asked, stop) }

  question = Question { book, load, today, since }
  var stops = List<Stop>()
  for obstacle in book.obstacles_on(route) { stops.push(question.next_stop(stops, obstacle)) }
  stops
}

fn Question.next_stop(self, earlier: [Stop], obstacle: Obstacle) -> Stop {
  claim result.obstacle == obstacle and result.number == earlier.size + 1
  claim is_called(self, result) and is_well_picked(self, result)
  claim is_well_ordered(self, result)

  calls = obstacle.lane_numbers().map(lane => @call(obstacle, lane))

  // Naming each lane's call spares the prover a long search.
  prove every lane in 1..=obstacle.lanes {
    calls[lane - 1].lane == lane and crib_rules.is_judged(self, obstacle, calls[lane - 1])
  }

  Stop { number: earlier.size + 1, obstacle, calls, pick: pick_lane(calls, earlier.last()?.pick) }
}

fn Question.call(self, obstacle: Obstacle, lane: Lane) -> Call {
  claim result.lane == lane and is_well_called(self, obstacle, result)

  proof crib_proof.evidence_agrees(self, obstacle, lane)
  found = @book.evidence(obstacle.id, lane, since: @since)
  shelf_life = @book.shelf_life(obstacle, @today)
  Call {
    lane,
    verdict: verdicts.verdict(found, @load),
    doubt: verdicts.doubt(found, @load, shelf_life),
    facts: LaneFacts.of(found, shelf_life, need: @load.need()),
  }
}

// Picks a cleared lane, and one that's in no doubt if there is one. Between equals it keeps to the
// lane that the load is in already, and then goes for the most room.
fn pick_lane(calls: [Call], current: Lane?) -> Lane? {
  claim match result {
    some(lane) => calls.any(it => it.lane == lane and it.verdict is :cleared(_))
    none => not calls.any(it => it.verdict is :cleared(_))
  }

  claim if calls.any(it => it.status() == :sure) {
    calls.any(it => result == it.lane and it.status() == :sure)
  }

  cleared = calls.filter(it => it.verdict is :cleared(_))
  cleared.min_by(
    it => (Int(it.status()), current != it.lane, -(it.facts.highest_pass else 0))
  )?.lane
}

// From best to worst.
pub table Status | label: Str           | is_cleared: Bool {
  sure           | "Previously cleared" | true
  doubtful       | "Cleared, recheck"   | true
  measured       | "Measured only"      | false
  unproven       | "Not proven"         | false
  too_low        | "Too low"            | false
}

pub data Call { key lane: Lane, verdict: Verdict, doubt: Doubt?, facts: LaneFacts }

pub fn Call.status(self) -> Status {
  claim result.is_cleared == (@verdict is :cleared(_))
  claim (result == :too_low) == (@verdict is :too_low(_))
  claim (result == :measured) == (@verdict is :measured(_))

  match @verdict {
    :cleared(_) => if @doubt is none { :sure } else { :doubtful }
    :measured(_) => :measured
    :unproven => :unproven
    :too_low(_) => :too_low
  }
}

// The number is its place on the route, from 1.
pub data Stop { key number: Int, obstacle: Obstacle, calls: List<Call>, pick: Lane? }

// An obstacle is as good as its best lane.
pub fn Stop.status(self) -> Status {
  claim result.is_cleared == @calls.any(it => it.verdict is :cleared(_))
  claim (result == :sure) == @calls.any(it => it.status() == :sure)
  claim (result == :too_low) == (@calls.size > 0 and @calls.all(it => it.verdict is :too_low(_)))

  @calls.min_by(it => Int(it.status()))?.status() else :unproven
}

// What the escort calls over the radio.
pub type Order = take_lane(Lane) | recheck_lane(Lane) | survey_first | go_around

pub fn Stop.order(self) -> Order {
  match (@status(), @pick) {
    (:sure, some(lane)) => :take_lane(lane)
    (_, some(lane)) => :recheck_lane(lane)
    (:too_low, _) => :go_around
    else => :survey_first
  }
}
