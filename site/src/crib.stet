// The crib sheet: a call for every lane along a route, and the lane to take.
import time { Date }
import ./lane_facts { LaneFacts }
import ./logged
import ./notebook { Notebook }
import ./records { Lane, Obstacle, ObstacleId, Route }
import ./verdicts { Doubt, Load, Verdict }

// From best to worst.
pub table Status | label: Str           | is_cleared: Bool {
  sure           | "Previously cleared" | true
  doubtful       | "Cleared, recheck"   | true
  measured       | "Measured only"      | false
  unproven       | "Not proven"         | false
  too_low        | "Too low"            | false
}

pub data Call { key lane: Lane, verdict: Verdict, doubt: Doubt?, facts: LaneFacts }

pub fn Call.status(self) -> Status {
  claim result.is_cleared == (@verdict is :cleared(_))
  claim (result == :too_low) == (@verdict is :too_low(_))
  claim (result == :measured) == (@verdict is :measured(_))

  match @verdict {
    :cleared(_) => if @doubt is none { :sure } else { :doubtful }
    :measured(_) => :measured
    :unproven => :unproven
    :too_low(_) => :too_low
  }
}

// The lane has the verdict that the trips call for, and the note that it quotes is why.
spec fn is_judged(book: Notebook, id: ObstacleId, call: Call, load: Load, since: Date?) -> Bool {
  (lane, need) = (call.lane, load.height + load.margin)
  here = logged.notes(book, id, lane)
  has_reason = match call.verdict {
    :cleared(note) => here.has(note) and logged.clears(book, id, lane, need, note, since)
    :measured(note) => here.has(note)
      and note.kind == :measurement
      and note.height >= need
      and logged.shows_room(book, id, lane, note, since)
    :too_low(note) => here.has(note) and logged.leaves_no_room(note, need)
    :unproven =>
      not here.any(note => note.height >= need and logged.shows_room(book, id, lane, note, since))
  }

  has_reason
    and (call.verdict is :cleared(_)) == logged.is_borne_out(book, id, lane, need, since)
    and (call.verdict is :too_low(_)) == logged.is_ruled_out(book, id, lane, need)
}

// The lane is in no doubt just if it's too low or sure. A cleared lane that isn't sure says why.
spec fn is_doubted(
  book: Notebook,
  obstacle: Obstacle,
  call: Call,
  load: Load,
  today: Date,
  since: Date?,
) -> Bool {
  need = load.height + load.margin
  is_sure = logged.is_sure(book, obstacle, call.lane, need, today, since)
  has_reason = match (call.verdict, call.doubt) {
    (:cleared(pass), some(:conflict)) =>
      logged.predates_conflict(book, obstacle.id, call.lane, pass)
    (:cleared(pass), some(:stale)) => pass.day <= today
      and not logged.is_freshly_passed(book, obstacle, call.lane, need, today, since)
    (:cleared(pass), some(:future)) => pass.day > today
    (:cleared(_) | :too_low(_), doubt) => doubt is none
    (:measured(_) | :unproven, doubt) => doubt is not (none | some(:stale | :future))
  }

  has_reason and (call.status() == :sure) == is_sure
}

// The harm: a permit is asked for on a note that's too old for it.
spec fn rests_on_trips_since(call: Call, since: Date?) -> Bool {
  day = since else return true
  (if call.verdict is :cleared(note) | :measured(note) { note.day >= day })
    and (if call.facts.bracket.floor is some(floor) { floor.day >= day })
}

// The harm: a date hides the note that would have kept the load out of a lane. Whatever the date,
// the lane is no safer than it is by all of the trips.
spec fn hides_no_danger(
  book: Notebook,
  obstacle: Obstacle,
  call: Call,
  load: Load,
  today: Date,
) -> Bool {
  (id, lane, need) = (obstacle.id, call.lane, load.height + load.margin)
  (if call.status() == :sure { logged.is_sure(book, obstacle, lane, need, today, none) })
    and (if call.status().is_cleared { logged.is_borne_out(book, id, lane, need, none) })
    and (if logged.is_ruled_out(book, id, lane, need) { call.status() == :too_low })
}

fn call(
  book: Notebook,
  obstacle: Obstacle,
  lane: Lane,
  load: Load,
  today: Date,
  since: Date?,
) -> Call {
  claim result.lane == lane
  claim is_judged(book, obstacle.id, result, load, since)
  claim is_doubted(book, obstacle, result, load, today, since)
  claim logged.are_facts(
    book,
    obstacle,
    lane,
    today,
    result.facts,
    since,
    load.height + load.margin,
  )
  claim rests_on_trips_since(result, since)
  claim hides_no_danger(book, obstacle, result, load, today)

  found = book.evidence(obstacle.id, lane, since: since)
  freshness = book.shelf_life(obstacle, today)

  // The verdict quotes the latest pass, so the lane is sure just if that one is.
  prove if verdicts.verdict(found, load) is :cleared(pass) {
    every note in found.notes {
      if logged.clears(book, obstacle.id, lane, load.need(), note, since) {
        note.day <= pass.day and note.day.day_number() <= pass.day.day_number()
      }
    }
  }

  prove if verdicts.verdict(found, load) is :cleared(pass) {
    logged.is_sure(book, obstacle, lane, load.need(), today, since)
      == (logged.is_fresh(book, obstacle, pass, today)
        and not logged.predates_conflict(book, obstacle.id, lane, pass))
  }

  prove if verdicts.verdict(found, load) is :cleared(pass) {
    (verdicts.doubt(found, load, freshness) == Doubt.conflict)
      == logged.predates_conflict(book, obstacle.id, lane, pass)
  }

  prove if verdicts.verdict(found, load) is :cleared(pass) {
    if verdicts.doubt(found, load, freshness) == Doubt.stale {
      pass.day <= today
        and not logged.is_freshly_passed(book, obstacle, lane, load.need(), today, since)
    }
  }

  // A pass that the date leaves out is older than the one that's quoted, so it isn't in the future.
  prove if logged.is_sure(book, obstacle, lane, load.need(), today, since) {
    logged.is_sure(book, obstacle, lane, load.need(), today, none)
  }

  Call {
    lane,
    verdict: verdicts.verdict(found, load),
    doubt: verdicts.doubt(found, load, freshness),
    facts: LaneFacts.of(found, freshness, need: load.need()),
  }
}

// Picks a cleared lane, and one that's in no doubt if there is one. Between equals it keeps to the
// lane that the load is in already, and then goes for the most room.
fn pick_lane(calls: [Call], current: Lane?) -> Lane? {
  claim match result {
    some(lane) => calls.any(it => it.lane == lane and it.verdict is :cleared(_))
    none => not calls.any(it => it.verdict is :cleared(_))
  }

  claim if calls.any(it => it.status() == :sure) {
    calls.any(it => result == it.lane and it.status() == :sure)
  }

  cleared = calls.filter(it => it.verdict is :cleared(_))
  cleared.min_by(
    it => (Int(it.status()), current != it.lane, -(it.facts.highest_pass else 0))
  )?.lane
}

// The number is its place on the route, from 1.
pub data Stop { key number: Int, obstacle: Obstacle, calls: List<Call>, pick: Lane? }

// An obstacle is as good as its best lane.
pub fn Stop.status(self) -> Status {
  claim result.is_cleared == @calls.any(it => it.verdict is :cleared(_))
  claim (result == :sure) == @calls.any(it => it.status() == :sure)
  claim (result == :too_low) == (@calls.size > 0 and @calls.all(it => it.verdict is :too_low(_)))

  @calls.min_by(it => Int(it.status()))?.status() else :unproven
}

// What the escort calls over the radio.
pub type Order = take_lane(Lane) | recheck_lane(Lane) | survey_first | go_around

pub fn Stop.order(self) -> Order {
  match (@status(), @pick) {
    (:sure, some(lane)) => :take_lane(lane)
    (_, some(lane)) => :recheck_lane(lane)
    (:too_low, _) => :go_around
    else => :survey_first
  }
}

// Every lane has its own call, from left to right, with its verdict, doubt, bounds and conflicts.
spec fn is_called(book: Notebook, stop: Stop, load: Load, today: Date, since: Date?) -> Bool {
  id = stop.obstacle.id
  stop.calls.size == stop.obstacle.lanes and every index, call in stop.calls {
    call.lane == index + 1
      and is_judged(book, id, call, load, since)
      and is_doubted(book, stop.obstacle, call, load, today, since)
      and logged.are_facts(
        book,
        stop.obstacle,
        call.lane,
        today,
        call.facts,
        since,
        load.height + load.margin,
      )
      and rests_on_trips_since(call, since)
      and hides_no_danger(book, stop.obstacle, call, load, today)
  }
}

// A lane is picked whenever one is cleared. The load is never sent where something as low has
// struck, or where less room was measured.
spec fn is_well_picked(book: Notebook, stop: Stop, load: Load, since: Date?) -> Bool {
  (id, need) = (stop.obstacle.id, load.height + load.margin)
  match stop.pick {
    some(lane) => logged.is_borne_out(book, id, lane, need, since)
      and not logged.is_ruled_out(book, id, lane, need)
    none => every lane in 1..=stop.obstacle.lanes {
      not logged.is_borne_out(book, id, lane, need, since)
    }
  }
}

// The order is the best one that the trips allow, and no better.
spec fn is_well_ordered(book: Notebook, stop: Stop, load: Load, today: Date, since: Date?) -> Bool {
  (obstacle, need) = (stop.obstacle, load.height + load.margin)
  has_sure = any lane in 1..=obstacle.lanes {
    logged.is_sure(book, obstacle, lane, need, today, since)
  }

  has_cleared = any lane in 1..=obstacle.lanes {
    logged.is_borne_out(book, obstacle.id, lane, need, since)
  }

  is_blocked = every lane in 1..=obstacle.lanes {
    logged.is_ruled_out(book, obstacle.id, lane, need)
  }

  match stop.order() {
    :take_lane(lane) =>
      stop.pick == lane and logged.is_sure(book, obstacle, lane, need, today, since)
    :recheck_lane(lane) => stop.pick == lane
      and logged.is_borne_out(book, obstacle.id, lane, need, since)
      and not has_sure
    :survey_first => not has_cleared and not is_blocked
    :go_around => is_blocked
  }
}

fn next_stop(
  book: Notebook,
  earlier: [Stop],
  obstacle: Obstacle,
  load: Load,
  today: Date,
  since: Date?,
) -> Stop {
  claim result.obstacle == obstacle and result.number == earlier.size + 1
  claim is_called(book, result, load, today, since) and is_well_picked(book, result, load, since)
  claim is_well_ordered(book, result, load, today, since)

  calls = obstacle.lane_numbers().map(lane => call(book, obstacle, lane, load, today, since))

  // Naming each lane's call spares the prover a long search.
  prove every lane in 1..=obstacle.lanes {
    calls[lane - 1].lane == lane and is_judged(book, obstacle.id, calls[lane - 1], load, since)
  }

  Stop { number: earlier.size + 1, obstacle, calls, pick: pick_lane(calls, earlier.last()?.pick) }
}

pub fn sheet(
  book: Notebook,
  route: Route,
  load: Load,
  today: Date,
  since: Date? = none,
) -> List<Stop> {
  // No obstacle is left out or moved, and each is as the notebook has it.
  claim result.map(stop => stop.obstacle.id) == route.stops
  claim every index, stop in result {
    stop.number == index + 1 and book.obstacles.get(stop.obstacle.id) == stop.obstacle
  }

  claim every stop in result { is_called(book, stop, load, today, since) }
  claim every stop in result { is_well_picked(book, stop, load, since) }
  claim every stop in result { is_well_ordered(book, stop, load, today, since) }

  var stops = List<Stop>()
  for obstacle in book.obstacles_on(route) {
    stops.push(next_stop(book, stops, obstacle, load, today, since))
  }

  stops
}
