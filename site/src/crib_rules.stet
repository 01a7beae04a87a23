// What a crib sheet has to say, by the trips as they were logged.
//
// Only claims use these. They judge the sheet by logged.stet, and not by the code that works it
// out, so that a slip there can't change them too.
import ./crib { Call, Question, Stop }
import ./logged
import ./records { Obstacle }

spec fn need_of(asked: Question) -> Int { asked.load.height + asked.load.margin }

// Every lane has its own call, from left to right.
pub spec fn is_called(asked: Question, stop: Stop) -> Bool {
  stop.calls.size == stop.obstacle.lanes and every index, call in stop.calls {
    call.lane == index + 1 and is_well_called(asked, stop.obstacle, call)
  }
}

// The call has its lane's verdict, doubt, bounds and conflicts, and its date does no harm.
pub spec fn is_well_called(asked: Question, obstacle: Obstacle, call: Call) -> Bool {
  Question { book, today, since, .. } = asked
  is_judged(asked, obstacle, call)
    and is_doubted(asked, obstacle, call)
    and logged.are_facts(book, obstacle, call.lane, today, call.facts, since, need_of(asked))
    and rests_on_trips_since(asked, call)
    and hides_no_danger(asked, obstacle, call)
}

// The lane has the verdict that the trips call for, and the note that it quotes is why.
pub spec fn is_judged(asked: Question, obstacle: Obstacle, call: Call) -> Bool {
  Question { book, since, .. } = asked
  (id, lane, need) = (obstacle.id, call.lane, need_of(asked))
  here = logged.notes(book, id, lane)
  has_reason = match call.verdict {
    :cleared(note) => here.has(note) and logged.clears(book, id, lane, need, note, since)
    :measured(note) => here.has(note)
      and note.kind == :measurement
      and note.height >= need
      and logged.shows_room(book, id, lane, note, since)
    :too_low(note) => here.has(note) and logged.leaves_no_room(note, need)
    :unproven =>
      not here.any(note => note.height >= need and logged.shows_room(book, id, lane, note, since))
  }

  has_reason
    and (call.verdict is :cleared(_)) == logged.is_borne_out(book, id, lane, need, since)
    and (call.verdict is :too_low(_)) == logged.is_ruled_out(book, id, lane, need)
}

// The lane is in no doubt just if it's too low or sure. A cleared lane that isn't sure says why.
spec fn is_doubted(asked: Question, obstacle: Obstacle, call: Call) -> Bool {
  Question { book, today, since, .. } = asked
  need = need_of(asked)
  is_sure = logged.is_sure(book, obstacle, call.lane, need, today, since)
  has_reason = match (call.verdict, call.doubt) {
    (:cleared(pass), some(:conflict)) =>
      logged.predates_conflict(book, obstacle.id, call.lane, pass)
    (:cleared(pass), some(:stale)) => pass.day <= today
      and not logged.is_freshly_passed(book, obstacle, call.lane, need, today, since)
    (:cleared(pass), some(:future)) => pass.day > today
    (:cleared(_) | :too_low(_), doubt) => doubt is none
    (:measured(_) | :unproven, doubt) => doubt is not (none | some(:stale | :future))
  }

  has_reason and (call.status() == :sure) == is_sure
}

// The harm: a permit is asked for on a note that's too old for it.
spec fn rests_on_trips_since(asked: Question, call: Call) -> Bool {
  day = asked.since else return true
  (if call.verdict is :cleared(note) | :measured(note) { note.day >= day })
    and (if call.facts.bracket.floor is some(floor) { floor.day >= day })
}

// The harm: a date hides the note that would have kept the load out of a lane. Whatever the date,
// the lane is no safer than it is by all of the trips.
spec fn hides_no_danger(asked: Question, obstacle: Obstacle, call: Call) -> Bool {
  Question { book, today, .. } = asked
  (id, lane, need) = (obstacle.id, call.lane, need_of(asked))
  (if call.status() == :sure { logged.is_sure(book, obstacle, lane, need, today, none) })
    and (if call.status().is_cleared { logged.is_borne_out(book, id, lane, need, none) })
    and (if logged.is_ruled_out(book, id, lane, need) { call.status() == :too_low })
}

// A lane is picked whenever one is cleared. The load is never sent where something as low has
// struck, or where less room was measured.
pub spec fn is_well_picked(asked: Question, stop: Stop) -> Bool {
  Question { book, since, .. } = asked
  (id, need) = (stop.obstacle.id, need_of(asked))
  match stop.pick {
    some(lane) => logged.is_borne_out(book, id, lane, need, since)
      and not logged.is_ruled_out(book, id, lane, need)
    none => every lane in 1..=stop.obstacle.lanes {
      not logged.is_borne_out(book, id, lane, need, since)
    }
  }
}

// The order is the best one that the trips allow, and no better.
pub spec fn is_well_ordered(asked: Question, stop: Stop) -> Bool {
  Question { book, today, since, .. } = asked
  (obstacle, need) = (stop.obstacle, need_of(asked))
  has_sure = any lane in 1..=obstacle.lanes {
    logged.is_sure(book, obstacle, lane, need, today, since)
  }

  has_cleared = any lane in 1..=obstacle.lanes {
    logged.is_borne_out(book, obstacle.id, lane, need, since)
  }

  is_blocked = every lane in 1..=obstacle.lanes {
    logged.is_ruled_out(book, obstacle.id, lane, need)
  }

  match stop.order() {
    :take_lane(lane) =>
      stop.pick == lane and logged.is_sure(book, obstacle, lane, need, today, since)
    :recheck_lane(lane) => stop.pick == lane
      and logged.is_borne_out(book, obstacle.id, lane, need, since)
      and not has_sure
    :survey_first => not has_cleared and not is_blocked
    :go_around => is_blocked
  }
}
