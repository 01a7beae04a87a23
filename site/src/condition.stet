// The state of an obstacle's evidence, apart from any load.
import time { Date }
import ./crib { Status }
import ./evidence { Bracket, Conflict, Evidence, Note, ShelfLife }
import ./heights { Height, Length }
import ./lane_facts { LaneFacts }
import ./logged
import ./notebook { Notebook }
import ./records { Lane, Obstacle, Route }
import ./verdicts { Doubt, Load }

// From the most pressing. `tone` is the status whose color it borrows.
pub table Condition | label: Str      | tone: Status {
  conflict          | "Conflict"      | :too_low
  repaved           | "Repaved since" | :doubtful
  stale             | "Stale"         | :doubtful
  partly_stale      | "Partly stale"  | :doubtful
  no_pass           | "No pass"       | :unproven
  fresh             | "Fresh"         | :sure
}

pub data LaneState {
  key lane: Lane,
  evidence: Evidence,
  facts: LaneFacts,
  highest_fresh_pass: Height?,
}

// The lane has the condition that its passes call for. A measurement matters only in a conflict.
spec fn is_rated(book: Notebook, obstacle: Obstacle, state: LaneState, today: Date) -> Bool {
  (id, lane) = (obstacle.id, state.lane)
  here = logged.notes(book, id, lane)
  has_pass = logged.is_borne_out(book, id, lane, 0, none)
  has_fresh_pass = logged.is_freshly_passed(book, obstacle, lane, 0, today, none)
  lost_pass = here.any(note => note.kind == :pass and logged.is_paved_over(book, id, note))
  is_all_fresh = every need: Length {
    if logged.is_borne_out(book, id, lane, need, none) {
      logged.is_freshly_passed(book, obstacle, lane, need, today, none)
    }
  }

  fits = match state.condition() {
    :conflict => true
    :repaved => not has_pass and lost_pass
    :no_pass => not has_pass and not lost_pass
    :stale => has_pass and not has_fresh_pass
    :partly_stale => has_fresh_pass and not is_all_fresh
    :fresh => has_fresh_pass and is_all_fresh
  }

  fits
    and (state.condition() == :conflict)
      == here.any(it => logged.opens_conflict(book, id, lane, it))
}

pub fn lane_states(book: Notebook, obstacle: Obstacle, today: Date) -> List<LaneState> {
  // An obstacle's own page has every lane too, with all of its notes, its bounds and its conflicts.
  claim result.size == obstacle.lanes
  claim every index, state in result {
    state.lane == index + 1
      and state.evidence.notes == logged.notes(book, obstacle.id, state.lane)
      and logged.are_facts(book, obstacle, state.lane, today, state.facts, none, 0)
  }

  claim every state in result { is_rated(book, obstacle, state, today) }

  obstacle.lane_numbers().map(lane => lane_state(book, obstacle, lane, today))
}

fn lane_state(book: Notebook, obstacle: Obstacle, lane: Lane, today: Date) -> LaneState {
  claim logged.are_facts(book, obstacle, lane, today, result.facts, none, 0)
  claim is_rated(book, obstacle, result, today)

  state = state_of(lane, book.evidence(obstacle.id, lane), book.shelf_life(obstacle, today))

  // The two highest passes say which loads are cleared, and which are freshly so.
  prove every need: Length {
    logged.is_borne_out(book, obstacle.id, lane, need, none)
      == (state.facts.highest_pass is some(most) and need <= most)
  }

  prove every need: Length {
    logged.is_freshly_passed(book, obstacle, lane, need, today, none)
      == (state.highest_fresh_pass is some(most) and need <= most)
  }

  prove logged.is_borne_out(book, obstacle.id, lane, 0, none)
    == (state.facts.highest_pass is not none)
  prove logged.is_freshly_passed(book, obstacle, lane, 0, today, none)
    == (state.highest_fresh_pass is not none)
  prove (state.condition() == :conflict)
    == state.evidence.notes.any(it => logged.opens_conflict(book, obstacle.id, lane, it))
  prove if state.condition() == :partly_stale and state.facts.highest_pass is some(most) {
    logged.is_borne_out(book, obstacle.id, lane, most, none)
      and not logged.is_freshly_passed(book, obstacle, lane, most, today, none)
  }

  state
}

// The harm: a resurvey is skipped because a lane looks fresh, while a crib sheet calls it stale.
pub proof fn agrees_with_sheet(book: Notebook, route: Route, load: Load, today: Date) {
  require route.stops.all(id => book.obstacles.has(id))
  claim every stop in crib.sheet(book, route, load, today) {
    every index, state in lane_states(book, stop.obstacle, today) {
      if state.condition() == :fresh { stop.calls[index].doubt != Doubt.stale }
    }
  }
}

fn state_of(lane: Lane, found: Evidence, shelf_life: ShelfLife) -> LaneState {
  LaneState {
    lane,
    evidence: found,
    facts: LaneFacts.of(found, shelf_life),
    highest_fresh_pass: verdicts.highest_fresh_pass(found, shelf_life),
  }
}

// It goes by the passes and not the floor, since a measurement never clears a lane.
pub fn LaneState.condition(self) -> Condition {
  // Nothing hides an open conflict.
  claim (result == :conflict) == @facts.conflicts.any(conflict => not conflict.is_settled)

  if @facts.conflicts.any(conflict => not conflict.is_settled) { return :conflict }
  match (@facts.highest_pass, @highest_fresh_pass) {
    (none, _) if @evidence.notes.any(it => it.kind == :pass and @evidence.is_canceled(it)) =>
      :repaved
    (none, _) => :no_pass
    (some(_), none) => :stale
    (some(highest), some(fresh)) => if fresh < highest { :partly_stale } else { :fresh }
  }
}

pub fn worst(states: [LaneState]) -> Condition {
  claim (result == :conflict) == states.any(state => state.condition() == :conflict)
  claim states.all(state => Int(result) <= Int(state.condition()))
  claim states.is_empty() or states.any(state => state.condition() == result)
  claim (result == :fresh) == (states.size > 0 and states.all(state => state.condition() == :fresh))

  states.map(state => state.condition()).min_by(condition => Int(condition)) else :no_pass
}

// A day on which something was learned about a lane, and the bounds at the end of it.
pub data Step { key day: Date, notes: List<Note>, is_repaved: Bool, bracket: Bracket }

// The latest steps, oldest first.
pub fn history(lane: Evidence, most: Size) -> List<Step> {
  days = lane.notes.map(note => note.day) + lane.repavings.map(repaving => repaving.day)
  days.sorted().chunks_by(day => day).last_items(most).map(same => step_on(lane, same[0]))
}

fn step_on(lane: Evidence, day: Date) -> Step {
  Step {
    day,
    notes: lane.notes.filter(note => note.day == day),
    is_repaved: lane.repavings.any(repaving => repaving.day == day),
    bracket: lane.as_of(day).bracket(),
  }
}
