// The state of an obstacle's evidence, apart from any load.
import time { Date }
import ./crib { Status }
import ./evidence { Bracket, Conflict, Evidence, Note, ShelfLife }
import ./heights { Height }
import ./logged
import ./notebook { Notebook }
import ./records { Lane, Obstacle, Route }
import ./verdicts { Doubt, Load }

// From the most pressing. `tone` is the status whose color it borrows.
pub table Condition | label: Str      | tone: Status {
  conflict          | "Conflict"      | :too_low
  repaved           | "Repaved since" | :doubtful
  stale             | "Stale"         | :doubtful
  no_pass           | "No pass"       | :unproven
  partly_stale      | "Partly stale"  | :doubtful
  fresh             | "Fresh"         | :sure
}

pub data LaneState {
  key lane: Lane,
  evidence: Evidence,
  bracket: Bracket,
  fresh_floor: Height?,
  conflicts: List<Conflict>,
}

// The lane has the condition that its passes call for. A measurement matters only in a conflict.
spec fn is_rated(book: Notebook, obstacle: Obstacle, state: LaneState, today: Date) -> Bool {
  (id, lane) = (obstacle.id, state.lane)
  here = logged.notes(book, id, lane)
  has_pass = logged.is_borne_out(book, id, lane, 0)
  has_fresh_pass = logged.is_freshly_passed(book, obstacle, lane, 0, today)
  lost_pass = here.any(note => note.kind == :pass and logged.is_paved_over(book, id, note))
  is_all_fresh = every pass in here {
    if logged.clears(book, id, lane, 0, pass) {
      logged.is_freshly_passed(book, obstacle, lane, pass.height, today)
    }
  }

  fits = match state.condition() {
    :conflict => true
    :repaved => not has_pass and lost_pass
    :no_pass => not has_pass and not lost_pass
    :stale => has_pass and not has_fresh_pass
    :partly_stale => has_fresh_pass and not is_all_fresh
    :fresh => has_fresh_pass and is_all_fresh
  }

  fits
    and (state.condition() == :conflict)
      == here.any(it => logged.opens_conflict(book, id, lane, it))
}

pub fn lane_states(book: Notebook, obstacle: Obstacle, today: Date) -> List<LaneState> {
  // An obstacle's own page has every lane too, with all of its notes, its bounds and its conflicts.
  claim result.size == obstacle.lanes
  claim every index, state in result {
    state.lane == index + 1
      and state.evidence.notes == logged.notes(book, obstacle.id, state.lane)
      and logged.is_bracket(book, obstacle.id, state.lane, state.bracket)
      and logged.is_fresh_floor(book, obstacle, state.lane, today, state.fresh_floor)
      and logged.are_conflicts(book, obstacle.id, state.lane, state.conflicts)
  }

  claim every state in result { is_rated(book, obstacle, state, today) }

  shelf_life = crib.shelf_life(book, obstacle, today)
  obstacle.lane_numbers().map(lane => state_of(lane, book.evidence(obstacle.id, lane), shelf_life))
}

// The harm: a resurvey is skipped because a lane looks fresh, while a crib sheet calls it stale.
pub proof fn agrees_with_sheet(book: Notebook, route: Route, load: Load, today: Date) {
  claim every stop in crib.sheet(book, route, load, today) {
    every index, state in lane_states(book, stop.obstacle, today) {
      if state.condition() == :fresh { stop.calls[index].doubt != Doubt.stale }
    }
  }
}

fn state_of(lane: Lane, found: Evidence, shelf_life: ShelfLife) -> LaneState {
  LaneState {
    lane,
    evidence: found,
    bracket: found.bracket(),
    fresh_floor: found.fresh_floor(shelf_life),
    conflicts: found.conflicts(),
  }
}

pub fn LaneState.condition(self) -> Condition {
  // Nothing hides an open conflict, and a lane is fresh only if all of its floor is.
  claim (result == :conflict) == @conflicts.any(conflict => not conflict.is_settled)
  claim if result != :conflict and @bracket.floor is some(floor) {
    (result == :fresh) == (@fresh_floor is some(fresh) and fresh >= floor.height)
  }

  claim if @bracket.floor is none { result is :conflict | :repaved | :no_pass }

  if @conflicts.any(conflict => not conflict.is_settled) { return :conflict }
  match (@bracket.floor, @fresh_floor) {
    (none, _) if @evidence.notes.any(note => @evidence.is_canceled(note)) => :repaved
    (none, _) => :no_pass
    (some(_), none) => :stale
    (some(floor), some(fresh)) => if fresh < floor.height { :partly_stale } else { :fresh }
  }
}

pub fn worst(states: [LaneState]) -> Condition {
  claim (result == :conflict) == states.any(state => state.condition() == :conflict)
  claim (result == :fresh) == (states.size > 0 and states.all(state => state.condition() == :fresh))

  states.map(state => state.condition()).min_by(condition => Int(condition)) else :no_pass
}

// A day on which something was learned about a lane, and the bounds at the end of it.
pub data Step { key day: Date, notes: List<Note>, is_repaved: Bool, bracket: Bracket }

// The latest steps, oldest first.
pub fn history(lane: Evidence, most: Size) -> List<Step> {
  days = lane.notes.map(note => note.day) + lane.repavings.map(repaving => repaving.day)
  days.sorted().chunks_by(day => day).last_items(most).map(same => step_on(lane, same[0]))
}

fn step_on(lane: Evidence, day: Date) -> Step {
  Step {
    day,
    notes: lane.notes.filter(note => note.day == day),
    is_repaved: lane.repavings.any(repaving => repaving.day == day),
    bracket: lane.as_of(day).bracket(),
  }
}
