// The state of an obstacle's evidence, apart from any load.
import time { Date }
import ./crib { Status }
import ./evidence { Bracket, Conflict, Evidence, Note, ShelfLife }
import ./heights { Height }
import ./logged
import ./notebook { Notebook }
import ./records { Lane, Obstacle }

// From the most pressing. `tone` is the status whose color it borrows.
pub table Condition | label: Str      | tone: Status {
  conflict          | "Conflict"      | :too_low
  repaved           | "Repaved since" | :doubtful
  stale             | "Stale"         | :doubtful
  no_pass           | "No pass"       | :unproven
  partly_stale      | "Partly stale"  | :doubtful
  fresh             | "Fresh"         | :sure
}

pub data LaneState {
  key lane: Lane,
  evidence: Evidence,
  bracket: Bracket,
  fresh_floor: Height?,
  conflicts: List<Conflict>,
}

pub fn lane_states(book: Notebook, obstacle: Obstacle, today: Date) -> List<LaneState> {
  // An obstacle's own page has every lane too, with all of its notes, its bounds and its conflicts.
  claim result.size == obstacle.lanes
  claim every index, state in result {
    state.lane == index + 1
      and state.evidence.notes == logged.notes(book, obstacle.id, state.lane)
      and logged.is_bracket(book, obstacle.id, state.lane, state.bracket)
      and logged.is_fresh_floor(book, obstacle, state.lane, today, state.fresh_floor)
      and logged.are_conflicts(book, obstacle.id, state.lane, state.conflicts)
  }

  shelf_life = crib.shelf_life(book, obstacle, today)
  obstacle.lane_numbers().map(lane => state_of(lane, book.evidence(obstacle.id, lane), shelf_life))
}

fn state_of(lane: Lane, found: Evidence, shelf_life: ShelfLife) -> LaneState {
  LaneState {
    lane,
    evidence: found,
    bracket: found.bracket(),
    fresh_floor: found.fresh_floor(shelf_life),
    conflicts: found.conflicts(),
  }
}

pub fn LaneState.condition(self) -> Condition {
  // Nothing hides an open conflict, and a lane is fresh only if all of its floor is.
  claim (result == :conflict) == @conflicts.any(conflict => not conflict.is_settled)
  claim if result != :conflict and @bracket.floor is some(floor) {
    (result == :fresh) == (@fresh_floor is some(fresh) and fresh >= floor.height)
  }

  claim if @bracket.floor is none { result is :conflict | :repaved | :no_pass }

  if @conflicts.any(conflict => not conflict.is_settled) { return :conflict }
  match (@bracket.floor, @fresh_floor) {
    (none, _) if @evidence.notes.any(note => @evidence.is_canceled(note)) => :repaved
    (none, _) => :no_pass
    (some(_), none) => :stale
    (some(floor), some(fresh)) => if fresh < floor.height { :partly_stale } else { :fresh }
  }
}

pub fn worst(states: [LaneState]) -> Condition {
  claim (result == :conflict) == states.any(state => state.condition() == :conflict)
  claim (result == :fresh) == (states.size > 0 and states.all(state => state.condition() == :fresh))

  states.map(state => state.condition()).min_by(condition => Int(condition)) else :no_pass
}

// A day on which something was learned about a lane, and the bounds at the end of it.
pub data Step { key day: Date, notes: List<Note>, is_repaved: Bool, bracket: Bracket }

// The latest steps, oldest first.
pub fn history(lane: Evidence, most: Size) -> List<Step> {
  days = lane.notes.map(note => note.day) + lane.repavings.map(repaving => repaving.day)
  days.sorted().chunks_by(day => day).last_items(most).map(same => step_on(lane, same[0]))
}

fn step_on(lane: Evidence, day: Date) -> Step {
  Step {
    day,
    notes: lane.notes.filter(note => note.day == day),
    is_repaved: lane.repavings.any(repaving => repaving.day == day),
    bracket: lane.as_of(day).bracket(),
  }
}
