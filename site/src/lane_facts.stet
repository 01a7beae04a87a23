// What the crib sheet and an obstacle's page both show of a lane.
import ./evidence { Bracket, Conflict, Evidence, ShelfLife }
import ./heights { Height, Length }
import ./verdicts

pub data LaneFacts {
  bracket: Bracket,
  fresh_floor: Height?,
  conflicts: List<Conflict>,
  highest_pass: Height?,
}

// The height that's needed matters only if the evidence has a date.
pub fn LaneFacts.of(lane: Evidence, shelf_life: ShelfLife, need: Length = 0) -> LaneFacts {
  LaneFacts {
    bracket: lane.bracket(need: need),
    fresh_floor: lane.fresh_floor(shelf_life),
    conflicts: lane.conflicts(),
    highest_pass: verdicts.highest_pass(lane),
  }
}
