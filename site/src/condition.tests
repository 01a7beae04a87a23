import ./evidence { Repaving }
import ./samples { day, note, repaving }

// On day 100, when notes stay fresh for 50 days.
fn state(notes: List<Note>, repavings: List<Repaving> = []) -> LaneState {
  state_of(1, Evidence { notes, repavings }, ShelfLife { today: day(100), days: 50 })
}

test "a lane's condition follows its floor" {
  (old_pass, low_pass) = (note(:pass, 190, 10), note(:pass, 180, 90))
  expect state([]).condition() == :no_pass
  expect state([note(:strike, 190, 90)], repavings: [repaving(95)]).condition() == :no_pass
  expect state([low_pass]).condition() == :fresh
  expect state([old_pass]).condition() == :stale
  expect state([old_pass, low_pass]).condition() == :partly_stale
  expect state([old_pass], repavings: [repaving(20)]).condition() == :repaved
  expect state([old_pass, low_pass, note(:strike, 185, 90)]).condition() == :conflict
  expect worst([state([low_pass]), state([old_pass])]) == :stale
}
