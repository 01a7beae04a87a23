import ./evidence { Repaving }
import ./model { World, page_day }
import ./samples { day, note, repaving }

// On day 100, when notes stay fresh for 50 days.
fn state(notes: List<Note>, repavings: List<Repaving> = []) -> LaneState {
  state_of(1, Evidence { notes, repavings }, ShelfLife { today: day(100), days: 50 })
}

test "a lane's condition follows its passes" {
  (old_pass, low_pass) = (note(:pass, 190, 10), note(:pass, 180, 90))
  expect state([]).condition() == :no_pass
  expect state([note(:strike, 190, 90)], repavings: [repaving(95)]).condition() == :no_pass
  expect state([low_pass]).condition() == :fresh
  expect state([old_pass]).condition() == :stale
  expect state([old_pass, low_pass]).condition() == :partly_stale
  expect state([old_pass], repavings: [repaving(20)]).condition() == :repaved
  expect state([old_pass, low_pass, note(:strike, 185, 90)]).condition() == :conflict
  expect state([note(:measurement, 190, 90)], repavings: [repaving(95)]).condition() == :no_pass
  expect [49, 50, 100, 101].map(on_day => state([note(:pass, 180, on_day)]).condition())
    == [:stale, :fresh, :fresh, :stale]
  expect worst([state([low_pass]), state([old_pass])]) == :stale
}

test "each lane's condition, and the obstacle's, is a plain model's" (world: World) {
  book = world.notebook()
  states = lane_states(book, book.obstacles.values()[0], day(page_day))
  expect states.map(it => it.condition()) == [world.condition(1), world.condition(2)]
  expect worst(states) == world.most_pressing()
}

test "a lane's history has its latest days in order, each with what was known by then" {
  (first, second, strike) = (note(:pass, 180, 1), note(:pass, 185, 2), note(:strike, 190, 2))
  lane = Evidence { notes: [second, first, strike], repavings: [repaving(3)] }
  expect history(lane, 9).map(step => (step.day, step.bracket.floor, step.bracket.ceiling)) == [
    (day(1), some(first), none),
    (day(2), some(second), some(strike)),
    (day(3), none, some(strike)),
  ]
  expect history(lane, 2).map(step => step.is_repaved) == [false, true]
}
