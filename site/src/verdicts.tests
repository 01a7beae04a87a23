import ./evidence { Repaving }
import ./samples { day, inches, note, repaving }

// It needs 186 inches.
const load = Load { height: 180 * 254, margin: 6 * 254 }

// Judges a lane on day 100, when notes stay fresh for 50 days.
fn judge(notes: List<Note>, repavings: List<Repaving> = []) -> (Verdict, Doubt?) {
  lane = Evidence { notes, repavings }
  (verdict(lane, load), doubt(lane, load, ShelfLife { today: day(100), days: 50 }))
}

test "a pass clears at exactly the height plus the margin, and not an inch lower" {
  expect judge([note(:pass, 186, 90)]) == (:cleared(note(:pass, 186, 90)), none)
  expect judge([note(:pass, 185, 90)]) == (:unproven, some(:poled_lower))
  expect judge([]) == (:unproven, some(:no_pass))
}

test "a measurement alone never clears a lane" {
  roomy = note(:measurement, 240, 90)
  expect judge([roomy]) == (:measured(roomy), some(:only_measured))
}

test "a strike inside the margin makes a lane too low, whatever passed" {
  strike = note(:strike, 186, 1)
  expect judge([note(:pass, 200, 90), strike], repavings: [repaving(5)]) == (:too_low(strike), none)
}

test "a contradicted pass doesn't clear a load that's under the strike" {
  expect judge([note(:pass, 200, 80), note(:strike, 190, 90)]) == (:unproven, some(:conflict))
}

test "a pass from before a conflict is doubted until the lane is poled again" {
  (before, after) = (note(:pass, 186, 70), note(:pass, 186, 95))
  conflict: List<Note> = [note(:pass, 200, 80), note(:strike, 190, 90)]
  expect judge(conflict + [before]) == (:cleared(before), some(:conflict))
  expect judge(conflict + [after, before]) == (:cleared(after), none)
}

test "a conflict dates from its strike, even if the higher pass came later" {
  conflict: List<Note> = [note(:strike, 190, 80), note(:pass, 200, 90)]
  expect [79, 80, 81].map(on_day => judge(conflict + [note(:pass, 186, on_day)]).1)
    == [some(Doubt.conflict), some(:conflict), none]
}

test "a recent low pass doesn't freshen an old high one" {
  old_pass = note(:pass, 190, 49)
  expect judge([old_pass, note(:pass, 170, 99)]) == (:cleared(old_pass), some(:stale))
}

test "repaving is the reason when it canceled the pass that would have cleared" {
  notes: List<Note> = [note(:pass, 200, 80), note(:pass, 170, 95)]
  expect judge(notes, repavings: [repaving(90)]) == (:unproven, some(:repaved))
  expect highest_pass(Evidence { notes, repavings: [repaving(90)] }) == inches(170)
}
