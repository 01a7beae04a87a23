import ./samples { day, note, repaving }

fn lane(notes: List<Note>, repavings: List<Repaving> = []) -> Evidence {
  Evidence { notes, repavings }
}

// The bounds in inches.
fn bounds(evidence: Evidence) -> (Int?, Int?) {
  bracket = evidence.bracket()
  (bracket.floor.map(it => it.height / 254), bracket.ceiling.map(it => it.height / 254))
}

test "passes raise the floor and strikes lower the ceiling" {
  evidence = lane([
    note(:strike, 196, 4),
    note(:pass, 180, 1),
    note(:pass, 186, 3),
    note(:strike, 200, 2),
    note(:pass, 170, 5),
  ])
  expect bounds(evidence.as_of(day(0))) == (none, none)
  expect bounds(evidence.as_of(day(1))) == (some(180), none)
  expect bounds(evidence.as_of(day(2))) == (some(180), some(200))
  expect bounds(evidence) == (some(186), some(196))
  expect evidence.conflicts().is_empty()
}

test "a measurement closes the bracket, and after repaving is only an upper limit" {
  notes: List<Note> = [note(:pass, 190, 1), note(:measurement, 190, 2)]
  expect bounds(lane(notes)) == (some(190), some(190))
  expect lane(notes).conflicts().is_empty()
  expect bounds(lane(notes, repavings: [repaving(3)])) == (none, some(190))
}

test "repaving cancels earlier passes, and leaves strikes and later passes" {
  notes: List<Note> = [note(:pass, 190, 1), note(:strike, 200, 2), note(:pass, 180, 9)]
  expect bounds(lane(notes, repavings: [repaving(5)])) == (some(180), some(200))
  expect bounds(lane(notes, repavings: [repaving(10), repaving(0)])) == (none, some(200))
}

test "on the day of a repaving, only the pass of the trip that reported it counts" {
  other_trip = Note { ..note(:pass, 190, 5), trip: TripId(99) }
  evidence = lane([note(:pass, 180, 5), other_trip], repavings: [repaving(5)])
  expect bounds(evidence) == (some(180), none)
}

test "a strike governs over a pass, in either order and at the same height" {
  for (pass_day, strike_day, height) in [(2, 3, 186), (3, 2, 186), (2, 3, 192)] {
    (pass, strike) = (note(:pass, 192, pass_day), note(:strike, height, strike_day))
    evidence = lane([note(:pass, 180, 1), pass, strike])
    expect bounds(evidence) == (some(180), some(height))
    expect evidence.conflicts()
      == [Conflict { lower: strike, higher: [pass], quoted: pass, is_settled: false }]
  }
}

test "a conflict is still reported once repaving has settled it" {
  (pass, strike) = (note(:pass, 192, 1), note(:strike, 186, 2))
  expect lane([pass, strike], repavings: [repaving(3)]).conflicts()
    == [Conflict { lower: strike, higher: [pass], quoted: pass, is_settled: true }]
}

test "a low measurement contradicts a pass, and a low strike contradicts a measurement" {
  expect bounds(lane([note(:pass, 192, 1), note(:measurement, 188, 2)])) == (some(188), some(188))
  expect bounds(lane([note(:measurement, 192, 1), note(:strike, 188, 2)])) == (none, some(188))
}

test "a note is fresh to the last day of its shelf life, and never before its date" {
  pass = note(:pass, 180, 10)
  standings = [9, 10, 40, 41].map(today => {
    lane([pass]).standing(pass, ShelfLife { today: day(today), days: 30 })
  })

  expect standings == [:stale, :fresh, :fresh, :stale]
}
