import ./example { example_notebook }
import ./samples { bridge, day, inches, notebook_of, trip }

fn started() -> Draft {
  var draft = Draft { id: TripId(5), day: day(5), units: :feet, title: " Day 5 ", pole: "15 6" }
  draft.follow([bridge(1, 2), bridge(2, 2)])
  draft
}

test "only the lanes that were marked become readings" {
  var draft = started()
  draft.visits[0].entries[1].outcome = :pass
  draft.visits[1].entries[0].outcome = :strike
  draft.visits[1].is_repaved = true
  expect draft.finish(day(5)) == trip(5, 186, [(1, 2, :pass), (2, 1, :strike)], repaved: [2])
}

test "a measurement needs no pole, but a pass does" {
  var draft = Draft { ..started(), pole: "" }
  draft.visits[0].entries[0].measured = "16 1"
  expect draft.finish(day(5)).readings.map(it => it.height) == [inches(193)]
  draft.visits[0].entries[0].outcome = :pass
  expect draft.finish(day(5)) fails :no_pole
}

test "an unfinished draft says what it lacks" {
  var draft = started()
  expect draft.finish(day(5)) fails :nothing_found
  expect draft.finish(day(4)) fails :future_day
  expect Draft { ..draft, day: none }.finish(day(5)) fails :no_day
  draft.visits[1].entries[1].measured = "low"
  expect draft.finish(day(5)) fails :unreadable_measurement("Bridge 2", 2)
}

test "changing the route keeps what was marked" {
  var draft = started()
  draft.visits[0].entries[0].outcome = :strike
  draft.follow([bridge(3, 1)])
  expect draft.visits.map(it => (it.obstacle.name, it.is_blank()))
    == [("Bridge 3", true), ("Bridge 1", false)]
}

test "opening a trip and saving it changes nothing, in either units" (units: Units) {
  var book = example_notebook(day(600))
  book.settings.units = units
  for _, logged in book.trips {
    saved = Draft.of(logged, book).finish(day(600))
    expect Trip { ..saved, readings: logged.readings } == logged
    expect saved.readings.size == logged.readings.size
    expect logged.readings.all(reading => saved.readings.has(reading))
  }
}

fn holding(logged: Trip, units: Units) -> Notebook {
  var book = notebook_of([bridge(1, 2), bridge(2, 2)], trips: [logged])
  book.settings.units = units
  book
}

type Small = Int where 1 <= it <= 2
data Finding { obstacle: Small, lane: Small, kind: Kind, measured: Height }

test "saving any trip again keeps every reading exactly" (
  pole: Height,
  findings: List<Finding>,
  units: Units,
) {
  readings = findings.map(it => {
    height = if it.kind == :measurement { it.measured } else { pole }
    Reading { obstacle: ObstacleId(it.obstacle), lane: it.lane, kind: it.kind, height }
  })

  logged = Trip { ..trip(5, 186, [], repaved: [2]), pole, readings }
  book = holding(logged, units)
  saved = Draft.of(logged, book).finish(day(5))
  expect Trip { ..saved, readings } == logged
  for reading in readings + saved.readings {
    expect saved.readings.count(it => it == reading) == readings.count(it => it == reading)
  }
}
