import ./samples { bridge, note, notebook_of, repaving, route, trip }

fn two_bridges() -> Notebook {
  notebook_of([bridge(1, 2), bridge(2, 2)], routes: [route([2, 1])], trips: [
    trip(1, 190, [(1, 1, :pass), (1, 2, :strike), (2, 1, :strike)]),
    trip(2, 180, [(1, 2, :pass)], repaved: [2]),
  ])
}

test "a lane's evidence has its own notes, and its obstacle's repavings" {
  book = two_bridges()
  expect book.evidence(ObstacleId(1), 2)
    == Evidence { notes: [note(:strike, 190, 1), note(:pass, 180, 2)], repavings: [] }
  expect book.evidence(ObstacleId(2), 2) == Evidence { notes: [], repavings: [repaving(2)] }
}

test "saving a trip again corrects it" {
  var book = two_bridges()
  seen: Trip? = book.trips.get(TripId(1))
  book.save_trip(trip(1, 188, [(1, 1, :strike)]), seen: seen)
  expect book.save_trip(trip(1, 188, []), seen: seen) fails :is_outdated
  expect book.evidence(ObstacleId(1), 1).notes == [note(:strike, 188, 1)]
}

test "nothing can name a lane or an obstacle that isn't there" {
  var book = two_bridges()
  expect book.save_obstacle(bridge(1, 1), seen: bridge(1, 2)) fails :lane_has_notes
  expect book.save_trip(trip(3, 190, [(1, 3, :pass)])) fails :place_is_gone
  expect book.save_trip(trip(3, 190, [], repaved: [3])) fails :place_is_gone
  expect book.save_route(route([1, 3]), seen: route([2, 1])) fails :place_is_gone
  book.save_obstacle(bridge(2, 1), seen: bridge(2, 2))
}

test "removing an obstacle takes its notes and its stops, and nobody else's" {
  var book = two_bridges()
  book.remove_obstacle(ObstacleId(2))
  expect book.routes.values() == [route([1])]
  expect book.trips.values()
    == [trip(1, 190, [(1, 1, :pass), (1, 2, :strike)]), trip(2, 180, [(1, 2, :pass)])]
}

test "removing an obstacle keeps another's strike and repaving, and the settings" {
  var book = two_bridges()
  book.settings.rigid_days = 30
  book.remove_obstacle(ObstacleId(1))
  expect book.evidence(ObstacleId(2), 1)
    == Evidence { notes: [note(:strike, 190, 1)], repavings: [repaving(2)] }
  expect book.settings.rigid_days == 30
}

test "a notebook reads back, unless it has been made inconsistent" {
  text = json.encode(two_bridges())
  expect json.try_decode<Notebook>(text) == two_bridges()
  for (sound, broken) in [
    (`"stops":[2,1]`, `"stops":[2,7]`),
    (`"stops":[2,1]`, `"stops":[2,2]`),
    (`"lanes":2`, `"lanes":1`),
    (`"pole":48260`, `"pole":50000`),
  ] {
    expect text.contains(sound)
    expect json.try_decode<Notebook>(text.replace(sound, broken)) is none
  }
}
