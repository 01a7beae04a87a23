import ./samples { bridge, named, note, notebook_of, repaving, route, trip }

fn two_bridges() -> Notebook {
  notebook_of([bridge(1, 2), bridge(2, 2)], routes: [route([2, 1])], trips: [
    trip(1, 190, [(1, 1, :pass), (1, 2, :strike), (2, 1, :strike)]),
    trip(2, 180, [(1, 2, :pass)], repaved: [2]),
  ])
}

test "a lane's evidence has its own notes, and its obstacle's repavings" {
  book = two_bridges()
  expect book.evidence(ObstacleId(1), 2)
    == Evidence { notes: [note(:strike, 190, 1), note(:pass, 180, 2)], repavings: [] }
  expect book.evidence(ObstacleId(2), 2) == Evidence { notes: [], repavings: [repaving(2)] }
}

test "saving a trip again corrects it" {
  var book = two_bridges()
  seen: Trip? = book.trips.get(TripId(1))
  book.save_trip(trip(1, 188, [(1, 1, :strike)]), seen: seen)
  expect book.save_trip(trip(1, 188, []), seen: seen) fails :is_outdated
  expect book.evidence(ObstacleId(1), 1).notes == [note(:strike, 188, 1)]
}

test "nothing can name a lane or an obstacle that isn't there" {
  var book = two_bridges()
  expect book.save_obstacle(bridge(1, 1), seen: bridge(1, 2)) fails :lane_has_notes
  expect book.save_trip(trip(3, 190, [(1, 3, :pass)])) fails :place_is_gone
  expect book.save_trip(trip(3, 190, [], repaved: [3])) fails :place_is_gone
  expect book.save_route(route([1, 3]), seen: route([2, 1])) fails :place_is_gone
  book.save_obstacle(bridge(2, 1), seen: bridge(2, 2))
}

test "removing an obstacle takes its notes and its stops, and nobody else's" {
  var book = two_bridges()
  book.remove_obstacle(ObstacleId(2))
  expect book.routes.values() == [route([1])]
  expect book.trips.values()
    == [trip(1, 190, [(1, 1, :pass), (1, 2, :strike)]), trip(2, 180, [(1, 2, :pass)])]
}

test "removing an obstacle keeps another's strike and repaving, and the settings" {
  var book = two_bridges()
  book.settings.rigid_days = 30
  book.remove_obstacle(ObstacleId(1))
  expect book.evidence(ObstacleId(2), 1)
    == Evidence { notes: [note(:strike, 190, 1)], repavings: [repaving(2)] }
  expect book.settings.rigid_days == 30
}

test "a notebook reads back, unless it has been made inconsistent" {
  text = json.encode(two_bridges())
  expect json.try_decode<Notebook>(text) == two_bridges()
  for (sound, broken) in [
    (`"stops":[2,1]`, `"stops":[2,7]`),
    (`"stops":[2,1]`, `"stops":[2,2]`),
    (`"lanes":2`, `"lanes":1`),
    (`"pole":48260`, `"pole":50000`),
  ] {
    expect text.contains(sound)
    expect json.try_decode<Notebook>(text.replace(sound, broken)) is none
  }
}

test "renumbering carries an obstacle's notes and stops along, and remembers its old id" {
  book = two_bridges().renumbered(Map.of_pairs([(ObstacleId(2), ObstacleId(7))]))
  expect book.obstacles.values()
    == [bridge(1, 2), Obstacle { ..bridge(2, 2), id: ObstacleId(7), aliases: [ObstacleId(2)] }]
  expect book.routes.values() == [route([7, 1])]
  expect book.evidence(ObstacleId(7), 1)
    == Evidence { notes: [note(:strike, 190, 1)], repavings: [repaving(2)] }
}

test "an absorbed obstacle brings only its lanes and its ids to ours" {
  var book = notebook_of([named(1, "Ash", place: "North", aliases: [7]), bridge(2, 3)])
  their_ash = Obstacle { ..named(1, "Elm", aliases: [7, 8]), structure: :wire, lanes: 2 }
  book.absorb(notebook_of([bridge(3, 1), bridge(2, 1), their_ash]), [])
  expect book.obstacles.values() == [
    Obstacle { ..named(1, "Ash", place: "North", aliases: [7, 8]), lanes: 2 },
    bridge(2, 3),
    bridge(3, 1),
  ]
}

fn joined_stops(ours: [Int], theirs: [Int]) -> List<Int> {
  route(ours).joined(route(theirs)).stops.map(id => Int(id))
}

test "a stop that a route lacks goes straight after the one before it on theirs" {
  expect joined_stops([1, 5, 2], [4, 1, 3, 2]) == [4, 1, 3, 5, 2]
  expect joined_stops([1, 2], [2, 3, 4, 1, 5]) == [1, 5, 2, 3, 4]
  expect joined_stops([1, 2], [3, 4]) == [3, 4, 1, 2]
  expect joined_stops([], [2, 1]) == [2, 1]
  expect joined_stops([1, 2], []) == [1, 2]
}

test "an absorbed route is marked just if it's new and we use its name" {
  empty = [(1, "Main"), (2, "Main"), (3, "Back way"), (1, "Renamed")].map(((id, name)) => {
    Route { id: RouteId(id), name, stops: [] }
  })

  var book = notebook_of([], routes: empty[..1])
  book.absorb(notebook_of([], routes: empty[1..]), [])
  expect book.routes.map((_, it) => it.name) == ["Main", "Main (merged)", "Back way"]
}

test "an absorbed trip replaces ours only if it's taken" {
  ours = [1, 2].map(on_day => trip(on_day, 190, [(1, 1, :pass)]))
  theirs = [1, 2, 3].map(on_day => trip(on_day, 190, [(1, 1, :strike)]))
  var book = notebook_of([bridge(1, 1)], trips: ours)
  book.absorb(notebook_of([bridge(1, 1)], trips: theirs), [TripId(2)])
  expect book.trips.values() == [ours[0], theirs[1], theirs[2]]
}
