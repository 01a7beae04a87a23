import ../samples { bridge, named, note, notebook_of, repaving, route, trip }

test "renumbering carries an obstacle's notes and stops along, and remembers its old id" {
  book = two_bridges().renumbered(Map.of_pairs([(ObstacleId(2), ObstacleId(7))]))
  expect book.obstacles.values()
    == [bridge(1, 2), Obstacle { ..bridge(2, 2), id: ObstacleId(7), aliases: [ObstacleId(2)] }]
  expect book.routes.values() == [route([7, 1])]
  expect book.evidence(ObstacleId(7), 1)
    == Evidence { notes: [note(:strike, 190, 1)], repavings: [repaving(2)] }
}

test "an absorbed obstacle brings only its lanes and its ids to ours" {
  var book = notebook_of([named(1, "Ash", place: "North", aliases: [7]), bridge(2, 3)])
  their_ash = Obstacle { ..named(1, "Elm", aliases: [7, 8]), structure: :wire, lanes: 2 }
  book.absorb(notebook_of([bridge(3, 1), bridge(2, 1), their_ash]), [])
  expect book.obstacles.values() == [
    Obstacle { ..named(1, "Ash", place: "North", aliases: [7, 8]), lanes: 2 },
    bridge(2, 3),
    bridge(3, 1),
  ]
}

test "an absorbed route is marked just if it's new and we use its name" {
  empty = [(1, "Main"), (2, "Main"), (3, "Back way"), (1, "Renamed")].map(((id, name)) => {
    Route { id: RouteId(id), name, stops: [] }
  })

  var book = notebook_of([], routes: empty[..1])
  book.absorb(notebook_of([], routes: empty[1..]), [])
  expect book.routes.map((_, it) => it.name) == ["Main", "Main (merged)", "Back way"]
}

test "an absorbed trip replaces ours only if it's taken" {
  ours = [1, 2].map(on_day => trip(on_day, 190, [(1, 1, :pass)]))
  theirs = [1, 2, 3].map(on_day => trip(on_day, 190, [(1, 1, :strike)]))
  var book = notebook_of([bridge(1, 1)], trips: ours)
  book.absorb(notebook_of([bridge(1, 1)], trips: theirs), [TripId(2)])
  expect book.trips.values() == [ours[0], theirs[1], theirs[2]]
}
