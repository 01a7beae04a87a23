import ../records { ObstacleId, Trip }
import ../samples { named, notebook_of, route, trip }

fn merged(ours: Notebook, theirs: Notebook, choices: [(Int, Side)] = []) -> Notebook {
  var book = ours
  Merge {
    pairing: Pairing(ours, theirs),
    choices: Map.of(choices, ((id, side)) => (TripId(id), side)),
  }.apply(edit book)

  book
}

fn under_ash(trips: [Trip]) -> Notebook { notebook_of([named(1, "Ash")], trips: trips) }

test "their notes and stops go to our obstacle of a pair, and our settings stay" {
  var theirs = notebook_of([named(2, "ASH")], routes: [route([2])], trips: [
    trip(1, 188, [(2, 1, :strike)], repaved: [2]),
  ])
  theirs.settings.units = :meters
  expect merged(under_ash([]), theirs)
    == notebook_of([named(1, "Ash", aliases: [2])], routes: [route([1])], trips: [
      trip(1, 188, [(1, 1, :strike)], repaved: [1]),
    ])
}

test "a trip that differs holds the merge up until one version is chosen" {
  (ours, theirs) =
    (under_ash([trip(1, 192, [(1, 1, :pass)])]), under_ash([trip(1, 192, [(1, 1, :strike)])]))
  expect merged(ours, theirs) fails Holdup.is_undecided
  expect merged(ours, theirs, choices: [(1, :ours)]) == ours
  expect merged(ours, theirs, choices: [(1, :theirs)]) == theirs
}

test "which obstacle of a pair a trip names is no difference, for as long as they're paired" {
  theirs = notebook_of([named(2, "Ash")], trips: [trip(1, 192, [(2, 1, :pass)], repaved: [2])])
  var pairing = Pairing(under_ash([trip(1, 192, [(1, 1, :pass)], repaved: [1])]), theirs)
  expect disputes(pairing) == []
  pairing.pair(ObstacleId(2), none)
  expect disputes(pairing).map(it => it.id) == [TripId(1)]
}

test "a trip that doesn't differ stays in our order, whatever was chosen while it did" {
  ours = under_ash([trip(1, 192, [(1, 1, :pass), (1, 1, :measurement)])])
  theirs = under_ash([trip(1, 192, [(1, 1, :measurement), (1, 1, :pass)])])
  expect merged(ours, theirs, choices: [(1, :theirs)]) == ours
}

test "a notebook that has changed since the preview is left alone" {
  merge = Merge { pairing: Pairing(under_ash([]), under_ash([trip(1, 192, [(1, 1, :pass)])])) }
  changed = under_ash([trip(2, 180, [(1, 1, :strike)])])
  var book = copy changed
  expect merge.apply(edit book) fails :is_outdated
  expect book == changed
}
