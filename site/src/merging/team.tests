// Three drivers edit their notebooks and swap backups at random. Each merge is compared with a
// plain version of README.md's rules, which calls none of the page's.
import json
import ../evidence { Kind }
import ../notebook { Notebook }
import ../records { Obstacle, ObstacleId, Route, RouteId, Trip }
import ../samples { named, notebook_of, route, trip }
import ./dispute { Side }
import ./merge { Merge }
import ./pairing { Pairing }

type Driver = Int where 0 <= it <= 2
type Pick = Int where 0 <= it <= 5

type Deed =
  | add
  | widen
  | delete
  | new_route
  | move_stop
  | log
  | correct
  | open
  | merge
  | merge_again

data Step { driver: Driver, deed: Deed, first: Pick, second: Pick }
type Steps = List<Step> where it.size <= 30

fn one_of<T: Copy>(items: [T], pick: Int) -> T? {
  if items.is_empty() { none } else { items[pick % items.size] }
}

// `fresh` is an id that nobody has used.
fn edit_notebook(edit book: Notebook, step: Step, fresh: Int) {
  if step.deed == :add {
    return book.save_obstacle(named(fresh, ["Ash", "ASH", "Elm"][step.first % 3]))
  }

  obstacle = one_of(book.obstacles.values(), step.first) else return
  kind = Kind.all[step.second % 3]
  repaved: List<Int> = if step.second > 3 { [Int(obstacle.id)] } else { [] }
  found =
    trip(fresh, 185 + step.first, [(Int(obstacle.id), obstacle.lanes, kind)], repaved: repaved)
  match step.deed {
    :widen => book.save_obstacle(Obstacle { ..obstacle, name: "Elm", lanes: 2 }, seen: obstacle)
    :delete => book.remove_obstacle(obstacle.id)
    :new_route => book.save_route(Route { ..route([Int(obstacle.id)]), id: RouteId(fresh) })
    :move_stop => {
      seen = one_of(book.routes.values(), step.second) else return
      book.save_route(seen.without(obstacle.id).including(obstacle.id, step.second % 3), seen: seen)
    }
    :correct => {
      seen = one_of(book.trips.values(), step.second) else return
      book.save_trip(Trip { ..found, id: seen.id }, seen: seen)
    }
    else => book.save_trip(found)
  }
}

fn originals(obstacle: Obstacle) -> List<ObstacleId> { [obstacle.id] + obstacle.aliases }

fn copies(book: Notebook, obstacle: Obstacle) -> List<Obstacle> {
  book.obstacles.values().filter(it => originals(it).any(id => originals(obstacle).has(id)))
}

fn is_tangled(book: Notebook, other: Notebook) -> Bool {
  book.obstacles.any((_, obstacle) => copies(other, obstacle).size > 1)
}

// The one obstacle of the merged notebook that stands for this one.
fn home(merged: Notebook, book: Notebook, id: ObstacleId) -> ObstacleId {
  [only] = copies(merged, book.obstacles[id]) else panic("an obstacle was lost or doubled")
  only.id
}

// A line for each of a trip's notes, with the obstacles as the merged notebook has them.
fn notes(merged: Notebook, book: Notebook, logged: Trip) -> List<Text> {
  readings = logged.readings.map(it => {
    "{it.kind.name} {Int(home(merged, book, it.obstacle))} {it.lane} {it.height}"
  })

  repavings = logged.repaved.map(id => "repaved {Int(home(merged, book, id))}")
  (readings + repavings).map(note => "{Int(logged.id)} {logged.day} {note}")
}

fn check_notes(ours: Notebook, theirs: Notebook, side: Side, merged: Notebook) {
  var expected = List<Text>()
  for id, it in ours.trips {
    if side == :ours or not theirs.trips.has(id) { expected.extend(notes(merged, ours, it)) }
  }

  for id, it in theirs.trips {
    if side == :theirs or not ours.trips.has(id) { expected.extend(notes(merged, theirs, it)) }
  }

  expect merged.trips.values().flat_map(it => notes(merged, merged, it)).sorted()
    == expected.sorted()
  expect merged.trips.size == Set.of(ours.trips.keys() + theirs.trips.keys()).size
}

fn check_routes(ours: Notebook, theirs: Notebook, merged: Notebook) {
  expect merged.routes.size == Set.of(ours.routes.keys() + theirs.routes.keys()).size
  for id, joined in merged.routes {
    var stops: List<ObstacleId> = ours.routes.get(id)?.stops else []
    their_stops = if theirs.routes.get(id) is some(it) {
      it.stops.map(stop => home(merged, theirs, stop))
    } else {
      []
    }

    for index, stop in their_stops {
      if stops.has(stop) { continue }
      place = if index == 0 {
        0
      } else {
        (stops.find(their_stops[index - 1]) else panic("it's on")) + 1
      }

      stops.insert(place, stop)
    }

    expect joined.stops == stops
  }
}

fn check_obstacles(ours: Notebook, theirs: Notebook, merged: Notebook) {
  for _, it in merged.obstacles {
    sources = copies(ours, it) + copies(theirs, it)
    expect copies(merged, it).size == 1
      and copies(ours, it).size <= 1
      and copies(theirs, it).size <= 1
    expect (it.id, it.name) == (sources[0].id, sources[0].name)
    expect it.lanes == sources.map(source => source.lanes).max()
    expect Set.of(originals(it)) == Set.of(sources.flat_map(originals))
  }

  for book in [ours, theirs] {
    expect book.obstacles.all((_, it) => copies(merged, it).size == 1)
  }
}

fn merged_with(pairing: Pairing, side: Side) -> Notebook {
  var book = pairing.ours
  Merge { pairing, choices: Map.of(merge.disputes(pairing), it => (it.id, side)) }.apply(edit book)
  json.decode<Notebook>(json.encode(book))
}

fn sizes(book: Notebook) -> (Int, Int, Int) {
  (book.obstacles.size, book.routes.size, book.trips.size)
}

fn checked_merge(ours: Notebook, theirs: Notebook, step: Step) -> Notebook {
  if is_tangled(ours, theirs) or is_tangled(theirs, ours) {
    expect Pairing(ours, theirs) fails :tangled(_, _)
    return ours
  }

  var pairing = Pairing(ours, theirs)
  if one_of(pairing.their_unshared(), step.second) is some(their) {
    pairing.pair(their.id, pairing.our_unshared().get(step.first / 2)?.id)
  }

  side = Side.all[step.second % 2]
  merged = merged_with(pairing, side)
  check_obstacles(ours, theirs, merged)
  check_routes(ours, theirs, merged)
  check_notes(ours, theirs, side, merged)
  for id, partner in pairing.partners { expect home(merged, theirs, id) == partner }

  // Neither the same file again, nor a swap back and forth, adds anything.
  expect json.encode(merged_with(Pairing(merged, theirs), side)) == json.encode(merged)
  returned = merged_with(Pairing(theirs, merged), :theirs)
  expect sizes(returned) == sizes(merged)
  expect merged_with(Pairing(merged, returned), :theirs) == merged
  merged
}

test "however a team edits and swaps its notebooks, each merge keeps the rules" (steps: Steps) {
  begun = notebook_of([named(101, "Ash"), named(102, "Elm")], routes: [route([101, 102])], trips: [
    trip(101, 192, [(101, 1, :pass), (102, 1, :strike)]),
  ])
  apart = notebook_of([named(103, "ASH")], trips: [trip(102, 188, [(103, 1, :strike)])])
  var books: List<Notebook> = [begun, begun, apart]
  for index, step in steps {
    other = copy books[(step.driver + 1 + step.first % 2) % 3]
    match step.deed {
      :open => books[step.driver] = other
      :merge | :merge_again => books[step.driver] = checked_merge(books[step.driver], other, step)
      else => edit_notebook(edit books[step.driver], step, index + 2)
    }
  }
}
