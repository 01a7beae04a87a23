import ./evidence { Bracket, Kind }
import ./model { Clash, Since, Tile, World }
import ./records { Structure, Trip }
import ./samples { bridge, day, note, notebook_of, one_bridge, route, trip }
import ./heights { Height }

// It needs 186 inches.
const load = Load { height: 180 * 254, margin: 6 * 254 }

fn two_lane_bridges(trips: [Trip]) -> Notebook {
  notebook_of([1, 2, 3].map(id => bridge(id, 2)), trips: trips)
}

fn picks(trips: [Trip]) -> List<Lane?> {
  sheet(two_lane_bridges(trips), route([1, 2, 3]), load, day(400)).map(stop => stop.pick)
}

test "a pass in one lane says nothing of the next" {
  book = two_lane_bridges([trip(399, 190, [(1, 2, :pass)])])
  stops = sheet(book, route([2, 1]), load, day(400))
  expect stops.map(stop => stop.calls.map(it => it.status()))
    == [[:unproven, :unproven], [:unproven, :sure]]
  expect stops.map(stop => stop.pick) == [none, some(2)]
}

test "a pass doesn't count on the day of another trip's repaving, or over a strike that's above the load" {
  pass = trip(399, 200, [(1, 1, :pass), (2, 1, :pass), (3, 1, :pass)], repaved: [3])
  same_day = Trip { ..trip(1, 190, [(2, 1, :strike)], repaved: [1]), day: pass.day }
  expect picks([pass]) == [some(1), some(1), some(1)]
  expect picks([pass, same_day]) == [none, none, some(1)]
}

test "a lane that's too low still has its bounds, and each of its conflicts" {
  book = two_lane_bridges([
    trip(1, 170, [(1, 2, :pass)]),
    trip(2, 200, [(1, 2, :pass)]),
    trip(3, 180, [(1, 2, :strike)]),
    trip(4, 190, [(1, 2, :measurement)]),
  ])
  [untried, low] = sheet(book, route([1]), load, day(4))[0].calls else panic("it has two lanes")
  expect untried.facts.bracket == Bracket { floor: none, ceiling: none }
    and untried.facts.conflicts.is_empty()
  expect low.status() == :too_low
  expect low.facts.bracket == Bracket { floor: note(:pass, 170, 1), ceiling: note(:strike, 180, 3) }
  expect low.facts.conflicts.map(it => (it.lower.day, it.higher.map(higher => higher.day)))
    == [(day(3), [day(2), day(4)]), (day(4), [day(2)])]
}

test "in a new notebook, a pass is fresh for 365 days, or 180 under a wire or a signal" {
  for (structure, limit) in [
    (Structure.bridge, 365),
    (:gantry, 365),
    (:wire, 180),
    (:signal, 180),
  ] {
    var book = two_lane_bridges([trip(0, 190, [(1, 1, :pass)])])
    book.save_obstacle(Obstacle { ..bridge(1, 1), structure }, seen: bridge(1, 2))
    doubts = [-1, 0, limit, limit + 1].map(today => {
      sheet(book, route([1]), load, day(today))[0].calls[0].doubt
    })

    expect doubts == [some(Doubt.future), none, none, some(:stale)]
  }
}

test "the load starts where there's most room, and holds its lane while that's as sure" {
  expect picks([
    trip(398, 190, [(1, 1, :pass), (2, 2, :pass), (3, 1, :pass)]),
    trip(399, 200, [(1, 2, :pass), (2, 1, :pass)]),
    trip(1, 200, [(3, 2, :pass)]),
  ]) == [some(2), some(2), some(1)]
}

// Few lanes, heights and days, so that notes often tie and collide.
type Small = Int where 1 <= it <= 2
type Spread = Int where 0 <= it <= 3
data Outing { day: Spread, extra: Spread, found: (Small, Small, Kind), repaved: Small? }

// The brief's rules, written out again over the outings, with none of the code above.
fn is_cleared_by_model(outings: [Outing], id: Int, lane: Int) -> Bool {
  for index, pass in outings {
    if pass.found != (id, lane, Kind.pass) or 185 + pass.extra < 186 { continue }
    var stands = true
    for other_index, other in outings {
      if other.repaved == id and other.day >= pass.day and other_index != index { stands = false }
      if other.found == (id, lane, Kind.strike) and other.extra <= pass.extra { stands = false }
      if other.found == (id, lane, Kind.measurement) and other.extra < pass.extra { stands = false }
    }

    if stands { return true }
  }

  false
}

test "the sheet clears just the lanes that a plain model does" (outings: List<Outing>) {
  var trips = List<Trip>()
  for index, outing in outings {
    (id, lane, kind) = outing.found
    repaved: List<Int> = if outing.repaved is some(at) { [at] } else { [] }
    logged = trip(index, 185 + outing.extra, [(id, lane, kind)], repaved: repaved)
    trips.push(Trip { ..logged, day: day(outing.day) })
  }

  for stop in sheet(two_lane_bridges(trips), route([1, 2]), load, day(4)) {
    expect stop.calls.map(it => it.status().is_cleared)
      == [1, 2].map(lane => is_cleared_by_model(outings, Int(stop.obstacle.id), lane))
  }
}

fn in_inches(height: Height?) -> Int? { height.map(it => it / 254) }

fn tile_of(found: Call) -> Tile {
  Tile {
    status: found.status(),
    doubt: found.doubt,
    floor: in_inches(found.facts.bracket.floor?.height),
    fresh_floor: in_inches(found.facts.fresh_floor),
    ceiling: in_inches(found.facts.bracket.ceiling?.height),
    highest_pass: in_inches(found.facts.highest_pass),
    clashes: found.facts.conflicts.map(it => Clash {
      lower: it.lower.height / 254,
      higher: it.higher.map(higher => higher.height / 254),
      quoted: it.quoted.height / 254,
      is_settled: it.is_settled,
    }),
  }
}

test "every call, doubt, bound, conflict and order is a plain model's" (world: World) {
  stop = sheet(world.notebook(), route([1]), load, day(model.page_day))[0]
  expect stop.calls.map(tile_of) == [world.tile(1), world.tile(2)]
  expect stop.order() == world.order()
}

test "so they are with a date" (world: World, since: Since) {
  first_day = model.date_of(since)
  stop = sheet(world.notebook(), route([1]), load, day(model.page_day), since: first_day)[0]
  expect stop.calls.map(tile_of) == [1, 2].map(lane => world.tile(lane, since: since))
  expect stop.order() == world.order(since: since)
}

// A date keeps older notes only in a lane that has a conflict or is too low, so those are skipped.
test "a date gives the sheet that deleting the older trips would" (world: World, since: Since) {
  (book, first_day, today) = (world.notebook(), model.date_of(since), day(model.page_day))
  var trimmed = copy book
  for id, it in book.trips {
    if it.day < first_day { trimmed.remove_trip(id) }
  }

  dated = sheet(book, route([1]), load, today, since: first_day)[0].calls
  wanted = sheet(trimmed, route([1]), load, today)[0].calls
  for index, whole in sheet(book, route([1]), load, today)[0].calls {
    if whole.facts.conflicts.is_empty() and whole.status() != :too_low {
      expect dated[index] == wanted[index]
    }
  }
}

// Judges one lane on day 100, by the trips since day 50.
fn recent_call(trips: [Trip]) -> Call {
  sheet(one_bridge(trips), route([1]), load, day(100), since: day(50))[0].calls[0]
}

test "a pass or a measurement shows room from the date's own day on" {
  for (kind, status) in [(Kind.pass, Status.sure), (:measurement, :measured)] {
    expect recent_call([trip(50, 190, [(1, 1, kind)])]).status() == status
    older = recent_call([trip(49, 190, [(1, 1, kind)])])
    expect (older.status(), older.doubt) == (:unproven, some(:no_pass))
    expect older.facts.bracket == Bracket { floor: none, ceiling: none }
  }
}

test "an older strike or measurement that rules out the load still does" {
  for (kind, height) in [(Kind.strike, 186), (:measurement, 185)] {
    older = trip(10, height, [(1, 1, kind)])
    expect recent_call([older]).verdict == :too_low(note(kind, height, 10))

    passed_since = recent_call([older, trip(90, 200, [(1, 1, :pass)])])
    expect passed_since.status() == :too_low and passed_since.facts.conflicts.size == 1
    expect passed_since.facts.bracket == Bracket { floor: none, ceiling: note(kind, height, 10) }
  }
}

test "an older strike above the load is left out, unless it contradicts a pass" {
  strike = trip(10, 195, [(1, 1, :strike)])
  under = recent_call([strike, trip(90, 194, [(1, 1, :pass)])])
  expect under.status() == :sure and under.facts.bracket.ceiling is none

  over = recent_call([strike, trip(90, 195, [(1, 1, :pass)])])
  expect (over.status(), over.doubt) == (:unproven, some(:conflict))
  expect over.facts.bracket.ceiling == note(:strike, 195, 10)
}

test "a strike that contradicts an older pass still calls for a recheck" {
  found = recent_call([
    trip(10, 200, [(1, 1, :pass)]),
    trip(60, 190, [(1, 1, :pass)]),
    trip(70, 195, [(1, 1, :strike)]),
  ])
  expect (found.status(), found.doubt) == (:doubtful, some(:conflict))
  expect found.facts.conflicts.map(it => it.quoted) == [note(:pass, 200, 10)]
}
