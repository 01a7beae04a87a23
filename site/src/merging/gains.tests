import ../records { RouteId }
import ../samples { bridge, day, notebook_of, one_bridge, route, trip }

test "only what our notebook lacked is a gain" {
  passes = [1, 2].map(on_day => trip(on_day, 192, [(1, 1, :pass)]))
  (longer, other) = (route([3, 1, 2]), Route { ..route([3]), id: RouteId(2) })
  before = notebook_of([bridge(1, 1), bridge(2, 2)], routes: [route([1])], trips: passes[..1])
  after =
    notebook_of([bridge(1, 3), bridge(2, 2), bridge(3, 2)], routes: [longer, other], trips: passes)
  expect gains(before, after) == Gains {
    trips: [passes[1]],
    obstacles: [bridge(3, 2)],
    routes: [other],
    stops: [3, 2].map(id => StopOn { route: longer, obstacle: bridge(id, 2) }),
    lanes: [LaneAt { obstacle: bridge(1, 3), lane: 2 }, LaneAt { obstacle: bridge(1, 3), lane: 3 }],
  }

  expect gains(after, after).is_empty() and not gains(before, after).is_empty()
}

fn conflicted(before: [Trip], after: [Trip]) -> List<Int> {
  new_conflicts(one_bridge(before, lanes: 2), one_bridge(after, lanes: 2)).map(it => Int(it.lane))
}

test "a lane gains a conflict for each strike that wasn't in an open one" {
  (pass, strike) = (trip(1, 192, [(1, 1, :pass), (1, 2, :pass)]), trip(5, 188, [(1, 2, :strike)]))
  (later_pass, repaving) = (trip(9, 192, [(1, 2, :pass)]), trip(7, 192, [], repaved: [1]))
  expect conflicted([pass], [pass, strike]) == [2]
  expect conflicted([strike], [pass, strike]) == [2]
  expect conflicted([pass, strike], [pass, strike, trip(6, 188, [(1, 2, :strike)])]) == [2]
  expect conflicted([pass, strike, repaving], [pass, strike, repaving, later_pass]) == [2]

  expect conflicted([pass], [pass, strike, repaving]) == []
  expect conflicted([pass, strike], [pass, strike, later_pass]) == []
  expect conflicted([pass, strike], [pass, Trip { ..strike, day: day(6) }]) == []
}

fn is_listed(before: [Trip], after: [Trip]) -> Bool {
  not newly_repaved(one_bridge(before), one_bridge(after)).is_empty()
}

test "repaving is listed just if it cancels a pass of ours that counts now" {
  (pass, strike) = (trip(5, 192, [(1, 1, :pass)]), trip(6, 188, [(1, 1, :strike)]))
  [earlier, later, latest] =
    [3, 7, 8].map(on_day => trip(on_day, 192, [], repaved: [1])) else panic("there are three")
  expect is_listed([pass], [pass, later])
  expect is_listed([pass], [pass, Trip { ..later, day: pass.day }])
  expect is_listed([pass, earlier], [Trip { ..pass, day: day(2) }, earlier])

  expect not is_listed([pass], [pass, earlier])
  expect not is_listed([], [pass, later])
  expect not is_listed([pass, later], [pass, later, latest])
  expect not is_listed([pass, strike], [pass, strike, later])
  expect not is_listed([pass], [Trip { ..pass, day: day(7), repaved: later.repaved }])

  measured = trip(5, 192, [(1, 1, :measurement)])
  expect not is_listed([measured], [measured, later])
}
