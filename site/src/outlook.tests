import ./samples { bridge, day, inches, notebook_of, one_bridge, route, trip }
import ./verdicts { Load }

// For a load that needs 186 inches, bridge 1 is sure, with a stale lane beside it. Bridge 2 is
// stale, 3 has only been poled lower, 4 is too low, and 5 has never been visited.
fn stops_on(ids: [Int]) -> List<Stop> {
  book = notebook_of(
    [bridge(1, 3), bridge(2, 2), bridge(3, 2), bridge(4, 2), bridge(5, 2)],
    trips: [
      trip(1, 200, [(1, 1, :pass), (2, 2, :pass)]),
      trip(398, 190, [(1, 2, :pass)]),
      trip(399, 180, [(3, 1, :pass), (3, 2, :strike), (4, 1, :strike), (4, 2, :strike)]),
    ],
  )
  crib.sheet(book, route(ids), Load { height: inches(180), margin: 6 * 254 }, day(400))
}

fn errands(stops: [Stop]) -> List<(Int, List<Int>)> {
  stops.map(stop => (stop.number, lanes_to_survey(stop).map(it => Int(it.lane))))
}

test "a route is as good as its worst obstacle" {
  expect route_status(stops_on([])) is none
  expect route_status(stops_on([1])) == Status.sure
  expect route_status(stops_on([2, 1])) == Status.doubtful
  expect route_status(stops_on([1, 3, 2])) == Status.unproven
  expect route_status(stops_on([4, 5])) == Status.too_low
}

test "the survey list leaves out lanes that are too low, and spare lanes that were never tried" {
  stops = stops_on([1, 2, 3, 4, 5])
  expect errands(must_survey(stops)) == [(2, [2, 1]), (3, [1]), (5, [1, 2])]
  expect errands(could_survey(stops)) == [(1, [1])]
}

test "a spare lane is listed if its pass is dated in the future" {
  book = one_bridge([trip(399, 190, [(1, 1, :pass)]), trip(401, 190, [(1, 2, :pass)])], lanes: 2)
  stops = crib.sheet(book, route([1]), Load { height: inches(180), margin: 0 }, day(400))
  expect errands(could_survey(stops)) == [(1, [2])]
}

test "the bottleneck is the obstacle whose best lane is worst" {
  expect bottleneck(stops_on([1, 3, 2])).map(it => (it.stop.number, it.pass))
    == some((2, some(inches(180))))
  expect bottleneck(stops_on([3, 5])) is some(Bottleneck { pass: none, .. })
}
