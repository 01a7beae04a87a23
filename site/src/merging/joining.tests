import ../samples { route }

fn joined_stops(ours: [Int], theirs: [Int]) -> List<Int> {
  route(ours).joined(route(theirs)).stops.map(id => Int(id))
}

test "a stop that a route lacks goes straight after the one before it on theirs" {
  expect joined_stops([1, 5, 2], [4, 1, 3, 2]) == [4, 1, 3, 5, 2]
  expect joined_stops([1, 2], [2, 3, 4, 1, 5]) == [1, 5, 2, 3, 4]
  expect joined_stops([1, 2], [3, 4]) == [3, 4, 1, 2]
  expect joined_stops([], [2, 1]) == [2, 1]
  expect joined_stops([1, 2], []) == [1, 2]
}
