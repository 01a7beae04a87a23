import ../evidence { Kind }
import ../samples { day, inches, trip }

test "the order of a trip's notes is no difference" {
  one = trip(1, 190, [(1, 1, :pass), (2, 1, :strike)], repaved: [1, 2])
  expect not differ(one, trip(1, 190, [(2, 1, :strike), (1, 1, :pass)], repaved: [2, 1]))
}

test "anything else is a difference, from either side" {
  one = trip(1, 190, [(1, 1, :measurement)])
  for other in [
    Trip { ..one, day: day(2) },
    Trip { ..one, title: "Renamed" },
    Trip { ..one, remarks: "Windy" },
    Trip { ..one, pole: inches(191) },
    trip(1, 190, [(1, 2, :measurement)]),
    trip(1, 190, [(2, 1, :measurement)]),
    trip(1, 190, [(1, 1, :pass)]),
    trip(1, 190, [(1, 1, :measurement), (1, 1, :measurement)]),
    trip(1, 190, [(1, 1, :measurement)], repaved: [1]),
  ] {
    expect differ(one, other) and differ(other, one)
  }
}

test "dropping or altering a note is risky, unless it's a pass" {
  kind = each(Kind.all)
  dropped = trip(1, 190, [(1, 1, kind)])
  for kept in [
    trip(1, 190, []),
    trip(1, 189, [(1, 1, kind)]),
    trip(1, 190, [(1, 2, kind)]),
    Trip { ..dropped, day: day(2) },
  ] {
    expect is_risky(kept, dropped) == (kind != :pass)
  }

  expect not is_risky(Trip { ..dropped, remarks: "Windy" }, dropped)
  expect not is_risky(trip(1, 190, [(2, 1, :strike), (1, 1, kind)]), dropped)
}

test "dropping or redating a repaving is risky, and gaining one isn't" {
  (plain, paved) = (trip(1, 190, [(1, 1, :pass)]), trip(1, 190, [(1, 1, :pass)], repaved: [1]))
  expect is_risky(plain, paved) and not is_risky(paved, plain)
  expect is_risky(Trip { ..paved, day: day(0) }, paved)
}
