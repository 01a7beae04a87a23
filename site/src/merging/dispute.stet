// A shared trip whose two versions differ.
import ../evidence { TripId }
import ../records { ObstacleId, Reading, Trip }

pub table Side | label: Str {
  ours         | "Keep ours"
  theirs       | "Take theirs"
}

// Both versions name the obstacles by our ids.
pub data Dispute { key id: TripId, ours: Trip, theirs: Trip }

// The items that are left once each of the others has been matched with one.
fn surplus<T: Equal + Copy>(items: [T], others: [T]) -> List<T> {
  claim every item: T {
    result.count_of(item) == max(0, items.count_of(item) - others.count_of(item))
  }

  claim result.is_empty() == every item: T { items.count_of(item) <= others.count_of(item) }

  var left: List<T> = items
  for other in others {
    if left.find(other) is some(at) { _ = left.remove(at) }
  }

  prove left.is_empty() or left.count_of(left[0]) > 0
  left
}

// The notes that one version has and the other lacks.
pub data Extras { readings: List<Reading>, repaved: List<ObstacleId> }

pub fn extras(trip: Trip, other: Trip) -> Extras {
  Extras {
    readings: surplus(trip.readings, other.readings),
    repaved: surplus(trip.repaved, other.repaved),
  }
}

pub fn Extras.is_empty(self) -> Bool { @readings.is_empty() and @repaved.is_empty() }

// The same in all but the order of their notes.
pub spec fn are_alike(one: Trip, other: Trip) -> Bool {
  (one.day, one.title, one.remarks, one.pole) == (other.day, other.title, other.remarks, other.pole)
    and is_permutation(one.readings, other.readings)
    and is_permutation(one.repaved, other.repaved)
}

pub fn differ(one: Trip, other: Trip) -> Bool {
  claim result == not are_alike(one, other)

  (one.day, one.title, one.remarks, one.pole) != (other.day, other.title, other.remarks, other.pole)
    or not extras(one, other).is_empty()
    or not extras(other, one).is_empty()
}

// Whether keeping one version in place of the other drops or alters a strike, a measurement or a
// repaving. A different date alters them all.
pub fn is_risky(kept: Trip, dropped: Trip) -> Bool {
  spec is_redated = kept.day != dropped.day
  spec loses_limit = dropped.readings.any(it => {
    it.kind != :pass and (is_redated or kept.readings.count_of(it) < dropped.readings.count_of(it))
  })

  spec loses_repaving = dropped.repaved.any(
    id => is_redated or kept.repaved.count_of(id) < dropped.repaved.count_of(id)
  )
  claim result == (loses_limit or loses_repaving)

  lost = if kept.day == dropped.day {
    extras(dropped, kept)
  } else {
    Extras { readings: dropped.readings, repaved: dropped.repaved }
  }

  lost.readings.any(it => it.kind != :pass) or not lost.repaved.is_empty()
}
