// The rules of README.md, in terms of the trips as they were logged.
//
// Only claims use these. They call none of the code that works out a sheet, so that a slip there
// can't change them too.
import ./notebook { Notebook }
import ./records { Lane, ObstacleId, Reading, Trip }

// Whether any trip has a reading in this lane for which `holds` is true.
pub spec fn any_in(
  book: Notebook,
  id: ObstacleId,
  lane: Lane,
  holds: fn(Trip, Reading) -> Bool,
) -> Bool {
  any _, trip in book.trips {
    trip.readings.any(it => it.obstacle == id and it.lane == lane and holds(trip, it))
  }
}

// Another trip reports a new surface there, on this trip's day or later.
pub spec fn is_paved_over(book: Notebook, id: ObstacleId, trip: Trip) -> Bool {
  any _, other in book.trips {
    other.id != trip.id and other.repaved.has(id) and other.day >= trip.day
  }
}

// A pole this high or lower has struck in this lane, or less room has been measured.
pub spec fn is_ruled_out(book: Notebook, id: ObstacleId, lane: Lane, height: Int) -> Bool {
  any_in(book, id, lane, (_, it) => {
    (it.kind == :strike and it.height <= height) or (it.kind == :measurement and it.height < height)
  })
}

// A pass or a measurement that's neither canceled nor contradicted.
pub spec fn shows_room(book: Notebook, trip: Trip, reading: Reading) -> Bool {
  reading.kind != :strike
    and not is_paved_over(book, reading.obstacle, trip)
    and not is_ruled_out(book, reading.obstacle, reading.lane, reading.height)
}

// The notebook's promise: a pole at least this high passed in this lane, and that pass still
// counts.
pub spec fn is_borne_out(book: Notebook, id: ObstacleId, lane: Lane, need: Int) -> Bool {
  any_in(book, id, lane, (trip, it) => {
    it.kind == :pass and it.height >= need and shows_room(book, trip, it)
  })
}
