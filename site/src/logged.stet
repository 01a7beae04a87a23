// The rules of README.md, in terms of the trips as they were logged.
//
// Only claims use these. They call none of the code that works out a sheet, so that a slip there
// can't change them too. `since` is the crib sheet's date, which is none on every other screen.
import time { Date }
import ./evidence { Bracket, Conflict, Note }
import ./heights { Height, Length }
import ./lane_facts { LaneFacts }
import ./notebook { Notebook }
import ./records { Lane, Obstacle, ObstacleId }

// Every reading in this lane, with the trip that logged it.
pub spec fn notes(book: Notebook, id: ObstacleId, lane: Lane) -> [Note] {
  book.trips.values().flat_map(trip => {
    trip.readings
      .filter(it => it.obstacle == id and it.lane == lane)
      .map(it => Note { trip: trip.id, day: trip.day, kind: it.kind, height: it.height })
  })
}

// Another trip reports a new surface there, on this note's day or later.
pub spec fn is_paved_over(book: Notebook, id: ObstacleId, note: Note) -> Bool {
  any _, other in book.trips {
    other.id != note.trip and other.repaved.has(id) and other.day >= note.day
  }
}

// A pole this high or lower struck, or less room was measured.
pub spec fn leaves_no_room(note: Note, height: Int) -> Bool {
  (note.kind == :strike and note.height <= height)
    or (note.kind == :measurement and note.height < height)
}

pub spec fn is_ruled_out(book: Notebook, id: ObstacleId, lane: Lane, height: Int) -> Bool {
  notes(book, id, lane).any(note => leaves_no_room(note, height))
}

// The crib sheet has a date, and this note's trip is from before it.
spec fn is_older(note: Note, since: Date?) -> Bool { since is some(day) and note.day < day }

// A pass or a measurement that's neither too old for the date, nor canceled, nor contradicted. A
// note of any date can contradict it.
pub spec fn shows_room(
  book: Notebook,
  id: ObstacleId,
  lane: Lane,
  note: Note,
  since: Date?,
) -> Bool {
  note.kind != :strike
    and not is_older(note, since)
    and not is_paved_over(book, id, note)
    and not is_ruled_out(book, id, lane, note.height)
}

// A pole at least this high passed in this lane, and that pass still counts.
pub spec fn clears(
  book: Notebook,
  id: ObstacleId,
  lane: Lane,
  need: Int,
  note: Note,
  since: Date?,
) -> Bool {
  note.kind == :pass and note.height >= need and shows_room(book, id, lane, note, since)
}

// The notebook's promise about a lane that it calls previously cleared.
pub spec fn is_borne_out(
  book: Notebook,
  id: ObstacleId,
  lane: Lane,
  need: Int,
  since: Date?,
) -> Bool {
  notes(book, id, lane).any(note => clears(book, id, lane, need, note, since))
}

// A strike or a measurement. One from before the date has to rule the load out or be in a conflict.
spec fn is_limit(here: [Note], note: Note, since: Date?, need: Int) -> Bool {
  note.kind != :pass
    and (not is_older(note, since)
      or leaves_no_room(note, need)
      or here.any(it => contradicts(note, it)))
}

// The floor is the highest note that shows room, and the ceiling is the lowest limit. A bound is
// missing only if there's no such note.
spec fn is_bracket(
  book: Notebook,
  id: ObstacleId,
  lane: Lane,
  bracket: Bracket,
  since: Date?,
  need: Int,
) -> Bool {
  here = notes(book, id, lane)
  is_floor = match bracket.floor {
    some(floor) => here.has(floor)
      and shows_room(book, id, lane, floor, since)
      and here.all(
        note => note.height <= floor.height or not shows_room(book, id, lane, note, since)
      )
    none => not here.any(note => shows_room(book, id, lane, note, since))
  }

  is_ceiling = match bracket.ceiling {
    some(ceiling) => here.has(ceiling)
      and is_limit(here, ceiling, since, need)
      and here.all(note => note.height >= ceiling.height or not is_limit(here, note, since, need))
    none => not here.any(note => is_limit(here, note, since, need))
  }

  is_floor and is_ceiling
}

spec fn contradicts(lower: Note, higher: Note) -> Bool {
  higher.kind != :strike and leaves_no_room(lower, higher.height)
}

// This note contradicts one that hasn't been paved over.
pub spec fn opens_conflict(book: Notebook, id: ObstacleId, lane: Lane, lower: Note) -> Bool {
  notes(book, id, lane).any(it => contradicts(lower, it) and not is_paved_over(book, id, it))
}

// Every two notes that contradict each other are listed, whichever came first and whatever came
// after. Nothing else is listed, and only repaving settles a conflict. One that's open quotes a
// note that hasn't been paved over.
pub spec fn are_conflicts(book: Notebook, id: ObstacleId, lane: Lane, found: [Conflict]) -> Bool {
  here = notes(book, id, lane)
  has_all = every lower in here {
    every higher in here {
      if contradicts(lower, higher) { found.any(it => it.lower == lower and it.higher.has(higher)) }
    }
  }

  has_no_more = every conflict in found {
    here.has(conflict.lower)
      and not conflict.higher.is_empty()
      and conflict.higher.all(note => here.has(note) and contradicts(conflict.lower, note))
      and conflict.is_settled != opens_conflict(book, id, lane, conflict.lower)
      and conflict.higher.has(conflict.quoted)
      and conflict.is_settled == is_paved_over(book, id, conflict.quoted)
  }

  has_all and has_no_more
}

// A note is fresh from its own day to the last day of the limit for that kind of obstacle.
pub spec fn is_fresh(book: Notebook, obstacle: Obstacle, note: Note, today: Date) -> Bool {
  limit = match obstacle.structure {
    :bridge | :gantry => book.settings.rigid_days
    :wire | :signal => book.settings.sagging_days
  }

  note.day <= today and today.day_number() - note.day.day_number() <= limit
}

// A pole at least this high passed in this lane, and that pass still counts and is fresh.
pub spec fn is_freshly_passed(
  book: Notebook,
  obstacle: Obstacle,
  lane: Lane,
  need: Int,
  today: Date,
  since: Date?,
) -> Bool {
  notes(book, obstacle.id, lane).any(note => {
    clears(book, obstacle.id, lane, need, note, since) and is_fresh(book, obstacle, note, today)
  })
}

// The highest note that shows room and is fresh.
spec fn is_fresh_floor(
  book: Notebook,
  obstacle: Obstacle,
  lane: Lane,
  today: Date,
  floor: Height?,
  since: Date?,
) -> Bool {
  (id, here) = (obstacle.id, notes(book, obstacle.id, lane))
  is_highest = every note in here {
    if shows_room(book, id, lane, note, since) and is_fresh(book, obstacle, note, today) {
      floor is some(height) and note.height <= height
    }
  }

  is_highest
    and (floor is none or here.any(note => {
      floor == note.height
        and shows_room(book, id, lane, note, since)
        and is_fresh(book, obstacle, note, today)
    }))
}

// The highest pass is the most that a load and its margin can come to in this lane.
spec fn is_topped(
  book: Notebook,
  id: ObstacleId,
  lane: Lane,
  highest: Height?,
  since: Date?,
) -> Bool {
  every need: Length {
    is_borne_out(book, id, lane, need, since) == (highest is some(most) and need <= most)
  }
}

pub spec fn are_facts(
  book: Notebook,
  obstacle: Obstacle,
  lane: Lane,
  today: Date,
  facts: LaneFacts,
  since: Date?,
  need: Int,
) -> Bool {
  is_bracket(book, obstacle.id, lane, facts.bracket, since, need)
    and is_fresh_floor(book, obstacle, lane, today, facts.fresh_floor, since)
    and are_conflicts(book, obstacle.id, lane, facts.conflicts)
    and is_topped(book, obstacle.id, lane, facts.highest_pass, since)
}

// A strike or a measurement from this pass's day or later is in a conflict that's still open.
pub spec fn predates_conflict(book: Notebook, id: ObstacleId, lane: Lane, pass: Note) -> Bool {
  notes(book, id, lane).any(it => it.day >= pass.day and opens_conflict(book, id, lane, it))
}

// A pass clears the lane, is fresh, and has had no conflict since. If one is dated after today,
// then a date or the clock is wrong, and no age can be trusted.
pub spec fn is_sure(
  book: Notebook,
  obstacle: Obstacle,
  lane: Lane,
  need: Int,
  today: Date,
  since: Date?,
) -> Bool {
  (id, here) = (obstacle.id, notes(book, obstacle.id, lane))
  here.all(pass => not clears(book, id, lane, need, pass, since) or pass.day <= today)
    and here.any(pass => {
      clears(book, id, lane, need, pass, since)
        and is_fresh(book, obstacle, pass, today)
        and not predates_conflict(book, id, lane, pass)
    })
}
