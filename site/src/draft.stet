// A trip while it's being written up, and how it becomes a trip in the notebook.
import json { Json }
import time { Date }
import ./evidence { Kind, TripId }
import ./heights { Height, Units, read_height }
import ./notebook { Notebook }
import ./records { Lane, Obstacle, ObstacleId, Reading, RouteId, Trip }

// Nothing is assumed. A lane counts as cleared only if someone marks it so.
pub data Entry { lane: Lane, outcome: Kind? = none, measured: Text = "" }
Entry is Json

pub data Visit {
  key id: ObstacleId,
  obstacle: Obstacle,
  entries: List<Entry>,
  is_repaved: Bool = false,
} where id == obstacle.id

Visit is Json

pub fn Visit.new(obstacle: Obstacle) -> Visit {
  entries = obstacle.lane_numbers().map(lane => Entry { lane })
  Visit { id: obstacle.id, obstacle, entries }
}

pub fn Visit.is_blank(self) -> Bool {
  not @is_repaved and @entries.all(entry => entry.outcome is none and entry.measured.is_blank())
}

spec fn has_findings(visit: Visit) -> Bool {
  visit.is_repaved or visit.entries.any(it => it.outcome is not none or not it.measured.is_blank())
}

// Its heights are text, so it keeps the units that it began in, even if the notebook's change.
pub data Draft {
  id: TripId,
  day: Date?,
  units: Units,
  title: Text = "",
  remarks: Text = "",
  pole: Text = "",
  route: RouteId? = none,
  visits: List<Visit> = [],
  adds_strays: Bool = true,
}

pub Draft is Json

spec fn lists_each_once(visits: [Visit]) -> Bool { visits.all_distinct(visit => visit.id) }

// Nothing that was filled in is lost, and nothing is made up.
spec fn keeps_findings(before: [Visit], after: [Visit]) -> Bool {
  before.all(visit => not has_findings(visit) or after.has(visit))
    and after.all(visit => not has_findings(visit) or before.has(visit))
}

// Lists these obstacles in place of the ones before. Whatever has been filled in is kept.
fn Draft.follow(edit self, obstacles: [Obstacle]) {
  claim if lists_each_once(old @visits) { keeps_findings(old @visits, @visits) }
  claim if lists_each_once(old @visits) and obstacles.all_distinct(it => it.id) {
    lists_each_once(@visits)
  }

  filled = @visits.filter(visit => not visit.is_blank())
  @visits = obstacles.map(obstacle => {
    filled.first_where(visit => visit.id == obstacle.id) else Visit(obstacle)
  })

  @visits.extend(filled.filter(visit => not obstacles.any(it => it.id == visit.id)))
}

// The trip is named after its route, unless someone has given it a name of their own.
pub fn Draft.follow_route(edit self, book: Notebook, id: RouteId) {
  claim if lists_each_once(old @visits) {
    keeps_findings(old @visits, @visits) and lists_each_once(@visits)
  }

  route = book.routes.get(id) else return
  if @title.is_blank() or book.routes.any((_, it) => it.name == @title) { @title = route.name }
  @route = id
  @follow(book.obstacles_on(route))
}

// The obstacles that have findings, but that the route driven doesn't list.
pub fn Draft.strays(self, book: Notebook) -> List<Obstacle> {
  route = book.routes.get(@route else return []) else return []
  @visits
    .filter(visit => not visit.is_blank() and not route.stops.has(visit.id))
    .map(visit => visit.obstacle)
}

pub fn Draft.add(edit self, obstacle: Obstacle) {
  claim keeps_findings(old @visits, @visits) and @visits.any(visit => visit.id == obstacle.id)
  claim if lists_each_once(old @visits) { lists_each_once(@visits) }

  if not @visits.any(visit => visit.id == obstacle.id) { @visits.push(Visit(obstacle)) }
}

// Whether this lane of the form shows the reading.
spec fn shows(entry: Entry, units: Units, reading: Reading) -> Bool {
  entry.lane == reading.lane and match reading.kind {
    :pass | :strike => entry.outcome == reading.kind
    :measurement => entry.measured == units.show_exactly(reading.height)
  }
}

// Whether one of these readings is behind the lane's mark, and one behind its measurement.
spec fn is_backed(entry: Entry, units: Units, readings: [Reading]) -> Bool {
  (entry.outcome is none or readings.any(it => it.kind != :measurement and shows(entry, units, it)))
    and (entry.measured == ""
      or readings.any(it => it.kind == :measurement and shows(entry, units, it)))
}

// The visit shows all that the trip found there, and nothing else.
spec fn is_filled_in(visit: Visit, trip: Trip, units: Units) -> Bool {
  has_all = every reading in trip.readings {
    if reading.obstacle == visit.id and reading.lane <= visit.obstacle.lanes {
      visit.entries.any(entry => shows(entry, units, reading))
    }
  }

  here = trip.readings.filter(reading => reading.obstacle == visit.id)
  has_no_more = visit.entries.all(entry => is_backed(entry, units, here))
  has_all and has_no_more and visit.is_repaved == trip.repaved.has(visit.id)
}

pub fn Draft.of(trip: Trip, book: Notebook) -> Draft {
  claim result.id == trip.id and result.day == trip.day and lists_each_once(result.visits)
  claim (result.title, result.remarks, result.units)
    == (trip.title, trip.remarks, book.settings.units)
  claim match trip.pole {
    some(height) => result.pole == book.settings.units.show_exactly(height)
    none => result.pole == ""
  }

  // A trip that's opened for correcting has all of its readings and repavings in the form.
  claim every visit in result.visits {
    book.obstacles.get(visit.id) == visit.obstacle
      and is_filled_in(visit, trip, book.settings.units)
  }

  claim trip.readings.all(it => result.visits.any(visit => visit.id == it.obstacle))
  claim trip.repaved.all(id => result.visits.any(visit => visit.id == id))

  units = book.settings.units
  var draft = Draft { id: trip.id, day: trip.day, units, title: trip.title, remarks: trip.remarks }
  draft.pole = field_text(trip.pole, units)
  ids = trip.obstacles()
  for at, id in ids {
    invariant lists_each_once(draft.visits)
    invariant draft.visits.all(visit => book.obstacles.get(visit.id) == visit.obstacle)
    invariant ids[..at].all(done => draft.visits.any(visit => visit.id == done))

    draft.add(book.obstacles.get(id) else panic("a trip names an obstacle that's gone"))
  }

  spec blank = draft.visits
  for at, edit visit in draft.visits {
    invariant draft.visits.size == blank.size
    invariant every index in 0..blank.size {
      draft.visits[index].id == blank[index].id
        and draft.visits[index].obstacle == blank[index].obstacle
    }

    invariant every index in 0..at { is_filled_in(draft.visits[index], trip, units) }

    here = trip.readings.filter(reading => reading.obstacle == visit.id)
    visit.entries = visit.obstacle.lane_numbers().flat_map(lane => entries_of(here, lane, units))
    prove every reading in here {
      if reading.lane <= visit.obstacle.lanes {
        visit.obstacle.lane_numbers()[reading.lane - 1] == reading.lane
          and visit.entries.any(entry => shows(entry, units, reading))
      }
    }

    visit.is_repaved = trip.repaved.has(visit.id)
  }

  draft
}

// A lane has one entry, unless a file from elsewhere has given it several marks or measurements.
fn entries_of(readings: [Reading], lane: Lane, units: Units) -> List<Entry> {
  claim every reading in readings {
    if reading.lane == lane { result.any(entry => shows(entry, units, reading)) }
  }

  claim result.all(entry => is_backed(entry, units, readings))

  marks = readings.filter(it => it.lane == lane and it.kind != :measurement)
  figures = readings.filter(it => it.lane == lane and it.kind == :measurement)
  List.filled_by(max(1, max(marks.size, figures.size)), index => Entry {
    lane,
    outcome: marks.get(index)?.kind,
    measured: field_text(figures.get(index)?.height, units),
  })
}

fn field_text(height: Height?, units: Units) -> Text {
  height.map(it => units.show_exactly(it)) else ""
}

pub type Problem =
  | no_day
  | future_day
  | no_pole
  | unreadable_measurement(name: Text, lane: Lane)
  | nothing_found

pub fn Problem.message(self) -> Text {
  match self {
    :no_day => "Give the date of the trip."
    :future_day => "The date is in the future. Log a trip once it has been driven."
    :no_pole => "Give the pole's height, from 5 to 39 feet or 1.5 to 12 meters."
    :unreadable_measurement(name, lane) =>
      "The measurement for lane {lane} at {name} can't be read. Write it like 15' 6\" or 4.70 m."
    :nothing_found =>
      "Mark at least one lane as cleared or touched, or add a measurement or repaving."
  }
}

// Whether this lane of the form says what the reading does.
spec fn gives(entry: Entry, pole: Height?, units: Units, reading: Reading) -> Bool {
  is_marked = entry.outcome == reading.kind and pole == reading.height
  is_measured = reading.kind == :measurement
    and not entry.measured.is_blank()
    and read_height(entry.measured, units) == reading.height
  entry.lane == reading.lane and (is_marked or is_measured)
}

// Each mark and each measurement at this obstacle is among the readings.
spec fn is_recorded(visit: Visit, pole: Height?, units: Units, readings: [Reading]) -> Bool {
  every entry in visit.entries {
    (entry.outcome is not some(kind)
        or (pole is some(height)
          and readings.has(Reading { obstacle: visit.id, lane: entry.lane, kind, height })))
      and (entry.measured.is_blank()
        or (read_height(entry.measured, units) is some(height) and readings.has(Reading {
          obstacle: visit.id,
          lane: entry.lane,
          kind: :measurement,
          height,
        })))
  }
}

spec fn is_readable(visit: Visit, pole: Height?, units: Units) -> Bool {
  every entry in visit.entries {
    (entry.outcome is none or pole is not none)
      and (entry.measured.is_blank() or read_height(entry.measured, units) is not none)
  }
}

pub fn Draft.finish(self, today: Date) -> Trip {
  // A pass from the future would outlast any repaving that's logged before then.
  claim if succeeds { result.day <= today }
  claim if succeeds { result.id == @id and result.day == @day }
  claim if succeeds {
    result.remarks == @remarks.trim() and (@title.is_blank() or result.title == @title.trim())
  }

  // Every mark, measurement and repaving in the form reaches the trip, and nothing else does.
  spec typed_pole = read_height(@pole, @units)
  claim if succeeds { result.pole == typed_pole }
  claim if succeeds {
    every visit in @visits { is_recorded(visit, typed_pole, @units, result.readings) }
  }

  claim if succeeds {
    every reading in result.readings {
      @visits.any(
        visit => visit.id == reading.obstacle
          and visit.entries.any(it => gives(it, typed_pole, @units, reading))
      )
    }
  }

  claim if succeeds {
    every id: ObstacleId {
      result.repaved.has(id) == @visits.any(it => it.id == id and it.is_repaved)
    }
  }

  // A form that's complete is never refused.
  claim succeeds
    == (@day is some(date)
      and date <= today
      and (@pole.is_blank() or typed_pole is not none)
      and @visits.any(visit => has_findings(visit))
      and @visits.all(visit => is_readable(visit, typed_pole, @units)))

  day = @day else fail Problem.no_day
  if day > today { fail Problem.future_day }
  pole = read_height(@pole, @units)
  if pole is none and not @pole.is_blank() { fail Problem.no_pole }
  if @visits.all(visit => visit.is_blank()) { fail Problem.nothing_found }

  readings = @visits.flat_map(visit => visit.readings(pole, @units))
  prove every visit in @visits {
    visit.readings(pole, @units).all(reading => readings.has(reading))
  }

  // Said here, this spares the claim above a long search.
  prove every visit in @visits { is_recorded(visit, pole, @units, readings) }

  Trip {
    id: @id,
    day,
    title: if @title.is_blank() { "Trip" } else { @title.trim() },
    remarks: @remarks.trim(),
    pole,
    readings,
    repaved: @visits.filter(visit => visit.is_repaved).map(visit => visit.id),
  }
}

fn Visit.readings(self, pole: Height?, units: Units) -> List<Reading> {
  claim succeeds == is_readable(self, pole, units)
  claim if succeeds { is_recorded(self, pole, units, result) }
  claim if succeeds {
    every reading in result {
      reading.obstacle == @id and @entries.any(it => gives(it, pole, units, reading))
    }
  }

  var readings = List<Reading>()
  for entry in @entries {
    (obstacle, lane) = (@obstacle.id, entry.lane)
    if entry.outcome is some(kind) {
      readings.push(Reading { obstacle, lane, kind, height: pole else fail Problem.no_pole })
    }

    if entry.measured.is_blank() { continue }
    height = read_height(entry.measured, units)
      else fail Problem.unreadable_measurement(@obstacle.name, lane)
    readings.push(Reading { obstacle, lane, kind: :measurement, height })
  }

  readings
}
