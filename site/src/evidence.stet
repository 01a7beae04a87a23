// What is known about one lane under one obstacle, and how far each note can still be trusted.
import json { Json }
import time { Date }
import ./heights { Height, Length }

pub type TripId = distinct Int

pub table Kind | label: Str {
  pass         | "Cleared"
  strike       | "Touched"
  measurement  | "Measured"
}

pub Kind is Json

pub data Note { trip: TripId, day: Date, kind: Kind, height: Height }
pub data Repaving { trip: TripId, day: Date }

// The notes are one lane's, in any order. The repavings are the whole obstacle's. A note from
// before `since` shows no room. It's kept all the same, so that a date can't hide a danger.
pub data Evidence { notes: List<Note>, repavings: List<Repaving>, since: Date? = none }

pub fn Evidence.is_recent(self, note: Note) -> Bool {
  if @since is some(first_day) { first_day <= note.day } else { true }
}

// Whether this note shows that something so tall wouldn't fit.
pub fn Note.rules_out(self, height: Int) -> Bool {
  match @kind {
    :pass => false
    :strike => @height <= height
    :measurement => @height < height
  }
}

// Whether this note rules out a height at which the other found room.
pub fn Note.contradicts(self, other: Note) -> Bool {
  other.kind != :strike and @rules_out(other.height)
}

// A trip that reports a new surface drove on it, so its own notes are safe. Any other note from
// that day might be from before the work, and is canceled. A strike is never canceled, since a new
// surface usually leaves less room.
pub fn Repaving.cancels(self, note: Note) -> Bool {
  claim if note.kind == :pass and note.day < @day { result }
  claim if note.kind == :strike or @day < note.day { not result }

  note.kind != :strike and (note.day < @day or (note.day == @day and note.trip != @trip))
}

pub fn Evidence.is_canceled(self, note: Note) -> Bool {
  @repavings.any(repaving => repaving.cancels(note))
}

pub fn Evidence.is_contradicted(self, note: Note) -> Bool {
  @notes.any(other => other.contradicts(note))
}

// Whether a note still shows that there's room at its height. A pass that's contradicted shows
// nothing, because the strike doesn't say how far below its pole the obstacle now hangs.
pub fn Evidence.vouches(self, note: Note) -> Bool {
  note.kind != :strike
    and @is_recent(note)
    and not @is_canceled(note)
    and not @is_contradicted(note)
}

// The strikes and measurements, which are few among the passes.
fn Evidence.limits(self) -> List<Note> { @notes.filter(note => note.kind != :pass) }

// A pass contradicts nothing, so this compares each note with the limits alone.
pub fn Evidence.vouching(self) -> List<Note> {
  claim result.all(note => @notes.has(note) and @vouches(note))
  claim @notes.all(note => not @vouches(note) or result.has(note))

  limits = @limits()
  @notes.filter(note => {
    note.kind != :strike
      and @is_recent(note)
      and not @is_canceled(note)
      and not limits.any(it => it.contradicts(note))
  })
}

// The notes that set the known bounds. The clearance is at least `floor`, and at most `ceiling`.
pub data Bracket { floor: Note?, ceiling: Note? }

// An older strike or measurement is left out, unless it's too low for the load or is in a conflict.
fn Evidence.heeds(self, limit: Note, need: Length) -> Bool {
  @is_recent(limit) or limit.rules_out(need) or @notes.any(note => limit.contradicts(note))
}

// The height that's needed matters only if there's a date.
pub fn Evidence.bracket(self, need: Length = 0) -> Bracket {
  // The floor is the highest note that still vouches for the lane.
  claim match result.floor {
    some(floor) => @notes.has(floor)
      and @vouches(floor)
      and @notes.all(note => not @vouches(note) or note.height <= floor.height)
    none => not @notes.any(note => @vouches(note))
  }

  // The lowest strike or measurement that's heeded governs. With no date, all are, however old.
  claim match result.ceiling {
    some(ceiling) => @notes.has(ceiling)
      and ceiling.kind != :pass
      and @heeds(ceiling, need)
      and @notes.all(
        note => note.kind == :pass or not @heeds(note, need) or ceiling.height <= note.height
      )
    none => @notes.all(note => note.kind == :pass or not @heeds(note, need))
  }

  // The bounds never cross.
  claim if result.floor is some(floor) and result.ceiling is some(ceiling) {
    floor.height <= ceiling.height
  }

  // Among equal heights, the latest note is the one to quote.
  Bracket {
    floor: @vouching().max_by(note => (note.height, note.day.day_number())),
    ceiling: @limits()
      .filter(note => @heeds(note, need))
      .min_by(note => (note.height, -note.day.day_number())),
  }
}

// A strike or a measurement, and the higher notes that it contradicts. Repaving settles a conflict
// once it has canceled all of those, but the conflict is still shown. `quoted` is the higher note
// that its sentence names.
pub data Conflict { lower: Note, higher: List<Note>, quoted: Note, is_settled: Bool }

pub fn Evidence.conflicts(self) -> List<Conflict> {
  // Every strike at or below a pass is reported, whichever came first and whatever came after.
  claim every strike in @notes {
    every pass in @notes {
      if strike.kind == :strike and pass.kind == :pass and strike.height <= pass.height {
        result.any(conflict => conflict.lower == strike and conflict.higher.has(pass))
      }
    }
  }

  // So is any other contradiction, where one side is a measurement.
  claim every lower in @notes {
    every higher in @notes {
      if lower.contradicts(higher) {
        result.any(conflict => conflict.lower == lower and conflict.higher.has(higher))
      }
    }
  }

  claim every conflict in result {
    conflict.is_settled
      == @notes.all(note => not conflict.lower.contradicts(note) or @is_canceled(note))
  }

  claim every conflict in result {
    @notes.has(conflict.lower)
      and not conflict.higher.is_empty()
      and conflict.higher.all(note => @notes.has(note) and conflict.lower.contradicts(note))
  }

  // A note that's been paved over never stands in for one that hasn't.
  claim every conflict in result {
    conflict.higher.has(conflict.quoted) and @is_canceled(conflict.quoted) == conflict.is_settled
  }

  @limits().filter_map(note => @conflict_with(note))
}

fn Evidence.conflict_with(self, lower: Note) -> Conflict? {
  higher = @notes.filter(note => lower.contradicts(note))
  quoted = try higher.max_by(note => (not @is_canceled(note), note.height))
  Conflict { lower, higher, quoted, is_settled: higher.all(note => @is_canceled(note)) }
}

// The evidence as it stood at the end of a day.
pub fn Evidence.as_of(self, day: Date) -> Evidence {
  Evidence {
    ..self,
    notes: @notes.filter(note => note.day <= day),
    repavings: @repavings.filter(repaving => repaving.day <= day),
  }
}

// How long a note stays fresh, counting back from today.
pub data ShelfLife { today: Date, days: Int }

// A note that's dated in the future is a mistake, so it isn't fresh either.
pub fn ShelfLife.is_fresh(self, note: Note) -> Bool {
  0 <= @today.day_number() - note.day.day_number() <= @days
}

// The part of the floor that rests on fresh notes.
pub fn Evidence.fresh_floor(self, shelf_life: ShelfLife) -> Height? {
  claim every note in @notes {
    if @vouches(note) and shelf_life.is_fresh(note) {
      result is some(floor) and note.height <= floor
    }
  }

  claim if result is some(floor) {
    @notes.any(note => note.height == floor and @vouches(note) and shelf_life.is_fresh(note))
  }

  @vouching().filter(note => shelf_life.is_fresh(note)).max_by(note => note.height)?.height
}

pub table Standing | label: Str {
  fresh            | "Fresh"
  stale            | "Stale"
  canceled         | "Canceled by repaving"
  contradicted     | "Contradicted"
  limit            | "Upper limit"
}

// What a note counts for now, apart from any date that a crib sheet has.
pub fn Evidence.standing(self, note: Note, shelf_life: ShelfLife) -> Standing {
  spec counts = Evidence { ..self, since: none }.vouches(note)
  claim (result is :fresh | :stale) == counts
  claim (result == :fresh) == (counts and shelf_life.is_fresh(note))

  if note.kind == :strike { return :limit }
  if @is_canceled(note) {
    return if note.kind == :pass { :canceled } else { :limit }
  }

  if @is_contradicted(note) { return :contradicted }
  if shelf_life.is_fresh(note) { :fresh } else { :stale }
}
