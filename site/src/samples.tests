// Short ways to write notes in tests. Days count from the start of 2026, and heights are in inches.
import time { Date }
import ./evidence { Kind, Note, Repaving, TripId }
import ./heights { Height, inch }

pub fn day(number: Int) -> Date {
  Date { year: 2026, month: 1, day: 1 }.plus_days(number) else panic("no such day")
}

pub fn inches(count: Int) -> Height { count * inch }

// Each day has one trip.
pub fn note(kind: Kind, height: Int, on_day: Int) -> Note {
  Note { trip: TripId(on_day), day: day(on_day), kind, height: inches(height) }
}

pub fn repaving(on_day: Int) -> Repaving { Repaving { trip: TripId(on_day), day: day(on_day) } }
