// The sentences that explain a call, kept apart from the views so that they agree everywhere.
import locale
import time { Date }
import ./crib { Call, Order }
import ./evidence { Bracket, Conflict, Note }
import ./heights { Units }
import ./records { Obstacle, Trip }
import ./verdicts { Doubt }

pub fn age(day: Date, today: Date) -> Text {
  days = today.day_number() - day.day_number()
  match days {
    0 => "today"
    1 => "yesterday"
    2..=59 => "{days} days ago"
    60..=729 => "{(days * 12 / 365).with_noun("month", "months")} ago"
    else => if days < 0 { "in the future" } else { "{days / 365} years ago" }
  }
}

// Two obstacles can have one name, as a bridge's two directions do.
pub fn obstacle(it: Obstacle) -> Text {
  if it.place.is_blank() { it.name } else { "{it.name} ({it.place})" }
}

pub fn trip(it: Trip) -> Text { "{it.title}, {locale.date(it.day)}" }

// Such as: touched at 15' 2".
pub fn finding(note: Note, units: Units) -> Text {
  "{note.kind.label.lower_ascii()} at {units.show(note.height)}"
}

pub fn bounds(bracket: Bracket, units: Units) -> Text {
  match (bracket.floor, bracket.ceiling) {
    (some(floor), some(ceiling)) if floor.height == ceiling.height => units.show(floor.height)
    (some(floor), some(ceiling)) => "{units.show(floor.height)} to {units.show(ceiling.height)}"
    (some(floor), none) => "at least {units.show(floor.height)}"
    (none, some(ceiling)) => "at most {units.show(ceiling.height)}"
    (none, none) => "unknown"
  }
}

pub fn order(given: Order) -> Text {
  match given {
    :take_lane(lane) => "Take lane {lane}"
    :recheck_lane(lane) => "Recheck lane {lane}"
    :survey_first => "Survey first"
    :go_around => "Go around"
  }
}

pub fn trips_since(day: Date) -> Text { "trips since {locale.date(day)}" }

// Why a lane should be surveyed again.
pub fn doubt(call: Call, since: Date?) -> Text {
  if call.doubt == Doubt.no_pass and since is some(day) {
    return "No pass since {locale.date(day)}"
  }

  call.doubt?.label else ""
}

// What a call rests on, or what it lacks.
pub fn reason(call: Call, units: Units, today: Date, since: Date?) -> Text {
  match call.verdict {
    :cleared(note) | :measured(note) | :too_low(note) => {
      "{note.kind.label} at {units.show(note.height)}, {age(note.day, today)}"
    }
    :unproven => doubt(call, since)
  }
}

pub fn conflict(found: Conflict, units: Units) -> Text {
  dated =
    [found.quoted, found.lower].map(note => "{finding(note, units)} on {locale.date(note.day)}")
  ending = if found.is_settled { " It has been repaved since the higher note." } else { "" }
  "{dated[0]}, but {dated[1]}. The lower figure governs.{ending}"
}
