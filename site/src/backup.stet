// Reading a backup file.
import json
import time { Date }
import ./notebook { Notebook }

pub type Unusable = not_a_notebook | from_the_future(title: Text)

pub fn Unusable.message(self) -> Text {
  match self {
    :not_a_notebook => "That file isn't a notebook backup, or it's damaged."
    :from_the_future(title) =>
      "The trip “{title}” is dated in the future. Check this device's date."
  }
}

pub fn read_backup(text: Str, today: Date) -> Notebook {
  // A pass from the future would outlast any repaving that's logged before then.
  claim if succeeds {
    every _, trip in result.trips { trip.day <= today }
  }

  // Nothing in the file is dropped or changed, and nothing else gets a notebook refused.
  claim match json.try_decode<Notebook>(text) {
    some(found) => if succeeds {
      result == found
    } else {
      found.trips.any((_, trip) => trip.day > today)
    }
    none => fails
  }

  book = json.try_decode<Notebook>(text) else fail Unusable.not_a_notebook
  if book.trips.values().first_where(trip => trip.day > today) is some(trip) {
    fail Unusable.from_the_future(trip.title)
  }

  book
}
