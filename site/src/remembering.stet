// The crib sheet's fields come back as they were left, and a refused figure comes back as a blank.
import json { Json }
import storage
import time { Date }
import ./heights { Height, Margin, Units, inch, min_height, read_height, read_margin }
import ./load_form { LoadFields, usual_height }
import ./records { RouteId }

// A blank is stored as a flag and a stand-in figure, which no other file sees. The figures can't
// just be made optional. Browsers already hold this form, `stet check` refuses the change, and a
// figure that's missing is read as its default, which would be a load that nobody chose.
data Remembered {
  route: RouteId? = none,
  height: Height = usual_height,
  margin: Margin = 6 * inch,
  since: Date? = none,
  is_height_blank: Bool = false,
  is_margin_blank: Bool = false,
}

Remembered is Json

// The stand-ins are the shortest figures. So a blank never takes more room than the piece of a
// refused figure that it has to replace, and is stored even if storage is full.
fn Remembered.of(route: RouteId?, height: Height?, margin: Margin?, since: Date?) -> Remembered {
  Remembered {
    route,
    height: height else min_height,
    margin: margin else 0,
    since,
    is_height_blank: height is none,
    is_margin_blank: margin is none,
  }
}

fn Remembered.fields(self, units: Units) -> LoadFields {
  LoadFields {
    route: @route,
    height: if @is_height_blank { "" } else { units.show_exactly(@height) },
    margin: if @is_margin_blank { "" } else { units.show_margin(@margin) },
    since: @since,
  }
}

// The key has an older name, which is the one that drivers' browsers have.
live slot = storage.slot("plan", Remembered {})

pub fn last_fields(units: Units) -> LoadFields { @slot.value.fields(units) }

// Stores the fields at once, and again whenever they come to mean something else.
pub helper remember(fields: LoadFields, units: Units) {
  live height = read_height(fields.height, units)
  live margin = read_margin(fields.margin, units)
  live latest = Remembered.of(fields.route, @height, @margin, fields.since)

  task follow_fields {
    restart on @latest

    keep(@latest)
  }
}

pub fn keep(latest: Remembered) { @slot.set(latest) }
