// The two kinds of question that a merge's preview asks.
import icons { Icon }
import locale
import ../notebook { Notebook }
import ../records { Obstacle, ObstacleId, Trip }
import ../words
import ./dispute { Dispute, Side }
import ./pairing { Pairing }

pub view ObstacleChoices(edit pairing: Pairing) {
  live ours = @pairing.our_unshared()
  live theirs = @pairing.their_unshared()
  live taken = Set.of(@pairing.partners.values())

  if not @theirs.is_empty() {
    <h3>"Their obstacles that we don't share"</h3>
    <p class="muted">
      "Pair one with ours only if it's the same obstacle, in the same direction. A pair is for good."
    </p>
    for their in @theirs {
      partner: ObstacleId? = @pairing.partners.get(their.id)
      <label class="pair">
        <span>{words.obstacle(their)}<small>{build(their)}</small></span>
        <select
          aria-label="Their {words.obstacle(their)}"
          value={partner}
          on.change={@pairing.pair(their.id, value)}
        >
          <option value="">"Add as new"</option>
          for our in @ours {
            <option value="{Int(our.id)}" disabled={@taken.has(our.id) and partner != our.id}>
              "Pair with {words.obstacle(our)}"
            </option>
          }
        </select>
      </label>
    }
  }
}

fn build(it: Obstacle) -> Text {
  "{it.structure.label}, {it.lanes.with_noun("lane", "lanes")}"
}

// `book` has every obstacle that either version names.
pub view TripChoice(found: Dispute, book: Notebook, chosen: Side?, on.choose: Side) {
  <fieldset class="dispute">
    <legend>{words.trip(found.ours)}</legend>
    for side in Side.all {
      <div class="panel" data-side={side}>
        <label>
          <input
            type="radio"
            name="trip-{Int(found.id)}"
            aria-describedby="trip-{Int(found.id)}-{side.name}"
            checked={chosen == side}
            on.change={on.choose(side)}
          />
          {side.label}
        </label>
        <div id="trip-{Int(found.id)}-{side.name}">
          match side {
            :ours => <Version kept={found.ours} dropped={found.theirs} book={book}/>
            :theirs => <Version kept={found.theirs} dropped={found.ours} book={book}/>
          }
        </div>
      </div>
    }
  </fieldset>
}

view Version(kept: Trip, dropped: Trip, book: Notebook) {
  <ul>
    for index, line in differences(kept, dropped, book) key index { <li>{line}</li> }
  </ul>
  if dispute.is_risky(kept, dropped) {
    <p class="conflict">
      <Icon name={icons.triangle_alert}/>
      "This drops or alters a strike, a measurement or a repaving, so a lane may look clearer than it is."
    </p>
  }
}

// What this version says that the other doesn't. Heights are exact, or two could look the same.
fn differences(trip: Trip, other: Trip, book: Notebook) -> List<Text> {
  units = book.settings.units
  var lines = List<Text>()
  if trip.title != other.title { lines.push("Named “{trip.title}”") }
  if trip.day != other.day { lines.push("Dated {locale.date(trip.day)}") }
  if trip.pole != other.pole {
    lines.push(
      if trip.pole is some(pole) { "Pole at {units.show_exactly(pole)}" } else { "No pole" }
    )
  }

  if trip.remarks != other.remarks {
    lines.push(if trip.remarks.is_empty() { "No remarks" } else { "Remarks: {trip.remarks}" })
  }

  extras = dispute.extras(trip, other)
  for it in extras.readings {
    height = units.show_exactly(it.height)
    lines.push("{it.kind.label} at {height} in lane {it.lane} of {name_in(book, it.obstacle)}")
  }

  for id in extras.repaved { lines.push("Repaved at {name_in(book, id)}") }
  if lines.is_empty() { ["Nothing that the other version lacks"] } else { lines }
}

fn name_in(book: Notebook, id: ObstacleId) -> Text {
  words.obstacle(book.obstacles.get(id) else panic("a trip names an obstacle that's gone"))
}
