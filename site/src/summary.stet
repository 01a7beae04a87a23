// The sign at the top of a crib sheet, and the list of places to survey again.
import locale
import time { Date }
import ./crib { Status, Stop }
import ./marks { StatusIcon }
import ./outlook
import ./records { RouteId }
import ./store
import ./verdicts { Load }
import ./words

pub view Sign(stops: List<Stop>, status: Status, load: Load, since: Date?) {
  live cleared = stops.count(stop => stop.status().is_cleared)
  live conflicts = stops.sum(stop => stop.calls.sum(call => call.facts.conflicts.size))

  <div class="sign" data-status={status}>
    <div class="headline" role="status">
      <h2><StatusIcon status={status}/>{headline(stops, status)}</h2>
      <p>
        "{@cleared} of {stops.size.with_noun("obstacle", "obstacles")} previously cleared"
        if since is some(day) { " by {words.trips_since(day)}" }
        if @conflicts > 0 {
          ", with {@conflicts.with_noun("conflict", "conflicts")} on record"
        }
        ". {limit(stops, load)}"
        if since is some(day) and outlook.quotes_older(stops, day) {
          " Older notes still count where they rule this load out or are in a conflict."
        }
      </p>
    </div>
    <div class="need">
      <small>"Load + margin"</small>
      <strong>{store.units.show_rounded_up(load.need())}</strong>
    </div>
  </div>
}

fn headline(stops: [Stop], status: Status) -> Text {
  places = outlook.must_survey(stops).size.with_noun("place", "places")
  blocked = stops.filter(stop => stop.status() == :too_low).map(stop => stop.obstacle.name)
  match status {
    :sure => "Previously cleared all the way"
    :doubtful => "Recheck {places} before you go"
    :measured | :unproven => "Survey {places} before you go"
    :too_low if blocked.size > 2 => "No lane fits at {blocked.size} places"
    :too_low => "No lane fits at {locale.list(blocked)}"
  }
}

// How tall a load could be, with this margin, and still have a cleared lane everywhere.
fn limit(stops: [Stop], load: Load) -> Text {
  tightest = outlook.bottleneck(stops) else return ""
  name = tightest.stop.obstacle.name
  pass = tightest.pass else return "{name} has no pass that counts, for any load."
  "With this margin, past passes cover loads up to {store.units.show(pass - load.margin)}, set by {name}."
}

pub view SurveyList(stops: List<Stop>, route: RouteId, load: Load, since: Date?) {
  live needed = outlook.must_survey(stops)
  live optional = outlook.could_survey(stops)

  <aside class="survey panel" aria-label="Survey again">
    <h2>"Survey again"</h2>
    if @needed.is_empty() {
      <p class="muted">"There's nowhere that a survey has to settle for this load."</p>
    } else {
      <p>"Set the pole to " <b>{store.units.show_rounded_up(load.need())}</b> " or higher."</p>
      <ul class="needed">
        for stop in @needed { <Errand stop={stop} since={since}/> }
      </ul>
    }
    if not @optional.is_empty() {
      <h3>"Spare lanes, if there's time"</h3>
      <ul class="optional">
        for stop in @optional { <Errand stop={stop} since={since}/> }
      </ul>
    }
    <a class="button primary screen-only" href="/trips/new?route={Int(route)}">
      "Log a trip on this route"
    </a>
  </aside>
}

view Errand(stop: Stop, since: Date?) {
  <li>
    <b>"{stop.number}. {stop.obstacle.name}"</b>
    for call in outlook.lanes_to_survey(stop) {
      <small data-status={call.status()}>
        <StatusIcon status={call.status()}/>
        "Lane {call.lane}: {words.doubt(call, since)}"
      </small>
    }
  </li>
}
