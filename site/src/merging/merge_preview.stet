// The dialog that shows what a merge would do, and asks for its choices.
import icons { Icon }
import widgets/dialog
import ../notebook { Notebook }
import ../words
import ./gains { Gains }
import ./merge { Merge }
import ./merge_choices { ObstacleChoices, TripChoice }
import ./pairing { Pairing }

pub view MergePreview(start: Pairing, is_afresh: Bool, on.merge: Merge, on.close) {
  var plan = Merge { pairing: start }

  live disputes = merge.disputes(@plan.pairing)
  live undecided = @disputes.count(it => not @plan.choices.has(it.id))
  live outcome = @plan.outcome()
  live found = gains.gains(start.ours, @outcome)
  live upsets = upsets_in(start.ours, @outcome)
  live has_news =
    not (@found.is_empty() and @disputes.is_empty() and start.their_unshared().is_empty())

  // A backup with no news can still know of a pair that we don't.
  live can_merge = @has_news or @outcome.obstacles != start.ours.obstacles

  <dialog.AlertDialog class="merge" aria-label="Preview of the merge" on.close={on.close()}>
    <h2 tabindex="-1" autofocus>"Preview of the merge"</h2>
    if is_afresh {
      <p class="alert warning" role="alert">
        "Nothing was merged, since this notebook has changed in another tab. Here's the preview afresh, with any choices to make again."
      </p>
    }
    if @has_news {
      for index, upset in @upsets key index {
        <p class="conflict upset"><Icon name={icons.triangle_alert}/><span>{upset}</span></p>
      }
      <ObstacleChoices pairing={edit @plan.pairing}/>
      if not @disputes.is_empty() { <h3>"Shared trips that differ"</h3> }
      for it in @disputes {
        <TripChoice
          found={it}
          book={@outcome}
          chosen={@plan.choices.get(it.id)}
          on.choose={@plan.choices[it.id] = value}
        />
      }
      <Additions found={@found}/>
    } else {
      <p class="empty">"Nothing new"</p>
      if @can_merge {
        <p>
          "It does pair some of our obstacles with another driver's. Merge it to remember that."
        </p>
      }
    }
    <footer>
      // On a phone, a choice can change the warnings while they're scrolled out of sight.
      <small role="status">
        if @undecided > 0 {
          "{@undecided.with_noun("trip", "trips")} to settle first"
        } else if not @upsets.is_empty() {
          "{@upsets.size.with_noun("warning", "warnings")} at the top"
        }
      </small>
      <button on.click={on.close()}>
        if @can_merge { "Cancel" } else { "Close" }
      </button>
      if @can_merge {
        <button class="primary" disabled={@undecided > 0} on.click={on.merge(@plan)}>
          "Merge"
        </button>
      }
    </footer>
  </dialog.AlertDialog>
}

fn upsets_in(before: Notebook, after: Notebook) -> List<Text> {
  gains.new_conflicts(before, after)
      .map(it => "New conflict in lane {it.lane} of {words.obstacle(it.obstacle)}")
    + gains.newly_repaved(before, after)
      .map(it => "Repaving cancels our pass at {words.obstacle(it)}")
}

view Additions(found: Gains) {
  <Tally
    heading={found.trips.size.with_noun("new trip", "new trips")}
    names={found.trips.map(words.trip)}
  />
  <Tally
    heading={found.obstacles.size.with_noun("new obstacle", "new obstacles")}
    names={found.obstacles.map(words.obstacle)}
  />
  <Tally
    heading={found.routes.size.with_noun("new route", "new routes")}
    names={found.routes.map(route => route.name)}
  />
  <Tally
    heading="{found.stops.size.with_noun("new stop", "new stops")} on our routes"
    names={found.stops.map(it => "{it.route.name} gains {words.obstacle(it.obstacle)}")}
  />
  <Tally
    heading="{found.lanes.size.with_noun("new lane", "new lanes")} at our obstacles"
    names={found.lanes.map(it => "{words.obstacle(it.obstacle)} gains lane {it.lane}")}
  />
}

view Tally(heading: Str, names: List<Text>) {
  <div class="tally" class.muted={names.is_empty()}>
    <h3>{heading}</h3>
    if not names.is_empty() {
      <ul>
        for index, name in names key index { <li>{name}</li> }
      </ul>
    }
  </div>
}
