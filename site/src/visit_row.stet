// One obstacle in the trip form.
import icons { Icon }
import ./draft { Entry, Visit }
import ./evidence { Kind }
import ./heights { Units }
import ./marks { StructureIcon }

pub view VisitRow(edit visit: Visit, units: Units) {
  var is_measuring = @visit.entries.any(entry => not entry.measured.is_blank())

  live name = @visit.obstacle.name

  <li class="visit">
    <div class="about">
      <h3>{@name}</h3>
      <small><StructureIcon structure={@visit.obstacle.structure}/>{@visit.obstacle.place}</small>
    </div>
    <div class="entries">
      for index, _ in @visit.entries key index {
        <LaneEntry
          entry={edit @visit.entries[index]}
          name={@name}
          units={units}
          is_measuring={@is_measuring}
        />
      }
    </div>
    <div class="extras">
      <label>
        <input
          type="checkbox"
          aria-label="Newly repaved at {@name}"
          checked={edit @visit.is_repaved}
        />
        "Newly repaved"
      </label>
      if not @is_measuring {
        <button
          type="button"
          class="ghost small"
          aria-label="Add measurements at {@name}"
          on.click={@is_measuring = true}
        >
          <Icon name={icons.ruler}/>"Add measurements"
        </button>
      }
    </div>
    if @visit.is_repaved {
      <p class="repaved">
        "Every pass here up to this trip's date is canceled, in all lanes. This trip's own passes count, since they were on the new surface."
      </p>
    }
  </li>
}

view LaneEntry(edit entry: Entry, name: Str, units: Units, is_measuring: Bool) {
  <div class="entry">
    <span>"Lane {@entry.lane}"</span>
    <div class="outcomes">
      for kind in [Kind.pass, :strike] {
        <button
          type="button"
          data-kind={kind}
          aria-label="{kind.label} lane {@entry.lane} at {name}"
          aria-pressed={@entry.outcome == kind}
          on.click={@entry.outcome = if @entry.outcome == kind { none } else { some(kind) }}
        >
          {kind.label}
        </button>
      }
    </div>
    if is_measuring {
      <input
        autocomplete="off"
        aria-label="Measured in lane {@entry.lane} at {name}"
        placeholder={if units == :feet { "Measured, as 15' 6\"" } else { "Measured, as 4.70" }}
        value={edit @entry.measured}
      />
    }
  </div>
}
