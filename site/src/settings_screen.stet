// Units, how long evidence stays fresh, backups, and the rules in brief.
import icons { Icon }
import uploads
import ./frame { Frame }
import ./heights { Units }
import ./keeping
import ./leaving { SaveOnLeaving }
import ./merging/merge_button { MergeButton }
import ./records { Settings }
import ./store

view SettingsScreen() at "/settings" in Frame {
  <title>"Settings · Bridge Clearance Notebook"</title>
  <h1>"Settings"</h1>
  <div class="columns">
    <Preferences settings={store.book.settings}/>
    <Backups/>
  </div>
  <Rules/>
}

view Preferences(settings: Settings) {
  <section>
    <h2>"Heights and ages"</h2>
    <SaveOnLeaving class="preferences">
      <label>
        "Units"
        <select value={settings.units} on.change={store.change_settings(it => it.units = value)}>
          for units in Units.all { <option value={units.name}>{units.label}</option> }
        </select>
      </label>
      <label>
        "Days until a bridge or gantry goes stale"
        <input
          inputmode="numeric"
          value={settings.rigid_days}
          on.change={store.change_settings(it => it.rigid_days = value)}
        />
      </label>
      <label>
        "Days until a wire or signal goes stale"
        <input
          inputmode="numeric"
          value={settings.sagging_days}
          on.change={store.change_settings(it => it.sagging_days = value)}
        />
      </label>
    </SaveOnLeaving>
  </section>
}

view Backups() {
  var has_unreadable = store.unreadable_text() is not none

  <section>
    <h2>"Your notebook"</h2>
    <p>
      "It's kept in this browser alone. Download a backup to keep it safe, or to hand it to another driver."
      " Opening a backup replaces this notebook, and merging one adds to it."
    </p>
    <div class="row">
      <button class="primary" on.click={keeping.download_backup()}>
        <Icon name={icons.download}/>"Download a backup"
      </button>
      <uploads.FileButton
        accept=".json"
        multiple={false}
        on.files={for file in value { keeping.restore_backup(file) }}
      >
        <Icon name={icons.upload}/>"Open a backup"
      </uploads.FileButton>
      <MergeButton/>
    </div>
    <div class="row">
      <button on.click={keeping.start_empty()}>"Start an empty notebook"</button>
      <button on.click={keeping.open_example()}>"Open the example"</button>
    </div>
    if @has_unreadable {
      <p>"A notebook that was saved here couldn't be read, and has been kept as it was."</p>
      <div class="row">
        <button on.click={keeping.download_unreadable()}>"Download the unreadable notebook"</button>
      </div>
    }
  </section>
}

view Rules() {
  <section>
    <h2>"How lanes are judged"</h2>
    <ul>
      <li>
        <b>"Previously cleared"</b>
        " takes a pass in the same lane, with the pole at the load's height plus the margin or higher. A measurement alone is never enough."
      </li>
      <li>
        <b>"Repaving"</b>
        " cancels every earlier pass at that obstacle, in all lanes. Strikes and measurements remain as upper limits."
      </li>
      <li>
        <b>"In a conflict"</b>
        " the lower figure governs, and the higher note no longer counts. The conflict stays on show. If a note was a slip, correct its trip."
      </li>
      <li><b>"A stale pass"</b> " still counts, but its lane is marked for a recheck."</li>
    </ul>
  </section>
}
