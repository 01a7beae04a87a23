// Merging a backup, from choosing the file to saving what the preview showed.
import browser
import icons { Icon }
import locale
import uploads
import widgets/toasts
import ../keeping { read_or_refuse, refuse }
import ../notebook { Notebook }
import ../store
import ./merge { Merge }
import ./merge_preview { MergePreview }
import ./pairing { Pairing, Tangle, Unmergeable }

pub view MergeButton() {
  // It holds our notebook as it was, so that the preview doesn't change under anyone's finger.
  var start: Pairing? = none
  var previews_shown = 0
  var is_afresh = false

  fn show_preview(theirs: Notebook, is_again: Bool = false) {
    @previews_shown += 1
    @is_afresh = is_again
    @start = none
    @start = Pairing(store.book, theirs) catch problem { return refuse(reason(problem)) }
  }

  action open(file: File) {
    skip if running

    theirs = await read_or_refuse(file) else return
    show_preview(theirs)
  }

  fn save(plan: Merge) {
    store.merge_notebook(plan) catch holdup {
      if holdup == :is_undecided { panic("“Merge” is disabled until every trip is settled") }
      return show_preview(plan.pairing.theirs, is_again: true)
    }

    @start = none
    if not store.has_save_failed { toasts.show("Backup merged.", kind: :success) }
  }

  <uploads.FileButton accept=".json" multiple={false} on.files={for file in value { open(file) }}>
    <Icon name={icons.merge}/>"Merge a backup"
  </uploads.FileButton>
  if @start is some(start) {
    <MergePreview
      key={@previews_shown}
      start={start}
      is_afresh={@is_afresh}
      on.merge={save(value)}
      on.close={@start = none}
    />
  }
}

fn reason(problem: Unmergeable) -> Text {
  match problem {
    :ours_is_example =>
      "Nothing can be merged into the made-up example. Start your own notebook first."
    :theirs_is_example => "That's a backup of the made-up example, so it can't be merged."
    :tangled(in_ours, in_theirs) => {
      sentences = in_ours.map(it => sentence(it, "this notebook"))
        + in_theirs.map(it => sentence(it, "the backup"))
      "{sentences.join(" ")} A merge can't join obstacles that a notebook keeps apart."
    }
  }
}

fn sentence(tangle: Tangle, holder: Str) -> Text {
  names = locale.list(tangle.several.map(it => "“{it.name}”"))
  how_many = if tangle.several.size == 2 { "both" } else { "all of" }
  "“{tangle.one.name}” is shared with {how_many} {names} in {holder}."
}
