// Keeping the notebook safe: backups, starting over, and the notices about where it stands.
import browser
import json
import locale
import router
import widgets/dialog
import widgets/toasts
import ./backup
import ./calendar
import ./example { example_notebook }
import ./notebook { Misdated, Notebook }
import ./store { TabRefusal }
import ./unsaved

pub fn download_backup() {
  Files.download(File([json.encode(store.book)], "clearance-notebook-{calendar.today}.json"))
}

pub fn download_unreadable() {
  text = store.unreadable_text() else return
  Files.download(File([text], "unreadable-notebook.json"))
}

// It stays long enough to be read.
pub fn refuse(why: Str) { toasts.show(why, kind: :error, duration: 12s) }

// If the file isn't a backup that can be used, this tells the driver why.
pub fn read_or_refuse(file: File) -> Notebook? {
  text = await Files.read_text(file)
  backup.read_backup(text else "", calendar.today) catch problem {
    refuse(problem.message())
    return none
  }
}

pub action restore_backup(file: File) {
  skip if running

  book = await read_or_refuse(file) else return
  await replace_with(book, "Open this backup, which has {contents(book)}?")
}

pub action start_empty() {
  skip if running

  await replace_with(Notebook(settings: store.book.settings), "Start an empty notebook?")
}

pub action open_example() {
  skip if running

  await replace_with(example_notebook(calendar.today), "Open the example notebook?")
}

fn replace_with(book: Notebook, question: Str) {
  detail = "It replaces the one that's here, which has {contents(store.book)}."
  if await dialog.confirm(question, detail, accept: "Replace", is_destructive: true) {
    store.replace_notebook(book) catch refusal {
      return refuse("Nothing was replaced. {refusal.message}")
    }

    unsaved.forget_all()
    router.push("/")
  }
}

fn contents(book: Notebook) -> Text {
  trips = book.trips.size.with_noun("trip", "trips")
  "{trips} and {book.obstacles.size.with_noun("obstacle", "obstacles")}"
}

pub view Notices() {
  if store.is_unreadable {
    <div class="notice urgent" role="alert">
      <span>
        "The notebook that's saved here can't be read. Download it before you change anything."
      </span>
      <button class="small" on.click={download_unreadable()}>"Download it"</button>
    </div>
  }
  if store.has_save_failed {
    <div class="notice urgent" role="alert">
      <span>
        if store.is_behind {
          {TabRefusal.is_behind.message}
        } else {
          "This browser couldn't save your latest changes, so they'll be lost when you close the page."
        }
      </span>
      <button class="small" on.click={download_backup()}>"Download them"</button>
      if store.is_behind {
        <small>
          "A merge won't carry over age limits, renaming or deleting, so do those again."
        </small>
      }
    </div>
  }
  if store.book.misdated(calendar.today) is some(found) { <MisdatedNotice found={found}/> }
  if store.book.is_example {
    <div class="notice">
      <span><b>"This is a made-up example."</b> " Try anything, but don't drive by it."</span>
      <button class="small screen-only" on.click={start_empty()}>"Start my own notebook"</button>
    </div>
  }
}

// Once the date comes round, the trip looks like any other. So this can't be dismissed.
view MisdatedNotice(found: Misdated) {
  <div class="notice urgent" role="alert">
    <span>
      <b>
        "“{found.latest.title}” is dated {locale.date(found.latest.day)}, which is in the future."
      </b>
      " Correct it, or check this device's date."
      if found.others > 0 {
        " {found.others.with_noun("other trip is", "other trips are")} dated in the future too."
      }
    </span>
    <a class="button small screen-only" href="/trips/{Int(found.latest.id)}">"Correct this trip"</a>
  </div>
}
