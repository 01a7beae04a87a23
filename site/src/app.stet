// Bridge Clearance Notebook. Each screen has its own file and its own address.
import calls { CallError }
import site
import widgets/dialog
import ./calendar { Calendar, DeviceCalendar }
import ./crib_screen
import ./draft { Draft }
import ./example
import ./frame { Frame }
import ./merging/merge { Merge }
import ./notebook { Notebook }
import ./obstacle_screen
import ./obstacles_screen
import ./remembering
import ./routes_screen
import ./settings_screen
import ./store
import ./trip_form
import ./trips_screen
import ./unsaved

// Drivers are often out of signal, so the page keeps a copy of itself.
const config = site.Config { offline: site.Offline { files: ["icon.svg"] } }

with Calendar = DeviceCalendar {}

// Nothing is deleted without a yes.
claim before store.remove_trip(_) { dialog.confirm returned true }
claim before store.remove_obstacle(_) { dialog.confirm returned true }
claim before store.remove_route(_) { dialog.confirm returned true }
claim before store.replace_notebook(_) { dialog.confirm returned true }

// Nor can a screen that's added later get around those.
claim never uses Notebook.remove_trip except [store.remove_trip]
claim never uses Notebook.remove_obstacle except [store.remove_obstacle]
claim never uses Notebook.remove_route except [store.remove_route]
claim never uses Notebook.save_trip except [store.save_trip, example.example_notebook]
claim never uses Notebook.absorb except [Merge.outcome]

// Anything else that writes to the browser has to be listed here.
claim never uses Storage.set except [
  store.save_trip,
  store.save_obstacle,
  store.save_route,
  store.change_settings,
  store.remove_trip,
  store.remove_obstacle,
  store.remove_route,
  store.replace_notebook,
  store.merge_notebook,
  remembering.keep,
  unsaved.keep,
  unsaved.forget,
  unsaved.forget_all,
]

// What's saved is the trip that a form gave, untouched.
claim before store.save_trip(trip, _, _) { Draft.finish returned trip }

view Lost(error: CallError) at else in Frame {
  <title>"Not found · Bridge Clearance Notebook"</title>
  <h1>{error.message}</h1>
  <p><a href="/">"Back to the crib sheet"</a></p>
}
