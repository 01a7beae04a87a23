// Bridge Clearance Notebook. Each screen has its own file and its own address.
import calls { CallError }
import site
import widgets/dialog
import ./crib_screen
import ./frame { Frame }
import ./obstacle_screen
import ./obstacles_screen
import ./routes_screen
import ./settings_screen
import ./store
import ./trip_form
import ./trips_screen

// Drivers are often out of signal, so the page keeps a copy of itself.
const config = site.Config { offline: site.Offline { files: ["icon.svg"] } }

// Nothing is deleted without a yes.
claim before store.remove_trip(_) { dialog.confirm returned true }
claim before store.remove_obstacle(_) { dialog.confirm returned true }
claim before store.remove_route(_) { dialog.confirm returned true }
claim before store.replace_notebook(_) { dialog.confirm returned true }

view Lost(error: CallError) at else in Frame {
  <title>"Not found · Bridge Clearance Notebook"</title>
  <h1>{error.message}</h1>
  <p><a href="/">"Back to the crib sheet"</a></p>
}
