// Bridge Clearance Notebook. Each screen has its own file and its own address.
import calls { CallError }
import ./crib_screen
import ./frame { Frame }
import ./obstacle_screen
import ./obstacles_screen
import ./routes_screen
import ./trip_form
import ./trips_screen

view Lost(error: CallError) at else in Frame {
  <title>"Not found · Bridge Clearance Notebook"</title>
  <h1>{error.message}</h1>
  <p><a href="/">"Back to the crib sheet"</a></p>
}
