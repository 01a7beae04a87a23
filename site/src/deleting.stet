// Deleting things. Each asks first, and says what the crib sheets will lose.
import router
import widgets/dialog
import ./records { Obstacle, Route, Trip }
import ./store

pub action delete_trip(trip: Trip) {
  skip if running

  has_warnings = trip.readings.any(it => it.kind != :pass) or not trip.repaved.is_empty()
  detail = if has_warnings {
    "Its strikes, measurements and repavings go too, so a lane may look clearer than it is."
  } else {
    "Its passes will no longer count."
  }

  if await dialog.confirm("Delete {trip.title}?", detail, accept: "Delete", is_destructive: true) {
    store.remove_trip(trip.id)
    router.replace("/trips")
  }
}

pub action delete_obstacle(obstacle: Obstacle) {
  skip if running

  detail = "Its notes go too, and no crib sheet will warn of it again."
  if await dialog.confirm(
    "Delete {obstacle.name}?",
    detail,
    accept: "Delete",
    is_destructive: true,
  ) {
    store.remove_obstacle(obstacle.id)
    router.replace("/obstacles")
  }
}

pub action delete_route(route: Route) {
  skip if running

  detail = "Its obstacles and their notes are kept."
  if await dialog.confirm("Delete {route.name}?", detail, accept: "Delete", is_destructive: true) {
    store.remove_route(route.id)
  }
}
