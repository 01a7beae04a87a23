// The familiar routes, each with its obstacles in driving order. Changes are saved as they're made.
import icons { Icon }
import extra/sortable { Sortable }
import widgets/toasts
import ./deleting
import ./frame { Frame }
import ./leaving { SaveOnLeaving }
import ./marks { StructureIcon }
import ./obstacle_picker { ObstaclePicker }
import ./records { Obstacle, ObstacleId, Route, RouteId }
import ./store

view RoutesScreen() at "/routes" in Frame {
  var name = ""

  fn add_route() {
    save(Route { id: RouteId(store.new_id()), name: @name.trim(), stops: [] }, none)
    @name = ""
  }

  <title>"Routes · Bridge Clearance Notebook"</title>
  <header>
    <hgroup>
      <h1>"Routes"</h1>
      <p>"A crib sheet covers only what's listed here. Drag the obstacles into driving order."</p>
    </hgroup>
  </header>
  <form class="new-route" on.submit={add_route()}>
    <input aria-label="Name of a new route" placeholder="Name a new route" value={edit @name}/>
    <button class="primary" disabled={@name.is_blank()}>"Add route"</button>
  </form>
  if store.book.routes.is_empty() {
    <p class="empty">"No routes yet. Name one, and then add what it passes under."</p>
  }
  <div class="routes">
    for route in store.book.routes.values().reversed() { <RouteCard route={route}/> }
  </div>
}

view RouteCard(route: Route) {
  fn reorder(move: sortable.Move<ObstacleId>) {
    var stops = route.stops
    move.apply(edit stops, id => id)
    save(Route { ..route, stops }, route)
  }

  <article class="route panel" aria-label={route.name}>
    <SaveOnLeaving class="heading">
      <input
        aria-label="Name of {route.name}"
        value={route.name}
        on.change={if not value.is_blank() { save(Route { ..route, name: value.trim() }, route) }}
      />
      <button
        class="ghost icon"
        aria-label="Delete {route.name}"
        on.click={deleting.delete_route(route)}
      >
        <Icon name={icons.trash}/>
      </button>
    </SaveOnLeaving>
    <Sortable
      items={store.book.obstacles_on(route)}
      id={obstacle => obstacle.id}
      name={obstacle => obstacle.name}
      label="Obstacles on {route.name}"
      on.move={reorder(value)}
    >
      view row(obstacle) {
        <div class="route-stop">
          <StructureIcon structure={obstacle.structure}/>
          <div class="titled"><span>{obstacle.name}</span><small>{obstacle.place}</small></div>
          <button
            class="ghost icon"
            aria-label="Take {obstacle.name} off {route.name}"
            on.click={take_off(route, obstacle)}
          >
            <Icon name={icons.x}/>
          </button>
        </div>
      }
    </Sortable>
    <ObstaclePicker
      listed={route.stops}
      on.pick={save(route.including(value.id, route.stops.size), route)}
    />
  </article>
}

// Returns false if it was refused.
fn save(route: Route, seen: read Route?) -> ignorable Bool {
  store.save_route(route, seen) catch refusal {
    toasts.show(refusal.message, kind: :error)
    return false
  }

  true
}

action take_off(route: Route, obstacle: Obstacle) {
  overlap if running

  place = route.stops.find(obstacle.id) else return
  if not save(route.without(obstacle.id), route) { return }
  if not await toasts.show_with_button("{obstacle.name} is off {route.name}.", "Undo") { return }

  // The route may have changed again while the toast was up.
  if store.book.routes.get(route.id) is some(latest) {
    save(latest.including(obstacle.id, place), latest)
  }
}
