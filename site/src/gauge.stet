// Lanes drawn as columns. Known room rises from the road, the obstacle hangs from above, and the
// hatching between them is what no note has settled.
import ./evidence { Bracket }
import ./heights { Height }
import ./records { Structure }
import ./scale { Scale }
import ./store

pub view Gauge(bracket: Bracket, fresh_floor: Height?, scale: Scale, structure: Structure) {
  <div class="gauge" class.wire={structure.can_sag}>
    if bracket.floor is some(floor) and fresh_floor != floor.height {
      <div class="room stale" style.height="{scale.percent(floor.height)}%"></div>
    }
    if fresh_floor is some(height) {
      <div class="room fresh" style.height="{scale.percent(height)}%"></div>
    }
    if bracket.ceiling is some(ceiling) {
      <div class="solid" style.bottom="{scale.percent(ceiling.height)}%"></div>
    }
  </div>
}

// It fills its parent, which has to leave room on the left for the figures.
pub view Axis(scale: Scale) {
  for tick in scale.ticks() {
    <div class="tick" style.bottom="{scale.percent(tick)}%">
      <span>{store.units.show(tick)}</span>
    </div>
  }
}

pub view GaugeKey() {
  <ul class="key">
    <li><span class="swatch room"></span>"Known room"</li>
    <li><span class="swatch room stale"></span>"Known, but stale"</li>
    <li><span class="swatch gauge"></span>"Unknown"</li>
    <li><span class="swatch solid"></span>"Touched or measured"</li>
  </ul>
}
