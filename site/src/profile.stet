// The whole route from the side, with the load's height drawn through it.
import ./crib { Stop }
import ./gauge { Axis, Gauge, GaugeKey }
import ./marks { StatusIcon }
import ./scale { Scale }
import ./store
import ./verdicts { Load }

pub view Profile(stops: List<Stop>, load: Load) {
  live heights = stops.flat_map(
    stop => stop.calls.flat_map(
      call => scale.heights_in(call.facts.bracket, call.facts.fresh_floor)
    )
  )
  live axis = scale.around(@heights + [load.height, load.need()], store.units)
  live load_top = @axis.percent(load.height)

  <figure class="profile panel">
    <div
      class="scroller"
      tabindex="0"
      role="img"
      aria-label="The route's clearances, as listed below"
    >
      <div class="road">
        <div class="plot"><Axis scale={@axis}/></div>
        <div class="truck"><div class="cargo" style.height="{@load_top}%"></div><Tractor/></div>
        for stop in stops { <Span stop={stop} axis={@axis}/> }
        <div class="plot">
          <div
            class="margin"
            style.bottom="{@load_top}%"
            style.top="{(100.0 - @axis.percent(load.need())).round_to(1)}%"
          ></div>
        </div>
      </div>
    </div>
    <figcaption>
      <GaugeKey/>
      <span class="margin-key">"Top of the load, and its margin"</span>
    </figcaption>
  </figure>
}

view Span(stop: Stop, axis: Scale) {
  <div class="span" data-status={stop.status()}>
    <div class="columns-of-lanes">
      for call in stop.calls {
        <div class="column">
          <Gauge
            bracket={call.facts.bracket}
            fresh_floor={call.facts.fresh_floor}
            scale={axis}
            structure={stop.obstacle.structure}
          />
          <span class="lane-number" class.picked={stop.pick == call.lane}>{call.lane}</span>
        </div>
      }
    </div>
    <p>
      <StatusIcon status={stop.status()}/>
      <span class="wide-only">" {stop.obstacle.name}"</span>
      <span class="narrow-only">" {stop.number}"</span>
    </p>
  </div>
}

view Tractor() {
  <svg viewBox="0 0 96 34" aria-hidden="true">
    <path d="M0 18h66v6H0zM66 2h15l7 11 7 2v11H66z" fill="currentColor"/>
    <path d="M72 5h7l5 8H72z" class="glass"/>
    for x in [9, 23, 56, 85] { <circle cx={x} cy="27.5" r="5.5" class="wheel"/> }
  </svg>
}
