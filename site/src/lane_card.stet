// One lane of an obstacle: its bounds today, and how each trip narrowed them.
import locale
import ./condition { LaneState, Step }
import ./evidence { Kind }
import ./gauge { Axis, Gauge }
import ./marks { Badge, ConflictNote }
import ./records { Structure }
import ./scale { Scale }
import ./store
import ./words

const most_steps = 7

pub view LaneCard(state: LaneState, structure: Structure, axis: Scale) {
  <article class="lane-card panel">
    <header>
      <h2>"Lane {state.lane}"</h2>
      <Badge tone={state.condition().tone}>{state.condition().label}</Badge>
    </header>
    <p class="figure">{words.bounds(state.facts.bracket, store.units)}</p>
    <div
      class="history"
      role="img"
      aria-label="How the notes listed below narrowed lane {state.lane}"
    >
      <div class="plot"><Axis scale={axis}/></div>
      for step in condition.history(state.evidence, most_steps) {
        <StepColumn step={step} structure={structure} axis={axis}/>
      }
      <div class="step now">
        <div class="bar">
          <Gauge
            bracket={state.facts.bracket}
            fresh_floor={state.facts.fresh_floor}
            scale={axis}
            structure={structure}
          />
        </div>
        <small>"Now"</small>
      </div>
    </div>
    for index, found in state.facts.conflicts key index {
      <ConflictNote lane={state.lane} conflict={found}/>
    }
  </article>
}

view StepColumn(step: Step, structure: Structure, axis: Scale) {
  <div class="step">
    <div class="bar" class.repaved={step.is_repaved}>
      <Gauge
        bracket={step.bracket}
        fresh_floor={step.bracket.floor?.height}
        scale={axis}
        structure={structure}
      />
      for index, note in step.notes key index {
        <span class="dot" data-kind={note.kind} style.bottom="{axis.percent(note.height)}%"></span>
      }
    </div>
    <small>{locale.month_name(step.day.month, short: true)}<br/>"{step.day.year}"</small>
  </div>
}

pub view HistoryKey() {
  <ul class="history-key">
    for kind in Kind.all {
      <li><span class="dot" data-kind={kind}></span>"{kind.label} that day"</li>
    }
    <li><span class="repaved"></span>"Repaved"</li>
  </ul>
}
