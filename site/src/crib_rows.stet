// The lane-by-lane part of the crib sheet.
import time { Date }
import ./calendar
import ./crib { Call, Stop }
import ./marks { ConflictNote, StatusIcon, StructureIcon }
import ./store
import ./words

pub view CribRows(stops: List<Stop>, since: Date?) {
  <ol class="stops">
    for stop in stops { <StopRow stop={stop} since={since}/> }
  </ol>
}

view StopRow(stop: Stop, since: Date?) {
  <li class="stop" data-status={stop.status()}>
    <header>
      <span class="stop-number">{stop.number}</span>
      <div class="stop-name">
        <h3><a href="/obstacles/{Int(stop.obstacle.id)}">{stop.obstacle.name}</a></h3>
        <small><StructureIcon structure={stop.obstacle.structure}/>{stop.obstacle.place}</small>
      </div>
      <strong class="order">{words.order(stop.order())}</strong>
    </header>
    <ul class="lanes">
      for call in stop.calls {
        <LaneTile call={call} is_picked={stop.pick == call.lane} since={since}/>
      }
    </ul>
    for call in stop.calls {
      for index, found in call.facts.conflicts key index {
        <ConflictNote lane={call.lane} conflict={found}/>
      }
    }
  </li>
}

view LaneTile(call: Call, is_picked: Bool, since: Date?) {
  <li class="lane" class.picked={is_picked} data-status={call.status()}>
    <div class="lane-head">
      <span>"Lane {call.lane}"</span>
      <span class="bounds">{words.bounds(call.facts.bracket, store.units)}</span>
    </div>
    <strong><StatusIcon status={call.status()}/>{call.status().label}</strong>
    <small>{words.reason(call, store.units, calendar.today, since)}</small>
  </li>
}
