// Small marks that several screens share. Each color comes with an icon or a word, for paper and
// for people who can't tell them apart.
import icons { Icon }
import ./crib { Status }
import ./evidence { Conflict }
import ./records { Lane, Structure }
import ./store
import ./words

pub view StatusIcon(status: Status) {
  match status {
    :sure => <Icon name={icons.circle_check}/>
    :doubtful => <Icon name={icons.history}/>
    :measured => <Icon name={icons.ruler}/>
    :unproven => <Icon name={icons.circle_question_mark}/>
    :too_low => <Icon name={icons.octagon_x}/>
  }
}

pub view StructureIcon(structure: Structure) {
  match structure {
    :bridge => <Icon name={icons.landmark}/>
    :wire => <Icon name={icons.utility_pole}/>
    :gantry => <Icon name={icons.signpost}/>
    :signal => <Icon name={icons.siren}/>
  }
}

pub view ConflictNote(lane: Lane, conflict: Conflict) {
  <p class="conflict" class.settled={conflict.is_settled}>
    <Icon name={icons.triangle_alert}/>
    <span><b>"Conflict in lane {lane}: "</b>{words.conflict(conflict, store.units)}</span>
  </p>
}

pub view Badge(tone: Status, children: view()) {
  <span class="tag" data-status={tone}>children()</span>
}
