// What one lane's evidence says about a load.
import ./evidence { Evidence, Kind, Note, ShelfLife }
import ./heights { Height, Length, Margin }

pub data Load { height: Height, margin: Margin }

pub fn Load.need(self) -> Length { @height + @margin }

// Each case but the last holds the note that decides it.
pub type Verdict = cleared(Note) | measured(Note) | too_low(Note) | unproven

// Why a lane should be surveyed again.
pub table Doubt | label: Str                    | is_decay: Bool {
  conflict      | "Notes conflict"              | true
  repaved       | "Repaved since"               | true
  stale         | "Pass has gone stale"         | true
  future        | "Pass is dated in the future" | true
  only_measured | "Measured, but not poled"     | false
  poled_lower   | "Needs a higher pole"         | false
  no_pass       | "No pass on record"           | false
}

pub fn verdict(lane: Evidence, load: Load) -> Verdict {
  spec need = load.height + load.margin

  // The rule: it takes a pass at the load's height plus the margin, and any such pass that's
  // neither canceled nor contradicted is enough.
  claim (result is :cleared(_))
    == lane.notes.any(note => note.kind == :pass and note.height >= need and lane.vouches(note))
  claim if result is :cleared(pass) {
    lane.notes.has(pass) and pass.kind == :pass and pass.height >= need and lane.vouches(pass)
  }

  // It quotes the latest such pass, so an old one never makes a lane stale.
  claim if result is :cleared(pass) {
    every note in lane.notes {
      if note.kind == :pass and note.height >= need and lane.vouches(note) { note.day <= pass.day }
    }
  }

  claim match result {
    :cleared(_) => true
    :measured(note) => lane.notes.has(note)
      and note.kind == :measurement
      and note.height >= need
      and lane.vouches(note)
    :too_low(note) => lane.notes.has(note) and note.rules_out(need)
    :unproven => not lane.notes.any(note => note.height >= need and lane.vouches(note))
  }

  // The harm: a load is never sent where something as low has struck, or where less room was
  // measured, or on a pass from before the road was raised.
  claim (result is :too_low(_)) == lane.notes.any(note => {
    (note.kind == :strike and note.height <= need)
      or (note.kind == :measurement and note.height < need)
  })

  claim if result is :cleared(pass) { lane.repavings.all(repaving => repaving.day <= pass.day) }

  limits = lane.notes.filter(note => note.rules_out(load.need()))
  if limits.min_by(note => note.height) is some(lowest) { return :too_low(lowest) }
  if latest_with_room(lane, :pass, load) is some(pass) { return :cleared(pass) }
  if latest_with_room(lane, :measurement, load) is some(found) { return :measured(found) }
  :unproven
}

fn latest_with_room(lane: Evidence, kind: Kind, load: Load) -> Note? {
  lane.vouching()
    .filter(note => note.kind == kind and note.height >= load.need())
    .max_by(note => (note.day.day_number(), note.height))
}

// There's no doubt about a lane that's too low, or one whose pass can be relied on.
pub fn doubt(lane: Evidence, load: Load, shelf_life: ShelfLife) -> Doubt? {
  claim (result is none) == match verdict(lane, load) {
    :too_low(_) => true
    :cleared(pass) => shelf_life.is_fresh(pass) and not has_conflict_since(lane, pass)
    else => false
  }

  match verdict(lane, load) {
    :too_low(_) => none
    :cleared(pass) if has_conflict_since(lane, pass) => Doubt.conflict
    :cleared(pass) if pass.day > shelf_life.today => Doubt.future
    :cleared(pass) => if shelf_life.is_fresh(pass) { none } else { Doubt.stale }
    :measured(_) => Doubt.only_measured
    :unproven => why_unproven(lane, load)
  }
}

// Something that has dropped below one pass may have dropped below this one too.
fn has_conflict_since(lane: Evidence, pass: Note) -> Bool {
  claim result == lane.notes.any(lower => {
    lower.day >= pass.day
      and lane.notes.any(it => lower.contradicts(it) and not lane.is_canceled(it))
  })

  lane.conflicts().any(conflict => not conflict.is_settled and conflict.lower.day >= pass.day)
}

fn why_unproven(lane: Evidence, load: Load) -> Doubt {
  proved require verdict(lane, load) == :unproven

  // A conflict or a repaving is given as the reason only if it has taken a note away.
  claim if result == :conflict { lane.notes.any(note => lane.is_contradicted(note)) }
  claim if result == :repaved { lane.notes.any(note => lane.is_canceled(note)) }

  found_room = lane.notes.filter(note => note.kind != :strike and lane.is_recent(note))
  high_enough = found_room.filter(note => note.height >= load.need())

  if high_enough.any(note => not lane.is_canceled(note)) { return :conflict }
  if not high_enough.is_empty() { return :repaved }
  if not lane.vouching().is_empty() { return :poled_lower }

  // Anything that contradicted a lower note would have made the lane too low.
  prove found_room.all(note => lane.is_canceled(note))
  if found_room.is_empty() { :no_pass } else { :repaved }
}

// The highest pass that still counts, which is the most that a load and its margin can come to.
pub fn highest_pass(lane: Evidence) -> Height? {
  claim every load: Load {
    (verdict(lane, load) is :cleared(_)) == (result is some(most) and load.need() <= most)
  }

  claim every need: Length {
    lane.notes.any(note => note.kind == :pass and note.height >= need and lane.vouches(note))
      == (result is some(most) and need <= most)
  }

  lane.vouching().filter(note => note.kind == :pass).max_by(note => note.height)?.height
}

// The highest of those passes that's within the age limit.
pub fn highest_fresh_pass(lane: Evidence, shelf_life: ShelfLife) -> Height? {
  claim every need: Length {
    lane.notes.any(note => {
      note.kind == :pass
        and note.height >= need
        and lane.vouches(note)
        and shelf_life.is_fresh(note)
    }) == (result is some(most) and need <= most)
  }

  lane.vouching()
    .filter(note => note.kind == :pass and shelf_life.is_fresh(note))
    .max_by(note => note.height)?.height
}
