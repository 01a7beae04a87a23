// A slow, plain version of README.md's rules, for tests to compare the page with. It counts in
// whole inches and days, and calls none of the page's rules.
import time { Date }
import ./condition { Condition }
import ./crib { Order, Status }
import ./evidence { Kind }
import ./notebook { Notebook }
import ./records { Lane, Obstacle, Settings, Structure, Trip }
import ./samples { bridge, day, notebook_of, route, trip }
import ./verdicts { Doubt }

// There are few lanes, heights and days, so that notes often tie. The last day is in the future.
const need = 186
const today = 4
pub const page_day = 424
type Inches = Int where 185 <= it <= 188
type Day = Int where 1 <= it <= 5
type Side = Int where 1 <= it <= 2

// Passes come up most often, or nearly every lane would be too low.
table Deed        | kind: Kind?  | repaves: Bool {
  pass            | :pass        | false
  second_pass     | :pass        | false
  pass_and_repave | :pass        | true
  strike          | :strike      | false
  measure         | :measurement | false
  repave          | none         | true
}

// One trip, under the one obstacle.
pub data Run { day: Day, lane: Side, height: Inches, deed: Deed }
type Runs = List<Run> where it.size <= 8
pub data World { structure: Structure, runs: Runs }

// A day that the crib sheet can go back to.
pub type Since = Int where 1 <= it <= today

pub fn date_of(number: Int) -> Date { day(page_day + number - today) }

// Its days are moved so that today is the day of a page test.
pub fn World.notebook(self) -> Notebook {
  var trips = List<Trip>()
  for index, run in @runs {
    repaved: List<Int> = if run.deed.repaves { [1] } else { [] }
    var findings = List<(Int, Lane, Kind)>()
    if run.deed.kind is some(kind) { findings.push((1, run.lane, kind)) }
    trips.push(Trip {
      ..trip(index, run.height, findings, repaved: repaved),
      day: date_of(run.day),
    })
  }

  obstacle = Obstacle { ..bridge(1, 2), structure: @structure }
  var book = notebook_of([obstacle], routes: [route([1])], trips: trips)
  book.settings = Settings { rigid_days: 2, sagging_days: 1 }
  book
}

data Mark { kind: Kind, day: Int, height: Int, is_canceled: Bool }

fn World.marks(self, lane: Int) -> List<Mark> {
  var marks = List<Mark>()
  for index, run in @runs {
    kind = run.deed.kind else continue
    var is_canceled = false
    for other_index, other in @runs {
      if other.deed.repaves and other.day >= run.day and other_index != index { is_canceled = true }
    }

    if run.lane == lane {
      marks.push(Mark { kind, day: run.day, height: run.height, is_canceled })
    }
  }

  marks
}

fn blocks(mark: Mark, height: Int) -> Bool {
  (mark.kind == :strike and mark.height <= height)
    or (mark.kind == :measurement and mark.height < height)
}

fn World.oldest_fresh(self) -> Int {
  if @structure is :wire | :signal { today - 1 } else { today - 2 }
}

// Its heights, in the order that they were logged.
pub data Clash { lower: Int, higher: List<Int>, quoted: Int, is_settled: Bool }

pub data Tile {
  status: Status,
  doubt: Doubt?,
  floor: Int?,
  fresh_floor: Int?,
  ceiling: Int?,
  highest_pass: Int?,
  clashes: List<Clash>,
}

pub fn World.tile(self, lane: Int, since: Since = 1) -> Tile {
  marks = @marks(lane)
  roomy = marks.filter(it => it.kind != :strike)
  recent = roomy.filter(it => it.day >= since)
  standing =
    recent.filter(it => not it.is_canceled and not marks.any(low => blocks(low, it.height)))
  oldest_fresh = @oldest_fresh()

  var limits = marks.filter(it => it.kind != :pass and (it.day >= since or blocks(it, need)))
  var clashes = List<Clash>(), last_open_clash = 0
  for low in marks {
    higher = roomy.filter(it => blocks(low, it.height))
    if higher.is_empty() { continue }
    limits.push(low)
    is_settled = higher.all(it => it.is_canceled)
    quoted = higher.filter(it => is_settled or not it.is_canceled).map(it => it.height).max() else 0
    clashes.push(Clash {
      lower: low.height,
      higher: higher.map(it => it.height),
      quoted,
      is_settled,
    })

    if not is_settled { last_open_clash = max(last_open_clash, low.day) }
  }

  passes = standing.filter(it => it.kind == :pass)
  judged: (Status, Doubt?) = match passes.filter(it => it.height >= need).map(it => it.day).max() {
    _ if marks.any(it => blocks(it, need)) => (Status.too_low, none)
    some(last) if last <= last_open_clash => (Status.doubtful, some(Doubt.conflict))
    some(last) if last > today => (Status.doubtful, some(Doubt.future))
    some(last) if last >= oldest_fresh => (Status.sure, none)
    some(_) => (Status.doubtful, some(Doubt.stale))
    none if standing.any(it => it.height >= need) => (Status.measured, some(Doubt.only_measured))
    none => (Status.unproven, some(lack(recent, standing)))
  }

  Tile {
    status: judged.0,
    doubt: judged.1,
    floor: standing.map(it => it.height).max(),
    fresh_floor: standing.filter(it => oldest_fresh <= it.day <= today).map(it => it.height).max(),
    ceiling: limits.map(it => it.height).min(),
    highest_pass: passes.map(it => it.height).max(),
    clashes,
  }
}

// What became of the notes that were high enough, or if there were none, of the lower ones.
fn lack(roomy: [Mark], standing: [Mark]) -> Doubt {
  if roomy.is_empty() { return :no_pass }
  var lost = roomy.filter(it => it.height >= need)
  if lost.is_empty() {
    if not standing.is_empty() { return :poled_lower }
    lost.extend(roomy)
  }

  if lost.all(it => it.is_canceled) { :repaved } else { :conflict }
}

// At a route's first obstacle, the load takes the roomier of two equal lanes, or else the left one.
pub fn World.order(self, since: Since = 1) -> Order {
  (left, right) = (@tile(1, since: since), @tile(2, since: since))
  is_right_roomier = (right.highest_pass else 0) > (left.highest_pass else 0)
  match (left.status, right.status) {
    (:sure, :sure) => :take_lane(if is_right_roomier { 2 } else { 1 })
    (:sure, _) => :take_lane(1)
    (_, :sure) => :take_lane(2)
    (:doubtful, :doubtful) => :recheck_lane(if is_right_roomier { 2 } else { 1 })
    (:doubtful, _) => :recheck_lane(1)
    (_, :doubtful) => :recheck_lane(2)
    (:too_low, :too_low) => :go_around
    else => :survey_first
  }
}

pub fn World.condition(self, lane: Int) -> Condition {
  marks = @marks(lane)
  passes = marks.filter(it => it.kind == :pass)
  counting =
    passes.filter(it => not it.is_canceled and not marks.any(low => blocks(low, it.height)))
  recent = counting.filter(it => @oldest_fresh() <= it.day <= today)

  if @tile(lane).clashes.any(clash => not clash.is_settled) { return :conflict }
  if counting.is_empty() and passes.any(it => it.is_canceled) { return :repaved }
  if counting.is_empty() { return :no_pass }
  if recent.is_empty() { return :stale }
  if not recent.any(it => it.height == @tile(lane).highest_pass) { return :partly_stale }
  :fresh
}

pub fn World.most_pressing(self) -> Condition {
  in_order: List<Condition> = [:conflict, :repaved, :stale, :partly_stale, :no_pass]
  in_order.first_where(it => it == @condition(1) or it == @condition(2)) else :fresh
}
