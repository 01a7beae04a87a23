// What a crib sheet adds up to: whether the load can go, and where to survey first.
import time { Date }
import ./crib { Call, Status, Stop }
import ./heights { Height, Length }

// A route is as good as its worst obstacle. An empty one has no status, so it's never called clear.
pub fn route_status(stops: [Stop]) -> Status? {
  claim (result == Status.sure) == (stops.size > 0 and stops.all(stop => stop.status() == :sure))
  claim (result == Status.too_low) == stops.any(stop => stop.status() == :too_low)
  claim match result {
    some(status) => stops.size > 0
      and status.is_cleared == stops.all(stop => stop.calls.any(it => it.verdict is :cleared(_)))
    none => stops.size == 0
  }

  stops.max_by(stop => Int(stop.status()))?.status()
}

// The places where the load has no sure lane, but might yet have one.
pub fn must_survey(stops: [Stop]) -> List<Stop> {
  // Every obstacle has a sure lane, is too low in every lane, or is on this list.
  claim every stop in stops {
    result.has(stop)
      != (stop.calls.any(it => it.status() == :sure)
        or (stop.calls.size > 0 and stop.calls.all(it => it.status() == :too_low)))
  }

  claim result.all(stop => stops.has(stop))

  stops.filter(stop => stop.status() is :doubtful | :measured | :unproven)
}

spec fn has_decayed(call: Call) -> Bool {
  call.doubt is some(:conflict | :repaved | :stale | :future)
}

// The places that have a sure lane, but where another lane's evidence has decayed.
pub fn could_survey(stops: [Stop]) -> List<Stop> {
  claim every stop in stops {
    result.has(stop)
      == (stop.calls.any(it => it.status() == :sure) and stop.calls.any(it => has_decayed(it)))
  }

  stops.filter(stop => stop.status() == :sure and not lanes_to_survey(stop).is_empty())
}

// The likeliest lanes come first.
pub fn lanes_to_survey(stop: Stop) -> List<Call> {
  spec has_sure_lane = stop.calls.any(it => it.status() == :sure)
  claim result.all(call => stop.calls.has(call))
  claim every call in stop.calls {
    result.has(call) == if has_sure_lane { has_decayed(call) } else { call.doubt is not none }
  }

  stop.calls
    .filter(it => it.doubt is some(doubt) and (doubt.is_decay or stop.status() != :sure))
    .sorted_by(it => Int(it.status()))
}

// Whether the sheet shows a note from before this day, as a limit or in a conflict.
pub fn quotes_older(stops: [Stop], day: Date) -> Bool {
  stops.any(stop => stop.calls.any(call => {
    (call.facts.bracket.ceiling is some(ceiling) and ceiling.day < day)
      or (call.verdict is :too_low(limit) and limit.day < day)
      or call.facts.conflicts.any(it => it.lower.day < day or it.higher.any(note => note.day < day))
  }))
}

// The obstacle whose best pass is the lowest, and that pass if it has one.
pub data Bottleneck { stop: Stop, pass: Height? }

spec fn covers(stop: Stop, need: Int) -> Bool {
  stop.calls.any(it => it.facts.highest_pass is some(most) and need <= most)
}

pub fn bottleneck(stops: [Stop]) -> Bottleneck? {
  claim (result is none) == stops.is_empty()

  // Its pass covers just the heights that are covered everywhere, and it's the one that sets that.
  claim if result is some(tightest) {
    stops.has(tightest.stop) and every need: Length {
      is_within = tightest.pass is some(most) and need <= most
      is_within == stops.all(stop => covers(stop, need))
        and is_within == covers(tightest.stop, need)
    }
  }

  stop = try stops.min_by(it => best_pass(it) else 0)
  Bottleneck { stop, pass: best_pass(stop) }
}

fn best_pass(stop: Stop) -> Height? {
  passes: List<Height> = stop.calls.filter_map(it => it.facts.highest_pass)
  passes.max()
}
