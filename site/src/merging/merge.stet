// Merging another driver's notebook into ours. This does the work, merge_rules.stet says what its
// claims mean, and merge_button.stet is where a driver begins.
import ../evidence { TripId }
import ../notebook { Notebook }
import ./dispute { Dispute, Side, differ }
import ./merge_rules { is_disputed, is_outcome, is_settled }
import ./pairing { Pairing }

// The two notebooks as the preview shows them, and all that has been chosen so far.
pub data Merge { pairing: Pairing, choices: Map<TripId, Side> = Map() }

pub type Holdup = is_outdated | is_undecided

// A pair can settle a dispute, so these follow the pairing.
pub fn disputes(pairing: Pairing) -> List<Dispute> {
  claim every id: TripId { result.any(it => it.id == id) == is_disputed(id, pairing) }
  claim every it in result {
    pairing.ours.trips.get(it.id) == it.ours
      and pairing.theirs.trips.get(it.id) is some(their)
      and merge_rules.is_moved_trip(it.theirs, their, pairing.partners)
  }

  var found = List<Dispute>()
  for id, trip in pairing.theirs.trips {
    invariant every key: TripId {
      found.any(it => it.id == key) == (not _rest.has(key) and is_disputed(key, pairing))
    }

    ours = pairing.ours.trips.get(id) else continue
    theirs = trip.renumbered(pairing.partners)
    if differ(ours, theirs) { found.push(Dispute { id, ours, theirs }) }
  }

  found
}

// Our notebook as the merge would leave it. A trip that's still undecided stays as we have it.
pub fn Merge.outcome(self) -> Notebook {
  claim is_outcome(result, self)

  taken = disputes(@pairing).map(it => it.id).filter(id => @choices.get(id) == Side.theirs)
  prove every id: TripId {
    taken.has(id) == (is_disputed(id, @pairing) and @choices.get(id) == Side.theirs)
  }

  var book = @pairing.ours
  book.absorb(@pairing.theirs.renumbered(@pairing.partners), taken)
  prove merge_rules.has_trips(book, self)
  prove merge_rules.has_obstacles(book, @pairing)
  prove merge_rules.has_routes(book, @pairing)
  book
}

pub fn Merge.apply(self, edit book: Notebook) {
  claim succeeds == (old book == @pairing.ours and is_settled(self))
  claim if succeeds { is_outcome(book, self) } else { identical(book, old book) }

  if book != @pairing.ours { fail Holdup.is_outdated }
  if disputes(@pairing).any(it => not @choices.has(it.id)) { fail Holdup.is_undecided }
  book = @outcome()
}
