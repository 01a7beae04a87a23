// Merging another driver's notebook into ours.
import ./dispute { Dispute, Side, differ }
import ./evidence { TripId }
import ./notebook { Notebook }
import ./pairing { Pairing }

// The two notebooks as the preview shows them, and all that has been chosen so far.
pub data Merge { pairing: Pairing, choices: Map<TripId, Side> = Map() }

pub type Holdup = is_outdated | is_undecided

// A pair can settle a dispute, so these follow the pairing.
pub fn disputes(pairing: Pairing) -> List<Dispute> {
  pairing.theirs.trips.values().filter_map(trip => {
    ours = try pairing.ours.trips.get(trip.id)
    theirs = trip.renumbered(pairing.partners)
    if differ(ours, theirs) { some(Dispute { id: trip.id, ours, theirs }) } else { none }
  })
}

// Our notebook as the merge would leave it. A trip that's still undecided stays as we have it.
pub fn Merge.outcome(self) -> Notebook {
  taken = disputes(@pairing).map(it => it.id).filter(id => @choices.get(id) == Side.theirs)
  var book = @pairing.ours
  book.absorb(@pairing.theirs.renumbered(@pairing.partners), taken)
  book
}

pub fn Merge.apply(self, edit book: Notebook) {
  if book != @pairing.ours { fail Holdup.is_outdated }
  if disputes(@pairing).any(it => not @choices.has(it.id)) { fail Holdup.is_undecided }
  book = @outcome()
}
