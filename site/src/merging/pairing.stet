// Which of another driver's obstacles are which of ours.
import unicode
import ../notebook { Notebook }
import ../records { Obstacle, ObstacleId }

// An obstacle that's shared with several in the other notebook.
pub data Tangle { one: Obstacle, several: List<Obstacle> }

// A tangle is listed under the notebook that has its several obstacles.
pub type Unmergeable =
  | ours_is_example
  | theirs_is_example
  | tangled(in_ours: List<Tangle>, in_theirs: List<Tangle>)

// `partners` has our obstacle for each of theirs that's shared or paired. The rest are added as
// new.
pub type Pairing {
  pub readonly ours: Notebook,
  pub readonly theirs: Notebook,
  pub readonly partners: Map<ObstacleId, ObstacleId>,
}
  claim every id, partner in @partners {
    @theirs.obstacles.has(id) and @ours.obstacles.has(partner)
  }
  // Two of theirs never go with one of ours.
  claim every id, partner in @partners {
    every other_id, other in @partners { id == other_id or partner != other }
  }
  // No choice parts two obstacles that are shared.
  claim every id, their in @theirs.obstacles {
    every _, our in @ours.obstacles {
      if our.is_shared_with(their) { @partners.get(id) == our.id }
    }
  }

fn sharers(book: Notebook, obstacle: Obstacle) -> List<Obstacle> {
  claim result.all(it => book.obstacles.get(it.id) == it and it.is_shared_with(obstacle))
  claim every _, it in book.obstacles {
    if it.is_shared_with(obstacle) { result.has(it) }
  }

  claim (result.size > 1) == is_shared_twice(book, obstacle)

  found = book.obstacles.values().filter(it => it.is_shared_with(obstacle))
  prove if found.size > 1 {
    found[0].id != found[1].id
      and book.obstacles.get(found[0].id) == found[0]
      and book.obstacles.get(found[1].id) == found[1]
  }

  found
}

fn tangles(book: Notebook, other: Notebook) -> List<Tangle> {
  claim result.is_empty() == not has_tangle(book, other)

  book.obstacles.values()
    .map(one => Tangle { one, several: sharers(other, one) })
    .filter(tangle => tangle.several.size > 1)
}

spec fn is_shared_twice(book: Notebook, one: Obstacle) -> Bool {
  any _, first in book.obstacles {
    any _, second in book.obstacles {
      first.id != second.id and first.is_shared_with(one) and second.is_shared_with(one)
    }
  }
}

spec fn has_tangle(book: Notebook, other: Notebook) -> Bool {
  any _, one in book.obstacles { is_shared_twice(other, one) }
}

pub fn Pairing.new(ours: Notebook, theirs: Notebook) -> Pairing {
  claim fails
    == (ours.is_example
      or theirs.is_example
      or has_tangle(ours, theirs)
      or has_tangle(theirs, ours))
  claim if succeeds {
    identical(result.ours, ours) and identical(result.theirs, theirs)
  }

  if ours.is_example { fail Unmergeable.ours_is_example }
  if theirs.is_example { fail Unmergeable.theirs_is_example }
  (in_ours, in_theirs) = (tangles(theirs, ours), tangles(ours, theirs))
  if in_ours.size + in_theirs.size > 0 { fail Unmergeable.tangled(in_ours, in_theirs) }

  var partners = Map<ObstacleId, ObstacleId>()
  for id, their in theirs.obstacles {
    invariant every key, partner in partners {
      theirs.obstacles.get(key) is some(one)
        and ours.obstacles.get(partner) is some(other)
        and other.is_shared_with(one)
    }

    invariant every key, one in theirs.obstacles {
      _rest.has(key) or every _, other in ours.obstacles {
        if other.is_shared_with(one) { partners.get(key) == other.id }
      }
    }

    if sharers(ours, their).first() is some(our) { partners[id] = our.id }
  }

  var pairing = Pairing { ours, theirs, partners }
  pairing.pair_namesakes()
  pairing
}

fn unshared(book: Notebook, other: Notebook) -> List<Obstacle> {
  book.obstacles.values().filter(one => not other.obstacles.any((_, it) => it.is_shared_with(one)))
}

pub fn Pairing.our_unshared(self) -> List<Obstacle> { unshared(@ours, @theirs) }

pub fn Pairing.their_unshared(self) -> List<Obstacle> { unshared(@theirs, @ours) }

fn by_name_and_place(obstacles: [Obstacle]) -> Map<(Text, Text), List<ObstacleId>> {
  var groups = Map<(Text, Text), List<ObstacleId>>()
  for it in obstacles {
    groups.get_or_insert((unicode.fold_full(it.name), unicode.fold_full(it.place)), []).push(it.id)
  }

  groups
}

// A wrong pair would lend one obstacle's passes to another, so a name that's in doubt is left
// alone.
fn Pairing.pair_namesakes(edit self) {
  our_groups = by_name_and_place(@our_unshared())
  for label, namesakes in by_name_and_place(@their_unshared()) {
    if namesakes is [their] and our_groups.get(label) is some([our]) { @pair(their, our) }
  }
}

// Pairs one of their unshared obstacles with one of ours that's free, or with none to add it as
// new. Anything else is refused.
pub fn Pairing.pair(edit self, id: ObstacleId, partner: ObstacleId?) -> ignorable Bool {
  claim identical(@ours, old @ours) and identical(@theirs, old @theirs)
  claim if result { @partners.get(id) == partner } else { identical(self, old self) }
  claim every other: ObstacleId {
    other == id or @partners.get(other) == (old @partners).get(other)
  }

  spec is_unshared = (old @theirs).obstacles.get(id) is some(their)
    and every _, our in (old @ours).obstacles { not our.is_shared_with(their) }
  spec is_free = partner is not some(wanted)
    or ((old @ours).obstacles.has(wanted)
      and every other, it in old @partners { other == id or it != wanted })
  claim result == (is_unshared and is_free)

  their = @theirs.obstacles.get(id) else return false
  if @ours.obstacles.any((_, our) => our.is_shared_with(their)) { return false }
  if partner is some(wanted) {
    is_taken = @partners.any((other, it) => other != id and it == wanted)
    if is_taken or not @ours.obstacles.has(wanted) { return false }
    @partners[id] = wanted
  } else {
    @partners.swap_remove(id)
  }

  true
}
