import ../example { example_notebook }
import ../samples { day, named, notebook_of }

fn pairing_of(ours: [Obstacle], theirs: [Obstacle]) -> Pairing {
  Pairing(notebook_of(ours), notebook_of(theirs))
}

// Each of their ids, with its partner's.
fn pairs(pairing: Pairing) -> List<(Int, Int)> {
  pairing.partners.map((id, partner) => (Int(id), Int(partner))).sorted()
}

test "obstacles are shared by any id that they have in common, whatever they're called now" {
  pairing = pairing_of(
    [
      named(1, "Ash"),
      named(2, "Birch", aliases: [12]),
      named(3, "Cedar"),
      named(4, "Dock", aliases: [9]),
    ],
    [
      named(1, "Birch"),
      named(12, "B"),
      named(13, "C", aliases: [3]),
      named(14, "D", aliases: [8, 9]),
    ],
  )

  expect pairs(pairing) == [(1, 1), (12, 2), (13, 3), (14, 4)]
  expect pairing.their_unshared() == [] and pairing.our_unshared() == []
}

test "namesakes start out paired, if their places match too, ignoring case" {
  pairing = pairing_of(
    [named(1, "Mill bridge", "Hwy 9 north"), named(2, "École", "Rue 1")],
    [
      named(11, "MILL BRIDGE", "hwy 9 north"), named(12, "Mill bridge", "Hwy 9 south"),
      named(13, "éCOLE", "rue 1"),
    ],
  )

  expect pairs(pairing) == [(11, 1), (13, 2)]
  expect pairing.their_unshared().size == 3
}

test "a name that either side has twice isn't paired, unless one of the two is shared" {
  expect pairs(pairing_of([named(1, "Ash"), named(2, "ASH")], [named(11, "Ash")])) == []
  expect pairs(pairing_of([named(1, "Ash")], [named(11, "Ash"), named(12, "ash")])) == []
  expect pairs(pairing_of([named(1, "Ash")], [named(1, "Elm"), named(12, "Ash")])) == [(1, 1)]
  expect pairs(pairing_of([named(1, "Ash"), named(2, "Ash")], [named(1, "Ash"), named(12, "Ash")]))
    == [(1, 1), (12, 2)]
}

test "one of ours takes only one of theirs, and a shared obstacle can't be paired anew" {
  var pairing = pairing_of(
    [named(1, "Ash"), named(2, "Birch")],
    [named(1, "Ash"), named(12, "Birch"), named(13, "Cedar")],
  )

  expect not pairing.pair(ObstacleId(13), ObstacleId(2))
  expect not pairing.pair(ObstacleId(13), ObstacleId(1))
  expect not pairing.pair(ObstacleId(1), none)
  expect pairing.pair(ObstacleId(12), none)
  expect pairing.pair(ObstacleId(13), ObstacleId(2))
  expect pairs(pairing) == [(1, 1), (13, 2)]
}

fn refusal(ours: [Obstacle], theirs: [Obstacle]) -> Unmergeable? {
  _ = pairing_of(ours, theirs) catch Unmergeable(problem) { return problem }
  none
}

test "an obstacle that's shared with two is refused, whichever notebook has it" {
  one = named(1, "Old mill", aliases: [2])
  several: List<Obstacle> = [named(1, "Mill bridge"), named(2, "MILL BRIDGE")]
  tangle = Tangle { one, several }
  expect refusal(several, [one]) == some(Unmergeable.tangled([tangle], []))
  expect refusal([one], several) == some(Unmergeable.tangled([], [tangle]))
}

test "the example is never merged, nor merged into" {
  expect Pairing(example_notebook(day(0)), Notebook()) fails :ours_is_example
  expect Pairing(Notebook(), example_notebook(day(0))) fails :theirs_is_example
}
