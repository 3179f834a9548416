// The terms in which the calls in aligned.stet make their claims.

part of aligned

// All the items, in order, for claims.
pub spec fn Sequence.items(self) -> [Item<T>] { @tree.items() }

// How many nodes there are on the way to an item. It's at most the logarithm of the count. The
// claims on calls of `Branch` and `Directory` count the nodes that a lookup or an edit enters.
pub spec fn Sequence.levels(self) -> Int {
  claim result >= 1 and 1 << result <= max(@count(), 2) by { @tree.is_shallow() }

  @tree.height + 1
}

// Whether an edit was refused just if the items `after` it wouldn't fit, and then changed nothing.
// Otherwise the sequence now has those items.
spec fn Sequence.is_all_or_nothing(
  self,
  was: Sequence<T>,
  after: [Item<T>],
  is_refused: Bool,
) -> Bool {
  is_refused == (end_of(after, 0) > Int.max_value())
    and if is_refused { identical(self, was) } else { identical(@items(), after) }
}

// Whether an edit asked where a child starts only a few times at each level, and once more for each
// of its moves.
spec fn found_moves_quickly<T: Owned>(was: Sequence<T>, moves: [Move]) -> Bool {
  Directory.start_of.calls.size <= was.levels() * (moves.size + 3)
}

// An edit with gaps may also ask once at each level for each gap that it looks for.
spec fn found_patch_quickly<T: Owned>(was: Sequence<T>, now: Sequence<T>, patch: Patch) -> Bool {
  Directory.start_of.calls.size
    <= was.levels() * (patch.moves.size + 3) + now.levels() * (patch.moves.size + 2)
}
