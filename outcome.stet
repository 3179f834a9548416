// What a batch returns.

import ./batch { Renumbering }
import ./gaps { Patch }
import ./item { Item, Placement }
import ./revision { Revision }

// What a batch did. Its indexes are from after the batch.
pub data Outcome<T: Owned> {
  // Apply this to a buffer as you would one edit's. The moves toward the start come first, by
  // rising index, and then those toward the end, by falling index.
  patch: Patch,

  // Then write these: every inserted item, and every resized one that's left, in order of index.
  writes: List<Placement>,

  // The items that it took out, in their old order and with their old sizes.
  removed: List<Item<T>>,

  renumbering: Renumbering<T>,
}

// Whether each field is exactly right for a batch.
internal spec fn Outcome.is_of(self, revision: Revision<T>) -> Bool {
  revision.has_moves(@patch.moves)
    and @patch.moves.size == revision.move_count()
    and revision.has_gaps(@patch.gaps, revision.after().size)
    and revision.has_writes(@writes, revision.after().size)
    and identical(@removed, revision.removed_from(0))
    and identical(@renumbering.revision, revision)
}
