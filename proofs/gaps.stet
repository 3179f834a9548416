// What's known of an edit's gaps while they're being collected.

part of gaps

// Whether these are the gaps to clear, as far as the padding before the item at `last`.
spec fn are_gaps_up_to<T: Owned>(gaps: [Gap], change: Change<T>, moves: [Move], last: Int) -> Bool {
  (every gap in gaps {
    gap.is_whole(change.after) and gap.may_be_listed(change, moves) and gap.next_index <= last
  })
    and (every index in change.first_gap..min(last + 1, change.after.size) {
      change.keeps_padding(index) or is_covered(change.after, index, gaps)
    })
    and every i in 1..gaps.size { gaps[i - 1].next_index < gaps[i].next_index }
}

proof fn gaps_are_in_order<T: Owned>(gaps: [Gap], items: [Item<T>]) {
  require every gap in gaps { gap.is_whole(items) }
  require every i in 1..gaps.size { gaps[i - 1].next_index < gaps[i].next_index }

  claim every i in 1..gaps.size { gaps[i - 1].offset + gaps[i - 1].size <= gaps[i].offset }

  items_are_in_order(items)
}
