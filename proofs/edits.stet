// What an edit of the whole sequence does to each node on its way.

part of edits

// An edit within a node changes that node's items, and leaves the others as they are.
pub proof fn Request.changes_part(
  self,
  whole: Change<T>,
  index: Size,
  items: [Item<T>],
  first: Int,
  start: Int,
) {
  spec change = @change_to(items, index - first)

  require @makes(whole, index), lies_at(items, whole.before, first, start)
  require @is_within(index - first, items.size)

  claim lies_at(change.after, whole.after, first, start) and change.is_possible()

  (earlier, later) = (whole.before[..first], whole.before[first + items.size..])
  @changes_middle(earlier, items, later, index - first)
  inside_part(items, whole.before, first, start, items.size)
  inside_part(change.after, whole.after, first, start, change.after.size)
}

pub proof fn Request.changes_middle(
  self,
  earlier: [Item<T>],
  items: [Item<T>],
  later: [Item<T>],
  index: Size,
) {
  spec all = earlier + items + later

  require @is_within(index, items.size), earlier.size + index <= max_count

  claim identical(
    @change_to(all, earlier.size + index).after,
    earlier + @change_to(items, index).after + later,
  )
}

// An edit to one of a branch's children is the same edit to the branch.
pub proof fn Request.changes_child(self, now: Parts<T>, was: Parts<T>, slot: Int, index: Size) {
  spec inner = index - items_before(was, slot).size

  require differ_at(now, was, slot), 0 <= inner < was[slot].size
  require identical(now[slot], @change_to(was[slot], inner).after)

  claim identical(joined(now), @change_to(joined(was), index).after)
  claim index < joined(was).size and identical(joined(was)[index], was[slot][inner])
  claim items_before(now, slot + 1).size == items_before(was, slot).size + now[slot].size

  one_part_changed(now, was, slot)
  one_more_part(now, slot, 0)
}
