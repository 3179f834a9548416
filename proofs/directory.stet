// What a directory says about its children's items, at rest and while it's being settled.

part of directory

pub spec fn Directory.describes<T: Owned>(self, parts: Parts<T>) -> Bool {
  @lays_out(parts) and @has_peak(parts)
}

pub spec fn Directory.lays_out<T: Owned>(self, parts: Parts<T>) -> Bool {
  @knows(parts)
    and are_starts_of(@starts, parts)
    and @size == end_of(joined(parts), 0)
    and @slack == slack_of(joined(parts))
}

// This is all that doesn't depend on where the children are.
spec fn Directory.knows<T: Owned>(self, parts: Parts<T>) -> Bool {
  parts.size < branch_width
    and fits_at(joined(parts), 0, 0)
    and are_firsts_of(@firsts, parts)
    and are_powers_of(@strictest, @powers, parts)
    and are_details_of(@details, parts)
}

pub spec fn Directory.has_peak<T: Owned>(self, parts: Parts<T>) -> Bool {
  is_peak(parts, @peak, branch_width - 1)
}

// Whether a slot has the first of the strictest parts before `end`.
spec fn is_peak<T: Owned>(parts: Parts<T>, slot: Int, end: Int) -> Bool {
  power = strictest_of(part_at(parts, slot))
  power == strictest_of(items_before(parts, end))
    and (slot == 0 or strictest_of(items_before(parts, slot)) < power)
}

spec fn are_firsts_of<T: Owned>(firsts: [Int; branch_width], parts: Parts<T>) -> Bool {
  opaque
  every slot in 0..branch_width { firsts[slot] == items_before(parts, slot).size }
}

spec fn are_starts_of<T: Owned>(starts: [Int; branch_width], parts: Parts<T>) -> Bool {
  opaque
  every slot in 0..branch_width { starts[slot] == end_of(items_before(parts, slot), 0) }
}

spec fn are_powers_of<T: Owned>(
  strictest: [Power; branch_width],
  powers: [Power; branch_width],
  parts: Parts<T>,
) -> Bool {
  opaque
  every slot in 0..branch_width {
    strictest[slot] == strictest_of(items_before(parts, slot))
      and powers[slot] == strictest_of(part_at(parts, slot))
  }
}

spec fn are_details_of<T: Owned>(details: [Details; branch_width], parts: Parts<T>) -> Bool {
  opaque
  every slot in 0..branch_width { details[slot].is_of(part_at(parts, slot)) }
}

spec fn Details.is_of<T: Owned>(self, items: [Item<T>]) -> Bool {
  opaque

  claim if result { @slack == slack_of(items) }
  claim if items.size == 0 and self == Details {} { result }

  @slack == slack_of(items) and Front { count: @front_count, stretch: @front() }.is_of(items)
}

spec fn Directory.has_prefix<T: Owned>(self, parts: Parts<T>, slot: BranchSlot) -> Bool {
  @firsts[slot] == items_before(parts, slot).size
    and @starts[slot] == end_of(items_before(parts, slot), 0)
    and @strictest[slot] == strictest_of(items_before(parts, slot))
}

spec fn Directory.has_child<T: Owned>(self, parts: Parts<T>, slot: BranchSlot) -> Bool {
  @powers[slot] == strictest_of(part_at(parts, slot)) and @details[slot].is_of(part_at(parts, slot))
}

proof fn Directory.is_complete<T: Owned>(self, parts: Parts<T>) {
  require parts.size < branch_width,
    fits_at(joined(parts), 0, 0),
    @size == end_of(joined(parts), 0),
    @slack == slack_of(joined(parts))
  require every slot in 0..branch_width { @has_prefix(parts, slot) and @has_child(parts, slot) }

  claim @lays_out(parts)
}

proof fn Directory.knows_child<T: Owned>(self, parts: Parts<T>, slot: BranchSlot) {
  require @knows(parts)

  claim @firsts[slot] == items_before(parts, slot).size and @has_child(parts, slot)
  claim @strictest[slot] == strictest_of(items_before(parts, slot))
}

pub proof fn Directory.knows_slot<T: Owned>(self, parts: Parts<T>, slot: BranchSlot) {
  require @lays_out(parts)

  claim @has_prefix(parts, slot)
    and @has_child(parts, slot)
    and has_slack_before(@slack, parts, slot)

  parts_are_in_order(parts, slot, branch_width - 1, 0)
  slack_of_prefix(joined(parts), items_before(parts, slot).size)
}

proof fn Directory.knows_each_slot<T: Owned>(self, parts: Parts<T>) {
  require @lays_out(parts)

  claim every slot in 0..branch_width { @has_prefix(parts, slot) and @has_child(parts, slot) }
}

proof fn Directory.front_fits<T: Owned>(self, parts: Parts<T>) {
  spec details = @details[@peak]

  require @describes(parts)

  claim details.front().exact_end(@starts[@peak]) <= @size and @firsts[@peak] <= joined(parts).size

  (items, start) = (part_at(parts, @peak), @starts[@peak])
  @knows_slot(parts, @peak)
  part_fits(parts, @peak)
  one_more_part(parts, @peak, 0)
  parts_are_in_order(parts, @peak + 1, branch_width, 0)
  if details.front_power == strictest_of(items) and details.front_size <= end_of(items, 0) {
    slack_of_prefix(items, items.size)
    summary_is_exact(summary_of(items), items, start)
  } else {
    ends_are_in_order(items, 0, details.front_count, start)
  }
}

proof fn Directory.has_front<T: Owned>(self, parts: Parts<T>, front: Front) {
  spec details = @details[@peak]

  require @describes(parts), front.count == @firsts[@peak] + details.front_count
  require are_joined(@before(@peak), details.front(), front.stretch)

  claim front.is_of(joined(parts))

  @front_fits(parts)
  (earlier, items) = (items_before(parts, @peak), part_at(parts, @peak))
  @knows_slot(parts, @peak)
  if details.front_power != strictest_of(items) or details.front_size > end_of(items, 0) {
    summaries_join(
      @before(@peak),
      earlier,
      details.front(),
      items[..details.front_count],
      front.stretch,
    )
    around_part(parts, @peak)
  }
}

spec fn is_ascending(row: [Int; branch_width]) -> Bool {
  opaque
  every later in 0..branch_width {
    every slot in 0..later { row[slot] <= row[later] }
  }
}

proof fn Directory.has_sorted_firsts<T: Owned>(self, parts: Parts<T>) {
  require @knows(parts)

  claim is_ascending(@firsts) and @firsts[0] == 0

  prove every later in 0..branch_width {
    every slot in 0..later { @firsts[slot] <= @firsts[later] }
  } by {
    parts_are_in_order(parts, slot, later, 0)
  }
}

proof fn masks_count_later_slots(row: [Int; branch_width], limit: Int, first: u16, second: u16) {
  spec slot = branch_width - 1 - first.count_ones() - second.count_ones()

  require is_ascending(row), row[0] <= limit
  require every k in 0..16 {
    has_bit(first, k) == (row[k] > limit) and has_bit(second, k) == (row[k + 16] > limit)
  }

  claim 0 <= slot < branch_width
    and row[slot] <= limit
    and (slot == branch_width - 1 or row[slot + 1] > limit)

  end = row.find_where(number => number > limit) else branch_width
  prove every k in 0..branch_width { (row[k] > limit) == (k >= end) }
  count_of_high_bits(first, min(end, 16))
}

proof fn count_of_high_bits(mask: u16, from: Int) {
  require 0 <= from <= 16, every k in 0..16 { has_bit(mask, k) == (k >= from) }

  claim mask.count_ones() == 16 - from by bits
}

// A ripple passes the children that are no stricter than it can tolerate.
proof fn Directory.is_crossed<T: Owned>(
  self,
  parts: Parts<T>,
  ripple: Ripple<T>,
  first: Int,
  start: Int,
  from: Int,
  to: Int,
) {
  require @knows(parts), lies_at(joined(parts), ripple.change.after, first, start), 0 <= from <= to
  require ripple.is_at(first + items_before(parts, from).size)
  require every slot in from..min(to, parts.size) { @powers[slot] <= ripple.tolerance }
  decreases to

  claim ripple.is_at(first + items_before(parts, to).size)

  if from < to {
    slot = to - 1
    @is_crossed(parts, ripple, first, start, from, slot)
    one_more_part(parts, slot, 0)
    if slot < parts.size {
      earlier = items_before(parts, slot)
      @knows_child(parts, slot)
      part_lies_at(parts, ripple.change.after, first, start, slot)
      none_is_stricter(parts[slot])
      ripple.skips(parts[slot], first + earlier.size, end_of(earlier, start), 0, parts[slot].size)
    }
  }
}

// Whether the slack has the bits that a child adds, going by the start that's recorded for it.
spec fn Directory.has_bits(self, slot: BranchSlot) -> Bool {
  agree(@slack, @details[slot].slack - @starts[slot], @strictest[slot], @powers[slot])
}

spec fn Directory.has_bits_from(self, from: Int) -> Bool {
  @slack <= mask_of(@strictest[branch_width - 1])
    and every slot in max(from, 0)..branch_width - 1 { @has_bits(slot) }
}

// Whether each recorded start from a slot on follows from the one before.
spec fn are_starts_from<T: Owned>(starts: [Int; branch_width], parts: Parts<T>, from: Int) -> Bool {
  (every start in starts { start >= 0 }) and every slot in max(from, 0)..branch_width - 1 {
    starts[slot + 1] == end_of(part_at(parts, slot), starts[slot])
  }
}

// The children before `next` have been laid out again. The rest are still laid out from its old
// start, which is `shift` short of the new one.
spec fn Directory.is_settled_before<T: Owned>(
  self,
  parts: Parts<T>,
  next: Int,
  shift: Int,
) -> Bool {
  opaque

  claim if result {
    @knows(parts)
      and 0 <= next < branch_width
      and @starts[next] + shift == end_of(items_before(parts, next), 0)
  }

  0 <= next < branch_width
    and @knows(parts)
    and @has_peak(parts)
    and @size == @starts[branch_width - 1]
    and @starts[next] + shift == end_of(items_before(parts, next), 0)
    and has_slack_before(@slack, parts, next)
    and are_starts_from(@starts, parts, next)
    and @has_bits_from(next)
}

spec fn are_shifts<T: Owned>(
  starts: [Int; branch_width],
  shifts: [Int; branch_width],
  parts: Parts<T>,
  next: Int,
  shift: Int,
) -> Bool {
  every slot in 0..branch_width {
    if slot < next {
      starts[slot] + shifts[slot] == end_of(items_before(parts, slot), 0)
    } else {
      shifts[slot] == shift
    }
  }
}

proof fn Directory.has_all_bits<T: Owned>(self, parts: Parts<T>) {
  require @lays_out(parts)

  claim @has_bits_from(0) and are_starts_from(@starts, parts, 0)

  @knows_each_slot(parts)
  slack_is_small(joined(parts))
  prove every slot in 0..branch_width - 1 {
    @has_bits(slot) and @starts[slot + 1] == end_of(part_at(parts, slot), @starts[slot])
  } by {
    @knows_slot(parts, slot + 1)
    slack_of_one_more_part(@slack, parts, slot)
    one_more_part(parts, slot, 0)
  }
}

proof fn Directory.keeps_powers<T: Owned>(self, parts: Parts<T>, was: Parts<T>, changed: Int) {
  require are_powers_of(@strictest, @powers, was), @has_peak(was), differ_at(parts, was, changed)
  require strictest_of(parts[changed]) == strictest_of(was[changed])

  claim are_powers_of(@strictest, @powers, parts) and @has_peak(parts)

  prove every slot in 0..branch_width {
    strictest_of(items_before(parts, slot)) == strictest_of(items_before(was, slot))
  } by {
    later_parts_follow(parts, was, changed, slot)
  }
}

// No two children add the same bit, so noting one leaves the others' bits alone.
proof fn Directory.keeps_other_bits<T: Owned>(
  self,
  was: Directory,
  parts: Parts<T>,
  noted: BranchSlot,
  from: Int,
) {
  require are_powers_of(@strictest, @powers, parts),
    noted < branch_width - 1,
    was.has_bits_from(from)
  require @strictest == was.strictest, @powers == was.powers, @starts == was.starts
  require every slot in 0..branch_width { slot == noted or @details[slot] == was.details[slot] }
  require agree_outside(@slack, was.slack, @strictest[noted], @powers[noted])
  require every start in @starts { start >= 0 }

  claim @slack <= mask_of(@strictest[branch_width - 1])
  claim low_bits_of(@slack, @strictest[noted]) == low_bits_of(was.slack, @strictest[noted])
  claim every slot in max(from, 0)..branch_width - 1 { slot == noted or @has_bits(slot) } by {
    parts_are_in_order(parts, min(slot, noted), max(slot, noted), 0)
    n = @details[slot].slack - @starts[slot]
    other_bits_agree(
      @slack,
      was.slack,
      @strictest[noted],
      @powers[noted],
      n,
      @strictest[slot],
      @powers[slot],
    )
  }

  parts_are_in_order(parts, noted, branch_width - 1, 0)
  other_bits_stay(
    @slack,
    was.slack,
    @strictest[noted],
    @powers[noted],
    @strictest[branch_width - 1],
  )
}

proof fn Directory.bits_give_slack<T: Owned>(self, parts: Parts<T>, end: BranchSlot) {
  require @knows(parts)
  require every slot in 0..end {
    @has_bits(slot) and @starts[slot] == end_of(items_before(parts, slot), 0)
  }

  decreases end

  claim has_slack_before(@slack, parts, end)

  if end > 0 {
    @bits_give_slack(parts, end - 1)
    slack_of_one_more_part(@slack, parts, end - 1)
  }
}

proof fn Directory.next_child<T: Owned>(self, parts: Parts<T>, slot: BranchSlot, shift: Int) {
  require @is_settled_before(parts, slot, shift)

  claim @has_child(parts, slot) and @strictest[slot] == strictest_of(items_before(parts, slot))
  claim has_slack_before(@slack, parts, slot) and fits(part_at(parts, slot)) and @starts[slot] >= 0
  claim fits(items_before(parts, slot))
    and end_of(part_at(parts, slot), @starts[slot] + shift) <= Int.max_value()
  claim slot == branch_width - 1 or end_of(part_at(parts, slot), @starts[slot]) <= Int.max_value()

  one_more_part(parts, slot, 0)
  part_fits(parts, slot)
}

proof fn padding_is_exact<T: Owned>(padding: Stretch, items: [Item<T>], start: Bytes) {
  require padding == Stretch { power: strictest_of(items), slack: slack_of(items) }, fits(items)

  claim padding.exact_end(start) == end_of(items, start) - end_of(items, 0)

  summary_is_exact(summary_of(items), items, start)
}

proof fn Directory.has_settled_child<T: Owned>(
  self,
  was: Directory,
  parts: Parts<T>,
  slot: BranchSlot,
  shift: Int,
  end_shift: Int,
) {
  spec start = @starts[slot] + shift

  require slot < parts.size, was.is_settled_before(parts, slot, shift)
  require identical(self, Directory { ..was, slack: @slack })
  require agree(@slack, @details[slot].slack - start, @strictest[slot], @powers[slot])
  require agree_outside(@slack, was.slack, @strictest[slot], @powers[slot])
  require end_shift == end_of(parts[slot], start) - end_of(parts[slot], @starts[slot])

  claim @is_settled_before(parts, slot + 1, end_shift)

  unfold was.is_settled_before(parts, slot, shift)
  @keeps_other_bits(was, parts, slot, slot)
  one_more_part(parts, slot, 0)
  slack_of_one_more_part(@slack, parts, slot)
}

// A child whose alignment divides the shift moves by just that much, and adds the same bits.
proof fn Directory.skips<T: Owned>(
  self,
  parts: Parts<T>,
  from: Int,
  to: BranchSlot,
  shifts: [Int; branch_width],
  shift: Word,
) {
  require @is_settled_before(parts, from, shift),
    are_shifts(@starts, shifts, parts, from, shift),
    from <= to
  require every slot in from..min(to, parts.size) { @powers[slot] <= shift.trailing_zeros() }
  decreases to

  claim @is_settled_before(parts, to, shift) and are_shifts(@starts, shifts, parts, to, shift)

  if from < to {
    @skips(parts, from, to - 1, shifts, shift)
    @skips_child(parts, to - 1, shift)
  }
}

proof fn Directory.skips_child<T: Owned>(self, parts: Parts<T>, slot: BranchSlot, shift: Word) {
  require @is_settled_before(parts, slot, shift), slot < branch_width - 1
  require slot >= parts.size or @powers[slot] <= shift.trailing_zeros()

  claim @is_settled_before(parts, slot + 1, shift)

  @knows_child(parts, slot)
  one_more_part(parts, slot, 0)
  part_fits(parts, slot)
  none_is_stricter(part_at(parts, slot))
  shift_passes_through(part_at(parts, slot), @starts[slot], shift)
  n = @details[slot].slack - @starts[slot]
  shift_keeps_low_bits(@slack, n, n - shift, shift, @strictest[slot], @powers[slot])
  slack_of_one_more_part(@slack, parts, slot)
}

proof fn Directory.top_is_strictest<T: Owned>(self, parts: Parts<T>) {
  require @knows(parts)

  claim every slot in 0..parts.size { @powers[slot] <= @strictest[branch_width - 1] } by {
    parts_are_in_order(parts, slot, branch_width - 1, 0)
  }
}

proof fn Directory.has_settled_all<T: Owned>(self, parts: Parts<T>, shift: Int) {
  require @is_settled_before(parts, branch_width - 1, shift)

  claim @has_peak(parts) and @size + shift == end_of(joined(parts), 0)
  claim @slack == slack_of(joined(parts))

  joined_slack_extends(@slack, @strictest[branch_width - 1], 0, 0)
}

pub proof fn Directory.ignores_values<T: Owned>(
  self,
  parts: Parts<T>,
  was: Parts<T>,
  changed: Int,
) {
  require @describes(was),
    differ_at(parts, was, changed),
    have_same_shapes(parts[changed], was[changed])

  claim @describes(parts)

  @knows_each_slot(was)
  prove every slot in 0..branch_width { @has_prefix(parts, slot) } by {
    same_shapes_have_one_summary(items_before(parts, slot), items_before(was, slot), @firsts[slot])
  }

  same_shapes_before(parts, was, changed, branch_width)
  same_shapes_have_one_summary(joined(parts), joined(was), joined(was).size)
  same_shapes_have_one_summary(parts[changed], was[changed], was[changed].size)
  details = @details[changed]
  same_shapes_have_one_summary(
    parts[changed],
    was[changed],
    min(details.front_count, was[changed].size),
  )
  unfold details.is_of(was[changed])
  @is_complete(parts)
  @keeps_powers(parts, was, changed)
}

proof fn Directory.peak_is_a_child<T: Owned>(self, parts: Parts<T>) {
  require @describes(parts)

  claim joined(parts).size == 0
    or (@peak < parts.size and @powers[@peak] == strictest_of(joined(parts)))
}

// The children that `next_over` passes have no item over its limit, and the one that it finds has.
pub proof fn Directory.passes_over<T: Owned>(
  self,
  parts: Parts<T>,
  from: BranchSlot,
  to: Int,
  limit: i8,
) {
  require @lays_out(parts), from <= to <= branch_width, to == @next_over(from, limit)

  claim are_within_limit(
    joined(parts),
    items_before(parts, from).size,
    items_before(parts, to).size,
    limit,
  )
  claim to >= parts.size or strictest_of(parts[to]) > limit

  looser_parts_are_within(parts, from, min(to, max(from, parts.size)), limit)
}
