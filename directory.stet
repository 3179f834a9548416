// What a branch knows about its children, so that it can choose one without reading any.

part proofs/directory

import masks
import ./item { Item, max_count }
import ./layout {
  are_within_limit, end_of, ends_are_in_order, fits, fits_at, have_same_shapes, inside_part,
  lies_at, shift_passes_through,
}
import ./proofs/parts {
  Parts, around_part, differ_at, has_slack_before, items_before, joined, later_parts_follow,
  looser_parts_add_nothing, looser_parts_are_within, one_more_part, part_at, part_fits,
  part_lies_at, parts_are_in_order, same_parts_before, same_shapes_before, slack_of_one_more_part,
}
import ./ripple { Ripple }
import ./stretch {
  Bytes, Power, Stretch, Word, agree, agree_outside, are_joined, joined_slack_extends, low_bits_of,
  mask_of, other_bits_agree, other_bits_stay, shift_keeps_low_bits,
}
import ./summary {
  Front, Summary, has_stricter, none_is_stricter, same_shapes_have_one_summary, slack_is_small,
  slack_of, slack_of_prefix, strictest_of, summaries_join, summarizes, summary_is_exact, summary_of,
}
import ./tree { Nodes }

// A branch has fewer children than this.
pub const branch_width = 32

pub type BranchSlot = Int where 0 <= it < branch_width

pub type Directory {
  // These describe all the children before a slot, so every unused slot has the branch's totals:
  // how many items they have, where they end if the branch starts at 0, and their greatest power.
  firsts: [Int; branch_width] = [0; branch_width],
  starts: [Int; branch_width] = [0; branch_width],
  strictest: [Power; branch_width] = [0; branch_width],

  // These describe the child in a slot.
  powers: [Power; branch_width] = [0; branch_width],
  details: [Details; branch_width] = [Details {}; branch_width],

  // The branch's own size and slack, and the slot of the first of its strictest children.
  size: Bytes = 0,
  slack: Bytes = 0,
  peak: BranchSlot = 0,
}

// The rest of a child's summary. A front that doesn't fit is recorded as empty and as strict as the
// whole child, so that a ripple has to look inside.
data Details { slack: Bytes = 0, front_size: u32 = 0, front_count: u16 = 0, front_power: Power = 0 }

inline fn Details.of<T: Owned>(child: Summary, items: ProofOnly<List<Item<T>>>) -> Details {
  proved require child.is_of(items)

  claim result.is_of(items)

  (slack, front) = (child.stretch.slack, child.front)
  proof if 0 <= front.count <= items.size { slack_of_prefix(items, front.count) }
  if u32.of(front.stretch.size) is some(front_size) and u16.of(front.count) is some(front_count) {
    Details { slack, front_size, front_count, front_power: front.stretch.power }
  } else {
    Details { slack, front_power: child.stretch.power }
  }
}

inline fn Details.front(self) -> Stretch {
  Stretch { size: @front_size, power: @front_power, slack: @slack & mask_of(@front_power) }
}

internal simd fn Directory.of<T: Owned>(
  children: [Summary],
  parts: ProofOnly<Parts<T>>,
) -> Directory {
  require children.size < branch_width

  proved require fits_at(joined(parts), 0, 0)
  proved require children.size == parts.size
    and every slot, child in children { child.is_of(parts[slot]) }

  claim result.describes(parts)

  var directory = Directory {}, before = Stretch {}
  for slot in 0..branch_width - 1 {
    invariant summarizes(before, items_before(parts, slot))
    invariant is_peak(parts, directory.peak, max(slot, 1)) or (slot == 0 and directory.peak == 0)
    invariant every k in 0..slot + 1 { directory.has_prefix(parts, k) }
    invariant every k in 0..slot { directory.has_child(parts, k) }

    child = children.get(slot) else Summary {}
    if child.stretch.power > before.power { directory.peak = slot }
    directory.powers[slot] = child.stretch.power
    directory.details[slot] = Details.of<T>(child, proof_only(part_at(parts, slot)))
    proof one_more_part(parts, slot, 0)
    proof parts_are_in_order(parts, slot + 1, branch_width, 0)
    proof summary_is_exact(child.stretch, part_at(parts, slot), before.size)
    through = before.then(child.stretch)
    proof summaries_join(
      before,
      items_before(parts, slot),
      child.stretch,
      part_at(parts, slot),
      through,
    )
    before = through
    directory.firsts[slot + 1] = directory.firsts[slot] + child.count
    directory.starts[slot + 1] = before.size
    directory.strictest[slot + 1] = before.power
  }

  (directory.size, directory.slack) = (before.size, before.slack)
  proof directory.is_complete(parts)
  directory
}

internal inline fn Directory.summary<T: Owned>(self, parts: ProofOnly<Parts<T>>) -> Summary {
  proved require @describes(parts)

  claim result.is_of(joined(parts))

  proof @front_fits(parts)
  details = @details[@peak]
  front = Front {
    count: @firsts[@peak] + details.front_count,
    stretch: @before(@peak).then(details.front()),
  }

  proof @has_front(parts, front)
  proof @knows_slot(parts, branch_width - 1)
  Summary {
    count: @firsts[branch_width - 1],
    stretch: Stretch { size: @size, power: @powers[@peak], slack: @slack },
    front,
  }
}

// Returns the number of items in the children before a slot.
pub inline fn Directory.first(self, slot: BranchSlot) -> Int { @firsts[slot] }

// Returns the summary of the children before a slot.
inline fn Directory.before(self, slot: BranchSlot) -> Stretch {
  power = @strictest[slot]
  Stretch { size: @starts[slot], power, slack: @slack & mask_of(power) }
}

// Returns where the children before a slot end, if the branch follows an end at `start`.
internal inline fn Directory.start_of<T: Owned>(
  self,
  slot: BranchSlot,
  start: Bytes,
  parts: ProofOnly<Parts<T>>,
) -> Bytes {
  proved require @describes(parts) and end_of(joined(parts), start) <= Int.max_value()

  claim result == end_of(items_before(parts, slot), start)

  proof parts_are_in_order(parts, slot, branch_width, start)
  before = @before(slot)
  proof @knows_slot(parts, slot)
  proof summary_is_exact(before, items_before(parts, slot), start)
  before.end_from(start)
}

// Returns the first slot from `from` on whose child has a power over a limit, or the width if
// there's none.
internal inline fn Directory.next_over(self, from: BranchSlot, limit: i8) -> Size {
  claim from <= result <= branch_width and (result == branch_width or @powers[result] > limit)
  claim every slot in from..result { @powers[slot] <= limit }

  over = masks.bitmask_x32(k => @powers[k] > limit)
  (over >> from <<% from).trailing_zeros()
}

// Returns the slot of the child that has the item at an index.
internal inline fn Directory.slot_of<T: Owned>(
  self,
  index: Int,
  parts: ProofOnly<Parts<T>>,
) -> BranchSlot {
  proved require @describes(parts) and index >= 0

  claim @first(result) == items_before(parts, result).size and @first(result) <= index
  claim if index < joined(parts).size {
    result < parts.size and index - @first(result) < parts[result].size
  }

  proof @has_sorted_firsts(parts)
  slot = last_up_to(@firsts, index)
  proof one_more_part(parts, slot, 0)
  slot
}

// Returns the slot of the first child that ends after the offset.
internal inline fn Directory.search<T: Owned>(
  self,
  offset: Bytes,
  start: Bytes,
  parts: ProofOnly<Parts<T>>,
) -> BranchSlot {
  proved require @describes(parts)
    and start <= offset < end_of(joined(parts), start) <= Int.max_value()

  claim result < parts.size and @first(result) == items_before(parts, result).size
  claim end_of(items_before(parts, result), start) <= offset
  claim offset < end_of(items_before(parts, result + 1), start)

  // The children are shifted by about as much as the start, so the guess is seldom off.
  proof @knows_slot(parts, 0)
  var slot = min(last_up_to(@starts, offset - start), branch_width - 2)
  while @start_of(slot, start, parts) > offset { slot -= 1 }

  while @start_of(slot + 1, start, parts) <= offset { slot += 1 }

  slot
}

// Notes the summary of the last child, which is new or has changed at its end. If it has lost
// its strictest item, the next call has to add the child that now has it.
internal inline fn Directory.set_last<T: Owned>(
  edit self,
  last: BranchSlot,
  child: Summary,
  parts: ProofOnly<Parts<T>>,
  was: ProofOnly<Parts<T>>,
) {
  spec old_power = strictest_of(part_at(was, last))
  spec earlier = strictest_of(items_before(parts, last))

  proved require @lays_out(was)
    and last <= was.size <= parts.size
    and parts.size == last + 1
    and parts.size < branch_width
  proved require fits_at(joined(parts), 0, 0)
  proved require child.is_of(parts[last])
    and every slot in 0..last { identical(parts[slot], was[slot]) }

  claim @lays_out(parts)
  claim if (old self).has_peak(was) and old_power <= max(child.stretch.power, earlier) {
    @has_peak(parts)
  }

  claim if child.stretch.power > max(old_power, earlier) { @has_peak(parts) }

  proof {
    @knows_each_slot(was)
    @knows_slot(was, last)
    same_parts_before(parts, was, last)
    one_more_part(parts, last, 0)
    one_more_part(was, last, 0)
  }

  before = @before(last)
  proof summary_is_exact(child.stretch, parts[last], before.size)
  through = before.then(child.stretch)
  proof summaries_join(before, items_before(parts, last), child.stretch, parts[last], through)
  if child.stretch.power != @powers[last] {
    @powers[last] = child.stretch.power
    @strictest[last + 1..].fill(through.power)
    if through.power > before.power { @peak = last }
  }

  @details[last] = Details.of<T>(child, proof_only(parts[last]))
  (@size, @slack) = (through.size, through.slack)
  fill_from(edit @firsts, last + 1, @firsts[last] + child.count)
  fill_from(edit @starts, last + 1, through.size)
  proof @is_complete(parts)
}

// Notes that the child in a slot has more items, or fewer.
inline fn Directory.add_items(edit self, slot: BranchSlot, added: Int) {
  proved require -1 <= added <= 1 and every count in @firsts { 0 <= count <= max_count }

  claim identical(self, Directory { ..old self, firsts: @firsts })
  claim every k in 0..branch_width {
    @firsts[k] == (old @firsts)[k] + if k > slot { added } else { 0 }
  }

  for k in 0..branch_width {
    @firsts[k] = if k > slot { @firsts[k] + added } else { @firsts[k] }
  }
}

// Notes a child's new summary, lays out the later children again, and takes the ripple across them.
internal inline fn Directory.settle<T: Owned>(
  edit self,
  changed: BranchSlot,
  child: Summary,
  added: Int,
  children: Nodes<T>,
  first: Int,
  start: Bytes,
  edit ripple: Ripple<T>,
  was: ProofOnly<Parts<T>>,
  height: ProofOnly<Size>,
) {
  spec parts = children.parts()

  proved require @describes(was) and differ_at(parts, was, changed) and child.is_of(parts[changed])
  proved require added == parts[changed].size - was[changed].size and -1 <= added <= 1
  proved require fits_at(joined(parts), 0, 0)
  proved require children.is_valid()
    and children.is_level(height)
    and children.is_sound_from(changed + 1)
    and lies_at(joined(parts), ripple.change.after, first, start)
  proved require ripple.is_at(first + items_before(parts, changed + 1).size)

  claim @describes(parts)
  claim ripple.is_at(first + joined(parts).size) and ripple.continues(old ripple)
  claim ripple.shown() >= (old ripple).shown()
  claim Directory.start_of.calls.size <= ripple.nodes_since(old ripple, height)

  var shift = @note_child<T>(changed, child, added, proof_only(parts), was)
  var shifts = [0; branch_width]
  fill_from(edit shifts, changed + 1, shift)

  // Both the shift and the ripple pass through a child whose alignment divides them.
  var slot = changed, limit = min(i8(shift.trailing_zeros()), ripple.tolerance)
  spec var next = changed + 1
  while limit < @strictest[branch_width - 1] {
    invariant next == slot + 1 and changed < next <= parts.size
    invariant limit == min(shift.trailing_zeros(), ripple.tolerance)

    // The children before `next` are done.
    invariant @is_settled_before(parts, next, shift)
      and are_shifts(@starts, shifts, parts, next, shift)

    // The ripple has come just that far.
    invariant ripple.is_at(first + items_before(parts, next).size)

    // Each child that's entered is paid for by an item that the ripple is shown.
    invariant Directory.start_of.calls.size <= ripple.nodes_since(old ripple, height)

    slot = @next_over(slot + 1, limit)
    if slot >= children.size() { break }

    proof @skips(parts, next, slot, shifts, shift)
    proof @is_crossed(parts, ripple, first, start, next, slot)
    shift = @settle_child(slot, shift, children, first, start, edit ripple, height)
    fill_from(edit shifts, slot + 1, shift)
    limit = min(i8(shift.trailing_zeros()), ripple.tolerance)
    spec next = slot + 1
  }

  proof @top_is_strictest(parts)
  proof @skips(parts, next, branch_width - 1, shifts, shift)
  proof @is_crossed(parts, ripple, first, start, next, branch_width - 1)
  @move_starts<T>(shifts, shift, proof_only(parts))
}

// Notes all of a child's new summary but its size, and returns how far its end has moved.
inline fn Directory.note_child<T: Owned>(
  edit self,
  changed: BranchSlot,
  child: Summary,
  added: Int,
  parts: ProofOnly<Parts<T>>,
  was: ProofOnly<Parts<T>>,
) -> Int {
  proved require @describes(was) and differ_at(parts, was, changed) and child.is_of(parts[changed])
  proved require added == parts[changed].size - was[changed].size and -1 <= added <= 1
  proved require fits_at(joined(parts), 0, 0)

  claim @is_settled_before(parts, changed + 1, result)
  claim every slot in 0..changed + 1 { @starts[slot] == end_of(items_before(parts, slot), 0) }

  proof {
    @knows_each_slot(was)
    @has_all_bits(was)
    same_parts_before(parts, was, changed)
    prove every slot in 0..branch_width { @firsts[slot] <= max_count } by {
      parts_are_in_order(was, slot, branch_width, 0)
    }

    prove every slot in 0..branch_width {
      items_before(parts, slot).size
        == items_before(was, slot).size + if slot > changed { added } else { 0 }
    } by {
      later_parts_follow(parts, was, changed, slot)
    }
  }

  if added != 0 { @add_items(changed, added) }
  proof if child.stretch.power == @powers[changed] { @keeps_powers(parts, was, changed) }
  if child.stretch.power != @powers[changed] { @set_power(changed, child.stretch.power, parts) }
  spec unnoted = self
  proof unfold are_powers_of(@strictest, @powers, parts)
  @details[changed] = Details.of<T>(child, proof_only(parts[changed]))
  @note_slack(changed, @starts[changed], child.stretch)
  proof summary_is_exact(child.stretch, parts[changed], @starts[changed])
  proof one_more_part(parts, changed, 0)
  proof part_fits(parts, changed)
  shift = child.stretch.end_from(@starts[changed]) - @starts[changed + 1]
  proof {
    @keeps_other_bits(unnoted, parts, changed, 0)
    unfold are_firsts_of(@firsts, parts)
    unfold are_details_of(@details, parts)
    prove @knows(parts)
    @bits_give_slack(parts, changed + 1)
    unfold @is_settled_before(parts, changed + 1, shift)
  }

  shift
}

// Lays out one of the later children again, given how far its start has moved, and returns how far
// its end has.
inline fn Directory.settle_child<T: Owned>(
  edit self,
  slot: BranchSlot,
  shift: Int,
  children: Nodes<T>,
  first: Int,
  start: Bytes,
  edit ripple: Ripple<T>,
  height: ProofOnly<Size>,
) -> Int {
  spec parts = children.parts()

  proved require slot < parts.size and @is_settled_before(parts, slot, shift)
  proved require children.is_valid()
    and children.is_level(height)
    and children.is_sound_from(slot)
    and lies_at(joined(parts), ripple.change.after, first, start)
  proved require ripple.is_at(first + items_before(parts, slot).size)

  claim @is_settled_before(parts, slot + 1, result) and @starts == old @starts
  claim ripple.is_at(first + items_before(parts, slot + 1).size)
  claim ripple.continues(old ripple)
  claim ripple.shown() >= (old ripple).shown()
  claim Directory.start_of.calls.size <= ripple.nodes_since(old ripple, height)

  spec unnoted = self
  proof @next_child(parts, slot, shift)
  proof parts_are_in_order(parts, slot, branch_width, start)
  old_start = @starts[slot]
  later = @padding_of(slot)
  before = Stretch { ..@before(slot), size: old_start + shift }
  proof summary_is_exact(before, items_before(parts, slot), start)
  proof if later.power <= ripple.tolerance {
    @is_crossed(parts, ripple, first, start, slot, slot + 1)
  }

  if later.power > ripple.tolerance {
    @cross(slot, children, first, before.end_from(start), edit ripple, proof_only(start), height)
  }

  @note_slack(slot, before.size, later)
  proof padding_is_exact(later, parts[slot], before.size)
  proof padding_is_exact(later, parts[slot], old_start)
  end_shift = later.shift_from(before.size) - later.shift_from(old_start)
  proof @has_settled_child(unnoted, parts, slot, shift, end_shift)
  end_shift
}

inline fn Directory.move_starts<T: Owned>(
  edit self,
  shifts: [Int; branch_width],
  shift: Int,
  parts: ProofOnly<Parts<T>>,
) {
  proved require @is_settled_before(parts, branch_width - 1, shift)
  proved require are_shifts(@starts, shifts, parts, branch_width - 1, shift)

  claim @describes(parts)

  proof @has_settled_all(parts, shift)
  prove every slot in 0..branch_width { fits(items_before(parts, slot)) } by {
    part_fits(parts, slot)
  }

  @size += shift
  for k in 0..branch_width { @starts[k] = @starts[k] + shifts[k] }
}

// Takes the ripple across all the children, as `settle` does.
internal inline fn Directory.spread<T: Owned>(
  self,
  children: Nodes<T>,
  first: Int,
  start: Bytes,
  edit ripple: Ripple<T>,
  height: ProofOnly<Size>,
) {
  spec parts = children.parts()

  proved require @describes(parts)
    and children.is_valid()
    and children.is_level(height)
    and children.is_sound_from(0)
  proved require lies_at(joined(parts), ripple.change.after, first, start) and ripple.is_at(first)

  claim ripple.is_at(first + joined(parts).size) and ripple.continues(old ripple)
  claim ripple.shown()
    >= (old ripple).shown() + Int(has_stricter(joined(parts), old ripple.tolerance))
  claim Directory.start_of.calls.size <= ripple.nodes_since(old ripple, height + 1)

  var slot = @next_over(0, ripple.tolerance)
  proof @is_crossed(parts, ripple, first, start, 0, slot)
  proof @peak_is_a_child(parts)
  spec first_slot = slot
  while slot < children.size() {
    // The ripple has crossed all the children before this one.
    invariant ripple.is_at(first + items_before(parts, slot).size)

    // It has been shown an item in each child that it crossed here.
    invariant ripple.shown() >= (old ripple).shown() + Int(slot != first_slot)
      and first_slot <= slot <= branch_width

    // Those items pay for the children that it entered.
    invariant Directory.start_of.calls.size <= ripple.nodes_since(old ripple, height + 1)

    child_start = @start_of<T>(slot, start, proof_only(parts))
    @cross(slot, children, first, child_start, edit ripple, proof_only(start), height)
    spec next = slot + 1
    slot = @next_over(slot + 1, ripple.tolerance)
    proof @is_crossed(parts, ripple, first, start, next, slot)
  }
}

// Takes the ripple across one child, whose power is over its tolerance.
inline fn Directory.cross<T: Owned>(
  self,
  slot: BranchSlot,
  children: Nodes<T>,
  first: Int,
  child_start: Bytes,
  edit ripple: Ripple<T>,
  start: ProofOnly<Bytes>,
  height: ProofOnly<Size>,
) {
  spec parts = children.parts()
  spec after = old ripple.change.after

  proved require @knows(parts)
    and children.is_valid()
    and children.is_level(height)
    and children.is_sound_from(slot)
    and slot < parts.size
  proved require lies_at(joined(parts), after, first, start)
  proved require child_start == end_of(items_before(parts, slot), start)
  proved require ripple.is_at(first + items_before(parts, slot).size)
    and @powers[slot] > ripple.tolerance

  claim ripple.is_at(first + items_before(parts, slot + 1).size)
  claim ripple.continues(old ripple)
  claim ripple.shown() > (old ripple).shown()
  claim Directory.start_of.calls.size <= ripple.nodes_since(old ripple, height)

  proof {
    @knows_child(parts, slot)
    one_more_part(parts, slot, 0)
    part_lies_at(parts, after, first, start, slot)
    unfold @details[slot].is_of(parts[slot])
  }

  (child_first, details) = (first + @firsts[slot], @details[slot])
  if details.front_power > ripple.tolerance {
    return children.spread(slot, child_first, child_start, edit ripple, height)
  }

  spec (items, count) = (parts[slot], Int(details.front_count))
  proof {
    none_is_stricter(items[..count])
    ripple.skips(items, child_first, child_start, 0, count)
    summary_is_exact(details.front(), items[..count], child_start)
    inside_part(items, after, child_first, child_start, count)
  }

  front_end = details.front().end_from(child_start)
  ripple.reach(child_first + details.front_count, front_end, @powers[slot])
  proof none_is_stricter(items)
}

// Changing a child's power can change which of the later ones add bits to the slack.
inline fn Directory.set_power<T: Owned>(
  edit self,
  changed: BranchSlot,
  power: Power,
  parts: ProofOnly<Parts<T>>,
) {
  proved require parts.size < branch_width and power == strictest_of(part_at(parts, changed))
  proved require every slot in 0..branch_width {
    slot == changed or @powers[slot] == strictest_of(part_at(parts, slot))
  }

  proved require every start in @starts { start >= 0 }

  claim are_powers_of(@strictest, @powers, parts) and @has_peak(parts) and @has_bits_from(0)
  claim @firsts == old @firsts
    and @starts == old @starts
    and @details == old @details
    and @size == old @size

  @powers[changed] = power
  (@strictest, @slack, @peak) = ([0; branch_width], 0, 0)
  var slot = @next_over(0, 0)
  proof looser_parts_add_nothing(parts, 0, min(slot, branch_width - 1))
  while slot < branch_width {
    spec end = min(slot, branch_width - 1)
    spec top = strictest_of(items_before(parts, end))

    invariant slot <= branch_width
      and (slot == branch_width or @powers[slot] > top)
      and @slack <= mask_of(top)
    invariant every k in 0..branch_width {
      @strictest[k] == strictest_of(items_before(parts, min(k, end)))
    }

    invariant every k in 0..end { @powers[k] <= top and @has_bits(k) }

    spec (old_slack, noted, low) = (@slack, slot, top)
    @peak = slot
    @note_slack(slot, @starts[slot], @padding_of(slot))
    proof other_bits_stay(@slack, old_slack, low, @powers[slot], @powers[slot])
    prove every k in 0..slot { @has_bits(k) } by {
      n = @details[k].slack - @starts[k]
      other_bits_agree(@slack, old_slack, low, @powers[slot], n, @strictest[k], @powers[k])
    }

    fill_powers_after(edit @strictest, slot, @powers[slot])
    slot = @next_over(slot + 1, @powers[slot])
    proof one_more_part(parts, noted, 0)
    proof looser_parts_add_nothing(parts, noted + 1, min(slot, branch_width - 1))
  }
}

// Returns a child's summary without its size.
inline fn Directory.padding_of(self, slot: BranchSlot) -> Stretch {
  Stretch { power: @powers[slot], slack: @details[slot].slack }
}

// Works out again the bits that a child adds to the branch's slack, as `Stretch.then` does.
inline fn Directory.note_slack(edit self, slot: BranchSlot, start: Int, child: Stretch) {
  proved require start >= 0

  claim identical(self, Directory { ..old self, slack: @slack })
  claim agree(@slack, child.slack - start, @strictest[slot], child.power)
  claim agree_outside(@slack, old @slack, @strictest[slot], child.power)

  bits = mask_of(child.power) & ~mask_of(@strictest[slot])
  @slack = (@slack & ~bits) | ((child.slack - start) & bits)
}

inline fn fill_from(edit row: [Int; branch_width], slot: BranchSlot, value: Int) {
  claim every k in 0..branch_width {
    row[k] == if k >= slot { value } else { (old row)[k] }
  }

  for k in 0..branch_width {
    row[k] = if k >= slot { value } else { row[k] }
  }
}

inline fn fill_powers_after(edit row: [Power; branch_width], slot: BranchSlot, power: Power) {
  claim every k in 0..branch_width {
    row[k] == if k > slot { power } else { (old row)[k] }
  }

  for k in 0..branch_width {
    row[k] = if u8(k) > u8(slot) { power } else { row[k] }
  }
}

// Returns the last slot whose number is at most a limit. The first slot has 0.
inline fn last_up_to(row: [Int; branch_width], limit: Int) -> BranchSlot {
  proved require row[0] <= limit

  claim if is_ascending(row) {
    row[result] <= limit and (result == branch_width - 1 or row[result + 1] > limit)
  }

  first = masks.bitmask_x16(k => row[k] > limit)
  second = masks.bitmask_x16(k => row[k + 16] > limit)
  proof if is_ascending(row) { masks_count_later_slots(row, limit, first, second) }

  branch_width - 1 - first.count_ones() - second.count_ones()
}
