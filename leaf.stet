// Up to 63 neighboring items. A leaf keeps them laid out from offset 0, and works out from that and
// from their alignments where any of them is for any other start.
//
// In its methods, `first` is the index of the leaf's first item, and `start` is where the item
// before that one ends.

part proofs/leaf

import cpu/simd512
import ./callbacks { Loan, Tour }
import ./change { Change }
import ./edits { Request }
import ./item { Item, Placement, place }
import ./layout {
  differ_in_value, end_before, end_of, end_of_one_more, ends_are_in_order, fits, fits_at,
  inside_part, is_checked_end, is_next_over, is_placed, lies_at, placed_in_part,
  values_take_no_room,
}
import ./powers { LeafSlot, Powers, leaf_width }
import ./ripple { Ripple }
import ./starts { Starts, are_narrow, fill_from, fill_wide_from, is_narrow }
import ./stretch { Alignment, Bytes, Stretch, align, are_joined, power_of }
import ./summary {
  Front, Summary, has_stricter, one_is_strictest, summarizes, summary_is_exact, summary_of_one_more,
}

// A lookup in a long sequence mostly waits for its leaf to come from memory, so a leaf is packed
// into four cache lines. These fields take just 256 bytes, so another would cost a fifth line.
pub type Leaf<T: Owned> {
  starts: Starts,
  powers: Powers,
  size: Bytes = 0,
  values: List<T> = [],

  // What the other fields stand for. It's never built.
  pub readonly items: ProofOnly<List<Item<T>>> = proof_only([]),
}

// Pushes fill a leaf this far, which leaves some room for inserts.
pub const pushed_items = 54

// A leaf that shares its items out among its neighbors leaves none with more than this.
pub const shared_items = 61

pub fn Leaf.new() -> Leaf<T> {
  claim result.is_valid() and result.items.size == 0 and not result.starts.is_wide()

  Leaf { starts: Starts(), powers: Powers() }
}

pub fn Leaf.count(self) -> Size { @values.size }

internal inline fn Leaf.stretch(self) -> Stretch {
  proved require @is_valid()

  claim summarizes(result, @items)

  proof @powers.knows_prefix(@items, leaf_width - 1, @size)
  @powers.before(leaf_width - 1, @size)
}

internal inline fn Leaf.summary(self) -> Summary {
  proved require @is_valid()

  claim result.is_of(@items)

  peak = @powers.last_peak()
  proof @powers.last_peak_is_strictest(@items)
  Summary {
    count: @count(),
    stretch: @stretch(),
    front: Front { count: peak, stretch: @before(peak) },
  }
}

// Merging at a quarter, and not at half, keeps an insert and a removal in turn from splitting and
// merging a leaf every time.
pub fn Leaf.is_full(self) -> Bool { @count() == leaf_width - 1 }
pub fn Leaf.is_sparse(self) -> Bool { @count() < leaf_width / 4 }

internal fn Leaf.value_at(self, slot: LeafSlot) -> read T {
  proved require @is_valid() and slot < @items.size

  claim identical(result, @items[slot].value)

  @values[slot]
}

internal fn Leaf.edit_value(edit self, slot: LeafSlot, change: fn(edit T), edit loan: Loan<T>) {
  proved require @is_valid() and slot < @items.size
  proved require not loan.is_back and identical(loan.value, @items[slot].value)

  claim @is_valid() and differ_in_value(@items, old @items, slot)
  claim loan.is_back and identical(loan.value, @items[slot].value)

  proof unfold are_values_of(@values, @items)
  loan.lend(edit @values[slot], change)
  @items = proof_only(@items.with_item_at(slot, Item { ..@items[slot], value: @values[slot] }))
  proof unfold are_values_of(@values, @items)
  proof values_take_no_room(@items, old @items, slot)
  proof @starts.ignores_values(@items, old @items)
  proof @powers.ignores_values(@items, old @items)
}

// Starts fetching the values from a slot on, which are seldom in the cache.
pub inline fn Leaf.prefetch_values(self, from: LeafSlot) {
  // Eight Ints fill a cache line. With no test of the count, there's no branch to mispredict.
  for line in 0..leaf_width / 8 { @values.prefetch(min(from + 8 * line, @count())) }
}

internal inline fn Leaf.placement(self, slot: LeafSlot, first: Int, start: Bytes) -> Placement {
  proved require @is_valid() and slot < @items.size and fits_at(@items, first, start)

  claim result.offset + result.size <= Int.max_value()
  claim result.index == first + slot and is_placed(result, @items, first, start)

  shape = @shape(slot)
  proof ends_are_in_order(@items, 0, slot + 1, start)
  place(first + slot, @start_of(slot, start), shape.size, shape.power)
}

// Returns the placement of the first item that ends after the offset.
internal inline fn Leaf.search(self, offset: Bytes, first: Int, start: Bytes) -> Placement {
  proved require @is_valid()
    and start <= offset < end_of(@items, start)
    and fits_at(@items, first, start)

  claim is_placed(result, @items, first, start)
  claim result.offset - result.padding <= offset < result.offset + result.size

  // The last item is shifted by the start as most others are, so the guess is seldom off.
  stretch = @stretch()
  proof summary_is_exact(stretch, @items, start)
  proof @starts.has_each_start(@items)
  shift = stretch.shift_from(start)
  spec var low = 0, high = @items.size
  var slot = min(@starts.last_up_to(max(offset - shift, 0)), @count() - 1)
  loop {
    invariant 0 <= low <= slot < high <= @items.size
    invariant end_of(@items[..low], start) <= offset < end_of(@items[..high], start)
    decreases high - low

    placement = @placement(slot, first, start)
    if placement.end() <= offset {
      slot += 1
      spec low = slot
    } else if placement.offset - placement.padding > offset {
      spec high = slot
      slot -= 1
    } else {
      return placement
    }
  }
}

// Visits the items whose indexes are in `from..to`.
internal fn Leaf.each<T: Owned, E>(
  self,
  from: Size,
  to: Size,
  first: Int,
  start: Bytes,
  visit: fn(Placement, T) fails E,
  edit tour: Tour<T>,
) fails E {
  proved require @is_valid() and lies_at(@items, tour.items, first, start)
  proved require from <= min(to, first + @items.size) and tour.has_reached(first, from, to)

  claim identical(tour.items, old tour.items)
  claim if succeeds { tour.has_reached(first + @items.size, from, to) }

  from_slot = max(from - first, 0)
  var end = @start_of(from_slot, start)
  for slot in from_slot..min(to - first, @count()) {
    invariant end == end_of(@items[..min(slot, @items.size)], start)

    shape = @shape(slot)
    proof ends_are_in_order(@items, 0, slot + 1, start)
    placement = place(first + slot, end, shape.size, shape.power)
    proof placed_in_part(placement, @items, tour.items, first, start)
    tour.show(placement, @value_at(slot), visit)
    end = placement.end()
  }
}

// Takes the ripple across the whole leaf.
internal inline fn Leaf.spread(self, first: Int, start: Bytes, edit ripple: Ripple<T>) {
  spec after = old ripple.change.after

  proved require @is_valid() and lies_at(@items, after, first, start) and ripple.is_at(first)

  claim ripple.is_at(first + @items.size) and ripple.continues(old ripple)
  claim ripple.shown() >= (old ripple).shown() + Int(has_stricter(@items, old ripple.tolerance))

  proof @powers.has_each_power(@items)
  var slot = @powers.next_over(0, ripple.tolerance)
  proof ripple.skips(@items, first, start, 0, min(slot, @items.size))
  proof one_is_strictest(@items)
  spec first_slot = slot
  while slot < @count() {
    invariant ripple.is_at(first + min(slot, @items.size))
    invariant ripple.shown() >= (old ripple).shown() + Int(slot != first_slot)
      and slot >= first_slot
    invariant slot >= @items.size or @items[slot].power() > ripple.tolerance

    proof inside_part(@items, after, first, start, slot)
    ripple.reach(first + slot, @start_of(slot, start), @powers.at(slot))
    spec next = slot + 1
    slot = @powers.next_over(slot + 1, ripple.tolerance)
    proof ripple.skips(@items, first, start, next, min(slot, @items.size))
  }
}

// Returns the first slot from `from` on whose item has a power over a limit.
internal inline fn Leaf.next_over(self, from: LeafSlot, limit: i8) -> Size? {
  proved require @is_valid()

  claim is_next_over(result, @items, from, limit)

  proof @powers.has_each_power(@items)
  slot = @powers.next_over(from, limit)
  if slot < @count() { slot } else { none }
}

// Returns where the items from a slot on would end if those before them ended at `start`, or none
// if that's past the largest Int.
internal fn Leaf.checked_end_from(self, from: LeafSlot, start: Bytes) -> Bytes? {
  proved require @is_valid() and from <= @items.size

  claim is_checked_end(result, @items[from..], start)

  var end = start
  for slot in from..@count() {
    invariant end == end_of(@items[from..][..slot - from], start)

    shape = @shape(slot)
    proof { ends_are_in_order(@items[from..], 0, slot - from + 1, start) }

    end = try shape.checked_end_from(end)
  }

  end
}

internal inline fn Leaf.push(edit self, take item: Item<T>) {
  require not @is_full()

  spec after = old @items + [old item]

  proved require @is_valid() and @count() < leaf_width - 1 and fits(after)

  claim @is_valid() and identical(@items, after)

  slot = @count()
  before = @stretch()
  proof next_item_fits(after, slot, before)
  through = before.then(item.stretch())
  proof one_more_item(after, slot, before, through)
  @size = through.size
  @powers.push<T>(slot, power_of(item.alignment), before, through, proof_only(after))
  @starts.make_room_for(item.stretch(), @items)
  proof @starts.has_each_start(@items)
  @starts.set_from(slot + 1, through.size)
  @starts.find_wraps<T>(proof_only(after))
  proof unfold are_values_of(@values, @items)
  @values.push(take item.value)
  @items = proof_only(after)
}

// Each edit starts the ripple and takes it across the leaf. A removal leaves its item in `removed`.
internal inline fn Leaf.change(
  edit self,
  index: Size,
  first: Int,
  start: Bytes,
  take request: Request<T>,
  edit removed: Item<T>?,
  edit ripple: Ripple<T>,
) {
  proved require @is_valid()
    and not @is_full()
    and ripple.awaits(request, index, @items, first, start)

  claim @is_valid() and ripple.continues(old ripple)
  claim ripple.has_followed(request, index - first, old @items, @items, first, removed)

  spec change = request.change_to(@items, index - first)
  proof request.changes_part(ripple.change, index, @items, first, start)
  match take request {
    :insert(item) => @insert(index - first, item, first, start, edit ripple, proof_only(change))
    :resize(size) => @resize(index - first, size, first, start, edit ripple, proof_only(change))
    :realign(alignment) =>
      @realign(index - first, alignment, first, start, edit ripple, proof_only(change))
    :remove => removed = @remove(index - first, first, start, edit ripple, proof_only(change))
  }
}

inline fn Leaf.insert(
  edit self,
  slot: LeafSlot,
  take item: Item<T>,
  first: Int,
  start: Bytes,
  edit ripple: Ripple<T>,
  change: ProofOnly<Change<T>>,
) {
  require not @is_full()

  proved require @is_ready(change, slot, first, start, ripple)
  proved require change.added() == 1
    and not change.is_realignment()
    and change.first_untouched == slot + 1
    and identical(change.after[slot], item)

  claim @is_valid() and identical(@items, change.after)
  claim ripple.is_at(first + @items.size) and ripple.continues(old ripple)

  @prefetch_values(slot)
  before = @before(slot)
  proof next_item_fits(change.after, slot, before)
  through = before.then(item.stretch())
  proof one_more_item(change.after, slot, before, through)
  @starts.make_room_for(item.stretch(), @items)
  @settle(slot, before, through, first + 1, start, edit ripple, change)
  @powers.insert(slot, power_of(item.alignment), through.power > before.power, change)
  proof same_ends(change.before, change.after, slot)
  proof change.has_same_items(slot)
  @starts.insert(slot, before.size)
  @starts.find_wraps<T>(proof_only(change.after))
  proof unfold are_values_of(@values, @items)
  @values.insert(slot, take item.value)
  @items = proof_only(change.after)
  proof unfold are_values_of(@values, @items)
}

inline fn Leaf.remove(
  edit self,
  slot: LeafSlot,
  first: Int,
  start: Bytes,
  edit ripple: Ripple<T>,
  change: ProofOnly<Change<T>>,
) -> Item<T> {
  proved require @is_ready(change, slot, first, start, ripple)
  proved require change.added() == -1
    and not change.is_realignment()
    and change.first_untouched == slot

  claim @is_valid() and identical(@items, change.after) and identical(result, change.before[slot])
  claim ripple.is_at(first + @items.size) and ripple.continues(old ripple)

  @prefetch_values(slot)
  (before, through, shape) = (@before(slot), @before(slot + 1), @shape(slot))
  @settle(slot + 1, through, before, first - 1, start, edit ripple, change)
  @powers.remove(slot, change)
  proof same_ends(change.before, change.after, slot)
  proof change.has_same_items(slot)
  @starts.remove(slot)
  @starts.find_wraps<T>(proof_only(change.after))
  proof unfold are_values_of(@values, @items)
  value = @values.remove(slot)
  @items = proof_only(change.after)
  proof unfold are_values_of(@values, @items)
  Item { size: shape.size, alignment: 1 << Int(shape.power), value }
}

inline fn Leaf.resize(
  edit self,
  slot: LeafSlot,
  size: Bytes,
  first: Int,
  start: Bytes,
  edit ripple: Ripple<T>,
  change: ProofOnly<Change<T>>,
) {
  proved require @is_ready(change, slot, first, start, ripple)
  proved require change.added() == 0
    and not change.is_realignment()
    and change.first_untouched == slot + 1
  proved require identical(change.after[slot], Item { ..change.before[slot], size })

  claim @is_valid() and identical(@items, change.after)
  claim ripple.is_at(first + @items.size) and ripple.continues(old ripple)

  proof {
    @starts.has_start(@items, slot)
    @powers.has_each_power(@items)
    summary_of_one_more(change.before, slot)
    summary_of_one_more(change.after, slot)
    end_of_one_more(change.after, slot, 0)
    ends_are_in_order(change.after, 0, slot + 1, 0)
  }

  through = @before(slot + 1)
  resized = Stretch { ..through, size: align(@starts.at(slot), @powers.at(slot)) + size }
  @starts.make_room_for(Stretch { size, power: @powers.at(slot) }, @items)
  @settle(slot + 1, through, resized, first, start, edit ripple, change)
  proof @powers.is_resized(change, slot)
  proof change.has_same_items(slot)
  @starts.find_wraps<T>(proof_only(change.after))
  @items = proof_only(change.after)
}

// This isn't inline, so that it doesn't add to the code that the commoner edits run through.
simd fn Leaf.realign(
  edit self,
  slot: LeafSlot,
  alignment: Alignment,
  first: Int,
  start: Bytes,
  edit ripple: Ripple<T>,
  change: ProofOnly<Change<T>>,
) {
  proved require @is_ready(change, slot, first, start, ripple)
  proved require change.added() == 0
    and change.is_realignment()
    and change.first_untouched == slot + 1
  proved require identical(change.after[slot], Item { ..change.before[slot], alignment })

  claim @is_valid() and identical(@items, change.after)
  claim ripple.is_at(first + @items.size) and ripple.continues(old ripple)

  simd512.enable()
  shape = Stretch { size: @shape(slot).size, power: power_of(alignment) }
  before = @before(slot)
  proof next_item_fits(change.after, slot, before)
  through = before.then(shape)
  proof one_more_item(change.after, slot, before, through)
  proof {
    @powers.has_each_power(@items)
    summary_is_exact(before, change.before[..slot], start)
    inside_part(change.before, ripple.change.before, first, start, slot)
    inside_part(change.after, ripple.change.after, first, start, slot)
  }

  ripple.begin_at_realigned(first + slot, before.end_from(start), @powers.at(slot), shape.power)
  @starts.make_room_for(shape, @items)
  @sweep(slot + 1, through, first, start, edit ripple, change)
  @powers.realign(slot, shape.power, through.power > before.power, change)
  proof same_ends(change.before, change.after, slot)
  proof change.has_same_items(slot)
  @starts.find_wraps<T>(proof_only(change.after))
  @items = proof_only(change.after)
}

// Takes each item's summary and its value. The leaf has room for all the values that it can ever
// hold, so that it never allocates again.
internal simd fn Leaf.of(
  shapes: [Stretch],
  take values: List<T>,
  items: ProofOnly<List<Item<T>>>,
) -> Leaf<T> {
  require shapes.size == values.size, shapes.size < leaf_width

  proved require are_shapes_of(shapes, items) and are_values_of(values, items) and fits(items)

  claim result.is_valid() and identical(result.items, items)

  simd512.enable()
  var leaf = Leaf<T>.new(), before = Stretch {}
  leaf.values.reserve_exact(leaf_width - 1)
  leaf.values.append(values)
  if not shapes.all(is_narrow) { leaf.starts.widen(leaf.items) }
  proof unfold are_shapes_of(shapes, items)
  spec is_wide = leaf.starts.is_wide()
  prove is_wide or are_narrow(items)
  for slot, shape in shapes {
    // The leaf is right for the items so far.
    invariant summarizes(before, items[..slot]) and leaf.powers.describes(items[..slot])
    invariant leaf.starts.is_wide() == is_wide
    invariant every k in 0..slot {
      leaf.starts.stored(k) == leaf.starts.form_of(end_before(items, k))
    }

    proof next_item_fits(items, slot, before)
    through = before.then(shape)
    proof one_more_item(items, slot, before, through)
    leaf.powers.push(slot, shape.power, before, through, items)
    leaf.starts.set(slot, before.size)
    before = through
  }

  leaf.size = before.size
  leaf.starts.set_from(shapes.size, before.size)
  leaf.starts.find_wraps(items)
  leaf.items = items
  leaf
}

// Adds each item's summary and its value to a list, as `Leaf.of` takes them.
internal simd fn Leaf.take_apart(
  take self,
  edit shapes: List<Stretch>,
  edit values: List<T>,
  earlier: ProofOnly<List<Item<T>>>,
) {
  proved require @is_valid() and are_shapes_of(shapes, earlier) and are_values_of(values, earlier)

  claim are_shapes_of(shapes, earlier + @items) and are_values_of(values, earlier + @items)

  spec all = earlier + @items
  for slot in 0..@count() {
    invariant shapes.size == earlier.size + slot
    invariant every k in 0..shapes.size {
      shapes[k] == Stretch { size: all[k].size, power: all[k].power() }
    }

    shapes.push(@shape(slot))
  }

  values.append(take @values)
}

// Lays out the items from a slot on again, now that the summary of those before them has changed,
// and takes the ripple across them. They stay in their slots, and `first + slot` is an item's index
// after the edit.
inline fn Leaf.settle(
  edit self,
  from: LeafSlot,
  old_before: Stretch,
  before: Stretch,
  first: Int,
  start: Bytes,
  edit ripple: Ripple<T>,
  change: ProofOnly<Change<T>>,
) {
  proved require @is_valid() and identical(@items, change.before) and ripple.is_new()
  proved require not change.is_realignment()
  proved require change.is_part_of(ripple.change, first - change.added(), start)
  proved require from == change.old_index(change.first_untouched)
  proved require summarizes(old_before, change.before[..from])
  proved require summarizes(before, change.after[..change.first_untouched])

  claim @is_settled(old self, change)
  claim ripple.is_at(first + @items.size) and ripple.continues(old ripple)

  proof {
    summary_is_exact(old_before, change.before[..from], start)
    inside_part(change.before, ripple.change.before, first - change.added(), start, from)
    inside_part(
      change.after,
      ripple.change.after,
      first - change.added(),
      start,
      change.first_untouched,
    )
  }

  ripple.begin(before.end_from(start) - old_before.end_from(start))
  @sweep(from, before, first, start, edit ripple, change)
}

// Like `settle`, for a ripple that has begun.
inline fn Leaf.sweep(
  edit self,
  from: LeafSlot,
  before: Stretch,
  first: Int,
  start: Bytes,
  edit ripple: Ripple<T>,
  change: ProofOnly<Change<T>>,
) {
  proved require @can_sweep(change, from, before) and ripple.is_at(first + from)
  proved require lies_at(change.after, ripple.change.after, first - change.added(), start)

  claim @is_settled(old self, change)
  claim ripple.is_at(first + @items.size) and ripple.continues(old ripple)

  if @starts.is_wide() {
    @sweep_wide(from, before, first, start, edit ripple, change)
  } else {
    @sweep_narrow(from, before, first, start, edit ripple, change)
  }
}

inline fn Leaf.sweep_narrow(
  edit self,
  from: LeafSlot,
  before: Stretch,
  first: Int,
  start: Bytes,
  edit ripple: Ripple<T>,
  change: ProofOnly<Change<T>>,
) {
  proved require not @starts.is_wide() and @can_sweep(change, from, before)
  proved require lies_at(change.after, ripple.change.after, first - change.added(), start)
  proved require ripple.is_at(first + from)

  claim @is_settled(old self, change)
  claim ripple.is_at(first + @items.size) and ripple.continues(old ripple)

  proof @starts.has_each_start(@items)
  var sweep = @powers.begin_sweep(from, before, @starts.narrow_at(from), change)
  var shifts = [u16(0); leaf_width]
  fill_from(edit shifts, from, u16.wrap(sweep.shift))
  while sweep.slot < @count() {
    // The peaks, the ripple and the shifts are all right up to the sweep's slot.
    invariant sweep.is_under_way(@powers) and ripple.is_at(first + sweep.position())
    invariant every k in 0..leaf_width {
      shifts[k] == shift_at(change, sweep.position(), k) & 0xffff
    }

    decreases leaf_width - sweep.position()

    slot = sweep.slot
    @powers.advance(edit sweep, @starts.narrow_at(slot), first, start, edit ripple)
    fill_from(edit shifts, slot + 1, u16.wrap(sweep.shift))
  }

  proof sweep.has_ended(@powers)
  @size += sweep.shift
  @starts.shift_narrow(shifts)
}

simd fn Leaf.sweep_wide(
  edit self,
  from: LeafSlot,
  before: Stretch,
  first: Int,
  start: Bytes,
  edit ripple: Ripple<T>,
  change: ProofOnly<Change<T>>,
) {
  proved require @starts.is_wide() and @can_sweep(change, from, before)
  proved require lies_at(change.after, ripple.change.after, first - change.added(), start)
  proved require ripple.is_at(first + from)

  claim @is_settled(old self, change)
  claim ripple.is_at(first + @items.size) and ripple.continues(old ripple)

  simd512.enable()
  proof @starts.has_each_start(@items)
  var sweep = @powers.begin_sweep(from, before, @starts.at(from), change)
  var shifts = [0; leaf_width]
  fill_wide_from(edit shifts, from, sweep.shift)
  while sweep.slot < @count() {
    // The peaks, the ripple and the shifts are all right up to the sweep's slot.
    invariant sweep.is_under_way(@powers) and ripple.is_at(first + sweep.position())
    invariant every k in 0..leaf_width { shifts[k] == shift_at(change, sweep.position(), k) }
    decreases leaf_width - sweep.position()

    slot = sweep.slot
    @powers.advance(edit sweep, @starts.at(slot), first, start, edit ripple)
    fill_wide_from(edit shifts, slot + 1, sweep.shift)
  }

  proof sweep.has_ended(@powers)
  @size += sweep.shift
  proof every_end_fits(change.after)
  @starts.shift_wide(shifts)
}

// Returns the summary of the items before a slot.
inline fn Leaf.before(self, slot: LeafSlot) -> Stretch {
  proved require @is_valid()

  claim summarizes(result, @items[..min(slot, @items.size)])

  proof @starts.has_start(@items, slot)
  size = @starts.at(slot)
  proof @powers.knows_prefix(@items, slot, size)
  @powers.before(slot, size)
}

// Returns where the items before a slot end.
inline fn Leaf.start_of(self, slot: LeafSlot, start: Bytes) -> Bytes {
  proved require @is_valid() and end_of(@items, start) <= Int.max_value()

  claim result == end_of(@items[..min(slot, @items.size)], start)

  proof ends_are_in_order(@items, 0, min(slot, @items.size), start)
  before = @before(slot)
  proof summary_is_exact(before, @items[..min(slot, @items.size)], start)
  before.end_from(start)
}

// Returns the summary of one item.
inline fn Leaf.shape(self, slot: LeafSlot) -> Stretch {
  proved require @is_valid() and slot < @items.size

  claim result == Stretch { size: @items[slot].size, power: @items[slot].power() }

  proof @powers.has_each_power(@items)
  power = @powers.at(slot)
  Stretch { size: @starts.size_at(slot, power, @items), power }
}
