// Up to 63 neighboring items. A leaf keeps them laid out from offset 0, and works out from that and
// from their alignments where any of them is for any other start.
//
// In its methods, `first` is the index of the leaf's first item, and `start` is where the item
// before that one ends.

import cpu/simd512
import ./item { Item, Placement }
import ./powers { Powers }
import ./ripple { Ripple }
import ./starts { Starts, width }
import ./stretch { Bytes, Power, Stretch, align_to, next_multiple, power_of }

// A slot's start is where the items before it end, so every unused slot has the leaf's whole size.
pub type Leaf<T: Owned> { values: List<T>, powers: Powers<width>, starts: Starts }

// Pushes fill a leaf this far, which leaves some room for inserts.
pub const pushed_items = 56

// A leaf that shares its items out among its neighbors leaves none with more than this.
pub const shared_items = 59

pub fn Leaf.new() -> Leaf<T> {
  Leaf { values: [], powers: Powers<width>(), starts: Starts() }
}

pub fn Leaf.count(self) -> Size { @values.size }

pub inline fn Leaf.stretch(self) -> Stretch { @before(width - 1) }

// Merging at a quarter, and not at half, keeps an insert and a removal in turn from splitting and
// merging a leaf every time.
pub fn Leaf.is_full(self) -> Bool { @count() == width - 1 }
pub fn Leaf.is_sparse(self) -> Bool { @count() < width / 4 }

pub fn Leaf.value_at(self, slot: Size) -> edit T { @values[slot] }

pub inline fn Leaf.placement(self, slot: Size, first: Size, start: Bytes) -> Placement {
  @shape(slot).place(first + slot, @before(slot).end_from(start))
}

// Returns the placement of the first item that ends after the offset.
pub inline fn Leaf.search(self, offset: Bytes, first: Size, start: Bytes) -> Placement {
  // The last item is shifted by the start as most others are, so the guess is seldom off.
  shift = @stretch().end_from(start) - @starts.last()
  var slot = min(@starts.count_up_to(max(offset - shift, 0)), @count()) - 1
  loop {
    placement = @placement(slot, first, start)
    if placement.end() <= offset {
      slot += 1
    } else if placement.offset - placement.padding > offset {
      slot -= 1
    } else {
      return placement
    }
  }
}

// Visits the items whose slots are in `from..to`.
pub fn Leaf.each<T: Owned, E>(
  self,
  from: Size,
  to: Size,
  first: Size,
  start: Bytes,
  visit: fn(Placement, T) fails E,
) fails E {
  var end = @before(from).end_from(start)
  for slot in from..to {
    placement = @shape(slot).place(first + slot, end)
    visit(placement, @values[slot])
    end = placement.end()
  }
}

// Takes the ripple across the whole leaf.
pub inline fn Leaf.spread(self, first: Size, start: Bytes, edit ripple: Ripple) {
  var slot = @powers.next_over(0, ripple.tolerance)
  while slot < @count() {
    ripple.reach(first + slot, @before(slot).end_from(start), @powers.at(slot))
    slot = @powers.next_over(slot + 1, ripple.tolerance)
  }
}

// Returns where the items from a slot on would end if those before them ended at `start`, or none
// if that's past the largest Int.
pub fn Leaf.checked_end_from(self, from: Size, start: Bytes) -> Bytes? {
  var end = start
  for slot in from..@count() { end = try @shape(slot).stretch().checked_end_from(end) }
  end
}

// Returns the leaf's new summary.
pub inline fn Leaf.push(edit self, take item: Item<T>) -> Stretch {
  require not @is_full()

  slot = @count()
  before = @before(slot)
  through = before.then(item.stretch())
  @powers.set(slot, power_of(item.alignment))
  @powers.note(slot, before, through)
  @starts.fill_from(slot + 1, through.size)
  @values.push(take item.value)
  through
}

// Each edit starts the ripple and takes it across the leaf, and returns the leaf's new summary.
pub inline fn Leaf.insert(
  edit self,
  slot: Size,
  take item: Item<T>,
  first: Size,
  start: Bytes,
  edit ripple: Ripple,
) -> Stretch {
  require not @is_full()

  before = @before(slot)
  through = before.then(item.stretch())
  @powers.insert(slot, power_of(item.alignment))
  @powers.forget_from(slot, before)
  @powers.note(slot, before, through)
  @starts.repeat(slot)
  @values.insert(slot, take item.value)
  @settle(slot + 1, before, through, first, start, edit ripple)
}

pub inline fn Leaf.remove(
  edit self,
  slot: Size,
  first: Size,
  start: Bytes,
  edit ripple: Ripple,
) -> (Item<T>, Stretch) {
  (before, through, shape) = (@before(slot), @before(slot + 1), @shape(slot))
  @powers.remove(slot)
  @starts.remove(slot)
  item = Item { size: shape.size, alignment: shape.alignment, value: @values.remove(slot) }
  (item, @settle(slot, through, before, first, start, edit ripple))
}

pub inline fn Leaf.resize(
  edit self,
  slot: Size,
  size: Bytes,
  first: Size,
  start: Bytes,
  edit ripple: Ripple,
) -> Stretch {
  through = @before(slot + 1)
  resized = Stretch { ..through, size: align_to(@starts.at(slot), @powers.at(slot)) + size }
  @settle(slot + 1, through, resized, first, start, edit ripple)
}

// The leaf has room for all the values that it can ever hold, so that it never allocates again.
pub simd fn Leaf.of(take items: List<Item<T>>) -> Leaf<T> {
  simd512.enable()
  var leaf = Leaf<T>.new()
  leaf.values.reserve_exact(width - 1)
  for item in take items { _ = leaf.push(item) }
  leaf
}

pub fn Leaf.into_items(take self) -> List<Item<T>> {
  shapes = List.filled_by(@count(), slot => @shape(slot))
  var items = List<Item<T>>()
  for slot, value in take @values {
    items.push(Item { size: shapes[slot].size, alignment: shapes[slot].alignment, value })
  }

  items
}

// Lays out the items from a slot on again, now that the summary of those before them has changed.
// An item keeps its padding unless it's stricter than all the others between the slot and it.
inline fn Leaf.settle(
  edit self,
  from: Size,
  old_before: Stretch,
  before: Stretch,
  first: Size,
  start: Bytes,
  edit ripple: Ripple,
) -> Stretch {
  ripple.begin(before.end_from(start) - old_before.end_from(start))
  @powers.forget_from(from, before)
  var through = before, shift = before.size - old_before.size, shifts = [u32(0); width]
  fill_from(edit shifts, from, shift)

  var slot = from
  while slot < @count() {
    (old_start, power) = (@starts.at(slot), @powers.at(slot))
    through.size = old_start + shift
    if power > ripple.tolerance { ripple.reach(first + slot, through.end_from(start), power) }
    padded = through.then(Stretch { alignment: 1 << Int(power) })
    @powers.note(slot, through, padded)
    through = copy padded
    shift = padded.size - align_to(old_start, power)
    fill_from(edit shifts, slot + 1, shift)
    slot = @powers.next_over(slot + 1, power)
  }

  through.size = @starts.last() + shift
  if not @starts.try_shift(shifts, shift) { @lay_out_singly(from, before.size) }
  through
}

inline fn fill_from(edit shifts: [u32; width], slot: Size, shift: Int) {
  for k in 0..width {
    shifts[k] = if u32(k) >= u32(slot) { u32.wrap(shift) } else { shifts[k] }
  }
}

// Rewrites the starts from a slot on, for a leaf that takes 4 GB or more.
fn Leaf.lay_out_singly(edit self, from: Size, start: Bytes) {
  var end = start
  for slot in from..width - 1 {
    next = @shape(slot).stretch().end_from(end)
    @starts.set(slot, end)
    end = next
  }

  @starts.set(width - 1, end)
}

// Returns the summary of the items before a slot.
inline fn Leaf.before(self, slot: Size) -> Stretch { @powers.before(slot, @starts.at(slot)) }

// Returns an item without its value.
inline fn Leaf.shape(self, slot: Size) -> Item<()> {
  power = @powers.at(slot)
  size = @starts.at(slot + 1) - align_to(@starts.at(slot), power)
  Item { size, alignment: 1 << Int(power), value: () }
}

pub spec fn Leaf.items(self) -> [Item<T>] {
  List.filled_by(@count(), slot => Item {
    size: @starts.at(slot + 1) - next_multiple(@starts.at(slot), 1 << Int(@powers.at(slot))),
    alignment: 1 << Int(@powers.at(slot)),
    value: @values[slot],
  })
}

// Whether the leaf has the summary of each of its prefixes, and nothing in its unused slots.
pub spec fn Leaf.is_valid(self) -> Bool {
  @count() < width - 1
    and @starts.at(0) == 0
    and (every slot in @count()..width {
      @powers.at(slot) == 0 and @starts.at(slot) == @starts.last()
    })
    and every slot in 0..width - 1 {
      @before(slot + 1) == @before(slot).then(@shape(slot).stretch())
    }
}
