// Up to 63 neighboring items. A leaf keeps them laid out from offset 0, and works out from that and
// from their alignments where any of them is for any other start.
//
// In its methods, `first` is the index of the leaf's first item, and `start` is where the item
// before that one ends.

part starts

import hint
import masks
import cpu/simd512
import ./item { Item, Placement, place }
import ./powers { Powers, Slot }
import ./ripple { Ripple }
import ./stretch { Bytes, Power, Stretch, align, next_multiple, power_of }
import ./summary { Front, Summary }

const width = 64

pub type Leaf<T: Owned> {
  // A slot's start is where the items before it end, so every unused slot has the leaf's whole
  // size. The starts take 32 bits each, unless they don't fit. Then `wide` has them, and `narrow`
  // is unused.
  narrow: [u32; width] = [0; width],
  powers: Powers<width>,
  wide: Box<[Bytes; width]>? = none,
  values: List<T> = [],
}

// Pushes fill a leaf this far, which leaves some room for inserts.
pub const pushed_items = 56

// A leaf that shares its items out among its neighbors leaves none with more than this.
pub const shared_items = 59

pub fn Leaf.new() -> Leaf<T> { Leaf { powers: Powers<width>() } }

pub fn Leaf.count(self) -> Size { @values.size }

pub inline fn Leaf.stretch(self) -> Stretch { @before(width - 1) }

pub inline fn Leaf.summary(self) -> Summary {
  peak = @powers.last_peak()
  Summary {
    count: @count(),
    stretch: @stretch(),
    front: Front { count: peak, stretch: @before(peak) },
  }
}

// Merging at a quarter, and not at half, keeps an insert and a removal in turn from splitting and
// merging a leaf every time.
pub fn Leaf.is_full(self) -> Bool { @count() == width - 1 }
pub fn Leaf.is_sparse(self) -> Bool { @count() < width / 4 }

pub fn Leaf.value_at(self, slot: Slot) -> edit T { @values[slot] }

pub inline fn Leaf.placement(self, slot: Slot, first: Int, start: Bytes) -> Placement {
  shape = @shape(slot)
  place(first + slot, @before(slot).end_from(start), shape.size, shape.power)
}

// Returns the placement of the first item that ends after the offset.
pub inline fn Leaf.search(self, offset: Bytes, first: Int, start: Bytes) -> Placement {
  // The last item is shifted by the start as most others are, so the guess is seldom off.
  shift = @stretch().shift_from(start)
  var slot = min(@count_starts_up_to(max(offset - shift, 0)), @count()) - 1
  loop {
    placement = @placement(slot, first, start)
    if placement.end() <= offset {
      slot += 1
    } else if placement.offset - placement.padding > offset {
      slot -= 1
    } else {
      return placement
    }
  }
}

// Visits the items whose slots are in `from..to`.
pub fn Leaf.each<T: Owned, E>(
  self,
  from: Slot,
  to: Size,
  first: Int,
  start: Bytes,
  visit: fn(Placement, T) fails E,
) fails E {
  var end = @before(from).end_from(start)
  for slot in from..to {
    shape = @shape(slot)
    placement = place(first + slot, end, shape.size, shape.power)
    visit(placement, @values[slot])
    end = placement.end()
  }
}

// Takes the ripple across the items from a slot on.
pub inline fn Leaf.spread(self, from: Slot, first: Int, start: Bytes, edit ripple: Ripple) {
  var slot = @powers.next_over(from, ripple.tolerance)
  while slot < @count() {
    ripple.reach(first + slot, @before(slot).end_from(start), @powers.at(slot))
    slot = @powers.next_over(slot + 1, ripple.tolerance)
  }
}

// Returns where the items from a slot on would end if those before them ended at `start`, or none
// if that's past the largest Int.
pub fn Leaf.checked_end_from(self, from: Slot, start: Bytes) -> Bytes? {
  var end = start
  for slot in from..@count() { end = try @shape(slot).checked_end_from(end) }
  end
}

pub inline fn Leaf.push(edit self, take item: Item<T>) {
  require not @is_full()

  slot = @count()
  before = @before(slot)
  through = before.then(item.stretch())
  @powers.set(slot, power_of(item.alignment))
  @powers.note(slot, before, through)
  @fill_starts_from(slot + 1, through.size)
  @values.push(take item.value)
}

// Each edit starts the ripple and takes it across the leaf.
pub inline fn Leaf.insert(
  edit self,
  slot: Slot,
  take item: Item<T>,
  first: Int,
  start: Bytes,
  edit ripple: Ripple,
) {
  require not @is_full()

  before = @before(slot)
  through = before.then(item.stretch())
  @powers.insert(slot, power_of(item.alignment))
  @powers.forget_from(slot, before)
  @powers.note(slot, before, through)
  @repeat_start(slot)
  @values.insert(slot, take item.value)
  @settle(slot + 1, before, through, first, start, edit ripple)
}

pub inline fn Leaf.remove(
  edit self,
  slot: Slot,
  first: Int,
  start: Bytes,
  edit ripple: Ripple,
) -> Item<T> {
  (before, through, shape) = (@before(slot), @before(slot + 1), @shape(slot))
  @powers.remove(slot)
  @remove_start(slot)
  value = @values.remove(slot)
  @settle(slot, through, before, first, start, edit ripple)
  Item { size: shape.size, alignment: 1 << Int(shape.power), value }
}

pub inline fn Leaf.resize(
  edit self,
  slot: Slot,
  size: Bytes,
  first: Int,
  start: Bytes,
  edit ripple: Ripple,
) {
  through = @before(slot + 1)
  resized = Stretch { ..through, size: align(@start(slot), @powers.at(slot)) + size }
  @settle(slot + 1, through, resized, first, start, edit ripple)
}

// The leaf has room for all the values that it can ever hold, so that it never allocates again.
pub simd fn Leaf.of(take items: List<Item<T>>) -> Leaf<T> {
  simd512.enable()
  var leaf = Leaf<T>.new()
  leaf.values.reserve_exact(width - 1)
  for item in take items { leaf.push(item) }
  leaf
}

pub fn Leaf.into_items(take self) -> List<Item<T>> {
  shapes = List.filled_by(@count(), slot => @shape(slot))
  var items = List<Item<T>>()
  for slot, value in take @values {
    items.push(Item { size: shapes[slot].size, alignment: 1 << Int(shapes[slot].power), value })
  }

  items
}

// Lays out the items from a slot on again, now that the summary of those before them has changed.
// An item keeps its padding unless it's stricter than all the others between the slot and it.
inline fn Leaf.settle(
  edit self,
  from: Slot,
  old_before: Stretch,
  before: Stretch,
  first: Int,
  start: Bytes,
  edit ripple: Ripple,
) {
  ripple.begin(before.end_from(start) - old_before.end_from(start))
  if @wide is not none {
    hint.cold_path()
    @lay_out_singly(from, before)
    return @spread(from, first, start, edit ripple)
  }

  // The loop works in Ints. If the new size turns out to fit in 32 bits then so does every start,
  // and the low bits of the shifts are enough.
  @powers.forget_from(from, before)
  var through = before, shift = before.size - old_before.size, shifts = [u32(0); width]
  fill_from(edit shifts, from, u32.wrap(shift))

  var slot: Size = from
  while slot < @count() {
    (old_start, power) = (Int(@narrow[slot]), @powers.at(slot))
    through.size = old_start + shift
    if power > ripple.tolerance { ripple.reach(first + slot, through.end_from(start), power) }
    padded = through.then(Stretch { power })
    @powers.note(slot, through, padded)
    through = copy padded
    shift = padded.size - align(old_start, power)
    fill_from(edit shifts, slot + 1, u32.wrap(shift))
    slot = @powers.next_over(slot + 1, power)
  }

  if Int(@narrow[width - 1]) + shift <= u32.max_value() {
    for k in 0..width { @narrow[k] = @narrow[k] +% shifts[k] }
  } else {
    @lay_out_singly(from, before)
  }
}

// Does the same one item at a time, for a leaf that takes 4 GB or more.
fn Leaf.lay_out_singly(edit self, from: Slot, first_part: Stretch) {
  @powers.forget_from(from, first_part)
  var before = first_part
  for slot in from..@count() {
    through = before.then(@shape(slot))
    @powers.note(slot, before, through)
    @set_start(slot, before.size)
    before = through
  }

  @fill_starts_from(@count(), before.size)
}

// Returns the summary of the items before a slot.
inline fn Leaf.before(self, slot: Slot) -> Stretch { @powers.before(slot, @start(slot)) }

// Returns the summary of one item.
inline fn Leaf.shape(self, slot: Slot) -> Stretch {
  power = @powers.at(slot)
  Stretch { size: @start(slot + 1) - align(@start(slot), power), power }
}

pub spec fn Leaf.items(self) -> [Item<T>] {
  List.filled_by(@count(), slot => Item {
    size: @start(slot + 1) - next_multiple(@start(slot), 1 << Int(@powers.at(slot))),
    alignment: 1 << Int(@powers.at(slot)),
    value: @values[slot],
  })
}

// Whether the leaf has the summary of each of its prefixes, and nothing in its unused slots.
pub spec fn Leaf.is_valid(self) -> Bool {
  @count() < width - 1
    and @start(0) == 0
    and (every slot in @count()..width { @powers.at(slot) == 0 and @start(slot) == @size() })
    and every slot in 0..width - 1 { @before(slot + 1) == @before(slot).then(@shape(slot)) }
}
