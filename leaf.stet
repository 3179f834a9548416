// Up to 63 neighboring items. A leaf keeps them laid out from offset 0, and works out from that and
// from their alignments where any of them is for any other start.
//
// In its methods, `first` is the index of the leaf's first item, and `start` is where the item
// before that one ends.

part starts

import masks
import cpu/simd512
import ./item { Item, Placement, place }
import ./powers { Powers, Slot, bits_below, width }
import ./request { Request }
import ./ripple { Ripple }
import ./stretch { Bytes, Power, Stretch, align, mask_of, next_multiple, power_of }
import ./summary { Front, Summary }

// A slot's start is where the items before it end, so every unused slot has the leaf's whole size.
//
// A lookup in a long sequence mostly waits for its leaf to come from memory, so a leaf is packed
// into four cache lines. It keeps the low 16 bits of each start, and a bit in `wraps` for each item
// across which they wrap. With an item of 64 KB or more, it keeps the starts in `wide` instead.
// These fields take just 256 bytes, so another would cost a fifth line.
pub type Leaf<T: Owned> {
  low_bits: [u16; width] = [0; width],
  powers: Powers,
  wraps: u64 = 0,
  wide: Box<[Bytes; width]>? = none,
  size: Bytes = 0,
  values: List<T> = [],
}

// Pushes fill a leaf this far, which leaves some room for inserts.
pub const pushed_items = 54

// A leaf that shares its items out among its neighbors leaves none with more than this.
pub const shared_items = 61

pub fn Leaf.new() -> Leaf<T> { Leaf { powers: Powers() } }

pub fn Leaf.count(self) -> Size { @values.size }

pub inline fn Leaf.stretch(self) -> Stretch { @powers.before(width - 1, @size) }

pub inline fn Leaf.summary(self) -> Summary {
  peak = @powers.last_peak()
  Summary {
    count: @count(),
    stretch: @stretch(),
    front: Front { count: peak, stretch: @before(peak) },
  }
}

// Merging at a quarter, and not at half, keeps an insert and a removal in turn from splitting and
// merging a leaf every time.
pub fn Leaf.is_full(self) -> Bool { @count() == width - 1 }
pub fn Leaf.is_sparse(self) -> Bool { @count() < width / 4 }

pub fn Leaf.value_at(self, slot: Slot) -> edit T { @values[slot] }

// Starts fetching the values from a slot on, which are seldom in the cache.
pub inline fn Leaf.prefetch_values(self, from: Slot) {
  // Eight Ints fill a cache line. With no test of the count, there's no branch to mispredict.
  for line in 0..width / 8 { @values.prefetch(min(from + 8 * line, @count())) }
}

pub inline fn Leaf.placement(self, slot: Slot, first: Int, start: Bytes) -> Placement {
  shape = @shape(slot)
  place(first + slot, @before(slot).end_from(start), shape.size, shape.power)
}

// Returns the placement of the first item that ends after the offset.
pub inline fn Leaf.search(self, offset: Bytes, first: Int, start: Bytes) -> Placement {
  // The last item is shifted by the start as most others are, so the guess is seldom off.
  shift = @stretch().shift_from(start)
  var slot = min(@last_start_up_to(max(offset - shift, 0)), @count() - 1)
  loop {
    placement = @placement(slot, first, start)
    if placement.end() <= offset {
      slot += 1
    } else if placement.offset - placement.padding > offset {
      slot -= 1
    } else {
      return placement
    }
  }
}

// Visits the items whose indexes are in `from..to`.
pub fn Leaf.each<T: Owned, E>(
  self,
  from: Size,
  to: Size,
  first: Int,
  start: Bytes,
  visit: fn(Placement, T) fails E,
) fails E {
  from_slot = max(from - first, 0)
  var end = @before(from_slot).end_from(start)
  for slot in from_slot..min(to - first, @count()) {
    shape = @shape(slot)
    placement = place(first + slot, end, shape.size, shape.power)
    visit(placement, @values[slot])
    end = placement.end()
  }
}

// Takes the ripple across the whole leaf.
pub inline fn Leaf.spread(self, first: Int, start: Bytes, edit ripple: Ripple<T>) {
  var slot = @powers.next_over(0, ripple.tolerance)
  while slot < @count() {
    ripple.reach(first + slot, @before(slot).end_from(start), @powers.at(slot))
    slot = @powers.next_over(slot + 1, ripple.tolerance)
  }
}

// Returns where the items from a slot on would end if those before them ended at `start`, or none
// if that's past the largest Int.
pub fn Leaf.checked_end_from(self, from: Slot, start: Bytes) -> Bytes? {
  var end = start
  for slot in from..@count() { end = try @shape(slot).checked_end_from(end) }
  end
}

pub inline fn Leaf.push(edit self, take item: Item<T>) {
  require not @is_full()

  slot = @count()
  before = @stretch()
  through = before.then(item.stretch())
  @size = through.size
  @powers.set(slot, power_of(item.alignment))
  @powers.note(slot, before, through)
  @make_room_for(item.stretch())
  @fill_starts_from(slot + 1, through.size)
  @find_wraps()
  @values.push(take item.value)
}

// Each edit starts the ripple and takes it across the leaf. A removal leaves its item in `removed`.
pub inline fn Leaf.change(
  edit self,
  index: Int,
  first: Int,
  start: Bytes,
  take request: Request<T>,
  edit removed: Item<T>?,
  edit ripple: Ripple<T>,
) {
  match take request {
    :insert(item) => @insert(index - first, item, first, start, edit ripple)
    :resize(size) => @resize(index - first, size, first, start, edit ripple)
    :remove => removed = @remove(index - first, first, start, edit ripple)
  }
}

inline fn Leaf.insert(
  edit self,
  slot: Slot,
  take item: Item<T>,
  first: Int,
  start: Bytes,
  edit ripple: Ripple<T>,
) {
  require not @is_full()

  @prefetch_values(slot)
  before = @before(slot)
  through = before.then(item.stretch())
  @make_room_for(item.stretch())
  @settle(slot, before, through, first + 1, start, edit ripple)
  @powers.insert(slot, power_of(item.alignment), is_peak: through.power > before.power)
  @insert_start(slot, before.size)
  @find_wraps()
  @values.insert(slot, take item.value)
}

inline fn Leaf.remove(
  edit self,
  slot: Slot,
  first: Int,
  start: Bytes,
  edit ripple: Ripple<T>,
) -> Item<T> {
  @prefetch_values(slot)
  (before, through, shape) = (@before(slot), @before(slot + 1), @shape(slot))
  @settle(slot + 1, through, before, first - 1, start, edit ripple)
  @powers.remove(slot)
  @remove_start(slot)
  @find_wraps()
  Item { size: shape.size, alignment: 1 << Int(shape.power), value: @values.remove(slot) }
}

inline fn Leaf.resize(
  edit self,
  slot: Slot,
  size: Bytes,
  first: Int,
  start: Bytes,
  edit ripple: Ripple<T>,
) {
  through = @before(slot + 1)
  resized = Stretch { ..through, size: align(@start(slot), @powers.at(slot)) + size }
  @make_room_for(Stretch { size, power: @powers.at(slot) })
  @settle(slot + 1, through, resized, first, start, edit ripple)
  @find_wraps()
}

// Takes each item's summary and its value. The leaf has room for all the values that it can ever
// hold, so that it never allocates again.
pub simd fn Leaf.of(shapes: [Stretch], take values: List<T>) -> Leaf<T> {
  require shapes.size == values.size, shapes.size < width

  simd512.enable()
  var leaf = Leaf<T>.new(), before = Stretch {}
  leaf.values.reserve_exact(width - 1)
  leaf.values.append(values)
  if not shapes.all(is_narrow) { leaf.widen() }
  for slot, shape in shapes {
    through = before.then(shape)
    leaf.powers.set(slot, shape.power)
    leaf.powers.note(slot, before, through)
    leaf.set_start(slot, before.size)
    before = through
  }

  leaf.size = before.size
  leaf.fill_starts_from(shapes.size, before.size)
  leaf.find_wraps()
  leaf
}

// Adds each item's summary and its value to a list, as `Leaf.of` takes them.
pub simd fn Leaf.take_apart(take self, edit shapes: List<Stretch>, edit values: List<T>) {
  for slot in 0..@count() { shapes.push(@shape(slot)) }
  values.append(take @values)
}

// Lays out the items from a slot on again, now that the summary of those before them has changed,
// and takes the ripple across them. They stay in their slots, and `first + slot` is an item's index
// after the edit.
inline fn Leaf.settle(
  edit self,
  from: Slot,
  old_before: Stretch,
  before: Stretch,
  first: Int,
  start: Bytes,
  edit ripple: Ripple<T>,
) {
  ripple.begin(before.end_from(start) - old_before.end_from(start))
  if @wide is not none { return @settle_wide(from, before, first, start, edit ripple) }

  var shifts = [u16(0); width], sweep = @powers.begin_sweep(from, before, @narrow_start(from))
  fill_from(edit shifts, from, u16.wrap(sweep.shift))
  while sweep.slot < @count() {
    slot = sweep.slot
    @powers.advance(edit sweep, @narrow_start(slot), first, start, edit ripple)
    fill_from(edit shifts, slot + 1, u16.wrap(sweep.shift))
  }

  @size += sweep.shift
  for k in 0..width { @low_bits[k] = @low_bits[k] +% shifts[k] }
}

simd fn Leaf.settle_wide(
  edit self,
  from: Slot,
  before: Stretch,
  first: Int,
  start: Bytes,
  edit ripple: Ripple<T>,
) {
  simd512.enable()
  var shifts = [0; width], sweep = @powers.begin_sweep(from, before, @start(from))
  fill_wide_from(edit shifts, from, sweep.shift)
  while sweep.slot < @count() {
    slot = sweep.slot
    @powers.advance(edit sweep, @start(slot), first, start, edit ripple)
    fill_wide_from(edit shifts, slot + 1, sweep.shift)
  }

  @size += sweep.shift
  edit wide = @wide else panic("the caller has checked")
  for k in 0..width { wide.value[k] += shifts[k] }
}

// Returns the summary of the items before a slot.
inline fn Leaf.before(self, slot: Slot) -> Stretch { @powers.before(slot, @start(slot)) }

pub spec fn Leaf.items(self) -> [Item<T>] {
  List.filled_by(@count(), slot => Item {
    size: @start(slot + 1) - next_multiple(@start(slot), 1 << Int(@powers.at(slot))),
    alignment: 1 << Int(@powers.at(slot)),
    value: @values[slot],
  })
}

// Whether the leaf has the summary of each of its prefixes, and nothing in its unused slots.
pub spec fn Leaf.is_valid(self) -> Bool {
  @count() < width - 1
    and @start(0) == 0
    and (every slot in @count()..width { @powers.at(slot) == 0 and @start(slot) == @size })
    and every slot in 0..width - 1 {
      (@wide is not none or is_narrow(@shape(slot)))
        and @before(slot + 1) == @before(slot).then(@shape(slot))
    }
}
