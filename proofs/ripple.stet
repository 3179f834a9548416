// What a ripple knows as it goes, and which items it can pass without being shown them.

part of ripple

internal spec fn Ripple.is_new(self) -> Bool {
  (@tolerance == -1 or @is_quiet()) and @moves.is_empty()
}

internal spec fn Ripple.is_quiet(self) -> Bool { @tolerance == quiet_tolerance }

// Whether this is the same ripple at a later time.
internal spec fn Ripple.continues(self, was: Ripple<T>) -> Bool {
  identical(@change, was.change) and @is_quiet() == was.is_quiet()
}

// Whether the ripple has been taken across all the items from the edit up to `next`.
internal spec fn Ripple.is_at(self, next: Int) -> Bool {
  opaque

  claim if result {
    @change.is_possible()
      and @change.first_untouched <= next <= @change.after.size
      and if @is_quiet() { @is_new() } else { @shift == @change.drift(next) }
  }

  @change.is_possible()
    and @change.first_untouched <= next <= @change.after.size
    and if @is_quiet() {
      @is_new()
    } else if @tolerance < 0 {
      @shift == @change.drift(next) and next == @change.first_movable and @moves.is_empty()
    } else {
      @shift == @change.drift(next) and @is_open_up_to(next)
    }
}

// Once the shift is 0, the open move stands for the items that stay, and is never closed.
spec fn Ripple.is_open_up_to(self, next: Int) -> Bool {
  open = Move { index: @index, count: 0, old_offset: @old_offset, new_offset: @new_offset, size: 0 }
  @change.first_movable <= @index < next <= @change.after.size
    and @tolerance == @shift.trailing_zeros()
    and @tolerance >= @change.power(@index)
    and @new_offset == offset_of(@change.after, @index)
    and @new_offset - @old_offset == @shift
    and (every index in @index..next { @change.shift(index) == @shift })
    and @change.leads_up_to(@moves, @index)
    and (@shift == 0 or @change.may_follow(@moves, open))
}

proof fn Ripple.passes(self, from: Int, to: Int) {
  require @is_at(from), from <= to <= @change.after.size
  require every index in from..to { @change.after[index].power() <= @tolerance }

  claim @is_at(to)

  if from < to and not @is_quiet() { @change.carries(from, to, @shift) }
}

// The same, for the items of a node.
internal proof fn Ripple.skips(self, items: [Item<T>], first: Int, start: Int, from: Int, to: Int) {
  require lies_at(items, @change.after, first, start), 0 <= from <= to <= items.size
  require @is_at(first + from), every index in from..to { items[index].power() <= @tolerance }

  claim @is_at(first + to)

  @passes(first + from, first + to)
}

// Whether the ripple is for an edit that has yet to be made, among the items of some node.
internal spec fn Ripple.awaits(
  self,
  request: Request<T>,
  index: Size,
  items: [Item<T>],
  first: Int,
  start: Int,
) -> Bool {
  @is_new()
    and request.makes(@change, index)
    and lies_at(items, @change.before, first, start)
    and request.is_within(index - first, items.size)
}

// Whether a node's items have had the edit, and the ripple has been taken across them.
internal spec fn Ripple.has_followed(
  self,
  request: Request<T>,
  index: Size,
  was: [Item<T>],
  now: [Item<T>],
  first: Int,
  removed: Item<T>?,
) -> Bool {
  identical(now, request.change_to(was, index).after)
    and @is_at(first + now.size)
    and (request is not :remove
      or (removed is some(item) and index < was.size and identical(item, was[index])))
}

// How many items the ripple has been shown. Each begins a move, unless it absorbs the shift.
internal spec fn Ripple.shown(self) -> Int { @moves.size + Int(@tolerance >= 0) }

// The nodes that a ripple may enter on the way down to the items that it has been shown since.
internal spec fn Ripple.nodes_since(self, was: Ripple<T>, height: Int) -> Int {
  height * (@shown() - was.shown())
}
