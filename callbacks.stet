// The rules for calling a caller's closure. A claim can't name those calls, so the tree makes each
// one through a function here, and has to prove there that it's the right one.

import ./item { Item, Placement }
import ./layout { is_placed }

// All of a sequence's items, and the indexes that have yet to be visited. None of it is built.
pub type Tour<T: Owned> {
  pub readonly items: ProofOnly<List<Item<T>>>,
  pub readonly next: ProofOnly<Size>,
  pub readonly end: ProofOnly<Size>,
}

pub inline fn Tour.new(items: ProofOnly<List<Item<T>>>, from: Size, to: Size) -> Tour<T> {
  Tour { items, next: proof_only(from), end: proof_only(to) }
}

// Only the next item in the range is visited, with its true placement and its own value.
internal inline fn Tour.show<T: Owned, E>(
  edit self,
  at: Placement,
  value: T,
  visit: fn(Placement, T) fails E,
) fails E {
  proved require at.index == @next and @next < @end and is_placed(at, @items, 0, 0)
  proved require identical(value, @items[at.index].value)

  claim identical(@items, old @items) and @end == old @end
  claim if succeeds { @next == old @next + 1 }

  visit(at, value)
  @next = proof_only(@next + 1)
}

// No item in the range is left out.
internal inline fn Tour.finish(self) {
  proved require @next == @end
}

// Whether a visit of `from..to` has just reached the index `first`.
pub spec fn Tour.has_reached(self, first: Int, from: Int, to: Int) -> Bool {
  @end == to and @next == min(max(from, first), to)
}

// The value that a closure is to edit, and afterward what it left there. None of it is built.
pub type Loan<T: Owned> { pub readonly value: ProofOnly<T>, pub readonly is_back: ProofOnly<Bool> }

pub inline fn Loan.new(value: ProofOnly<T>) -> Loan<T> {
  Loan { value, is_back: proof_only(false) }
}

// The closure is only called once, and with that value.
internal inline fn Loan.lend(edit self, edit value: T, change: fn(edit T)) {
  proved require not @is_back and identical(value, @value)

  claim @is_back and identical(value, @value)

  change(edit value)
  (@value, @is_back) = (proof_only(value), proof_only(true))
}

// It was called, and the sequence has kept what it left.
internal inline fn Loan.finish(self, kept: ProofOnly<T>) {
  proved require @is_back and identical(kept, @value)
}
