import random

// Lays the items out one by one, after an end at `start`.
fn placements(items: [Item<Int>], start: Bytes) -> List<Placement> {
  var end = start
  List.filled_by(items.size, index => {
    placement = place(index, end, items[index].size, power_of(items[index].alignment))
    end = placement.end()
    placement
  })
}

fn expect_same(leaf: Leaf<Int>, items: [Item<Int>], start: Bytes) {
  all = placements(items, start)
  expect leaf.count() == items.size
  expect leaf.stretch().end_from(start) == (all.last()?.end() else start)
  for slot, placement in all {
    expect leaf.placement(slot, 0, start) == placement
    expect leaf.value_at(slot) == items[slot].value
    if placement.padding + placement.size > 0 {
      expect leaf.search(placement.offset - placement.padding, 0, start) == placement
      expect leaf.search(placement.end() - 1, 0, start) == placement
    }
  }
}

// With 28 bits for a size or an alignment, a leaf grows past 4 GB and shrinks again.
test "a leaf places its items for any start, however large they are" (seed: u16) {
  size_bits = each(2, 11, 28, 50)
  var rng = random.new(seed), leaf = Leaf<Int>.new(), items = List<Item<Int>>()
  for value in 0..150 {
    var ripple = Ripple.new()
    size = rng.below(1 << size_bits)
    if items.is_empty() or (not leaf.is_full() and rng.below(5) < 3) {
      item = Item { size, alignment: 1 << rng.below(rng.below(size_bits + 5) + 1), value }
      slot = rng.below(items.size + 1)
      leaf.insert(slot, item, 0, 0, edit ripple)
      items.insert(slot, item)
    } else if rng.below(2) == 0 {
      slot = rng.below(items.size)
      leaf.resize(slot, size, 0, 0, edit ripple)
      items[slot].size = size
    } else {
      slot = rng.below(items.size)
      expect leaf.remove(slot, 0, 0, edit ripple) == items.remove(slot)
    }

    if value % 5 == 0 { expect_same(leaf, items, rng.below(1 << (size_bits + 6))) }
  }
}

test "a leaf can end just at the largest 32-bit offset, or just after it" {
  var items = List.filled_by(3, value => Item { size: 1, alignment: 1, value })
  var leaf = Leaf.of(items)
  for size in [(1 << 32) - 4, (1 << 32) - 3, (1 << 32) - 2, 0] {
    var ripple = Ripple.new()
    leaf.resize(1, size, 0, 0, edit ripple)
    items[1].size = size
    expect_same(leaf, items, 5)
  }
}
