import random
import ./node_helpers { new_ripple }

// Lays the items out one by one, after an end at `start`.
fn placements(items: [Item<Int>], start: Bytes) -> List<Placement> {
  var end = start
  List.filled_by(items.size, index => {
    placement = place(index, end, items[index].size, power_of(items[index].alignment))
    end = placement.end()
    placement
  })
}

fn leaf_of(items: [Item<Int>]) -> Leaf<Int> {
  Leaf.of(items.map(item => item.stretch()), items.map(item => item.value), proof_only(items))
}

fn expect_same(leaf: Leaf<Int>, items: [Item<Int>], start: Bytes) {
  all = placements(items, start)
  expect leaf.count() == items.size
  expect leaf.stretch().end_from(start) == (all.last()?.end() else start)
  for slot, placement in all {
    expect leaf.placement(slot, 0, start) == placement
    expect leaf.value_at(slot) == items[slot].value
    if placement.padding + placement.size > 0 {
      expect leaf.search(placement.offset - placement.padding, 0, start) == placement
      expect leaf.search(placement.end() - 1, 0, start) == placement
    }
  }
}

// With 15 bits for a size, a leaf starts narrow and has many wraps, until an item widens it.
test "a leaf places its items for any start, however large they are" (seed: u16) {
  size_bits = each(2, 11, 15, 28, 50)
  var rng = random.new(seed), leaf = Leaf<Int>.new(), items = List<Item<Int>>()
  for value in 0..150 {
    var ripple = new_ripple()
    size = rng.below(1 << size_bits)
    if items.is_empty() or (not leaf.is_full() and rng.below(5) < 3) {
      item = Item { size, alignment: 1 << rng.below(rng.below(size_bits + 5) + 1), value }
      slot = rng.below(items.size + 1)
      leaf.insert(slot, item, 0, 0, edit ripple, ripple.change)
      items.insert(slot, item)
    } else if rng.below(2) == 0 {
      slot = rng.below(items.size)
      leaf.resize(slot, size, 0, 0, edit ripple, ripple.change)
      items[slot].size = size
    } else {
      slot = rng.below(items.size)
      expect leaf.remove(slot, 0, 0, edit ripple, ripple.change) == items.remove(slot)
    }

    if value % 5 == 0 { expect_same(leaf, items, rng.below(1 << (size_bits + 6))) }
  }
}

test "an item can be just small enough for a narrow leaf, or just too large" {
  var items = List.filled_by(3, value => Item { size: 1, alignment: 1, value })
  items[1].alignment = each(1, 4, 1 << 15)
  limit = (1 << 16) - items[1].alignment
  var leaf = leaf_of(items)
  for step, size in [limit, limit + 1, (1 << 32) - 4, (1 << 32) - 3, (1 << 32) - 2, 0] {
    var ripple = new_ripple()
    leaf.resize(1, size, 0, 0, edit ripple, ripple.change)
    items[1].size = size
    expect (not leaf.starts.is_wide()) == (step == 0)
    expect_same(leaf, items, 5)
  }
}

// A leaf that's built afresh has no peak or slack left over from an earlier alignment.
test "a leaf places its items for any start after their alignments change" (seed: u16) {
  bits = each(3, 11, 15, 50)
  var rng = random.new(seed)
  var items = List.filled_by(1 + rng.below(leaf_width - 2), value => Item {
    size: rng.below(1 << bits),
    alignment: 1,
    value,
  })

  var leaf = leaf_of(items)
  for _ in 0..40 {
    var ripple = new_ripple()
    (slot, alignment) = (rng.below(items.size), 1 << rng.below(rng.below(bits + 5) + 1))
    leaf.realign(slot, alignment, 0, 0, edit ripple, ripple.change)
    items[slot].alignment = alignment
    expect leaf.summary() == leaf_of(items).summary()
    expect_same(leaf, items, rng.below(1 << (bits + 6)))
  }
}

test "a stricter alignment alone can make an item too large for a narrow leaf" {
  var items = List.filled_by(3, value => Item { size: 1 << 15, alignment: 1, value })
  var leaf = leaf_of(items)
  for step, alignment in [1 << 15, 1 << 16, 1 << 40, 1] {
    var ripple = new_ripple()
    leaf.realign(1, alignment, 0, 0, edit ripple, ripple.change)
    items[1].alignment = alignment
    expect (not leaf.starts.is_wide()) == (step == 0)
    expect_same(leaf, items, 5)
  }
}

// `search` corrects a wrong guess, so only this test and the next would show a poor one.
test "the last start up to an offset is found across any number of wraps" (sizes: [u16]) {
  leaf =
    leaf_of(sizes.first_items(leaf_width - 2).map(size => Item { size, alignment: 1, value: 0 }))
  starts = List.filled_by(leaf_width, slot => leaf.starts.at(slot))
  for start in starts[..=leaf.count()] {
    for offset in [max(start - 1, 0), start, start + 1, start + 70_000] {
      expect leaf.starts.last_up_to(offset) == starts.find_last_where(other => other <= offset)
    }
  }
}

// A guess that's right takes just one placement to confirm.
fn search_at_first_guess(leaf: Leaf<Int>, offsets: [Bytes], start: Bytes) -> List<Placement> {
  offsets.map(offset => {
    tested claim Leaf.placement.calls.size == 1

    leaf.search(offset, 0, start)
  })
}

test "a search's first guess is right from a leaf's strictest item on" (
  shapes: [(u16, u8)],
  start: u32,
) {
  items = shapes.first_items(leaf_width - 2)
    .map(((size, power)) => Item { size, alignment: 1 << Int(power % 12), value: 0 })

  strictest = items.find_max_by(item => item.alignment) else return
  leaf = leaf_of(items)
  for at in placements(items, start)[strictest..].filter(at => at.size > 0) {
    expect search_at_first_guess(leaf, [at.offset, at.end() - 1], start) == [at, at]
  }
}
