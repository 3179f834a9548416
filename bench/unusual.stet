// Times sequences that are unlike the one in load.stet, since tuning for that could slow them down.

import aligned { Item, Sequence, TooLarge }
import random

const calls = 300_000

// The total is printed so that the compiler can't drop the work.
fn time(name: Str, call: fn(Int) -> Int fails TooLarge) {
  start = Clock.monotonic()
  var total = 0
  for step in 0..calls { total += call(step) }
  nanoseconds = (Clock.monotonic() - start).micros() * 1000 / calls
  Console.print("{name.pad_end(38)}{"{nanoseconds}".pad_start(5)} ns   (total {total})")
}

// Each step replaces an item, resizes another and finds a third.
fn time_edits(name: Str, count: Size, size_limit: Int, power_limit: Int) {
  var rng = random.new(1), sequence = Sequence<Int>.new()
  for value in 0..count {
    sequence.push(random_item(edit rng, size_limit, power_limit, value))
  }

  time(name, step => {
    item = random_item(edit rng, size_limit, power_limit, step)
    moves = sequence.insert(rng.below(count), item).size
      + sequence.remove(rng.below(count)).1.size
      + sequence.resize(rng.below(count), rng.below(size_limit)).size
    moves + Int(sequence.find(rng.below(sequence.end() + 1)) is :item(_))
  })
}

fn random_item(edit rng: random.Rng, size_limit: Int, power_limit: Int, value: Int) -> Item<Int> {
  Item { size: rng.below(size_limit), alignment: 1 << rng.below(power_limit), value }
}

fn main() {
  time("make 4 items, and drop them", step => {
    var sequence = Sequence<Int>.new()
    for value in 0..4 {
      sequence.push(Item { size: step % 50, alignment: 1 << value, value })
    }

    sequence.offset(3)
  })

  time_edits("edit 8 items", 8, size_limit: 100, power_limit: 5)
  time_edits("edit 100,000 empty items", 100_000, size_limit: 1, power_limit: 5)
  time_edits("edit 100,000 of up to 1 GB", 100_000, size_limit: 1 << 30, power_limit: 13)
  time_edits("edit 100,000 aligned to up to 2^40", 100_000, size_limit: 100, power_limit: 41)

  var rng = random.new(2), sequence = Sequence<Int>.new()
  for value in 0..100_000 { sequence.push(Item { size: 3, alignment: 1, value }) }
  time("add and remove the strictest item", step => {
    index = rng.below(100_000)
    moves = sequence.insert(index, Item { size: 1, alignment: 4096, value: step })
    moves.size + sequence.remove(index).1.size
  })

  time("push, and remove the first item", step => {
    sequence.push(Item { size: 3, alignment: 2, value: step })
    sequence.remove(0).1.size
  })
}
