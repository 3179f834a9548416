// The sequences, items and values that several files of tests use.

import aligned { Item, Sequence }
import random
import ./model { Model }

pub fn sequence_of<T: Owned + Copy>(items: [Item<T>]) -> Sequence<T> {
  var sequence = Sequence<T>.new()
  for item in items { sequence.push(item) }
  sequence
}

// Makes a sequence from sizes and alignments. Each item's value is its first index.
pub fn numbered(shapes: [(Int, Int)]) -> Sequence<Int> {
  sequence_of(List.filled_by(shapes.size, value => {
    (size, alignment) = shapes[value]
    Item { size, alignment, value }
  }))
}

pub fn with_model(items: [Item<Int>]) -> (Sequence<Int>, Model) {
  (sequence_of(items), Model { items: copy items })
}

// An alignment as an exponent, for a test to generate.
pub type Power = Int where 0 <= it <= 62

// How to draw random items.
pub data Mix {
  size_limit: Int,
  power_limit: Int,

  // If so, each alignment is half as common as the one before, as in a real file, so that a change
  // can travel a long way. Otherwise all those under the limit are equally common.
  is_tapered: Bool = true,

  // One size and one alignment in this many may be far over the limits.
  rarity: Int? = none,
}

// A value that's drawn is all but sure to be one that no other item has.
pub fn Mix.item(self, edit rng: random.Rng, value: Int? = none) -> Item<Int> {
  power = if @is_rare(edit rng) {
    rng.below(41)
  } else if @is_tapered {
    (1 + rng.below(1 << @power_limit)).trailing_zeros()
  } else {
    rng.below(@power_limit)
  }

  size_limit = if @is_rare(edit rng) { 1 << rng.below(41) } else { @size_limit }
  Item { size: rng.below(size_limit), alignment: 1 << power, value: value else rng.below(1 << 60) }
}

fn Mix.is_rare(self, edit rng: random.Rng) -> Bool {
  @rarity is some(rarity) and rng.below(rarity) == 0
}

// Each item's value is its index.
pub fn Mix.numbered_items(self, edit rng: random.Rng, count: Size) -> List<Item<Int>> {
  List.filled_by(count, value => @item(edit rng, value))
}

pub fn Mix.items(self, edit rng: random.Rng, count: Size) -> List<Item<Int>> {
  List.filled_by(count, _ => @item(edit rng))
}

// A value that can't be copied.
pub unique type Ticket { pub number: Int }

pub fn ticket(number: Int) -> Item<Ticket> {
  Item { size: 1, alignment: 1, value: Ticket { number } }
}
