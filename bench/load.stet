// Times the life of a large asset file: a million items are pushed, and then come five million
// lookups and edits, with a visit to every item after each 500,000.
//
// Standard output has a checksum of every answer, and the times go to standard error.

import aligned { Item, Move, Placement, Sequence }
import random

const items = 1_000_000
const rounds = 10
const calls_per_round = 500_000
const largest_size = 2000

// A call that's close to the one before is within this many items of it.
const reach = 16

// `index` and `offset` are where the latest call was, as far as its answer told.
type Caller { rng: random.Rng, index: Int = 0, offset: Int = 0, checksum: Int = 0 }

fn Caller.note(edit self, answer: Int) { @checksum = @checksum *% 31 +% answer }

fn Caller.new_item(edit self, value: Int) -> Item<Int> {
  draw = @rng.below(1000)
  power = if draw == 0 { 12 } else if draw <= 50 { 8 } else { draw % 3 * 2 }
  Item { size: @rng.below(largest_size + 1), alignment: 1 << power, value }
}

fn Caller.pick(edit self, is_close: Bool, latest: Int, distance: Int, limit: Int) -> Int {
  if not is_close { return @rng.below(limit) }
  (latest - distance + @rng.below(2 * distance + 1)).clamp(0, limit - 1)
}

fn Caller.read_placement(edit self, at: Placement) {
  (@index, @offset) = (at.index, at.offset)
  @note(at.index + at.offset + 3 * at.size + 5 * at.alignment + 7 * at.padding)
}

fn Caller.read_moves(edit self, moves: [Move]) {
  for move in moves {
    @note(move.index + 3 * move.count + 5 * move.old_offset + 7 * move.new_offset + 11 * move.size)
  }

  if moves.size > 0 {
    @offset = min(moves[0].new_offset, moves[moves.size - 1].new_offset)
  }
}

fn Caller.call(edit self, edit file: Sequence<Int>) {
  draw = @rng.below(20)
  (kind, is_close) = (draw / 2, draw % 2 == 0)
  if kind < 2 {
    match file.find(@pick(is_close, @offset, reach * largest_size / 2, file.end())) {
      :item(at) => @read_placement(at)
      :padding(gap) => {
        (@index, @offset) = (gap.next_index, gap.offset)
        @note(gap.next_index + gap.offset + 3 * gap.size)
      }
      :outside => panic("the offset is before the end")
    }

    return
  }

  @index = @pick(is_close, @index, reach, file.count())
  match kind {
    2 | 3 => {
      @offset = file.offset(@index)
      @note(@offset)
    }
    4 | 5 => @read_placement(file.placement(@index))
    6 | 7 => @read_moves(file.resize(@index, @rng.below(largest_size + 1)))
    8 => @read_moves(file.insert(@index, @new_item(@index)))
    else => {
      (item, moves) = file.remove(@index)
      @note(item.value + item.size + item.alignment)
      @read_moves(moves)
    }
  }
}

fn Caller.write_contents(edit self, file: Sequence<Int>) {
  var total = 0
  file.each((at, value) => { total += at.offset + at.size + value })
  @note(total)
}

fn main() {
  var caller = Caller { rng: random.new(1) }, file = Sequence<Int>.new()
  start = Clock.monotonic()
  for value in 0..items { file.push(caller.new_item(value)) }
  pushing = Clock.monotonic() - start

  var calling = 0s, visiting = 0s
  for _ in 0..rounds {
    before_calls = Clock.monotonic()
    for _ in 0..calls_per_round { caller.call(edit file) }
    before_visit = Clock.monotonic()
    caller.write_contents(file)
    calling += before_visit - before_calls
    visiting += Clock.monotonic() - before_visit
  }

  Log.line("pushes {pushing.ms()} ms, calls {calling.ms()} ms, visits {visiting.ms()} ms")
  Console.print("{file.count()} items, {file.end()} bytes, checksum {caller.checksum}")
}
