// A branch's items, as the parts that its children have.

import ../item { Item }
import ../layout {
  are_within_limit, differ_in_value, end_of, end_of_joined, fits, fits_at, halves_fit,
  have_same_shapes, inside_part, later_start_ends_later, lies_at,
}
import ../stretch { Bytes, agree, joined_slack_agrees, low_bits_of }
import ../summary {
  none_is_stricter, slack_is_small, slack_of, slack_of_joined, strictest_of, strictest_of_joined,
}

pub type Parts<T: Owned> = List<List<Item<T>>>

pub spec fn joined<T: Owned>(parts: Parts<T>) -> [Item<T>] {
  opaque

  claim if parts.size == 0 { result.size == 0 }
  claim if parts.size == 1 { identical(result, parts[0]) }

  parts.flat_map(items => items)
}

// An unused slot has no items.
pub spec fn part_at<T: Owned>(parts: Parts<T>, slot: Int) -> [Item<T>] {
  if 0 <= slot < parts.size { parts[slot] } else { [] }
}

pub spec fn items_before<T: Owned>(parts: Parts<T>, slot: Int) -> [Item<T>] {
  opaque

  claim if slot <= 0 { result.size == 0 }
  claim if slot >= parts.size { identical(result, joined(parts)) }

  joined(parts[..min(max(slot, 0), parts.size)])
}

pub spec fn differ_at<T: Owned>(a: Parts<T>, b: Parts<T>, slot: Int) -> Bool {
  0 <= slot < a.size
    and a.size == b.size
    and every other in 0..a.size { other == slot or identical(a[other], b[other]) }
}

pub proof fn parts_join<T: Owned>(a: Parts<T>, b: Parts<T>) {
  claim identical(joined(a + b), joined(a) + joined(b))
}

pub proof fn one_more_part<T: Owned>(parts: Parts<T>, slot: Int, start: Int) {
  spec (earlier, through) = (items_before(parts, slot), items_before(parts, slot + 1))

  require slot >= 0

  claim identical(through, earlier + part_at(parts, slot))
  claim end_of(through, start) == end_of(part_at(parts, slot), end_of(earlier, start))
  claim strictest_of(through) == max(strictest_of(earlier), strictest_of(part_at(parts, slot)))

  if slot < parts.size { parts_join(parts[..slot], [parts[slot]]) }

  end_of_joined(earlier, part_at(parts, slot), start)
  strictest_of_joined(earlier, part_at(parts, slot))
}

pub proof fn around_part<T: Owned>(parts: Parts<T>, slot: Int) {
  require 0 <= slot < parts.size

  claim identical(
    joined(parts),
    items_before(parts, slot) + parts[slot] + joined(parts[slot + 1..]),
  )

  one_more_part(parts, slot, 0)
  parts_join(parts[..slot + 1], parts[slot + 1..])
}

pub proof fn parts_are_in_order<T: Owned>(parts: Parts<T>, from: Int, to: Int, start: Int) {
  spec (a, b) = (items_before(parts, from), items_before(parts, to))

  require 0 <= from <= to, start >= 0
  decreases to

  claim a.size <= b.size and identical(b[..a.size], a)
  claim end_of(a, start) <= end_of(b, start) and strictest_of(a) <= strictest_of(b)
  claim if from < to { strictest_of(part_at(parts, from)) <= strictest_of(b) }

  if from < to {
    parts_are_in_order(parts, from, to - 1, start)
    one_more_part(parts, to - 1, start)
  }
}

pub proof fn part_fits<T: Owned>(parts: Parts<T>, slot: Int) {
  require slot >= 0, fits(joined(parts))

  claim fits(items_before(parts, slot)) and fits(items_before(parts, slot + 1))
  claim fits(part_at(parts, slot))

  parts_are_in_order(parts, slot + 1, max(slot + 1, parts.size), 0)
  one_more_part(parts, slot, 0)
  later_start_ends_later(part_at(parts, slot), 0, end_of(items_before(parts, slot), 0))
}

pub proof fn part_lies_at<T: Owned>(
  parts: Parts<T>,
  all: [Item<T>],
  first: Int,
  start: Int,
  slot: Int,
) {
  spec earlier = items_before(parts, slot)

  require lies_at(joined(parts), all, first, start), 0 <= slot < parts.size

  claim lies_at(parts[slot], all, first + earlier.size, end_of(earlier, start))

  around_part(parts, slot)
  inside_part(joined(parts), all, first, start, earlier.size)
}

pub proof fn same_parts_before<T: Owned>(a: Parts<T>, b: Parts<T>, count: Int) {
  require 0 <= count <= min(a.size, b.size), every slot in 0..count { identical(a[slot], b[slot]) }

  claim every slot in 0..count + 1 { identical(items_before(a, slot), items_before(b, slot)) }
}

pub proof fn one_part_changed<T: Owned>(now: Parts<T>, was: Parts<T>, changed: Int) {
  spec (earlier, later) = (items_before(was, changed), joined(was[changed + 1..]))

  require differ_at(now, was, changed)

  claim identical(items_before(now, changed), earlier)
  claim identical(joined(was), earlier + was[changed] + later)
  claim identical(joined(now), earlier + now[changed] + later)

  around_part(now, changed)
}

pub proof fn later_parts_follow<T: Owned>(now: Parts<T>, was: Parts<T>, changed: Int, slot: Int) {
  spec (a, b) = (items_before(now, slot), items_before(was, slot))

  require differ_at(now, was, changed), slot >= 0
  decreases slot

  claim a.size == b.size + if slot > changed { now[changed].size - was[changed].size } else { 0 }
  claim if strictest_of(now[changed]) == strictest_of(was[changed]) {
    strictest_of(a) == strictest_of(b)
  }

  if slot > 0 {
    later_parts_follow(now, was, changed, slot - 1)
    one_more_part(now, slot - 1, 0)
    one_more_part(was, slot - 1, 0)
  }
}

// Whether a word's low bits are the slack of the items before a slot.
pub spec fn has_slack_before<T: Owned>(word: Bytes, parts: Parts<T>, slot: Int) -> Bool {
  low_bits_of(word, strictest_of(items_before(parts, slot))) == slack_of(items_before(parts, slot))
}

// Each part decides just the bits by which it's stricter than the parts before it.
pub proof fn slack_of_one_more_part<T: Owned>(word: Bytes, parts: Parts<T>, slot: Int) {
  spec (earlier, items) = (items_before(parts, slot), part_at(parts, slot))
  spec n = slack_of(items) - end_of(earlier, 0)

  require slot >= 0, fits(joined(parts))

  claim has_slack_before(word, parts, slot + 1)
    == (has_slack_before(word, parts, slot)
      and agree(word, n, strictest_of(earlier), strictest_of(items)))

  part_fits(parts, slot)
  one_more_part(parts, slot, 0)
  slack_of_joined(earlier, items)
  slack_is_small(earlier)
  joined_slack_agrees(word, slack_of(earlier), strictest_of(earlier), n, strictest_of(items))
}

pub proof fn rest_begins_in_part<T: Owned>(parts: Parts<T>, slot: Int, index: Int, start: Int) {
  spec inner = index - items_before(parts, slot).size

  require 0 <= slot < parts.size, 0 <= inner < parts[slot].size

  claim index < joined(parts).size
    and end_of(joined(parts)[index..], start)
      == end_of(joined(parts[slot + 1..]), end_of(parts[slot][inner..], start))

  around_part(parts, slot)
  end_of_joined(parts[slot][inner..], joined(parts[slot + 1..]), start)
}

pub proof fn rest_after_part<T: Owned>(parts: Parts<T>, slot: Int, start: Int) {
  require 0 <= slot < parts.size

  claim end_of(joined(parts[slot..]), start)
    == end_of(joined(parts[slot + 1..]), end_of(parts[slot], start))

  parts_join([parts[slot]], parts[slot + 1..])
  end_of_joined(parts[slot], joined(parts[slot + 1..]), start)
}

pub proof fn one_value_changed<T: Owned>(now: Parts<T>, was: Parts<T>, slot: Int, index: Int) {
  require differ_at(now, was, slot)
  require differ_in_value(now[slot], was[slot], index - items_before(was, slot).size)

  claim differ_in_value(joined(now), joined(was), index) and have_same_shapes(now[slot], was[slot])
  claim identical(joined(now)[index], now[slot][index - items_before(was, slot).size])
  claim identical(joined(was)[index], was[slot][index - items_before(was, slot).size])

  one_part_changed(now, was, slot)
}

pub proof fn same_shapes_before<T: Owned>(now: Parts<T>, was: Parts<T>, changed: Int, slot: Int) {
  require differ_at(now, was, changed), have_same_shapes(now[changed], was[changed]), slot >= 0
  decreases slot

  claim have_same_shapes(items_before(now, slot), items_before(was, slot))

  if slot > 0 {
    same_shapes_before(now, was, changed, slot - 1)
    one_more_part(now, slot - 1, 0)
    one_more_part(was, slot - 1, 0)
  }
}

pub proof fn range_splits<T: Owned>(parts: Parts<T>, from: Int, middle: Int, to: Int) {
  require 0 <= from <= middle <= to <= parts.size

  claim identical(joined(parts[from..to]), joined(parts[from..middle]) + joined(parts[middle..to]))
}

pub proof fn range_is_replaced<T: Owned>(parts: Parts<T>, from: Int, to: Int, groups: Parts<T>) {
  require 0 <= from <= to <= parts.size, identical(joined(groups), joined(parts[from..to]))

  claim identical(joined(parts[..from] + groups + parts[to..]), joined(parts))

  range_splits(parts, 0, from, to)
  range_splits(parts, 0, to, parts.size)
  parts_join(parts[..from], groups)
}

// A push adds some items to the last part, and may divide it in two.
pub proof fn last_parts_changed<T: Owned>(now: Parts<T>, was: Parts<T>, added: [Item<T>]) {
  spec last = was.size - 1

  require 0 < was.size <= now.size <= was.size + 1,
    every slot in 0..last { identical(now[slot], was[slot]) }
  require identical(now[last] + part_at(now, last + 1), was[last] + added)

  claim identical(joined(now), joined(was) + added)

  one_more_part(was, last, 0)
  one_more_part(now, last, 0)
  one_more_part(now, last + 1, 0)
}

pub proof fn last_part_is_as_strict<T: Owned>(now: Parts<T>, was: Parts<T>, added: [Item<T>]) {
  spec last = was.size - 1

  require 0 < was.size <= now.size <= was.size + 1,
    every slot in 0..last { identical(now[slot], was[slot]) }
  require identical(joined(now), joined(was) + added)

  claim strictest_of(items_before(now, last + 1))
    == max(strictest_of(items_before(now, last)), strictest_of(now[last]))
  claim strictest_of(was[last])
    <= max(strictest_of(items_before(now, last + 1)), strictest_of(part_at(now, last + 1)))

  strictest_of_joined(joined(was), added)
  one_more_part(was, last, 0)
  one_more_part(now, last, 0)
  one_more_part(now, last + 1, 0)
}

pub proof fn parts_fit<T: Owned>(parts: Parts<T>, from: Int, to: Int) {
  require fits_at(joined(parts), 0, 0), 0 <= from <= to <= parts.size

  claim fits_at(joined(parts[from..to]), 0, 0)

  range_splits(parts, 0, to, parts.size)
  range_splits(parts, 0, from, to)
  halves_fit(joined(parts[..to]), joined(parts[to..]))
  halves_fit(joined(parts[..from]), joined(parts[from..to]))
}

pub proof fn looser_parts_add_nothing<T: Owned>(parts: Parts<T>, from: Int, to: Int) {
  spec power = strictest_of(items_before(parts, from))

  require 0 <= from <= to, every slot in from..to { strictest_of(part_at(parts, slot)) <= power }
  decreases to

  claim every slot in from..to + 1 { strictest_of(items_before(parts, slot)) == power }

  if from < to {
    looser_parts_add_nothing(parts, from, to - 1)
    one_more_part(parts, to - 1, 0)
  }
}

pub proof fn looser_parts_are_within<T: Owned>(parts: Parts<T>, from: Int, to: Int, limit: Int) {
  require 0 <= from <= to, every slot in from..to { strictest_of(part_at(parts, slot)) <= limit }
  decreases to

  claim are_within_limit(
    joined(parts),
    items_before(parts, from).size,
    items_before(parts, to).size,
    limit,
  )

  if from < to {
    looser_parts_are_within(parts, from, to - 1, limit)
    one_more_part(parts, to - 1, 0)
    none_is_stricter(part_at(parts, to - 1))
    if to <= parts.size { around_part(parts, to - 1) }
  }
}
