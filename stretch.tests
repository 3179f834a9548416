expect align(0, 4) == 0
expect align(13, 2) == 16
expect align(16, 4) == 16
expect align(Int.max_value(), 0) == Int.max_value()
expect align(1, 62) == 1 << 62

test "a summary gives the end of its items from any start" {
  // These are items of 3, 5 and 2 bytes, aligned to 2, 16 and 4.
  summary = Stretch { power: 1, size: 3 }
    .then(Stretch { power: 4, size: 5 })
    .then(Stretch { power: 2, size: 2 })

  expect summary == Stretch { size: 26, power: 4, slack: 12 }
  expect summary.end_from(each(0..=12)) == 26
  expect summary.end_from(each(13..=28)) == 42
}

fn summary_of(shapes: [(u32, Power)]) -> Stretch {
  var summary = Stretch {}
  for (size, power) in shapes { summary = summary.then(Stretch { size, power }) }

  summary
}

test "joining two summaries is exact for any start" (
  first: [(u32, Power)],
  second: [(u32, Power)],
  start: Bytes,
) {
  var end = i128(start), end_from_0 = i128(0)
  for (size, power) in first + second {
    alignment = i128(1 << Int(power))
    end = (end + alignment - 1) / alignment * alignment + size
    end_from_0 = (end_from_0 + alignment - 1) / alignment * alignment + size
  }

  // The sequence refuses such items before it would join their summaries.
  if end_from_0 > Int.max_value() { return }

  expect summary_of(first).then(summary_of(second)).checked_end_from(start) == Int.of(end)
}
