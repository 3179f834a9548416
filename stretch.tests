expect align(0, 16) == 0
expect align(13, 4) == 16
expect align(16, 16) == 16
expect align(Int.max_value(), 1) == Int.max_value()
expect align(1, 1 << 62) == 1 << 62

test "a summary gives the end of its items from any start" {
  // These are items of 3, 5 and 2 bytes, aligned to 2, 16 and 4.
  summary = Stretch { alignment: 2, tail: 3 }
    .then(Stretch { alignment: 16, tail: 5 })
    .then(Stretch { alignment: 4, tail: 2 })

  expect summary == Stretch { lead: 4, alignment: 16, tail: 10 }
  expect summary.end_from(each(0..=12)) == 26
  expect summary.end_from(each(13..=28)) == 42
}
