// The spec, done the slow way: a list whose items are laid out one by one. It calls none of the
// package's code, and works in i128 so that it can describe a layout that's too large.

import aligned { Item, Placement, Sequence }

pub data Model { items: List<Item<Int>> = [] }

pub data Span { padded_from: i128, offset: i128, end: i128 }

pub fn Model.spans(self) -> List<Span> {
  var spans = List<Span>(), end = i128(0)
  for item in @items {
    excess = end % item.alignment
    offset = if excess == 0 { end } else { end - excess + item.alignment }
    spans.push(Span { padded_from: end, offset, end: offset + item.size })
    end = offset + item.size
  }

  spans
}

pub fn Model.end(self) -> i128 { @spans().last()?.end else 0 }

pub fn Model.placements(self) -> List<Placement> {
  spans = @spans()
  List.filled_by(spans.size, index => Placement {
    index,
    offset: Int(spans[index].offset),
    size: @items[index].size,
    alignment: @items[index].alignment,
    padding: Int(spans[index].offset - spans[index].padded_from),
  })
}

pub fn Model.expect_same_layout(self, sequence: Sequence<Int>) {
  expect sequence.count() == @items.size
  expect sequence.end() == @end()
  for index, placement in @placements() {
    expect sequence.placement(index) == placement
    expect sequence.offset(index) == placement.offset
    expect sequence.value(index) == @items[index].value
  }
}
