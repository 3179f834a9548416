import random

// Pushes items, whose values are their indexes. `shape_at` gives each one's size and alignment.
fn tree_of(count: Size, shape_at: fn(Size) -> (Int, Int)) -> Tree<Int> {
  var tree = Tree<Int>.new()
  for value in 0..count {
    (size, alignment) = shape_at(value)
    tree.push(Item { size, alignment, value })
  }

  tree
}

// Returns the height. Every leaf is at one depth and only the last branch at a depth is sparse,
// which is what keeps the height logarithmic.
fn checked_height(tree: Tree<Int>) -> Int {
  body = tree.root.summaries().first() else Summary {}
  expect (tree.body_count, tree.body) == (body.count, body.stretch)
  expect tree.count == body.count + tree.tail.count()
  expect tree.end == body.stretch.then(tree.tail.stretch()).size
  if tree.root.size() == 0 { return 1 }

  height_of(tree.root, 0, is_last: true)
}

fn height_of(nodes: Nodes<Int>, at: Size, is_last: Bool) -> Int {
  expect not nodes.is_full(at)
  :branches(branches) = nodes else return 1

  Branch { children, directory } = branches[at]
  expect children.size() >= 2
    and directory == Directory.of<Int>(children.summaries(), proof_only([]))
  heights = List.filled_by(children.size(), slot => {
    is_child_last = is_last and slot == children.size() - 1
    expect (is_child_last and children is :branches(_)) or not children.is_sparse(slot)
    height_of(children, slot, is_child_last)
  })

  expect heights.all(height => height == heights[0])
  heights[0] + 1
}

type Where = front | middle | back | anywhere

fn Where.index_below(self, limit: Size, edit rng: random.Rng) -> Size {
  match self {
    :front => 0
    :middle => limit / 2
    :back => limit - 1
    :anywhere => rng.below(limit)
  }
}

test "the tree stays balanced and in order, wherever it grows and shrinks" {
  (grows, shrinks) = (each(Where.all), each(Where.all))
  var rng = random.new(1), tree = Tree<Int>.new(), values = List<Int>()
  for value in 0..8000 {
    index = grows.index_below(tree.count + 1, edit rng)
    _ = tree.change(index, :insert(Item { size: value % 7, alignment: 1 << (value % 5), value }))
    values.insert(index, value)
    if value % 50 == 0 { expect checked_height(tree) <= 3 }
  }

  expect checked_height(tree) == 3
  while tree.count > 0 {
    index = shrinks.index_below(tree.count, edit rng)
    expect tree.change(index, :remove).removed?.value == values.remove(index)
    if tree.count % 50 == 0 { expect checked_height(tree) <= 3 }
  }

  expect checked_height(tree) == 1
}

// Removals leave nodes nearly sparse, and a run of inserts then fills one up among them.
test "the tree stays balanced when it's thinned and grown in turn" (seed: u32) {
  var rng = random.new(seed), tree = Tree<Int>.new()
  for _ in 0..3 {
    (high, low) = (2000 + rng.below(4000), rng.below(2000))
    while tree.count < high {
      (index, is_push) = (rng.below(tree.count + 1), rng.below(8) == 0)
      for value in 0..rng.below(100) {
        item = Item { size: 1, alignment: 1, value }
        if is_push { tree.push(item) } else { _ = tree.change(index, :insert(item)) }
      }

      expect checked_height(tree) <= 3
    }

    while tree.count > low {
      _ = tree.change(rng.below(tree.count), :remove)
      if tree.count % 100 == 0 { expect checked_height(tree) <= 3 }
    }
  }
}

// Returns how many items each leaf has, in the first of the lowest branches.
fn first_leaf_counts(nodes: Nodes<Int>) -> List<Size> {
  match nodes {
    :leaves(leaves) => leaves.map(leaf => leaf.count())
    :branches(branches) => first_leaf_counts(branches[0].children)
  }
}

// The three leaves' items fit in two, so this insert takes a child from their branch.
test "a branch stays a quarter full when a leaf fills up between two thin ones" {
  var tree = tree_of(4000, _ => (1, 1))
  while first_leaf_counts(tree.root).size > 8 { _ = tree.change(0, :remove) }
  for slot in 0..3 {
    while first_leaf_counts(tree.root)[slot] > 16 { _ = tree.change(16 * slot, :remove) }
  }

  expect first_leaf_counts(tree.root) == [16, 16, 16, 54, 54, 54, 54, 54]
  expect checked_height(tree) == 3
  for value in 16..63 {
    _ = tree.change(20, :insert(Item { size: 1, alignment: 1, value }))
  }

  expect checked_height(tree) == 3
}

test "pushes fill their nodes, and mix with edits at the back" {
  var rng = random.new(2), tree = Tree<Int>.new(), values = List<Int>()
  edits_in_100 = each(0, 3, 30)
  for value in 0..6000 {
    item = Item { size: value % 7, alignment: 1 << (value % 5), value }
    index = max(tree.count - 1 - rng.below(80), 0)
    if tree.count == 0 or rng.below(100) >= edits_in_100 {
      tree.push(item)
      values.push(value)
    } else if rng.below(2) == 0 {
      _ = tree.change(index, :insert(item))
      values.insert(index, value)
    } else {
      expect tree.change(index, :remove).removed?.value == values.remove(index)
    }

    if value % 10 == 0 { expect checked_height(tree) <= 3 }
  }

  var visited = List<Int>()
  tree.each(0, tree.count, (_, value) => visited.push(value))
  expect visited == values
  expect leaf_count(tree.root) <= values.size / 45
}

fn leaf_count(nodes: Nodes<Int>) -> Int {
  :branches(branches) = nodes else return nodes.size()
  branches.sum(branch => leaf_count(branch.children))
}

// Makes some edits, and returns how many moves each had. Apart from an edit's own path, its ripple
// may enter one node at each of the three lower levels for each move, and for the item that absorbs
// it. Counting those shows a needless walk, which a time limit only would in a far larger tree.
fn edit_counting_nodes(edit tree: Tree<Int>, edits: [(Size, Request<Int>)]) -> List<Size> {
  expect checked_height(tree) == 4
  edits.map(((index, request)) => {
    tested claim Nodes.spread.calls.size <= 3 * (result + 1)

    tree.change(index, request).moves.size
  })
}

test "an edit doesn't enter the nodes between its moves" {
  count = 100_000
  var tree = tree_of(count, index => {
    alignment = if index == count - 200 { 4 } else if index == count - 100 { 16 } else { 1 }
    (16, alignment)
  })

  expect edit_counting_nodes(edit tree, [(0, :resize(17)), (0, :resize(16))]) == [3, 3]
}

test "an edit enters few nodes, however the strict items are scattered" {
  var rng = random.new(each(0..4))
  var tree = tree_of(50_000, _ => {
    power = (1 + rng.below(1 << 16)).trailing_zeros() - rng.below(8)
    (rng.below(20), 1 << max(power, 0))
  })

  var edits = List<(Size, Request<Int>)>()
  for value in 0..20 {
    item = Item { size: rng.below(5000), alignment: 1 << rng.below(8), value }
    edits.push((rng.below(tree.count), :insert(item)))
    edits.push((rng.below(tree.count), :resize(rng.below(5000))))
    edits.push((rng.below(tree.count), :remove))
  }

  expect edit_counting_nodes(edit tree, edits).any(moves => moves >= 4)
}

// Each item is made the strictest of all and then loosened, so every node above it changes its
// peak.
test "a change of alignment keeps the summaries exact, and enters few nodes" {
  var rng = random.new(each(0..2))
  var tree = tree_of(50_000, _ => {
    power = (1 + rng.below(1 << 16)).trailing_zeros()
    (rng.below(20), 1 << power)
  })

  for index in [0, rng.below(tree.count), rng.below(tree.count), tree.count - 1] {
    (was, end) = (tree.placement(index), tree.end)
    _ = edit_counting_nodes(edit tree, [(index, :realign(1 << 20))])
    expect tree.strictest() == 20 and tree.placement(index).offset % (1 << 20) == 0
    _ = edit_counting_nodes(edit tree, [(index, :realign(was.alignment))])
    expect tree.placement(index) == was and tree.end == end and checked_height(tree) == 4
  }
}

// A push goes down the last nodes, and at each level reads no more than one branch's children.
fn push_counting_nodes(edit tree: Tree<Int>, count: Size) {
  _ = List.filled_by(count, value => {
    tested claim Nodes.push.calls.size <= 4 and Nodes.summary.calls.size <= 3 * branch_width

    tree.push(Item { size: 1, alignment: 2, value })
  })
}

// Clears the value at each index, and returns it with the next, which may be in another leaf. A
// walk that went on past its range would give the same answers, but far more slowly.
fn visit_counting_nodes(edit tree: Tree<Int>, indexes: [Size]) -> List<List<Int>> {
  expect checked_height(tree) == 4
  indexes.map(index => {
    tested claim Nodes.edit_value.calls.size <= 4
    tested claim Nodes.each.calls.size <= 7 and Leaf.each.calls.size <= 2

    tree.edit_value(index, (edit value) => { value = 0 })
    var values = List<Int>()
    tree.each(index, index + 2, (_, value) => values.push(value))
    values
  })
}

test "a push, a short visit and an edit of a value only enter the nodes on their way" {
  var tree = Tree<Int>.new()
  push_counting_nodes(edit tree, 50_000)

  // A leaf ends at 53, a branch at 1,511, a branch of branches at 42,335 and the body at 49,949.
  indexes: List<Size> = [1, 53, 1511, 25_000, 42_335, 49_949, 49_998]
  visited = visit_counting_nodes(edit tree, indexes)
  for k, index in indexes { expect visited[k] == [0, index + 1] }
}

test "the next stricter item is found from anywhere" {
  var rng = random.new(each(0..3))
  powers = List.filled_by(each(0, 30, 54, 4000), _ => (1 + rng.below(1 << 12)).trailing_zeros())
  tree = tree_of(powers.size, index => (1, 1 << powers[index]))
  for limit in [0, 3, 7, 10, 64] {
    var next = tree.count
    for from in reverse 0..=tree.count {
      if from < tree.count and powers[from] > limit { next = from }
      expect tree.next_over(from, i8(limit)) == next
    }
  }
}

fn change_counting_nodes(edit tree: Tree<Int>, index: Size, request: Request<Int>) -> Item<Int>? {
  removed = [request].map(asked => {
    tested claim Nodes.spread.calls.size == 0

    tree.change_quietly(index, asked)
  })

  removed[0]
}

test "a quiet edit leaves the tree that a plain one does, and enters no node for its moves" {
  var rng = random.new(each(0..3)), tree = Tree<Int>.new(), twin = Tree<Int>.new()
  for value in 0..4000 {
    item = Item { size: rng.below(20), alignment: 1 << rng.below(1 + value / 200), value }
    request: Request<Int> = match if tree.count == 0 { 0 } else { rng.below(5) } {
      0..=2 => :insert(item)
      3 => :resize(item.size)
      else => :remove
    }

    index = rng.below(tree.count + Int(request is :insert(_)))
    removed = twin.change(index, request).removed
    expect change_counting_nodes(edit tree, index, request) == removed
    expect (tree.count, tree.end) == (twin.count, twin.end)
  }

  expect checked_height(tree) == checked_height(twin)
  for index in 0..tree.count {
    expect tree.placement(index) == twin.placement(index) and tree.value(index) == twin.value(index)
  }
}
