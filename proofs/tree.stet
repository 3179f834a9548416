// Facts about how a branch's items are made up of its children's.

part of tree

proof fn one_more_child<T: Owned>(children: [Tree<T>], at: Int) {
  require 0 <= at < children.size

  claim identical(items_of(children[..at + 1]), items_of(children[..at]) + children[at].items())
  claim every start: Int {
    end_of(items_of(children[..at + 1]), start)
      == end_of(children[at].items(), end_of(items_of(children[..at]), start))
  } by {
    end_of_joined(items_of(children[..at]), children[at].items(), start)
  }
}

proof fn around_child<T: Owned>(children: [Tree<T>], at: Int) {
  require 0 <= at < children.size

  claim identical(
    items_of(children),
    items_of(children[..at]) + children[at].items() + items_of(children[at + 1..]),
  )

  one_more_child(children, at)
  flat_map_join(children[..at + 1], children[at + 1..], tree => tree.node.items())
}

proof fn placed_in_child<T: Owned>(children: [Tree<T>], at: Int, first: Int, start: Int) {
  require 0 <= at < children.size

  spec before = items_of(children[..at])
  claim every placement: Placement {
    if is_placed(placement, children[at].items(), first + before.size, end_of(before, start)) {
      is_placed(placement, items_of(children), first, start)
    }
  } by {
    around_child(children, at)
  }
}

proof fn one_child_changed<T: Owned>(before: [Tree<T>], after: [Tree<T>], at: Int) {
  require 0 <= at < before.size, after.size == before.size
  require identical(after[..at], before[..at]), identical(after[at + 1..], before[at + 1..])

  spec earlier = items_of(before[..at])
  spec later = items_of(before[at + 1..])

  claim identical(items_of(before), earlier + before[at].items() + later)
  claim identical(items_of(after), earlier + after[at].items() + later)
}

proof fn two_children_make_one<T: Owned>(apart: [Tree<T>], joined: [Tree<T>], at: Int) {
  require 0 <= at < joined.size, apart.size == joined.size + 1
  require identical(apart[..at], joined[..at]), identical(apart[at + 2..], joined[at + 1..])
  require identical(apart[at].items() + apart[at + 1].items(), joined[at].items())

  claim identical(items_of(apart), items_of(joined))

  around_child(joined, at)
  one_more_child(apart, at)
}
