// Facts about how a branch's items are made up of its children's.

part of tree

proof fn one_more_child<T: Owned>(children: [Tree<T>], at: Int) {
  require 0 <= at < children.size

  claim identical(items_of(children[..at + 1]), items_of(children[..at]) + children[at].items())
  claim every start: Int {
    end_of(items_of(children[..at + 1]), start)
      == end_of(children[at].items(), end_of(items_of(children[..at]), start))
  } by {
    end_of_joined(items_of(children[..at]), children[at].items(), start)
  }
}

proof fn around_child<T: Owned>(children: [Tree<T>], at: Int) {
  require 0 <= at < children.size

  claim identical(
    items_of(children),
    items_of(children[..at]) + children[at].items() + items_of(children[at + 1..]),
  )

  one_more_child(children, at)
  flat_map_join(children[..at + 1], children[at + 1..], tree => tree.node.items())
}

proof fn placed_in_child<T: Owned>(children: [Tree<T>], at: Int, first: Int, start: Int) {
  require 0 <= at < children.size

  spec before = items_of(children[..at])
  claim every placement: Placement {
    if is_placed(placement, children[at].items(), first + before.size, end_of(before, start)) {
      is_placed(placement, items_of(children), first, start)
    }
  } by {
    around_child(children, at)
    placed_in_middle(
      placement,
      before,
      children[at].items(),
      items_of(children[at + 1..]),
      first,
      start,
    )
  }
}
