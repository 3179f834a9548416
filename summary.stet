// What a node tells its parent about itself.

import ./stretch { Stretch }

// A node's front is the items before the first of its strictest ones. Most ripples cross the front
// unchanged and begin a move just after it, which the parent can then report without reading the
// node.
pub data Summary { count: Int = 0, stretch: Stretch = Stretch {}, front: Front = Front {} }

pub data Front { count: Int = 0, stretch: Stretch = Stretch {} }
