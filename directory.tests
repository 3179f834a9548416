import ./leaf { Leaf }
import ./node_helpers { new_ripple }

test "a front that's too long to record sends a ripple into the child" {
  (count, size) = each((1 << 16, 1), (1, 1 << 32), ((1 << 16) - 1, (1 << 32) - 1))
  front = Front { count, stretch: Stretch { size } }
  child = Summary { count: count + 1, stretch: front.stretch.then(Stretch { power: 4 }), front }
  directory = Directory.of<Int>([child, Summary { count: 1 }], proof_only([]))
  is_recorded = count < 1 << 16 and size < 1 << 32

  // This leaves the ripple with a shift of 1, which passes through the front.
  var ripple = new_ripple()
  ripple.begin(1)
  ripple.reach(0, 1, 0)

  // The child is really empty, so a ripple that looks inside it is left as it was.
  directory.spread(Nodes<Int>.leaves([Leaf<Int>.new()]), 0, 1, edit ripple, proof_only(0))
  has_entered = ripple.tolerance == 0
  expect has_entered == not is_recorded
  expect directory.summary<Int>(proof_only([])).front.stretch.power
    == if is_recorded { 0 } else { 4 }
}
