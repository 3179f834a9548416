// What the tests of the tree's nodes share.

import ./change { Change }
import ./ripple { Ripple }

// A ripple's change is only read by proofs, so a test can leave it empty.
pub fn new_ripple() -> Ripple<Int> { Ripple<Int>.new(proof_only(Change<Int>.of_remove([], 0))) }
