// The measure of a recursion that halves its work. Only claims and proofs use this.

// How often `size` can be halved before nothing is left.
pub spec fn halvings(size: Int) -> Int {
  opaque

  decreases max(0, size)
  claim result >= 0

  if size <= 0 { 0 } else { 1 + halvings(size / 2) }
}

pub proof fn fewer_halvings(part: Int, whole: Int) {
  decreases max(0, whole)
  claim if part <= whole { halvings(part) <= halvings(whole) }
  claim if 0 < whole and 2 * part <= whole { halvings(part) < halvings(whole) }

  if whole > 0 {
    fewer_halvings(part / 2, whole / 2)
    fewer_halvings(part, whole / 2)
  }
}
