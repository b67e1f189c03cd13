// The pattern of the jumps, which depends on heights alone. Only proofs use it.

// The height at which the jump from a given height lands.
pub spec fn landing(height: Int) -> Int {
  decreases height
  claim if height <= 0 { result == 0 } else { 0 <= result < height }

  if height <= 0 { return 0 }
  parent = height - 1
  first = landing(parent)
  second = landing(first)
  if parent - first == first - second { second } else { parent }
}
