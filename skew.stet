// The pattern of the jumps, which depends on heights alone. Only proofs use it.

// The height at which the jump from a given height lands.
pub spec fn landing(height: Int) -> Int {
  decreases height
  claim if height <= 0 { result == 0 } else { 0 <= result < height }

  if height <= 0 { return 0 }
  parent = height - 1
  first = landing(parent)
  second = landing(first)
  if parent - first == first - second { second } else { parent }
}

pub spec fn jump_length(height: Int) -> Int { height - landing(height) }

// Whether a walk is on its last stretch. The jump from its height has this length, and what's left
// is within that jump, or within that and a second one of the same length.
pub spec fn is_closing_in(height: Int, length: Int, distance: Int) -> Bool {
  0 <= distance <= height
    and (distance == 0
      or (jump_length(height) == length
        and distance <= 2 * length
        and (distance <= length or jump_length(height - length) == length)))
}

// A jump that passes over its parent spans two that are half as long.
pub proof fn keeps_closing_in(height: Int, length: Int, distance: Int) {
  require is_closing_in(height, length, distance), distance > 0
  claim if length <= distance {
    length > 0 and is_closing_in(height - length, length, distance - length)
  } else {
    is_closing_in(height - 1, length / 2, distance - 1)
  }
}

// The most steps that a walk down from `height` can take, if it's known not to go below
// `min_height`. It tries the jump if that lands above there, and otherwise the parent. Then it
// either goes on from the one that it tried, or has learned of a higher minimum.
pub spec fn most_steps(height: Int, min_height: Int) -> Int {
  decreases height - min_height
  claim result >= 1

  if height <= min_height + 1 { return 1 }
  tried = if min_height < landing(height) < height { landing(height) } else { height - 1 }
  1 + max(most_steps(tried, min_height), most_steps(height, tried))
}

// The number of binary digits in n, which is 20 for a million.
pub spec fn binary_digits(n: Int) -> Int {
  decreases n
  claim result >= 0 and (result == 0) == (n <= 0)

  if n <= 0 { 0 } else { 1 + binary_digits(n / 2) }
}

pub proof fn walks_are_logarithmic(height: Int) {
  require height > 0
  claim most_steps(height, 0) < 3 * binary_digits(height)

  below = landing(height)
  jumps_keep_growing(height)
  rank_is_at_most(height, height)
  steps_within_jump(height, below)
  if below > 0 { steps_along_growing_jumps(below, height) }
}

// A walk that finds its jump too long, and goes to the parent instead, has less left to do.
pub proof fn parent_is_progress(height: Int, min_height: Int) {
  require min_height >= 0
  claim if max(min_height, landing(height)) < height - 1 {
    most_steps(height - 1, max(min_height, landing(height))) < most_steps(height, min_height)
  }
}

// The steps that a walk to a known height takes, if it takes each jump that isn't too long.
pub spec fn steps_down(height: Int, target: Int) -> Int {
  decreases height
  claim result >= 0

  if height <= max(target, 0) { return 0 }
  1 + steps_down(if landing(height) >= target { landing(height) } else { height - 1 }, target)
}

pub proof fn steps_down_are_logarithmic(height: Int, target: Int) {
  require target >= 0
  claim height <= 0 or steps_down(height, target) < 3 * binary_digits(height)

  if height > 0 {
    walks_are_logarithmic(height)
    steps_down_are_at_most(height, target, 0)
  }
}

proof fn steps_down_are_at_most(height: Int, target: Int, min_height: Int) {
  require 0 <= min_height <= target
  decreases height
  claim steps_down(height, target) <= most_steps(height, min_height)

  if height > target {
    if landing(height) >= target {
      steps_down_are_at_most(landing(height), target, min_height)
    } else {
      steps_down_are_at_most(height - 1, target, max(min_height, landing(height)))
    }
  }
}

// A jump of rank r has the length 2^r - 1.
spec fn rank(height: Int) -> Int { binary_digits(jump_length(height)) }

spec fn length_of_rank(r: Int) -> Int {
  decreases r

  if r <= 0 { 0 } else { 2 * length_of_rank(r - 1) + 1 }
}

// Whether each jump on the way down from a height is longer than the one before.
spec fn has_growing_jumps(height: Int) -> Bool {
  decreases height

  below = landing(height)
  below == 0 or (rank(below) > rank(height) and has_growing_jumps(below))
}

proof fn length_follows_rank(height: Int) {
  require height >= 0
  decreases height
  claim height - landing(height) == length_of_rank(rank(height))

  if height > 0 { length_follows_rank(height - 1) }
}

// Only the first two jumps on the way down can be equally long, as only the lowest digit of a
// skew-binary number that isn't 0 can be 2.
proof fn jumps_keep_growing(height: Int) {
  require height > 0
  decreases height
  claim has_growing_jumps(landing(height))
  claim landing(height) == 0 or rank(landing(height)) >= rank(height)

  if height > 1 {
    jumps_keep_growing(height - 1)
    length_follows_rank(height - 1)
  }
}

proof fn rank_is_at_most(height: Int, top: Int) {
  require 0 <= height <= top
  claim rank(height) <= binary_digits(top)

  digits_only_grow(height - landing(height), top)
}

pub proof fn digits_only_grow(smaller: Int, larger: Int) {
  require smaller <= larger
  decreases smaller
  claim binary_digits(smaller) <= binary_digits(larger)

  if smaller > 0 { digits_only_grow(smaller / 2, larger / 2) }
}

// Once a jump goes too far, every two steps halve what's left.
proof fn steps_within_jump(height: Int, min_height: Int) {
  require landing(height) <= min_height < height, height > 0
  decreases height
  claim most_steps(height, min_height) < 2 * rank(height)

  parent = height - 1
  middle = landing(parent)
  if min_height < parent {
    if min_height < middle {
      steps_within_jump(middle, min_height)
      steps_within_jump(parent, middle)
    } else {
      steps_within_jump(parent, min_height)
    }
  }
}

// Until then, every step goes to a longer jump.
proof fn steps_along_growing_jumps(height: Int, top: Int) {
  require 0 < height <= top, has_growing_jumps(height)
  decreases height
  claim most_steps(height, 0) < 3 * binary_digits(top) - rank(height)

  below = landing(height)
  rank_is_at_most(height, top)
  steps_within_jump(height, below)
  if below > 0 {
    rank_is_at_most(below, top)
    steps_along_growing_jumps(below, top)
  }
}
