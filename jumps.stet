// The length of the jump from each height, at a byte each.

import ./skew

// A jump of rank r has the length 2^r - 1. The root has no jump to take, and counts as rank 1 too,
// so that the type alone shows that a walk by these lengths ends.
type Rank = u8 where 1 <= it <= 56

pub type JumpLengths { ranks: List<Rank> } where ranks.size > 0
  claim every height, rank in @ranks { length_of(rank) <= max(height, 1) }
  claim every height, rank in @ranks { length_of(rank) == max(skew.jump_length(height), 1) }

pub fn JumpLengths.new() -> JumpLengths {
  claim result.size() == 1

  JumpLengths { ranks: [1] }
}

// The number of heights that it has, from 0 up.
pub fn JumpLengths.size(self) -> Size { @ranks.size }

pub inline fn JumpLengths.at(self, height: Int) -> Size {
  proved require 0 <= height < @size()
  claim result > 0
  claim result == max(skew.jump_length(height), 1)

  length_of(@ranks[height])
}

// Adds the next height. If the two jumps that lead down from the last one are equally long, its
// jump spans them both.
pub fn JumpLengths.grow(edit self) {
  claim @size() == old @size() + 1

  last = @ranks.size - 1
  rank = @ranks[last]
  landing = last - length_of(rank)
  @ranks.push(if landing > 0 and rank == @ranks[landing] { rank + 1 } else { 1 })
}

// Keeps at most this many heights, and gives back the memory of the rest.
pub fn JumpLengths.shrink_to(edit self, size: Size) {
  require size > 0
  claim @size() == min(size, old @size())

  @ranks.truncate(size)
  @ranks.shrink_to_fit()
}

fn length_of(rank: Rank) -> Size { (1 << Int(rank)) - 1 }
