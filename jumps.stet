// The length of the jump from each height, at a byte each.

import ./skew

// A jump of rank r has the length 2^r - 1.
type Rank = u8 where it <= 56

pub type JumpLengths { ranks: List<Rank> } where ranks.size > 0
  claim every height in 1..@ranks.size { @ranks[height] > 0 }
  claim every height, rank in @ranks { length_of(rank) <= height }
  claim every height, rank in @ranks { length_of(rank) == skew.jump_length(height) }

pub fn JumpLengths.new() -> JumpLengths {
  claim result.size() == 1

  JumpLengths { ranks: [0] }
}

// The number of heights that it has, from 0 up.
pub fn JumpLengths.size(self) -> Size { @ranks.size }

pub inline fn JumpLengths.at(self, height: Int) -> Size {
  proved require 0 <= height < @size()
  claim result > 0 or height == 0
  claim result == skew.jump_length(height)

  length_of(@ranks[height])
}

// Adds the next height. If the two jumps that lead down from the last one are equally long, its
// jump spans them both.
pub fn JumpLengths.grow(edit self) {
  claim @size() == old @size() + 1

  last = @ranks.size - 1
  rank = @ranks[last]
  @ranks.push(if rank == @ranks[last - length_of(rank)] { rank + 1 } else { 1 })
}

// Keeps at most this many heights, and gives back the memory of the rest.
pub fn JumpLengths.shrink_to(edit self, size: Size) {
  require size > 0
  claim @size() == min(size, old @size())

  @ranks.truncate(size)
  @ranks.shrink_to_fit()
}

fn length_of(rank: Rank) -> Size { (1 << Int(rank)) - 1 }
