// The last steps of a walk, looked up in a table. Following them takes few instructions, which lets
// the processor have more walks under way at once.

import ./links { Way }

// The links to follow, a Way in each bit from the lowest, and then a 1 to mark the end.
pub type Route { bits: u16 }

// A route from a longer jump might not fit in its 16 bits.
pub const longest_jump = 255

// The way down by `distance`, from a node whose jump has this length. The distance has to be within
// that jump and one more of the same length.
pub inline fn Route.find(length: Size, distance: Size) -> Route {
  require length <= longest_jump, distance <= 2 * length

  routes[2 * length + distance]
}

pub inline fn Route.is_done(self) -> Bool { @bits <= 1 }

pub inline fn Route.next(edit self) -> Way {
  way = Int(@bits & 1)
  @bits = @bits >> 1
  way
}

// A jump's length is one less than a power of two, so each length has a stretch of its own.
const routes: List<Route> = List.filled_by(4 * longest_jump + 1, at => {
  length = (1 << ((at + 2).bit_width() - 2)) - 1
  work_out(length, min(at - 2 * length, 2 * length))
})

fn work_out(first_length: Size, whole_distance: Size) -> Route {
  var length = first_length, distance = whole_distance, bits = 0, count = 0
  while distance > 0 {
    if 0 < length <= distance {
      bits |= 1 << count
      distance -= length
    } else {
      length /= 2
      distance -= 1
    }

    count += 1
  }

  Route { bits: u16(bits | (1 << count)) }
}
