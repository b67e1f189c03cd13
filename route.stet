// The last steps of a walk, looked up in a table. Following them takes few instructions, which lets
// the processor have more walks under way at once.

import ./links { Way }
import ./skew

// The links to follow, a Way in each bit from the lowest, and then a 1 to mark the end.
pub type Route { bits: u16 }

// A route from a longer jump might not fit in its 16 bits.
pub const longest_jump = 255

// The way down by `distance`, from a node whose jump has this length. The distance has to be within
// that jump and one more of the same length.
pub inline fn Route.find(length: Size, distance: Size) -> Route {
  require length <= longest_jump, distance <= 2 * length
  claim if is_jump_length(length) { result.leads(length, distance) }

  known.routes[2 * length + distance]
}

pub inline fn Route.is_done(self) -> Bool { @bits <= 1 }

pub inline fn Route.next(edit self) -> Way {
  way = Int(@bits & 1)
  @bits = @bits >> 1
  way
}

// A jump's length is one less than a power of two, so each length has a stretch of its own.
type RouteTable { routes: List<Route> } where routes.size == 4 * longest_jump + 1
  claim every length in 0..longest_jump + 1 {
    every distance in 0..2 * length + 1 {
      not is_jump_length(length) or @routes[2 * length + distance].leads(length, distance)
    }
  }

const known: RouteTable = RouteTable.new()

fn RouteTable.new() -> RouteTable {
  var routes = List<Route>()
  for at in 0..4 * longest_jump + 1 {
    invariant routes.size == at
    invariant every length in 0..longest_jump + 1 {
      every distance in 0..min(2 * length + 1, at - 2 * length) {
        not is_jump_length(length) or routes[2 * length + distance].leads(length, distance)
      }
    }

    length = length_at(at)
    routes.push(work_out(routes, length, min(at - 2 * length, 2 * length)))
  }

  RouteTable { routes }
}

// The length whose stretch of the table has this place in it.
fn length_at(at: Size) -> Size {
  require at <= 4 * longest_jump
  claim is_jump_length(result)
  claim 2 * result <= at <= 4 * result + 1

  (1 << ((at + 2).bit_width() - 2)) - 1
}

// A route is one step and then a shorter route, which comes earlier in the table.
inline fn work_out(earlier: [Route], length: Size, distance: Size) -> Route {
  require 2 * length + distance <= earlier.size, distance <= 2 * length

  if distance == 0 { return Route { bits: 1 } }
  fits = length <= distance
  rest = earlier[if fits { length + distance } else { 2 * (length / 2) + distance - 1 }]

  // The build runs this, so it would stop if a route didn't fit.
  Route { bits: u16.of(2 * Int(rest.bits) + Int(fits)) else panic("a route is too long") }
}

// Whether a number is one less than a power of two, up to the longest jump.
pub spec fn is_jump_length(length: Int) -> Bool {
  length is 0 | 1 | 3 | 7 | 15 | 31 | 63 | 127 | 255
}

// Whether the route takes each jump that isn't too long, and ends after just this distance.
pub spec fn Route.leads(self, length: Int, distance: Int) -> Bool {
  bits_lead(@bits, length, distance)
}

spec fn bits_lead(bits: Int, length: Int, distance: Int) -> Bool {
  decreases bits

  if bits <= 1 { return bits == 1 and distance == 0 }
  distance > 0
    and if length <= distance {
      bits % 2 == 1 and bits_lead(bits / 2, length, distance - length)
    } else {
      bits % 2 == 0 and bits_lead(bits / 2, length / 2, distance - 1)
    }
}

pub proof fn short_jump_has_route(height: Int) {
  require height >= 0
  decreases height
  claim skew.jump_length(height) > longest_jump or is_jump_length(skew.jump_length(height))

  if height > 0 { short_jump_has_route(height - 1) }
}
