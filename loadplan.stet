// Plans pallets across a convoy's refrigerated trailers.
//
// Every export takes plain integers and checks them itself. A ranged parameter would abort the C
// program on a typing mistake, where a Refusal lets the dispatcher carry on.

must not panic

import ./src/axles { Chassis }
import ./src/floor { Body, Floor }
import ./src/refusal { Refusal }
import ./src/trailer { Trailer }

// A convoy's load plan.
pub type Plan { route: List<Int>, trailers: List<Trailer> = [] }

// Starts an empty plan. The route has your own id for each stop, in the order that they're visited.
export fn Plan.new(route: [Int]) -> Plan fails Refusal {
  if Set.of(route).size < route.size { fail :duplicate_stop }
  Plan { route }
}

// Adds an empty trailer, and returns its number. Trailers are numbered from 0.
export fn Plan.add_trailer(edit self, body: Body, chassis: Chassis) -> Int fails Refusal {
  claim if fails { identical(self, old self) }

  @trailers.push(Trailer.new(body, chassis))
  @trailers.size - 1
}

// Returns where a trailer's spots are, for drawing it.
export fn Plan.floor(self, trailer: Int) -> Floor fails Refusal { @trailer(trailer).floor }

fn Plan.trailer(self, number: Int) -> read Trailer fails Refusal {
  @trailers.get(number) else fail :unknown_trailer
}
