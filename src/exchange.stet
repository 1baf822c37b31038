// Where the pallets go when two trucks exchange their loads.

import ./entry { Entry, has_same_pallets, is_well_placed }
import ./trailer { Spot, Trailer, position_in }

// The same row and lane of the other truck. Any other place, or the dock, stays as it is.
pub spec fn place_after(place: Spot?, first: Int, second: Int) -> Spot? {
  spot = try place
  if spot.trailer == first { return Spot { ..spot, trailer: second } }
  if spot.trailer == second { Spot { ..spot, trailer: first } } else { spot }
}

// Whether every pallet on either truck went across, and nothing else changed.
pub spec fn is_exchange(before: [Entry], after: [Entry], first: Int, second: Int) -> Bool {
  has_same_pallets(before, after) and every index, was in before {
    after[index].spot() == place_after(was.spot(), first, second)
  }
}

// Whether each truck has every row and lane that the other's load uses.
pub spec fn loads_fit(trailers: [Trailer], entries: [Entry], first: Int, second: Int) -> Bool {
  every entry in entries {
    if place_after(entry.spot(), first, second) is some(to) {
      position_in(trailers, to) is not none
    }
  }
}

// Returns the pallets in their new places, pinned or not, or none if one's spot doesn't exist.
pub fn exchanged(trailers: [Trailer], before: [Entry], first: Int, second: Int) -> List<Entry>? {
  proved require is_well_placed(trailers, before)
  claim (result is not none) == loads_fit(trailers, before, first, second)
  claim if result is some(after) {
    is_exchange(before, after, first, second) and is_well_placed(trailers, after)
  }

  var after = copy before
  for index, was in before {
    from = was.spot() else continue
    if from.trailer != first and from.trailer != second { continue }
    to = Spot { ..from, trailer: if from.trailer == first { second } else { first } }
    after[index].position = try position_in(trailers, to)
  }

  after
}
