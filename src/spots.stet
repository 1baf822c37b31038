// Finds where on a trailer one more pallet can go.

import ./floor { max_spots }
import ./pallet { Goods, Stowed }
import ./rules { axle_problems, conflicts, is_sound, pair_problems, pallets_agree }
import ./trailer { Position, Spot, Trailer }

// Returns the free spots where the goods would leave the trailer with no problems.
pub fn valid_spots_on(
  number: Int,
  trailer: Trailer,
  stop_count: Size,
  load: [Stowed],
  goods: Goods,
) -> List<Spot> {
  proved require load.size <= max_spots
  claim every spot: Spot {
    result.has(spot)
      == (spot.trailer == number
        and trailer.position(spot) is some(position)
        and can_take(trailer, stop_count, load, Stowed { goods, position }))
  }

  // Another pallet can mend an axle's load, but never a conflict between two that are there.
  if not pair_problems(load).is_empty() { return [] }

  trailer.positions(number)
    .filter(position => fits(trailer, stop_count, load, Stowed { goods, position }))
    .map(position => position.spot)
}

pub spec fn can_take(trailer: Trailer, stop_count: Int, load: [Stowed], pallet: Stowed) -> Bool {
  load.all(other => other.position.spot != pallet.position.spot)
    and is_sound(trailer.chassis, stop_count, load + [pallet])
}

fn fits(trailer: Trailer, stop_count: Size, load: [Stowed], pallet: Stowed) -> Bool {
  proved require load.size <= max_spots and pallets_agree(load)
  claim result == can_take(trailer, stop_count, load, pallet)

  spot = pallet.position.spot
  load.all(other => other.position.spot != spot)
    and conflicts(load, pallet).is_empty()
    and axle_problems(spot.trailer, trailer.chassis, stop_count, load + [pallet]).is_empty()
}
