// Finds where on a trailer one more pallet can go.

import ./balance { cargo_after }
import ./entry { Entry, load_after_move, load_on, moved, others_on }
import ./floor { max_spots }
import ./pallet { Goods, Stowed }
import ./rules {
  axle_problems, conflicts, gross_holds, has_conflicts, is_sound, order_is_ignored, pallets_agree,
}
import ./trailer { Spot, Trailer, are_in_order, comes_before, position_in }

// Returns the free spots where the goods would leave the trailer with no problems.
pub fn valid_spots_on(
  number: Int,
  trailer: Trailer,
  stop_count: Size,
  load: [Stowed],
  goods: Goods,
) -> List<Spot> {
  proved require load.size <= max_spots
  claim every spot in result {
    spot.trailer == number and can_take_at(trailer, stop_count, load, goods, spot)
  }

  claim every spot: Spot {
    if spot.trailer == number and can_take_at(trailer, stop_count, load, goods, spot) {
      result.has(spot)
    }
  }

  claim are_in_order(result)

  // Another pallet can mend an axle's load, but never a conflict between two that are there.
  if has_conflicts(load) { return [] }
  if not trailer.can_carry(cargo_after(load, 0).kg + goods.weight_kg) { return [] }

  positions = trailer.positions(number)
  var spots = List<Spot>()
  for index, position in positions {
    invariant every done in positions[..index] {
      if can_take_at(trailer, stop_count, load, goods, done.spot) { spots.has(done.spot) }
    }

    invariant every spot in spots, later in positions[index..] { comes_before(spot, later.spot) }

    if fits(trailer, stop_count, load, Stowed { goods, position }) { spots.push(position.spot) }
  }

  spots
}

pub spec fn can_take_at(
  trailer: Trailer,
  stop_count: Int,
  load: [Stowed],
  goods: Goods,
  spot: Spot,
) -> Bool {
  trailer.position(spot) is some(position)
    and can_take(trailer, stop_count, load, Stowed { goods, position })
}

pub spec fn can_take(trailer: Trailer, stop_count: Int, load: [Stowed], pallet: Stowed) -> Bool {
  load.all(other => other.position.spot != pallet.position.spot)
    and is_sound(trailer, stop_count, load + [pallet])
}

fn fits(trailer: Trailer, stop_count: Size, load: [Stowed], pallet: Stowed) -> Bool {
  proved require load.size <= max_spots and pallets_agree(load)
  proved require gross_holds(trailer, load + [pallet])
  claim result == can_take(trailer, stop_count, load, pallet)

  spot = pallet.position.spot
  load.all(other => other.position.spot != spot)
    and conflicts(load, pallet).is_empty()
    and axle_problems(spot.trailer, trailer.chassis, stop_count, load + [pallet]).is_empty()
}

// Whether `place` would accept the spot, and leave that trailer sound.
pub spec fn is_valid_spot(
  stop_count: Int,
  trailers: [Trailer],
  entries: [Entry],
  pallet: Int,
  spot: Spot,
) -> Bool {
  position_in(trailers, spot) is some(position)
    and entries.all(entry => entry.spot() != spot or entry.goods.id == pallet)
    and is_sound(
      trailers[spot.trailer],
      stop_count,
      load_on(moved(entries, pallet, position), spot.trailer),
    )
}

// So trying a pallet beside the others gives the same answer as really moving it.
pub proof fn taking_is_placing(
  stop_count: Int,
  trailers: [Trailer],
  entries: [Entry],
  goods: Goods,
  spot: Spot,
) {
  require 0 <= spot.trailer < trailers.size
  require entries.all_distinct(entry => entry.goods.id)
    and entries.any(entry => entry.goods == goods)

  spec trailer = trailers[spot.trailer]
  spec others = others_on(entries, spot.trailer, goods.id)
  claim can_take_at(trailer, stop_count, others, goods, spot)
    == is_valid_spot(stop_count, trailers, entries, goods.id, spot)

  if trailer.position(spot) is some(position) {
    after = load_on(moved(entries, goods.id, position), spot.trailer)
    load_after_move(entries, goods, position)

    // The two loads differ only in their order, which no rule looks at.
    prove is_permutation(after, others + [Stowed { goods, position }])
    order_is_ignored(trailer, stop_count, after, others + [Stowed { goods, position }])
    prove others.all(other => other.position.spot != spot)
      == entries.all(entry => entry.spot() != spot or entry.goods.id == goods.id)
  }
}
