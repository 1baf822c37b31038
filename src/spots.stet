// Finds where on a trailer one more pallet can go.

import ./balance { cargo_after }
import ./entry { Entry, has_pin, load_after_move, load_on, moved, others_on }
import ./floor { max_spots }
import ./pallet { Goods, Stowed }
import ./rules {
  agree, axle_problems, axles_hold, gets_along_with_all, gross_holds, has_conflicts, is_out_by,
  is_sound, order_is_ignored, pallets_agree, worst_out_kg,
}
import ./trailer { Spot, Trailer, are_in_order, comes_before, position_in }

// A spot that suits a pallet in every way, except perhaps for the axle loads.
pub data PossibleSpot {
  spot: Spot,
  // With the pallet there, the most by which any of that trailer's axles would be over its maximum
  // or under its minimum, at departure or after any stop. It's rounded up, so it's 0 only if they
  // would all hold.
  out_kg: Int,
}

// Returns the free spots where the goods would leave the trailer with no problems.
pub fn valid_spots_on(
  number: Int,
  trailer: Trailer,
  stop_count: Size,
  load: [Stowed],
  goods: Goods,
) -> List<Spot> {
  proved require load.size <= max_spots
  claim every spot in result {
    spot.trailer == number and can_take_at(trailer, stop_count, load, goods, spot)
  }

  claim every spot: Spot {
    if spot.trailer == number and can_take_at(trailer, stop_count, load, goods, spot) {
      result.has(spot)
    }
  }

  claim are_in_order(result)

  // Another pallet can mend an axle's load, but never a conflict between two that are there.
  if has_conflicts(load) { return [] }
  if not trailer.can_carry(cargo_after(load, 0).kg + goods.weight_kg) { return [] }

  positions = trailer.positions(number)
  var spots = List<Spot>()
  for index, position in positions {
    invariant every done in positions[..index] {
      if can_take_at(trailer, stop_count, load, goods, done.spot) { spots.has(done.spot) }
    }

    invariant every spot in spots, later in positions[index..] { comes_before(spot, later.spot) }

    if fits(trailer, stop_count, load, Stowed { goods, position }) { spots.push(position.spot) }
  }

  spots
}

pub spec fn can_take_at(
  trailer: Trailer,
  stop_count: Int,
  load: [Stowed],
  goods: Goods,
  spot: Spot,
) -> Bool {
  trailer.position(spot) is some(position)
    and can_take(trailer, stop_count, load, Stowed { goods, position })
}

pub spec fn can_take(trailer: Trailer, stop_count: Int, load: [Stowed], pallet: Stowed) -> Bool {
  load.all(other => other.position.spot != pallet.position.spot)
    and is_sound(trailer, stop_count, load + [pallet])
}

fn fits(trailer: Trailer, stop_count: Size, load: [Stowed], pallet: Stowed) -> Bool {
  proved require load.size <= max_spots and pallets_agree(load)
  proved require gross_holds(trailer, load + [pallet])
  claim result == can_take(trailer, stop_count, load, pallet)

  number = pallet.position.spot.trailer
  can_join(load, pallet)
    and axle_problems(number, trailer.chassis, stop_count, load + [pallet]).is_empty()
}

// Whether the pallet's spot is free, and it would be in no conflict there.
fn can_join(load: [Stowed], pallet: Stowed) -> Bool {
  load.all(other => other.position.spot != pallet.position.spot)
    and gets_along_with_all(pallet, load)
}

// Whether `place` would accept the spot, and leave that trailer sound.
pub spec fn is_valid_spot(
  stop_count: Int,
  trailers: [Trailer],
  entries: [Entry],
  pallet: Int,
  spot: Spot,
) -> Bool {
  position_in(trailers, spot) is some(position)
    and not has_pin(entries, pallet)
    and entries.all(entry => entry.spot() != spot or entry.goods.id == pallet)
    and is_sound(
      trailers[spot.trailer],
      stop_count,
      load_on(moved(entries, pallet, position), spot.trailer),
    )
}

// So trying a pallet beside the others gives the same answer as really moving it.
pub proof fn taking_is_placing(
  stop_count: Int,
  trailers: [Trailer],
  entries: [Entry],
  goods: Goods,
  spot: Spot,
) {
  require 0 <= spot.trailer < trailers.size
  require entries.all_distinct(entry => entry.goods.id)
    and entries.any(entry => entry.goods == goods)
    and not has_pin(entries, goods.id)

  spec trailer = trailers[spot.trailer]
  spec others = others_on(entries, spot.trailer, goods.id)
  claim can_take_at(trailer, stop_count, others, goods, spot)
    == is_valid_spot(stop_count, trailers, entries, goods.id, spot)

  if trailer.position(spot) is some(position) {
    after = load_on(moved(entries, goods.id, position), spot.trailer)
    load_after_move(entries, goods, position)

    // The two loads differ only in their order, which no rule looks at.
    prove is_permutation(after, others + [Stowed { goods, position }])
    order_is_ignored(trailer, stop_count, after, others + [Stowed { goods, position }])
    prove others.all(other => other.position.spot != spot)
      == entries.all(entry => entry.spot() != spot or entry.goods.id == goods.id)
  }
}

// Returns the free spots where the goods would be in no conflict, if the truck can carry them.
pub fn possible_spots_on(
  number: Int,
  trailer: Trailer,
  stop_count: Size,
  load: [Stowed],
  goods: Goods,
) -> List<PossibleSpot> {
  proved require load.size <= max_spots
  claim every offer in result {
    offer.spot.trailer == number
      and suits_at(trailer, load, goods, offer.spot)
      and is_true_beside(trailer, stop_count, load, goods, offer)
  }

  claim every spot: Spot {
    if spot.trailer == number and suits_at(trailer, load, goods, spot) {
      spots_of(result).has(spot)
    }
  }

  claim are_in_order(spots_of(result))

  if not trailer.can_carry(cargo_after(load, 0).kg + goods.weight_kg) { return [] }

  positions = trailer.positions(number)
  var offers = List<PossibleSpot>()
  for index, position in positions {
    invariant every done in positions[..index] {
      if suits_at(trailer, load, goods, done.spot) { spots_of(offers).has(done.spot) }
    }

    invariant every offer in offers, later in positions[index..] {
      comes_before(offer.spot, later.spot)
    }

    invariant are_in_order(spots_of(offers))

    pallet = Stowed { goods, position }
    if can_join(load, pallet) {
      out_kg = worst_out_kg(trailer.chassis, stop_count, load + [pallet])
      offers.push(PossibleSpot { spot: position.spot, out_kg })
    }
  }

  offers
}

pub spec fn spots_of(offers: [PossibleSpot]) -> [Spot] { offers.map(offer => offer.spot) }

pub spec fn suits_at(trailer: Trailer, load: [Stowed], goods: Goods, spot: Spot) -> Bool {
  position = trailer.position(spot) else return false
  pallet = Stowed { goods, position }
  load.all(other => other.position.spot != spot and agree(pallet, other))
    and gross_holds(trailer, load + [pallet])
}

pub spec fn is_true_beside(
  trailer: Trailer,
  stop_count: Int,
  load: [Stowed],
  goods: Goods,
  offer: PossibleSpot,
) -> Bool {
  position = trailer.position(offer.spot) else return false
  is_true_figure(trailer, stop_count, load + [Stowed { goods, position }], offer.out_kg)
}

spec fn is_true_figure(trailer: Trailer, stop_count: Int, load: [Stowed], out_kg: Int) -> Bool {
  is_out_by(trailer.chassis, stop_count, load, out_kg)
    and (out_kg == 0) == axles_hold(trailer.chassis, stop_count, load)
}

// Whether `place` would accept the spot, and leave the pallet in no conflict, on a truck that's
// within its gross limit.
pub spec fn is_possible_spot(
  trailers: [Trailer],
  entries: [Entry],
  pallet: Int,
  spot: Spot,
) -> Bool {
  position = position_in(trailers, spot) else return false
  after = load_on(moved(entries, pallet, position), spot.trailer)
  not has_pin(entries, pallet)
    and entries.all(entry => entry.spot() != spot or entry.goods.id == pallet)
    and gross_holds(trailers[spot.trailer], after)
    and every mover in after, other in after { mover.goods.id != pallet or agree(mover, other) }
}

// Whether the offer's figure is how far its trailer would be out, once the pallet was placed there.
pub spec fn has_true_figure(
  stop_count: Int,
  trailers: [Trailer],
  entries: [Entry],
  pallet: Int,
  offer: PossibleSpot,
) -> Bool {
  position = position_in(trailers, offer.spot) else return false
  after = load_on(moved(entries, pallet, position), offer.spot.trailer)
  is_true_figure(trailers[offer.spot.trailer], stop_count, after, offer.out_kg)
}

// As with valid spots, trying a pallet beside the others is as good as really moving it.
pub proof fn suiting_is_placing(
  stop_count: Int,
  trailers: [Trailer],
  entries: [Entry],
  goods: Goods,
  spot: Spot,
) {
  require 0 <= spot.trailer < trailers.size
  require entries.all_distinct(entry => entry.goods.id)
    and entries.any(entry => entry.goods == goods)
    and not has_pin(entries, goods.id)

  spec trailer = trailers[spot.trailer]
  spec others = others_on(entries, spot.trailer, goods.id)
  claim suits_at(trailer, others, goods, spot)
    == is_possible_spot(trailers, entries, goods.id, spot)
  claim every offer: PossibleSpot {
    if offer.spot == spot and is_true_beside(trailer, stop_count, others, goods, offer) {
      has_true_figure(stop_count, trailers, entries, goods.id, offer)
    }
  }

  if trailer.position(spot) is some(position) {
    pallet = Stowed { goods, position }
    after = load_on(moved(entries, goods.id, position), spot.trailer)
    load_after_move(entries, goods, position)

    // Again the two loads differ only in their order.
    prove is_permutation(after, others + [pallet])
    order_is_ignored(trailer, stop_count, after, others + [pallet])
    prove others.all(other => other.position.spot != spot)
      == entries.all(entry => entry.spot() != spot or entry.goods.id == goods.id)
    prove after.has(pallet)
    prove others.all(other => agree(pallet, other))
      == every mover in after, other in after { mover.goods.id != goods.id or agree(mover, other) }
  }
}
