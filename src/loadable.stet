// Finds a pallet on the dock that a trailer can take, without moving any other. Unlike spots.stet,
// it keeps the loading rules, and weighs the trailer just once for the whole dock.

import ./axles { Cargo }
import ./balance { are_cargoes_of, cargoes_of }
import ./entry { Entry }
import ./floor { max_spots }
import ./loading {
  Sides, are_sides_of, can_reach, is_in_reach, no_excess_means_sides_hold, sides_hold, sides_of,
}
import ./pallet { Goods, Stowed }
import ./rules { axles_bear, gets_along_with_all, pallets_agree }
import ./spots { can_take }
import ./trailer { Position, Spot, Trailer }

// Whether the pallet's spot is a valid one, and placing it there would keep both loading rules.
pub spec fn can_load(
  trailer: Trailer,
  stop_count: Int,
  pins: [Stowed],
  load: [Stowed],
  pallet: Stowed,
) -> Bool {
  can_take(trailer, stop_count, load, pallet)
    and is_in_reach(pins, pallet.position)
    and sides_hold(trailer.floor.lanes, pins, load + [pallet])
}

pub spec fn can_load_none(
  number: Int,
  trailer: Trailer,
  stop_count: Int,
  pins: [Stowed],
  load: [Stowed],
  entries: [Entry],
) -> Bool {
  every entry in entries, spot: Spot {
    if entry.position is none
        and spot.trailer == number
        and trailer.position(spot) is some(position) {
      not can_load(trailer, stop_count, pins, load, Stowed { goods: entry.goods, position })
    }
  }
}

// Returns the index of the first entry on the dock that can be loaded, and where.
pub fn first_loadable(
  number: Int,
  trailer: Trailer,
  stop_count: Size,
  pins: [Stowed],
  load: [Stowed],
  entries: [Entry],
) -> (Size, Position)? {
  proved require pins.size <= max_spots and load.size <= max_spots and pallets_agree(load)
  claim if result is some((index, position)) {
    index < entries.size
      and entries[index].position is none
      and position.spot.trailer == number
      and trailer.position(position.spot) == position
      and can_load(trailer, stop_count, pins, load, Stowed {
        goods: entries[index].goods,
        position,
      })
  } else {
    can_load_none(number, trailer, stop_count, pins, load, entries)
  }

  if entries.all(entry => entry.position is not none) { return none }

  weighing = weigh(trailer, stop_count, pins, load)
  free = trailer.positions(number).filter(position => is_open(pins, load, position))
  for index, entry in entries {
    invariant can_load_none(number, trailer, stop_count, pins, load, entries[..index])

    if entry.position is not none { continue }
    if first_fit(trailer, stop_count, pins, load, weighing, entry.goods, free) is some(position) {
      return (index, position)
    }
  }

  none
}

fn is_open(pins: [Stowed], load: [Stowed], position: Position) -> Bool {
  claim result == is_free_and_in_reach(pins, load, position)

  can_reach(pins, position) and load.all(other => other.position.spot != position.spot)
}

spec fn is_free_and_in_reach(pins: [Stowed], load: [Stowed], position: Position) -> Bool {
  is_in_reach(pins, position) and load.all(other => other.position.spot != position.spot)
}

// A load's sums, with its cargo at departure and after each stop.
data Weighing { pinned: Sides, sides: Sides, cargoes: List<Cargo> }

spec fn is_weighing_of(
  weighing: Weighing,
  trailer: Trailer,
  stop_count: Int,
  pins: [Stowed],
  load: [Stowed],
) -> Bool {
  are_sides_of(weighing.pinned, trailer.floor.lanes, pins)
    and are_sides_of(weighing.sides, trailer.floor.lanes, load)
    and weighing.cargoes.size == stop_count + 1
    and are_cargoes_of(weighing.cargoes, load)
}

fn weigh(trailer: Trailer, stop_count: Size, pins: [Stowed], load: [Stowed]) -> Weighing {
  proved require pins.size <= max_spots and load.size <= max_spots
  claim is_weighing_of(result, trailer, stop_count, pins, load)

  Weighing {
    pinned: sides_of(trailer.floor.lanes, pins),
    sides: sides_of(trailer.floor.lanes, load),
    cargoes: cargoes_of(load, stop_count),
  }
}

fn first_fit(
  trailer: Trailer,
  stop_count: Size,
  pins: [Stowed],
  load: [Stowed],
  weighing: Weighing,
  goods: Goods,
  free: [Position],
) -> Position? {
  proved require load.size <= max_spots
    and pallets_agree(load)
    and is_weighing_of(weighing, trailer, stop_count, pins, load)
  proved require every position in free { is_free_and_in_reach(pins, load, position) }
  claim if result is some(position) {
    free.has(position) and can_load(trailer, stop_count, pins, load, Stowed { goods, position })
  } else {
    every position in free {
      not can_load(trailer, stop_count, pins, load, Stowed { goods, position })
    }
  }

  if not trailer.can_carry(weighing.cargoes[0].kg + goods.weight_kg) { return none }

  lanes = trailer.floor.lanes
  for position in free {
    pallet = Stowed { goods, position }
    sides = weighing.sides.plus(lanes, pallet)
    proof no_excess_means_sides_hold(lanes, pins, weighing.pinned, load + [pallet], sides)
    if sides.excess_kg(weighing.pinned) == 0
        and axles_bear(trailer.chassis, weighing.cargoes, load, :put_on, pallet)
        and gets_along_with_all(pallet, load) {
      return position
    }
  }

  none
}
