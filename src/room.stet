// Finds room on a trailer for a pallet from the dock, without moving any other. Unlike spots.stet,
// it keeps the loading rules, and weighs the trailer just once for the whole dock.

import ./axles { Cargo, ValidChassis, can_bear }
import ./balance { cargo_after, kg_after, moment_after }
import ./entry { Entry }
import ./floor { max_spots }
import ./loading {
  Sides, are_sides_of, can_reach, is_in_reach, no_excess_means_sides_hold, sides_hold, sides_of,
}
import ./pallet { Goods, Stowed }
import ./rules { agree, axles_hold, pallets_agree }
import ./spots { can_take }
import ./trailer { Position, Spot, Trailer }

// Whether the pallet's spot is a valid one, and placing it there would keep both loading rules.
pub spec fn can_load(
  trailer: Trailer,
  stop_count: Int,
  pins: [Stowed],
  load: [Stowed],
  pallet: Stowed,
) -> Bool {
  can_take(trailer, stop_count, load, pallet)
    and is_in_reach(pins, pallet.position)
    and sides_hold(trailer.floor.lanes, pins, load + [pallet])
}

pub spec fn has_no_room(
  number: Int,
  trailer: Trailer,
  stop_count: Int,
  pins: [Stowed],
  load: [Stowed],
  entries: [Entry],
) -> Bool {
  every entry in entries, spot: Spot {
    if entry.position is none
        and spot.trailer == number
        and trailer.position(spot) is some(position) {
      not can_load(trailer, stop_count, pins, load, Stowed { goods: entry.goods, position })
    }
  }
}

// Returns the index of the first entry on the dock that can be loaded, and where.
pub fn find_room(
  number: Int,
  trailer: Trailer,
  stop_count: Size,
  pins: [Stowed],
  load: [Stowed],
  entries: [Entry],
) -> (Size, Position)? {
  proved require pins.size <= max_spots and load.size <= max_spots and pallets_agree(load)
  claim if result is some((index, position)) {
    index < entries.size
      and entries[index].position is none
      and position.spot.trailer == number
      and trailer.position(position.spot) == position
      and can_load(trailer, stop_count, pins, load, Stowed {
        goods: entries[index].goods,
        position,
      })
  } else {
    has_no_room(number, trailer, stop_count, pins, load, entries)
  }

  lanes = trailer.floor.lanes
  (pinned, sides) = (sides_of(lanes, pins), sides_of(lanes, load))
  cargoes = List.filled_by(stop_count + 1, stops_made => cargo_after(load, stops_made))
  free = trailer.positions(number).filter(
    position => can_reach(pins, position)
      and load.all(other => other.position.spot != position.spot)
  )

  for index, entry in entries {
    if entry.position is not none { continue }
    if not trailer.can_carry(cargoes[0].kg + entry.goods.weight_kg) { continue }

    for position in free {
      pallet = Stowed { goods: entry.goods, position }
      if sides.plus(lanes, pallet).excess_kg(pinned) == 0
          and axles_bear(trailer.chassis, cargoes, pallet)
          and load.all(other => gets_along(pallet, other)) {
        return (index, position)
      }
    }
  }

  none
}

// Whether the axles can take one more pallet, on top of the cargo at each point on the route.
fn axles_bear(chassis: ValidChassis, cargoes: [Cargo], pallet: Stowed) -> Bool {
  for stops_made, cargo in cargoes {
    kg = if pallet.goods.stop_index >= stops_made { pallet.goods.weight_kg } else { 0 }
    moment = cargo.moment + kg * pallet.position.middle_half_mm
    if not can_bear(chassis, Cargo { kg: cargo.kg + kg, moment }) { return false }
  }

  true
}

fn gets_along(a: Stowed, b: Stowed) -> Bool {
  claim result == agree(a, b)

  if a.goods.id == b.goods.id { return true }
  if a.is_blocked_by(b) or b.is_blocked_by(a) { return false }
  a.position.compartment != b.position.compartment or a.goods.fruit.can_travel_with(b.goods.fruit)
}
