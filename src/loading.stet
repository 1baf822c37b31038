// The two loading rules, reach and sides, which only bind arranging. As in rules.stet, each is
// stated apart from the code that's proved against it.

import ./axles { max_pallet_kg, max_pallets }
import ./floor { max_lanes }
import ./pallet { Stowed }
import ./trailer { Position }

// Whether the forklift can get to a position, past the pallets that are pinned on its trailer.
pub spec fn is_in_reach(pins: [Stowed], position: Position) -> Bool {
  every pin in pins {
    is_ahead_in_lane =
      position.spot.lane == pin.position.spot.lane and position.spot.row < pin.position.spot.row
    not is_ahead_in_lane and position.compartment >= pin.position.compartment
  }
}

pub fn can_reach(pins: [Stowed], position: Position) -> Bool {
  claim result == is_in_reach(pins, position)

  not pins.any(pin => pin.position.is_in_way_of(position))
}

// Whether the sides differ by no more than the heaviest pallet, plus the pins' own difference.
pub spec fn sides_hold(lanes: Int, pins: [Stowed], load: [Stowed]) -> Bool {
  load.is_empty() or any pallet in load {
    difference_kg(lanes, load) <= pallet.goods.weight_kg + difference_kg(lanes, pins)
  }
}

pub spec fn difference_kg(lanes: Int, load: [Stowed]) -> Int {
  left = kg_in_lanes(load, 0, lanes / 2)
  right = kg_in_lanes(load, lanes - lanes / 2, lanes)
  max(left - right, right - left)
}

pub spec fn kg_in_lanes(load: [Stowed], from: Int, to: Int) -> Int {
  load.sum(pallet => if from <= pallet.position.spot.lane < to {
    pallet.goods.weight_kg
  } else {
    0
  })
}

pub type Lanes = Int where 0 <= it <= max_lanes
pub type LoadKg = Int where 0 <= it <= max_pallets * max_pallet_kg

// All that the sides rule needs to know about a load.
pub data Sides { left_kg: LoadKg = 0, right_kg: LoadKg = 0, heaviest_kg: LoadKg = 0 }

pub spec fn are_sides_of(sides: Sides, lanes: Int, load: [Stowed]) -> Bool {
  sides.left_kg == kg_in_lanes(load, 0, lanes / 2)
    and sides.right_kg == kg_in_lanes(load, lanes - lanes / 2, lanes)
    and max(sides.left_kg, sides.right_kg) <= load.size * max_pallet_kg
    and load.all(pallet => pallet.goods.weight_kg <= sides.heaviest_kg)
    and (sides.heaviest_kg == 0 or load.any(pallet => pallet.goods.weight_kg == sides.heaviest_kg))
}

pub fn sides_of(lanes: Lanes, load: [Stowed]) -> Sides {
  proved require load.size <= max_pallets
  claim are_sides_of(result, lanes, load)

  var sides = Sides {}
  for pallet in load { sides = sides.plus(lanes, pallet) }

  sides
}

pub fn Sides.plus(self, lanes: Lanes, pallet: Stowed) -> Sides {
  proved require max(@left_kg, @right_kg) <= (max_pallets - 1) * max_pallet_kg

  (lane, kg) = (pallet.position.spot.lane, pallet.goods.weight_kg)
  Sides {
    left_kg: @left_kg + if 0 <= lane < lanes / 2 { kg } else { 0 },
    right_kg: @right_kg + if lanes - lanes / 2 <= lane < lanes { kg } else { 0 },
    heaviest_kg: max(@heaviest_kg, kg),
  }
}

// Returns how much more the sides differ than they may.
pub fn Sides.excess_kg(self, pinned: Sides) -> LoadKg {
  max(0, (@left_kg - @right_kg).abs() - @heaviest_kg - (pinned.left_kg - pinned.right_kg).abs())
}

pub fn has_even_sides(lanes: Lanes, pins: [Stowed], load: [Stowed]) -> Bool {
  proved require pins.size <= max_pallets and load.size <= max_pallets
  claim result == sides_hold(lanes, pins, load)

  sides_of(lanes, load).excess_kg(sides_of(lanes, pins)) == 0
}

pub proof fn no_excess_means_sides_hold(
  lanes: Int,
  pins: [Stowed],
  pinned: Sides,
  load: [Stowed],
  sides: Sides,
) {
  require are_sides_of(pinned, lanes, pins), are_sides_of(sides, lanes, load)
  claim (sides.excess_kg(pinned) == 0) == sides_hold(lanes, pins, load)
}

pub proof fn sides_ignore_order(lanes: Int, pins: [Stowed], a: [Stowed], b: [Stowed]) {
  require is_permutation(a, b)
  claim sides_hold(lanes, pins, a) == sides_hold(lanes, pins, b)
}
