// The plan's record of each pallet, and where it is.

import ./pallet { Goods, Stowed }
import ./trailer { Position, Spot }

// A pallet in the plan, which is on the dock if it has no position.
pub data Entry { goods: Goods, position: Position? = none }

pub fn Entry.spot(self) -> Spot? { @position?.spot }

pub fn Entry.is_in(self, trailer: Int, compartment: Int) -> Bool {
  @position is some(position)
    and position.spot.trailer == trailer
    and position.compartment == compartment
}

pub fn Entry.stowed_on(self, trailer: Int) -> Stowed? {
  position = try @position
  if position.spot.trailer == trailer { Stowed { goods: @goods, position } } else { none }
}

pub spec fn load_on(entries: [Entry], trailer: Int) -> [Stowed] {
  entries.filter_map(entry => entry.stowed_on(trailer))
}

// The same pallets, with only this one somewhere else.
pub spec fn moved(entries: [Entry], pallet: Int, position: Position?) -> [Entry] {
  entries.map(entry => if entry.goods.id == pallet { Entry { ..entry, position } } else { entry })
}
