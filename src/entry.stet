// The plan's record of each pallet, and where it is.

import ./balance { kg_after }
import ./pallet { Goods, Stowed }
import ./trailer { Position, Spot }

// A pallet in the plan, which is on the dock if it has no position.
pub data Entry { goods: Goods, position: Position? = none }

pub fn Entry.spot(self) -> Spot? { @position?.spot }

pub fn Entry.is_in(self, trailer: Int, compartment: Int) -> Bool {
  @position is some(position)
    and position.spot.trailer == trailer
    and position.compartment == compartment
}

pub fn Entry.stowed_on(self, trailer: Int) -> Stowed? {
  position = try @position
  if position.spot.trailer == trailer { Stowed { goods: @goods, position } } else { none }
}

pub spec fn load_on(entries: [Entry], trailer: Int) -> [Stowed] {
  entries.filter_map(entry => entry.stowed_on(trailer))
}

pub spec fn kg_on(entries: [Entry], trailer: Int) -> Int {
  entries.sum(entry => if entry.spot()?.trailer == trailer { entry.goods.weight_kg } else { 0 })
}

pub proof fn no_weight_is_left_out(entries: [Entry], trailer: Int) {
  claim kg_after(load_on(entries, trailer), 0) == kg_on(entries, trailer)

  if entries.size > 0 { no_weight_is_left_out(entries[..entries.size - 1], trailer) }
}

// The same pallets, with only this one somewhere else.
pub spec fn moved(entries: [Entry], pallet: Int, position: Position?) -> [Entry] {
  entries.map(entry => if entry.goods.id == pallet { Entry { ..entry, position } } else { entry })
}

pub spec fn others_on(entries: [Entry], trailer: Int, pallet: Int) -> [Stowed] {
  load_on(entries, trailer).filter(other => other.goods.id != pallet)
}

// Moving a pallet onto a trailer gives it the load that it had without that pallet, plus the
// pallet.
pub proof fn load_after_move(entries: [Entry], goods: Goods, position: Position) {
  require every entry in entries {
    if entry.goods.id == goods.id { entry.goods == goods }
  }

  spec after = load_on(moved(entries, goods.id, position), position.spot.trailer)
  spec others = others_on(entries, position.spot.trailer, goods.id)
  spec copies = entries.count(entry => entry.goods.id == goods.id)
  claim every x: Stowed {
    after.count_of(x)
      == others.count_of(x) + if x == (Stowed { goods, position }) { copies } else { 0 }
  }

  if entries.size > 0 {
    load_after_move(entries[..entries.size - 1], goods, position)
  }
}
