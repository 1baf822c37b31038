// The plan's record of each pallet, and where it is.

import ./balance { kg_after }
import ./floor { max_lanes, max_spots }
import ./pallet { Goods, Stowed }
import ./rules { pallets_agree }
import ./trailer { Position, Spot, Trailer, position_in }

// A pallet in the plan, which is on the dock if it has no position.
pub data Entry { goods: Goods, position: Position? = none, is_pinned: Bool = false }

// The plan's claims use these three, so each has a claim that doesn't depend on its code.
pub fn Entry.spot(self) -> Spot? {
  claim if @position is some(position) { result == position.spot } else { result is none }

  @position?.spot
}

pub fn Entry.is_in(self, trailer: Int, compartment: Int) -> Bool {
  claim result == (@spot()?.trailer == trailer and @position?.compartment == compartment)

  @position is some(position)
    and position.spot.trailer == trailer
    and position.compartment == compartment
}

pub fn Entry.stowed_on(self, trailer: Int) -> Stowed? {
  claim (result is not none) == (@spot()?.trailer == trailer)
  claim if result is some(stowed) { stowed.goods == @goods and stowed.position == @position }

  position = try @position
  if position.spot.trailer == trailer { Stowed { goods: @goods, position } } else { none }
}

pub spec fn load_on(entries: [Entry], trailer: Int) -> [Stowed] {
  entries.filter_map(entry => entry.stowed_on(trailer))
}

pub fn load_of(entries: [Entry], trailer: Int) -> List<Stowed> {
  claim result == load_on(entries, trailer)

  entries.filter_map(entry => entry.stowed_on(trailer))
}

pub spec fn pins_on(entries: [Entry], trailer: Int) -> [Stowed] {
  entries.filter_map(entry => if entry.is_pinned { entry.stowed_on(trailer) } else { none })
}

pub fn pins_of(entries: [Entry], trailer: Int) -> List<Stowed> {
  claim result == pins_on(entries, trailer)

  entries.filter_map(entry => if entry.is_pinned { entry.stowed_on(trailer) } else { none })
}

// Whether each pallet that's aboard is in a spot that exists, and has it to itself.
pub spec fn is_well_placed(trailers: [Trailer], entries: [Entry]) -> Bool {
  (every entry in entries {
    if entry.position is some(position) { position_in(trailers, position.spot) == position }
  })
    and every i in 0..entries.size, j in 0..entries.size {
      if i != j and entries[i].spot() is some(spot) { entries[j].spot() != spot }
    }
}

// What a plan always knows of its entries.
pub spec fn is_consistent(trailers: [Trailer], entries: [Entry]) -> Bool {
  is_well_placed(trailers, entries)
    and entries.all_distinct(entry => entry.goods.id)
    and entries.all(entry => entry.position is not none or not entry.is_pinned)
}

// Whether nothing differs but the pallets' places.
pub spec fn has_same_pallets(before: [Entry], after: [Entry]) -> Bool {
  after.size == before.size and every index, was in before {
    after[index].goods == was.goods and after[index].is_pinned == was.is_pinned
  }
}

pub proof fn load_fits(trailers: [Trailer], entries: [Entry], trailer: Int) {
  require is_well_placed(trailers, entries)
  claim pins_on(entries, trailer).size <= load_on(entries, trailer).size <= max_spots

  pins_are_no_more_than_load(entries, trailer)
  prove every pallet in load_on(entries, trailer) {
    pallet.position.spot.trailer == trailer and 0 <= pallet.position.spot.lane < max_lanes
  }

  spots_are_distinct(entries, trailer)
  pigeonhole_in_range(
    load_on(entries, trailer),
    pallet => pallet.position.spot.row * max_lanes + pallet.position.spot.lane,
    0,
    max_spots,
  )
}

proof fn spots_are_distinct(entries: [Entry], trailer: Int) {
  require every j in 0..entries.size, i in 0..j {
    entries[i].position is none or entries[i].spot() != entries[j].spot()
  }

  claim load_on(entries, trailer).all_distinct(pallet => pallet.position.spot)

  if entries.size > 0 { spots_are_distinct(entries[..entries.size - 1], trailer) }
}

proof fn pins_are_no_more_than_load(entries: [Entry], trailer: Int) {
  claim pins_on(entries, trailer).size <= load_on(entries, trailer).size

  if entries.size > 0 {
    pins_are_no_more_than_load(entries[..entries.size - 1], trailer)
  }
}

pub proof fn same_load(a: [Entry], b: [Entry], trailer: Int) {
  require a.size == b.size,
    every i in 0..a.size { a[i].stowed_on(trailer) == b[i].stowed_on(trailer) }
  claim load_on(a, trailer) == load_on(b, trailer)

  if a.size > 0 { same_load(a[..a.size - 1], b[..b.size - 1], trailer) }
}

pub proof fn same_pins(a: [Entry], b: [Entry], trailer: Int) {
  require a.size == b.size,
    every i in 0..a.size {
      if a[i].is_pinned or b[i].is_pinned { a[i] == b[i] }
    }

  claim pins_on(a, trailer) == pins_on(b, trailer)

  if a.size > 0 { same_pins(a[..a.size - 1], b[..b.size - 1], trailer) }
}

pub spec fn kg_on(entries: [Entry], trailer: Int, stops_made: Int) -> Int {
  entries.sum(
    entry => if entry.spot()?.trailer == trailer and entry.goods.stop_index >= stops_made {
      entry.goods.weight_kg
    } else {
      0
    }
  )
}

pub proof fn no_weight_is_left_out(entries: [Entry], trailer: Int, stops_made: Int) {
  claim kg_after(load_on(entries, trailer), stops_made) == kg_on(entries, trailer, stops_made)

  if entries.size > 0 {
    no_weight_is_left_out(entries[..entries.size - 1], trailer, stops_made)
  }
}

pub proof fn neighbors_overlap(entries: [Entry], trailer: Int, compartment: Int) {
  require entries.all_distinct(entry => entry.goods.id), pallets_agree(load_on(entries, trailer))
  claim every a in entries, b in entries {
    if a.is_in(trailer, compartment) and b.is_in(trailer, compartment) {
      a.goods.fruit.temperature.min_tenths <= b.goods.fruit.temperature.max_tenths
    }
  }
}

// The same pallets, with only this one somewhere else.
pub spec fn moved(entries: [Entry], pallet: Int, position: Position?) -> [Entry] {
  entries.map(entry => if entry.goods.id == pallet { Entry { ..entry, position } } else { entry })
}

pub spec fn has_pin(entries: [Entry], pallet: Int) -> Bool {
  any entry in entries { entry.goods.id == pallet and entry.is_pinned }
}

// The same pallets, with only this one pinned or unpinned.
pub spec fn with_pin(entries: [Entry], pallet: Int, is_pinned: Bool) -> [Entry] {
  entries.map(entry => if entry.goods.id == pallet { Entry { ..entry, is_pinned } } else { entry })
}

pub spec fn others_on(entries: [Entry], trailer: Int, pallet: Int) -> [Stowed] {
  load_on(entries, trailer).filter(other => other.goods.id != pallet)
}

// Moving a pallet onto a trailer gives it the load that it had without that pallet, plus the
// pallet.
pub proof fn load_after_move(entries: [Entry], goods: Goods, position: Position) {
  require every entry in entries {
    if entry.goods.id == goods.id { entry.goods == goods }
  }

  spec after = load_on(moved(entries, goods.id, position), position.spot.trailer)
  spec others = others_on(entries, position.spot.trailer, goods.id)
  spec copies = entries.count(entry => entry.goods.id == goods.id)
  claim every x: Stowed {
    after.count_of(x)
      == others.count_of(x) + if x == (Stowed { goods, position }) { copies } else { 0 }
  }

  if entries.size > 0 {
    load_after_move(entries[..entries.size - 1], goods, position)
  }
}
