// What arranging promises, as relations between the plan's pallets before and after it.

import ./entry { Entry, has_same_pallets, is_well_placed, load_on, others_on, pins_on }
import ./loading { is_in_reach, sides_hold }
import ./pallet { Stowed }
import ./rules { is_sound }
import ./spots { is_valid_spot }
import ./trailer { Position, Spot, Trailer, position_in }

// No truck has a problem, both loading rules were kept, and nothing changed but unpinned pallets'
// places.
pub spec fn is_arrangement(
  stop_count: Int,
  trailers: [Trailer],
  before: [Entry],
  after: [Entry],
) -> Bool {
  has_same_pallets(before, after)
    and is_well_placed(trailers, after)
    and keeps_pins_and_reach(before, after)
    and trucks_are_sound(stop_count, trailers, after)
    and keeps_sides(trailers, before, after)
}

pub spec fn trucks_are_sound(stop_count: Int, trailers: [Trailer], entries: [Entry]) -> Bool {
  every number, trailer in trailers { is_sound(trailer, stop_count, load_on(entries, number)) }
}

pub spec fn are_problems_of(
  had_problems: [Bool],
  stop_count: Int,
  trailers: [Trailer],
  entries: [Entry],
) -> Bool {
  had_problems.size == trailers.size and every number, trailer in trailers {
    had_problems[number] == not is_sound(trailer, stop_count, load_on(entries, number))
  }
}

pub spec fn keeps_pins_and_reach(before: [Entry], after: [Entry]) -> Bool {
  after.size == before.size and every index, was in before {
    after[index].position == was.position
      or (not was.is_pinned
        and is_reachable(before, was.position)
        and is_reachable(before, after[index].position))
  }
}

// The dock is always in reach.
pub spec fn is_reachable(entries: [Entry], place: Position?) -> Bool {
  position = place else return true
  is_in_reach(pins_on(entries, position.spot.trailer), position)
}

pub spec fn keeps_sides(trailers: [Trailer], before: [Entry], after: [Entry]) -> Bool {
  every number, trailer in trailers {
    load_on(after, number) == load_on(before, number)
      or sides_hold(trailer.floor.lanes, pins_on(before, number), load_on(after, number))
  }
}

// Every pallet that was on a truck with no problem still has a spot, on that truck or another.
pub spec fn keeps_sound_loads(
  stop_count: Int,
  trailers: [Trailer],
  before: [Entry],
  after: [Entry],
) -> Bool {
  after.size == before.size and every number, trailer in trailers {
    if is_sound(trailer, stop_count, load_on(before, number)) {
      every index, was in before {
        if was.spot()?.trailer == number { after[index].position is not none }
      }
    }
  }
}

pub spec fn only_loads_from_dock(before: [Entry], after: [Entry]) -> Bool {
  after.size == before.size and every index, was in before {
    was.position is none or after[index].position == was.position
  }
}

// Whether a pallet on the dock has a valid spot where placing it would keep the loading rules.
pub spec fn can_load_more(stop_count: Int, trailers: [Trailer], entries: [Entry]) -> Bool {
  any entry in entries, spot: Spot { can_load_at(stop_count, trailers, entries, entry, spot) }
}

pub spec fn can_load_at(
  stop_count: Int,
  trailers: [Trailer],
  entries: [Entry],
  entry: Entry,
  spot: Spot,
) -> Bool {
  position = position_in(trailers, spot) else return false
  load = load_on(entries, spot.trailer) + [Stowed { goods: entry.goods, position }]
  entry.position is none
    and is_valid_spot(stop_count, trailers, entries, entry.goods.id, spot)
    and is_reachable(entries, position)
    and sides_hold(trailers[spot.trailer].floor.lanes, pins_on(entries, spot.trailer), load)
}

// Whether the plan has no problems, or only one pallet on the dock that can be loaded as it stands.
pub spec fn is_nearly_done(stop_count: Int, trailers: [Trailer], entries: [Entry]) -> Bool {
  on_dock = entries.count(entry => entry.position is none)
  trucks_are_sound(stop_count, trailers, entries)
    and (on_dock == 0 or (on_dock == 1 and can_load_more(stop_count, trailers, entries)))
}

// Whether every truck that has problems could be cleared by taking one pallet off it.
pub spec fn can_clear_by_trimming(stop_count: Int, trailers: [Trailer], entries: [Entry]) -> Bool {
  every number, trailer in trailers {
    is_sound(trailer, stop_count, load_on(entries, number)) or any entry in entries {
      is_cleared_without(number, trailer, stop_count, entries, entry)
    }
  }
}

// Whether taking this pallet off would leave the truck with no problems, within the pins and both
// loading rules.
pub spec fn is_cleared_without(
  number: Int,
  trailer: Trailer,
  stop_count: Int,
  entries: [Entry],
  entry: Entry,
) -> Bool {
  rest = others_on(entries, number, entry.goods.id)
  entry.spot()?.trailer == number
    and not entry.is_pinned
    and is_reachable(entries, entry.position)
    and is_sound(trailer, stop_count, rest)
    and sides_hold(trailer.floor.lanes, pins_on(entries, number), rest)
}

pub spec fn trucks_with_problems(stop_count: Int, trailers: [Trailer], entries: [Entry]) -> Int {
  range_list(0, trailers.size).count(
    number => trailers.get(number) is some(trailer)
      and not is_sound(trailer, stop_count, load_on(entries, number))
  )
}

pub spec fn pallets_aboard(entries: [Entry]) -> Int {
  entries.count(entry => entry.position is not none)
}
