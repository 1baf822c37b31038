// Arranges a convoy. The search, in search/, only proposes, and this code keeps the promises
// whatever it finds.

import ./entry {
  Entry, has_same_pallets, is_consistent, is_well_placed, load_fits, load_of, load_on, pins_of,
  same_load,
}
import ./loading { can_reach, has_even_sides }
import ./promises {
  are_problems_of, can_clear_by_trimming, can_load_more, is_arrangement, is_nearly_done,
  keeps_pins_and_reach, keeps_sides, keeps_sound_loads, only_loads_from_dock, pallets_aboard,
  trucks_are_sound, trucks_with_problems,
}
import ./rules { has_problems, is_sound }
import ./search/draft { Truck }
import ./search/search { search }
import ./top_up { topped_up }
import ./trailer { Position, Trailer, position_in }
import ./trim { trimmed }

// Returns the pallets in their new places, or none if some truck's problems couldn't be cleared.
pub fn arranged(stop_count: Size, trailers: [Trailer], before: [Entry]) -> List<Entry>? {
  proved require is_consistent(trailers, before)
  claim if result is some(after) {
    is_arrangement(stop_count, trailers, before, after)
      and keeps_sound_loads(stop_count, trailers, before, after)
      and not can_load_more(stop_count, trailers, after)
  }

  claim if can_clear_by_trimming(stop_count, trailers, before) {
    result is some(after)
      and pallets_aboard(after)
        >= pallets_aboard(before) - trucks_with_problems(stop_count, trailers, before)
  }

  claim if is_nearly_done(stop_count, trailers, before) {
    result is some(after)
      and only_loads_from_dock(before, after)
      and after.all(entry => entry.position is not none)
  }

  claim if before.all(entry => not entry.is_pinned) { result is not none }

  had_problems = problems_by_truck(stop_count, trailers, before)

  // A plan that only needs its last pallet put aboard isn't searched, so that nothing else moves.
  was_sound = not had_problems.has(true)
  if was_sound and before.count(entry => entry.position is none) <= 1 {
    after = topped_up(stop_count, trailers, before, before)
    if after.all(entry => entry.position is not none) { return after }
    proof last_pallet_stayed(before, after)
  }

  chosen = try best_arrangement(stop_count, trailers, had_problems, before)
  topped_up(stop_count, trailers, before, chosen)
}

// Returns the first of these that's allowed:
//
// 1. The search's plan, if it has as many aboard as the trimmed plan.
// 2. The trimmed plan, which takes no more than one pallet off each truck that has problems.
// 3. The search's plan, however many it has aboard.
// 4. The plan with every unpinned pallet taken off each truck that has problems.
//
// The second and the last keep the promises without relying on the search.
fn best_arrangement(
  stop_count: Size,
  trailers: [Trailer],
  had_problems: [Bool],
  before: [Entry],
) -> List<Entry>? {
  proved require is_consistent(trailers, before)
    and are_problems_of(had_problems, stop_count, trailers, before)
  claim if result is some(after) {
    is_arrangement(stop_count, trailers, before, after)
      and keeps_sound_loads(stop_count, trailers, before, after)
  }

  claim if can_clear_by_trimming(stop_count, trailers, before) {
    result is some(after)
      and pallets_aboard(after)
        >= pallets_aboard(before) - trucks_with_problems(stop_count, trailers, before)
  }

  claim if before.all(entry => not entry.is_pinned) { result is not none }

  trimmed_plan = trimmed(stop_count, trailers, had_problems, before)
  searched = checked_proposal(stop_count, trailers, had_problems, before, trimmed_plan)
  if searched is some(plan) and count_aboard(plan) >= count_aboard(trimmed_plan) { return searched }
  if is_allowed(stop_count, trailers, before, trimmed_plan) { return trimmed_plan }
  if searched is not none { return searched }

  unloaded_plan = unloaded(stop_count, trailers, had_problems, before)
  if is_allowed(stop_count, trailers, before, unloaded_plan) { unloaded_plan } else { none }
}

fn count_aboard(entries: [Entry]) -> Int {
  claim result == pallets_aboard(entries)

  entries.count(entry => entry.position is not none)
}

proof fn last_pallet_stayed(before: [Entry], after: [Entry]) {
  require has_same_pallets(before, after), only_loads_from_dock(before, after)
  require before.count(entry => entry.position is none) <= 1,
    after.any(entry => entry.position is none)
  claim after == before and before.count(entry => entry.position is none) == 1
}

fn problems_by_truck(stop_count: Size, trailers: [Trailer], entries: [Entry]) -> List<Bool> {
  proved require is_well_placed(trailers, entries)
  claim are_problems_of(result, stop_count, trailers, entries)
  claim result.has(true) == not trucks_are_sound(stop_count, trailers, entries)

  var found = List<Bool>()
  for number, trailer in trailers {
    proof load_fits(trailers, entries, number)
    found.push(has_problems(number, trailer, stop_count, load_of(entries, number)))
  }

  found
}

// Returns the search's plan, unless it found none or its plan breaks a rule.
fn checked_proposal(
  stop_count: Size,
  trailers: [Trailer],
  had_problems: [Bool],
  before: [Entry],
  trimmed_plan: [Entry],
) -> List<Entry>? {
  proved require is_well_placed(trailers, before) and had_problems.size == trailers.size
  proved require is_well_placed(trailers, trimmed_plan) and has_same_pallets(before, trimmed_plan)
  claim if result is some(after) {
    is_arrangement(stop_count, trailers, before, after)
      and spares_the_rest(had_problems, before, after)
  }

  after = try proposal(trailers, had_problems, trimmed_plan)
  if not is_allowed(stop_count, trailers, before, after) { return none }
  if unloads_only_from(had_problems, before, after) { after } else { none }
}

fn proposal(trailers: [Trailer], had_problems: [Bool], trimmed_plan: [Entry]) -> List<Entry>? {
  proved require is_well_placed(trailers, trimmed_plan) and had_problems.size == trailers.size
  claim if result is some(after) { has_same_pallets(trimmed_plan, after) }

  var trucks = List<Truck>()
  for number, trailer in trailers {
    proof load_fits(trailers, trimmed_plan, number)
    trucks.push(Truck.new(number, trailer, pins_of(trimmed_plan, number), had_problems[number]))
  }

  positions = try search(trucks, trimmed_plan)
  trimmed_plan.map(entry => Entry { ..entry, position: positions.get(entry.goods.id) })
}

// Sends every unpinned pallet to the dock, from each truck that has a problem.
fn unloaded(
  stop_count: Size,
  trailers: [Trailer],
  had_problems: [Bool],
  before: [Entry],
) -> List<Entry> {
  proved require is_well_placed(trailers, before)
    and are_problems_of(had_problems, stop_count, trailers, before)
  claim has_same_pallets(before, result) and spares_the_rest(had_problems, before, result)
  claim if not had_problems.has(true) { result == before }
  claim if before.all(entry => not entry.is_pinned) {
    is_arrangement(stop_count, trailers, before, result)
  }

  after = before.map(
    entry => if not entry.is_pinned
        and entry.spot() is some(spot)
        and had_problems.get(spot.trailer) == true {
      Entry { ..entry, position: none }
    } else {
      entry
    }
  )

  prove every number, trailer in trailers {
    if before.all(entry => not entry.is_pinned) {
      is_sound(trailer, stop_count, load_on(after, number))
        and (load_on(after, number).is_empty() or load_on(after, number) == load_on(before, number))
    }
  } by {
    if had_problems[number] {
      prove load_on(after, number).is_empty()
    } else {
      same_load(before, after, number)
    }
  }

  after
}

fn is_allowed(stop_count: Size, trailers: [Trailer], before: [Entry], after: [Entry]) -> Bool {
  proved require is_well_placed(trailers, before) and has_same_pallets(before, after)
  claim result == is_arrangement(stop_count, trailers, before, after)

  has_own_spots(trailers, after)
    and moves_only_what_it_may(trailers, before, after)
    and not problems_by_truck(stop_count, trailers, after).has(true)
    and evens_what_it_changes(trailers, before, after)
}

fn has_own_spots(trailers: [Trailer], entries: [Entry]) -> Bool {
  claim result == is_well_placed(trailers, entries)

  var taken = Set<Position>()
  for index, entry in entries {
    invariant every place: Position {
      taken.has(place) == any i in 0..index { entries[i].position == place }
    }

    position = entry.position else continue
    if position_in(trailers, position.spot) != position or taken.has(position) { return false }
    taken.add(position)
  }

  true
}

fn moves_only_what_it_may(trailers: [Trailer], before: [Entry], after: [Entry]) -> Bool {
  proved require is_well_placed(trailers, before)
    and is_well_placed(trailers, after)
    and after.size == before.size
  claim result == keeps_pins_and_reach(before, after)

  pins = List.filled_by(trailers.size, number => pins_of(before, number))
  for index, was in before {
    now = after[index]
    if was.position == now.position { continue }
    if was.is_pinned { return false }
    if was.position is some(from) and not can_reach(pins[from.spot.trailer], from) { return false }
    if now.position is some(to) and not can_reach(pins[to.spot.trailer], to) { return false }
  }

  true
}

fn evens_what_it_changes(trailers: [Trailer], before: [Entry], after: [Entry]) -> Bool {
  proved require is_well_placed(trailers, before) and is_well_placed(trailers, after)
  claim result == keeps_sides(trailers, before, after)

  for number, trailer in trailers {
    proof load_fits(trailers, before, number)
    load = load_of(after, number)
    if load == load_of(before, number) { continue }
    if not has_even_sides(trailer.floor.lanes, pins_of(before, number), load) { return false }
  }

  true
}

fn unloads_only_from(had_problems: [Bool], before: [Entry], after: [Entry]) -> Bool {
  proved require after.size == before.size
  claim result == spares_the_rest(had_problems, before, after)

  for index, was in before {
    spot = was.spot() else continue
    if after[index].position is none and had_problems.get(spot.trailer) != true { return false }
  }

  true
}

// Whether each pallet that went to the dock came from a truck that had problems.
spec fn spares_the_rest(had_problems: [Bool], before: [Entry], after: [Entry]) -> Bool {
  after.size == before.size and every index, was in before {
    if was.spot() is some(spot) and after[index].position is none {
      had_problems.get(spot.trailer) == true
    }
  }
}
