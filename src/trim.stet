// The first step of arranging, which takes one pallet off each truck where that clears it.

import ./balance { cargo_after, cargoes_of }
import ./entry {
  Entry, has_same_pallets, is_consistent, load_after_move, load_fits, load_of, load_on, moved,
  others_on, pins_of, pins_on, same_load,
}
import ./floor { max_spots }
import ./loading { can_reach, has_even_sides, sides_hold }
import ./pallet { Stowed }
import ./promises {
  are_problems_of, can_clear_by_trimming, is_arrangement, is_cleared_without, is_reachable,
  keeps_sound_loads, pallets_aboard, trucks_with_problems,
}
import ./rules { axles_bear, first_conflict, has_conflicts, is_sound }
import ./trailer { Trailer }

// A truck that no one pallet would clear is left as it is.
pub fn trimmed(
  stop_count: Size,
  trailers: [Trailer],
  had_problems: [Bool],
  before: [Entry],
) -> List<Entry> {
  proved require is_consistent(trailers, before)
    and are_problems_of(had_problems, stop_count, trailers, before)
  claim has_same_pallets(before, result) and is_consistent(trailers, result)
  claim keeps_sound_loads(stop_count, trailers, before, result)
  claim pallets_aboard(result)
    >= pallets_aboard(before) - trucks_with_problems(stop_count, trailers, before)
  claim if can_clear_by_trimming(stop_count, trailers, before) {
    is_arrangement(stop_count, trailers, before, result)
  }

  var after = copy before
  for number, trailer in trailers {
    invariant only_takes_from(had_problems[..number], before, after)
    invariant pallets_aboard(after)
      >= pallets_aboard(before) - had_problems[..number].count_of(true)
    invariant every other in 0..trailers.size {
      if other >= number or not had_problems[other] {
        load_on(after, other) == load_on(before, other)
      }
    }

    invariant every done in 0..number {
      if had_problems[done] and can_clear_by_trimming(stop_count, trailers, before) {
        is_sound(trailers[done], stop_count, load_on(after, done))
          and sides_hold(trailers[done].floor.lanes, pins_on(before, done), load_on(after, done))
      }
    }

    if not had_problems[number] { continue }
    proof load_fits(trailers, before, number)
    index = one_to_take_off(number, trailer, stop_count, before) else continue
    spec was = after
    after[index].position = none
    proof taking_off_leaves_the_rest(was, after, index, number)
  }

  after
}

// Whether each pallet is as it was, or was free to leave a truck with problems and is on the dock.
spec fn only_takes_from(had_problems: [Bool], before: [Entry], after: [Entry]) -> Bool {
  after.size == before.size and every index, was in before {
    after[index] == was
      or (after[index] == Entry { ..was, position: none }
        and not was.is_pinned
        and is_reachable(before, was.position)
        and was.spot() is some(spot)
        and had_problems.get(spot.trailer) == true)
  }
}

// Returns the index of the first entry that would clear the truck by coming off it.
fn one_to_take_off(number: Int, trailer: Trailer, stop_count: Size, entries: [Entry]) -> Size? {
  proved require entries.all_distinct(entry => entry.goods.id)
    and pins_on(entries, number).size <= load_on(entries, number).size <= max_spots
  claim if result is some(index) {
    index < entries.size
      and is_cleared_without(number, trailer, stop_count, entries, entries[index])
  } else {
    every entry in entries {
      not is_cleared_without(number, trailer, stop_count, entries, entry)
    }
  }

  (pins, load) = (pins_of(entries, number), load_of(entries, number))

  // These two rule most pallets out. Checking the largest trailer afresh for each takes seconds.
  conflict = first_conflict(load)
  cargoes = cargoes_of(load, stop_count)
  for index, entry in entries {
    invariant every done in entries[..index] {
      not is_cleared_without(number, trailer, stop_count, entries, done)
    }

    pallet = entry.stowed_on(number) else continue
    id = entry.goods.id
    if entry.is_pinned or not can_reach(pins, pallet.position) { continue }
    if conflict is some(pair) and id != pair.pallet and id != pair.other { continue }

    rest = load.filter(other => other.goods.id != id)
    proof load_is_rest_and_pallet(entries, number, index, pallet)
    if trailer.can_carry(cargo_after(rest, 0).kg)
        and has_even_sides(trailer.floor.lanes, pins, rest)
        and axles_bear(trailer.chassis, cargoes, rest, :take_off, pallet)
        and not has_conflicts(rest) {
      return index
    }
  }

  none
}

proof fn load_is_rest_and_pallet(entries: [Entry], number: Int, index: Int, pallet: Stowed) {
  require entries.all_distinct(entry => entry.goods.id)
  require 0 <= index < entries.size, entries[index].stowed_on(number) == pallet
  claim is_permutation(
    load_on(entries, number),
    others_on(entries, number, pallet.goods.id) + [pallet],
  )

  prove moved(entries, pallet.goods.id, pallet.position) == entries

  load_after_move(entries, pallet.goods, pallet.position)
}

proof fn taking_off_leaves_the_rest(was: [Entry], now: [Entry], index: Int, number: Int) {
  require was.all_distinct(entry => entry.goods.id)
  require 0 <= index < was.size, was[index].spot()?.trailer == number
  require now == was.with_item_at(index, Entry { ..was[index], position: none })
  claim load_on(now, number) == others_on(was, number, was[index].goods.id)
  claim every other: Int {
    if other != number { load_on(now, other) == load_on(was, other) }
  } by {
    same_load(was, now, other)
  }

  load_after_unplacing(was, number, was[index].goods.id)
}

proof fn load_after_unplacing(entries: [Entry], number: Int, id: Int) {
  claim load_on(moved(entries, id, none), number) == others_on(entries, number, id)

  if entries.size > 0 {
    load_after_unplacing(entries[..entries.size - 1], number, id)
  }
}
