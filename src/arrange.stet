// What arranging a convoy has to do, and the code that makes sure of it, whatever the search finds.

import ./draft { Truck }
import ./entry { Entry, is_well_placed, load_of, load_on, pins_of, pins_on }
import ./loading { can_reach, has_even_sides, is_in_reach, sides_hold }
import ./pallet { Stowed }
import ./room { find_room, has_no_room }
import ./rules { has_problems, is_sound }
import ./search { search }
import ./trailer { Position, Trailer, position_in }

// Returns the pallets in their new places, or none if some truck's problems couldn't be cleared.
pub fn arranged(stop_count: Size, trailers: [Trailer], before: [Entry]) -> List<Entry>? {
  had_problems = List.filled_by(
    trailers.size,
    number => has_problems(number, trailers[number], stop_count, load_of(before, number)),
  )
  was_sound = not had_problems.has(true)
  if was_sound and before.count(entry => entry.position is none) <= 1 {
    after = topped_up(stop_count, trailers, before, before)
    if after.all(entry => entry.position is not none) { return after }
  }

  if proposal(trailers, had_problems, before) is some(after)
      and is_allowed(stop_count, trailers, before, after)
      and (not was_sound or unloads_none(before, after)) {
    return topped_up(stop_count, trailers, before, after)
  }

  // This keeps the promises about refusals without relying on the search.
  after = unloaded(trailers, had_problems, before)
  if not is_allowed(stop_count, trailers, before, after) { return none }
  topped_up(stop_count, trailers, before, after)
}

fn proposal(trailers: [Trailer], had_problems: [Bool], before: [Entry]) -> List<Entry>? {
  trucks = List.filled_by(
    trailers.size,
    number => Truck.new(number, trailers[number], pins_of(before, number), had_problems[number]),
  )
  positions = try search(trucks, before)
  before.map(entry => Entry { ..entry, position: positions.get(entry.goods.id) })
}

// Sends all that it may to the dock, from each truck that has a problem.
fn unloaded(trailers: [Trailer], had_problems: [Bool], before: [Entry]) -> List<Entry> {
  pins = List.filled_by(trailers.size, number => pins_of(before, number))
  before.map(entry => {
    position = entry.position else return entry
    number = position.spot.trailer
    may_stay = not had_problems[number] or entry.is_pinned or not can_reach(pins[number], position)
    if may_stay { entry } else { Entry { ..entry, position: none } }
  })
}

fn is_allowed(stop_count: Size, trailers: [Trailer], before: [Entry], after: [Entry]) -> Bool {
  if not has_own_spots(trailers, after) { return false }

  for number, trailer in trailers {
    (pins, load) = (pins_of(before, number), load_of(after, number))
    if has_problems(number, trailer, stop_count, load) { return false }
    if load != load_of(before, number) and not has_even_sides(trailer.floor.lanes, pins, load) {
      return false
    }
  }

  moves_only_what_it_may(trailers, before, after)
}

fn has_own_spots(trailers: [Trailer], entries: [Entry]) -> Bool {
  claim result == is_well_placed(trailers, entries)

  var taken = Set<Position>()
  for entry in entries {
    position = entry.position else continue
    if position_in(trailers, position.spot) != position or taken.has(position) { return false }
    taken.add(position)
  }

  true
}

fn moves_only_what_it_may(trailers: [Trailer], before: [Entry], after: [Entry]) -> Bool {
  pins = List.filled_by(trailers.size, number => pins_of(before, number))
  for index, was in before {
    now = after[index]
    if was.position == now.position { continue }
    if was.is_pinned { return false }
    if was.position is some(from) and not can_reach(pins[from.spot.trailer], from) { return false }
    if now.position is some(to) and not can_reach(pins[to.spot.trailer], to) { return false }
  }

  true
}

fn unloads_none(before: [Entry], after: [Entry]) -> Bool {
  for index, was in before {
    if was.position is not none and after[index].position is none { return false }
  }

  true
}

// Loads pallets from the dock, without moving any other, until no truck has room for one.
fn topped_up(
  stop_count: Size,
  trailers: [Trailer],
  before: [Entry],
  take after: List<Entry>,
) -> List<Entry> {
  for number, trailer in trailers {
    pins = pins_of(before, number)

    // One pallet can make room for another that was passed over, so it ends with a whole pass.
    var start: Size = 0
    loop {
      decreases (after.count(entry => entry.position is none), start)

      room = find_room(number, trailer, stop_count, pins, load_of(after, number), after[start..])
      if room is some((index, position)) {
        after[start + index].position = position
        start += index + 1
      } else if start > 0 {
        start = 0
      } else {
        break
      }
    }
  }

  after
}
