// What arranging a convoy has to do, and the code that makes sure of it.

import ./entry { Entry, is_well_placed, load_of, load_on, pins_of, pins_on }
import ./loading { can_reach, has_even_sides, is_in_reach, sides_hold }
import ./room { find_room, has_no_room }
import ./rules { has_problems, is_sound }
import ./trailer { Trailer }

// Returns the pallets in their new places, or none if some truck's problems couldn't be cleared.
pub fn arranged(stop_count: Size, trailers: [Trailer], before: [Entry]) -> List<Entry>? {
  var after = try cleared(stop_count, trailers, before)
  top_up(stop_count, trailers, before, edit after)
  after
}

// Sends all that it may to the dock, from each truck that has a problem.
fn cleared(stop_count: Size, trailers: [Trailer], before: [Entry]) -> List<Entry>? {
  var after = copy before
  for number, trailer in trailers {
    if not has_problems(number, trailer, stop_count, load_of(after, number)) { continue }

    pins = pins_of(before, number)
    for edit entry in after {
      if not entry.is_pinned
          and entry.position is some(position)
          and position.spot.trailer == number
          and can_reach(pins, position) {
        entry.position = none
      }
    }

    load = load_of(after, number)
    if has_problems(number, trailer, stop_count, load)
        or not has_even_sides(trailer.floor.lanes, pins, load) {
      return none
    }
  }

  after
}

// Loads pallets from the dock, without moving any other, until no truck has room for one.
fn top_up(stop_count: Size, trailers: [Trailer], before: [Entry], edit after: List<Entry>) {
  for number, trailer in trailers {
    pins = pins_of(before, number)

    // One pallet can make room for another that was passed over, so it ends with a whole pass.
    var start: Size = 0
    loop {
      decreases (after.count(entry => entry.position is none), start)

      room = find_room(number, trailer, stop_count, pins, load_of(after, number), after[start..])
      if room is some((index, position)) {
        after[start + index].position = position
        start += index + 1
      } else if start > 0 {
        start = 0
      } else {
        break
      }
    }
  }
}
