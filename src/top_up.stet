// The last step of arranging, which loads any pallet that still fits as the others stand.

import ./entry {
  Entry, is_consistent, load_after_move, load_fits, load_of, load_on, moved, others_on, pins_of,
  pins_on, same_load, same_pins,
}
import ./loadable { can_load, can_load_none, first_loadable }
import ./loading { sides_ignore_order }
import ./pallet { Stowed }
import ./promises {
  can_load_at, can_load_more, is_arrangement, only_loads_from_dock, pallets_aboard,
}
import ./rules { order_is_ignored }
import ./spots { taking_is_placing }
import ./trailer { Position, Spot, Trailer }

// Loads pallets from the dock, without moving any other, until no truck can take another.
pub fn topped_up(
  stop_count: Size,
  trailers: [Trailer],
  before: [Entry],
  proposed: [Entry],
) -> List<Entry> {
  proved require is_under_way(stop_count, trailers, before, proposed)
  claim is_arrangement(stop_count, trailers, before, result)
    and only_loads_from_dock(proposed, result)
  claim not can_load_more(stop_count, trailers, result)
  claim pallets_aboard(result) >= pallets_aboard(proposed)

  var after = copy proposed
  for number in 0..trailers.size {
    // The dock only shrinks, so a truck that could take none needn't be tried again.
    invariant every done in 0..number { is_full(stop_count, trailers, before, after, done) }

    top_up_truck(stop_count, trailers, before, edit after, number)
  }

  prove every entry in after, spot: Spot {
    not can_load_at(stop_count, trailers, after, entry, spot)
  } by {
    full_truck_has_no_spot(stop_count, trailers, before, after, entry, spot)
  }

  after
}

fn top_up_truck(
  stop_count: Size,
  trailers: [Trailer],
  before: [Entry],
  edit after: List<Entry>,
  number: Size,
) {
  proved require number < trailers.size and is_under_way(stop_count, trailers, before, after)
  claim is_arrangement(stop_count, trailers, before, after)
    and only_adds_to(trailers, number, old after, after)
  claim is_full(stop_count, trailers, before, after, number)

  pins = pins_of(before, number)
  proof load_fits(trailers, before, number)

  // Loading one pallet can let in another that was passed over, so it ends with a whole pass.
  var start: Size = 0
  loop {
    decreases (after.count(entry => entry.position is none), start)

    proof load_fits(trailers, after, number)
    found = first_loadable(
      number,
      trailers[number],
      stop_count,
      pins,
      load_of(after, number),
      after[start..],
    )
    if found is some((index, position)) {
      spec was = after
      after[start + index].position = position
      proof loading_keeps_the_rules(
        stop_count,
        trailers,
        before,
        was,
        after,
        start + index,
        position,
      )
      start += index + 1
    } else if start > 0 {
      start = 0
    } else {
      return
    }
  }
}

spec fn is_under_way(
  stop_count: Int,
  trailers: [Trailer],
  before: [Entry],
  after: [Entry],
) -> Bool {
  is_consistent(trailers, before) and is_arrangement(stop_count, trailers, before, after)
}

spec fn is_full(
  stop_count: Int,
  trailers: [Trailer],
  before: [Entry],
  after: [Entry],
  number: Int,
) -> Bool {
  0 <= number < trailers.size
    and can_load_none(
      number,
      trailers[number],
      stop_count,
      pins_on(before, number),
      load_on(after, number),
      after,
    )
}

spec fn only_adds_to(trailers: [Trailer], number: Int, was: [Entry], now: [Entry]) -> Bool {
  only_loads_from_dock(was, now) and every other in 0..trailers.size {
    other == number or load_on(now, other) == load_on(was, other)
  }
}

proof fn loading_keeps_the_rules(
  stop_count: Int,
  trailers: [Trailer],
  before: [Entry],
  was: [Entry],
  now: [Entry],
  index: Int,
  position: Position,
) {
  spec number = position.spot.trailer

  require is_under_way(stop_count, trailers, before, was),
    0 <= index < was.size,
    was[index].position is none
  require now == was.with_item_at(index, Entry { ..was[index], position })
  require 0 <= number < trailers.size, trailers[number].position(position.spot) == position
  require can_load(
    trailers[number],
    stop_count,
    pins_on(before, number),
    load_on(was, number),
    Stowed { goods: was[index].goods, position },
  )

  claim is_arrangement(stop_count, trailers, before, now)
    and only_adds_to(trailers, number, was, now)

  goods = was[index].goods
  appended = load_on(was, number) + [Stowed { goods, position }]
  prove was.all_distinct(entry => entry.goods.id)
  prove now == moved(was, goods.id, position)
  prove others_on(was, number, goods.id) == load_on(was, number)
  load_after_move(was, goods, position)
  order_is_ignored(trailers[number], stop_count, load_on(now, number), appended)
  sides_ignore_order(
    trailers[number].floor.lanes,
    pins_on(before, number),
    load_on(now, number),
    appended,
  )
  prove every other in 0..trailers.size {
    if other != number { load_on(now, other) == load_on(was, other) }
  } by {
    same_load(was, now, other)
  }

  prove was.all(entry => entry.spot() != position.spot)
}

proof fn full_truck_has_no_spot(
  stop_count: Int,
  trailers: [Trailer],
  before: [Entry],
  after: [Entry],
  entry: Entry,
  spot: Spot,
) {
  require is_under_way(stop_count, trailers, before, after), after.has(entry)
  require every number in 0..trailers.size { is_full(stop_count, trailers, before, after, number) }
  claim not can_load_at(stop_count, trailers, after, entry, spot)

  if can_load_at(stop_count, trailers, after, entry, spot) {
    taking_is_placing(stop_count, trailers, after, entry.goods, spot)
    prove others_on(after, spot.trailer, entry.goods.id) == load_on(after, spot.trailer)
    same_pins(before, after, spot.trailer)
  }
}
