// Plans pallets across a convoy's refrigerated trailers.
//
// Every export takes plain integers and checks them itself. A ranged parameter would abort the C
// program on a typing mistake, where a Refusal lets the dispatcher carry on.

must not panic
must terminate

import ./src/arrange { arranged }
import ./src/axles { Chassis, empty_kg, max_gross_limit_kg }
import ./src/balance { AxleLoads, cargo_after, kg_after, loads_under }
import ./src/entry {
  Entry, has_pin, kg_on, load_fits, load_of, load_on, moved, neighbors_overlap,
  no_weight_is_left_out, with_pin,
}
import ./src/exchange { exchanged, is_exchange, loads_fit }
import ./src/floor { Body, Floor, max_spots }
import ./src/fruit { Fruit, TemperatureRange, ValidFruit, common_range, includes }
import ./src/moves { Move, are_moves_between, moves_between }
import ./src/pallet { Goods, Pallet, Stowed, Weight }
import ./src/promises {
  can_clear_by_trimming, can_load_more, is_arrangement, is_nearly_done, keeps_sound_loads,
  only_loads_from_dock, pallets_aboard, trucks_with_problems,
}
import ./src/refusal { Refusal }
import ./src/rules { Problem, has_no_repeats, has_problems, is_problem_of, is_sound, problems_of }
import ./src/spots {
  PossibleSpot, can_take_at, has_true_figure, is_possible_spot, is_valid_spot, possible_spots_on,
  spots_of, suiting_is_placing, suits_at, taking_is_placing, valid_spots_on,
}
import ./src/trailer { Position, Spot, Trailer, are_in_order, position_in, trailer_refusal }

// A convoy's load plan.
//
// The `every method` claims are proved, and also bind any method that's added later. But Stet's C
// header files every claim of that form under "not proved". So each edit says the same in a claim
// of its own, which the header of a release lists as proved.
pub type Plan {
  route: List<Int>,
  trailers: List<Trailer> = [],
  fruits: Map<Int, ValidFruit> = Map(),
  entries: List<Entry> = [],
  is_marked_ready: Bool = false,
}
  // A ready plan keeps every rule, and any change but to a pin takes the mark off.
  claim if @is_marked_ready { can_leave(@route.size, @trailers, @entries) }
  claim every method except [mark_ready, pin, unpin] {
    if @is_marked_ready { identical(self, old self) }
  }
  // The route, the trailers and the fruits stay as they were given, apart from a gross limit.
  claim every method { @route == old @route }
  claim every method except [add_trailer, set_gross_limit, remove_gross_limit] {
    @trailers == old @trailers
  }
  claim every method except [add_fruit] { identical(@fruits, old @fruits) }
  // No stop or pallet is in the plan twice.
  claim @route.all_distinct(stop => stop)
  claim @entries.all_distinct(entry => entry.goods.id)
  // Every pallet is unloaded somewhere on the route, and has its fruit's needs as they were given.
  claim every id, fruit in @fruits { fruit.id == id }
  claim every entry in @entries {
    entry.goods.stop_index < @route.size and @fruits.get(entry.goods.fruit.id) == entry.goods.fruit
  }
  // No two pallets are in one spot.
  claim every i in 0..@entries.size, j in 0..@entries.size {
    if i != j and @entries[i].spot() is some(spot) { @entries[j].spot() != spot }
  }
  // A pallet is only ever in a spot that exists.
  claim every entry in @entries {
    if entry.position is some(position) { position_in(@trailers, position.spot) == position }
  }
  // A pinned pallet has a spot, and stays pinned to it until it's unpinned.
  claim every entry in @entries {
    if entry.is_pinned { entry.position is not none }
  }
  claim every method except [unpin] { keeps_pins(old @entries, @entries) }

// Starts an empty plan. The route has your own id for each stop, in the order that they're visited.
export fn Plan.new(route: [Int]) -> Plan fails Refusal {
  claim if route.all_distinct(stop => stop) { succeeds } else { fails :duplicate_stop }
  claim if succeeds {
    result.route == route
      and result.trailers.is_empty()
      and result.fruits.is_empty()
      and result.entries.is_empty()
      and not result.is_marked_ready
  }

  if Set.of(route).size < route.size { fail :duplicate_stop }
  Plan { route }
}

// Adds an empty trailer with no gross limit, and returns its number. Trailers are numbered from 0.
export fn Plan.add_trailer(edit self, body: Body, chassis: Chassis) -> Int fails Refusal {
  claim if trailer_refusal(body, chassis) is some(refusal) { fails refusal } else { succeeds }
  claim if fails { identical(self, old self) }
  claim if succeeds {
    identical(self, Plan { ..old self, trailers: @trailers, is_marked_ready: false })
  }

  claim if succeeds {
    @trailers == old @trailers + [Trailer.new(body, chassis)] and result == old @trailers.size
  }

  @trailers.push(Trailer.new(body, chassis))
  @is_marked_ready = false
  @trailers.size - 1
}

// Gives a truck a limit on its own weight plus its cargo's, or changes the one that it has. The
// limit may be below the present load, which is then a problem, but not below the empty weight.
export fn Plan.set_gross_limit(edit self, trailer: Int, limit_kg: Int) fails Refusal {
  claim if gross_limit_refusal(old @trailers, trailer, limit_kg) is some(refusal) {
    fails refusal
  } else {
    succeeds
  }

  claim if fails { identical(self, old self) }
  claim if succeeds {
    identical(self, Plan { ..old self, trailers: @trailers, is_marked_ready: false })
  }

  claim if succeeds {
    differ_only_by_limit(old @trailers, @trailers, trailer, limit_kg)
  }

  lowest_kg = empty_kg(@trailer(trailer).chassis)
  if not lowest_kg <= limit_kg <= max_gross_limit_kg { fail :bad_gross_limit }
  @trailers[trailer].gross_limit_kg = limit_kg
  @is_marked_ready = false
}

// Leaves a truck with no gross limit, whether or not it had one.
export fn Plan.remove_gross_limit(edit self, trailer: Int) fails Refusal {
  claim if 0 <= trailer < old @trailers.size { succeeds } else { fails :unknown_trailer }
  claim if fails { identical(self, old self) }
  claim if succeeds {
    identical(self, Plan { ..old self, trailers: @trailers, is_marked_ready: false })
  }

  claim if succeeds {
    differ_only_by_limit(old @trailers, @trailers, trailer, none)
  }

  if not 0 <= trailer < @trailers.size { fail :unknown_trailer }
  @trailers[trailer].gross_limit_kg = none
  @is_marked_ready = false
}

// Adds a kind of fruit, which pallets can then name.
export fn Plan.add_fruit(edit self, fruit: Fruit) fails Refusal {
  claim if (old @fruits).has(fruit.id) {
    fails :duplicate_fruit
  } else if fruit.temperature.min_tenths > fruit.temperature.max_tenths {
    fails :bad_temperature
  } else {
    succeeds
  }

  claim if fails { identical(self, old self) }
  claim if succeeds {
    identical(self, Plan { ..old self, fruits: @fruits, is_marked_ready: false })
  }

  claim if succeeds { @fruits.get(fruit.id) == fruit }
  claim every other: Int {
    other == fruit.id or @fruits.get(other) == (old @fruits).get(other)
  }

  if @fruits.has(fruit.id) { fail :duplicate_fruit }
  @fruits[fruit.id] = ValidFruit.of(fruit) else fail :bad_temperature
  @is_marked_ready = false
}

// Adds a pallet, on the dock.
export fn Plan.add_pallet(edit self, pallet: Pallet) fails Refusal {
  claim if old @has(pallet.id) {
    fails :duplicate_pallet
  } else if pallet_refusal(@route, @fruits, pallet) is some(refusal) {
    fails refusal
  } else {
    succeeds
  }

  claim if fails { identical(self, old self) }
  claim if succeeds {
    identical(self, Plan { ..old self, entries: @entries, is_marked_ready: false })
  }

  claim if succeeds {
    @entries == old @entries + [Entry { goods: @look_up(pallet) }]
  }

  if @has(pallet.id) { fail :duplicate_pallet }
  @entries.push(Entry { goods: @look_up(pallet) })
  @is_marked_ready = false
}

// Changes the weight, stop or fruit of the pallet that has this id, and leaves it where it is.
export fn Plan.update_pallet(edit self, pallet: Pallet) fails Refusal {
  claim if not old @has(pallet.id) {
    fails :unknown_pallet
  } else if pallet_refusal(@route, @fruits, pallet) is some(refusal) {
    fails refusal
  } else {
    succeeds
  }

  claim if fails { identical(self, old self) }
  claim if succeeds {
    identical(self, Plan { ..old self, entries: @entries, is_marked_ready: false })
  }

  claim if succeeds {
    @entries == (old @entries).map(entry => if entry.goods.id == pallet.id {
      Entry { ..entry, goods: @look_up(pallet) }
    } else {
      entry
    })
  }

  index = @index_of(pallet.id)
  @entries[index].goods = @look_up(pallet)
  @is_marked_ready = false
}

// Takes a pallet out of the plan altogether.
export fn Plan.remove_pallet(edit self, pallet: Int) fails Refusal {
  claim if move_refusal(old @entries, pallet) is some(refusal) { fails refusal } else { succeeds }
  claim if fails { identical(self, old self) }
  claim if succeeds {
    identical(self, Plan { ..old self, entries: @entries, is_marked_ready: false })
  }

  claim if succeeds {
    @entries == (old @entries).filter(entry => entry.goods.id != pallet)
  }

  _ = @entries.remove(@index_of_unpinned(pallet))
  @is_marked_ready = false
}

// Puts a pallet in a free spot, from the dock or from another spot. That may break a rule for now,
// since reshuffling often has to.
export fn Plan.place(edit self, pallet: Int, spot: Spot) fails Refusal {
  claim if move_refusal(old @entries, pallet) is some(refusal) {
    fails refusal
  } else if spot_refusal(@trailers, spot) is some(refusal) {
    fails refusal
  } else if (old @entries).all(entry => entry.spot() != spot or entry.goods.id == pallet) {
    succeeds
  } else {
    fails :spot_taken
  }

  claim if fails { identical(self, old self) }
  claim if succeeds {
    identical(self, Plan { ..old self, entries: @entries, is_marked_ready: false })
  }

  claim if succeeds {
    @entries == moved(old @entries, pallet, position_in(@trailers, spot))
  }

  index = @index_of_unpinned(pallet)
  position = @position(spot)
  if @entries.any(entry => entry.spot() == spot and entry.goods.id != pallet) { fail :spot_taken }
  @entries[index].position = position
  @is_marked_ready = false
}

// Puts a pallet back on the dock.
export fn Plan.unplace(edit self, pallet: Int) fails Refusal {
  claim if move_refusal(old @entries, pallet) is some(refusal) { fails refusal } else { succeeds }
  claim if fails { identical(self, old self) }
  claim if succeeds {
    identical(self, Plan { ..old self, entries: @entries, is_marked_ready: false })
  }

  claim if succeeds { @entries == moved(old @entries, pallet, none) }

  index = @index_of_unpinned(pallet)
  @entries[index].position = none
  @is_marked_ready = false
}

// Has two pallets change places. They may be on different trailers, or on the dock.
export fn Plan.swap(edit self, first: Int, second: Int) fails Refusal {
  claim if not old (@has(first) and @has(second)) {
    fails :unknown_pallet
  } else if has_pin(old @entries, first) or has_pin(old @entries, second) {
    fails :pallet_pinned
  } else {
    succeeds
  }

  claim if fails { identical(self, old self) }
  claim if succeeds {
    identical(self, Plan { ..old self, entries: @entries, is_marked_ready: false })
  }

  claim if succeeds {
    before = old @entries
    first_was = before[@index_of(first)].position
    second_was = before[@index_of(second)].position
    @entries == moved(moved(before, first, second_was), second, first_was)
  }

  (i, j) = (@index_of(first), @index_of(second))
  if @entries[i].is_pinned or @entries[j].is_pinned { fail :pallet_pinned }
  (@entries[i].position, @entries[j].position) = (@entries[j].position, @entries[i].position)
  @is_marked_ready = false
}

// Has two trucks exchange their loads, so that each pallet goes to the same row and lane of the
// other. That may leave problems. It's refused if such a spot doesn't exist, or else if a pinned
// pallet would move.
//
// Returns the moves, in order of new trailer, row and lane.
export fn Plan.exchange_loads(edit self, first: Int, second: Int) -> List<Move> fails Refusal {
  claim if exchange_refusal(@trailers, old @entries, first, second) is some(refusal) {
    fails refusal
  } else {
    succeeds
  }

  claim if fails { identical(self, old self) }
  claim if succeeds {
    identical(self, Plan { ..old self, entries: @entries, is_marked_ready: false })
  }

  claim if succeeds { is_exchange(old @entries, @entries, first, second) }
  claim if succeeds { are_moves_between(old @entries, @entries, result) }

  if not (0 <= first < @trailers.size and 0 <= second < @trailers.size) { fail :unknown_trailer }
  after = exchanged(@trailers, @entries, first, second) else fail :unknown_spot
  for index, was in @entries {
    if was.is_pinned and after[index].spot() != was.spot() { fail :pallet_pinned }
  }

  moves = moves_between(@entries, after)
  @entries = after
  @is_marked_ready = false
  moves
}

// Pins a pallet that's physically aboard to its spot, so that nothing can move or remove it. The
// ready mark stays as it is.
export fn Plan.pin(edit self, pallet: Int) fails Refusal {
  claim if not old @has(pallet) {
    fails :unknown_pallet
  } else if (old @entries).any(entry => entry.goods.id == pallet and entry.position is none) {
    fails :pallet_on_dock
  } else {
    succeeds
  }

  claim if fails { identical(self, old self) }
  claim identical(self, Plan { ..old self, entries: @entries })
  claim if succeeds { @entries == with_pin(old @entries, pallet, true) }

  index = @index_of(pallet)
  if @entries[index].position is none { fail :pallet_on_dock }
  @entries[index].is_pinned = true
}

// Leaves a pallet unpinned, whether or not it was pinned. The ready mark stays as it is.
export fn Plan.unpin(edit self, pallet: Int) fails Refusal {
  claim if old @has(pallet) { succeeds } else { fails :unknown_pallet }
  claim if fails { identical(self, old self) }
  claim identical(self, Plan { ..old self, entries: @entries })
  claim @entries == with_pin(old @entries, pallet, false)

  index = @index_of(pallet)
  @entries[index].is_pinned = false
}

// Returns whether a pallet is pinned. None starts pinned.
export fn Plan.is_pinned(self, pallet: Int) -> Bool fails Refusal {
  claim if @has(pallet) {
    succeeds and result == has_pin(@entries, pallet)
  } else {
    fails :unknown_pallet
  }

  @entries[@index_of(pallet)].is_pinned
}

// Moves unpinned pallets among the trucks and the dock, so that no truck has a problem and as many
// are loaded as it can find room for. It moves none into or out of a spot that a pin puts out of
// reach, and evens out the sides of each truck that it changes.
//
// Returns each pallet whose place changed, in order of new trailer, row and lane. Those sent to the
// dock come last, in the order that they joined the plan.
export fn Plan.arrange(edit self) -> List<Move> fails Refusal {
  spec before = old @entries

  claim if fails { fails :no_arrangement and identical(self, old self) }
  claim if succeeds {
    identical(self, Plan { ..old self, entries: @entries, is_marked_ready: false })
  }

  claim if succeeds { is_arrangement(@route.size, @trailers, before, @entries) }
  claim if succeeds { are_moves_between(before, @entries, result) }

  // One truck's problem never costs another truck's pallet its place on the convoy.
  claim if succeeds { keeps_sound_loads(@route.size, @trailers, before, @entries) }

  // It needn't find every plan, but it promises this much.
  claim if succeeds { not can_load_more(@route.size, @trailers, @entries) }
  claim if before.all(entry => not entry.is_pinned) { succeeds }

  // This and `keeps_sound_loads` cover a convoy where no truck has a problem too. It isn't refused,
  // and every pallet that had a spot keeps one.
  claim if can_clear_by_trimming(@route.size, @trailers, before) {
    succeeds
      and pallets_aboard(@entries)
        >= pallets_aboard(before) - trucks_with_problems(@route.size, @trailers, before)
  }

  claim if is_nearly_done(@route.size, @trailers, before) {
    only_loads_from_dock(before, @entries) and can_leave(@route.size, @trailers, @entries)
  }

  // The paperwork never sends the forklift for a pallet that's pinned.
  claim if succeeds {
    every move in result { not has_pin(before, move.pallet) }
  }

  after = arranged(@route.size, @trailers, @entries) else fail :no_arrangement
  moves = moves_between(@entries, after)
  @entries = after
  @is_marked_ready = false
  moves
}

// Returns the spot that a pallet is in, or none if it's on the dock.
export fn Plan.spot_of(self, pallet: Int) -> Spot? fails Refusal {
  claim if @has(pallet) { succeeds } else { fails :unknown_pallet }
  claim if succeeds {
    every entry in @entries {
      if entry.goods.id == pallet { result == entry.spot() }
    }
  }

  @entries[@index_of(pallet)].spot()
}

// Returns the id of the pallet in a spot, or none if it's free.
export fn Plan.pallet_at(self, spot: Spot) -> Int? fails Refusal {
  claim if spot_refusal(@trailers, spot) is some(refusal) { fails refusal } else { succeeds }
  claim if succeeds {
    (result is none) == @entries.all(entry => entry.spot() != spot) and every entry in @entries {
      if entry.spot() == spot { result == entry.goods.id }
    }
  }

  position = @position(spot)
  @entries.first_where(entry => entry.position == position)?.goods.id
}

// Returns where a trailer's spots are, for drawing it.
export fn Plan.floor(self, trailer: Int) -> Floor fails Refusal {
  claim if 0 <= trailer < @trailers.size {
    succeeds and result == @trailers[trailer].floor
  } else {
    fails :unknown_trailer
  }

  @trailer(trailer).floor
}

// Returns a trailer's axle loads as the plan now stands. Item 0 is at departure, and item n is
// after the first n stops.
export fn Plan.axle_loads(self, trailer: Int) -> List<AxleLoads> fails Refusal {
  claim if 0 <= trailer < @trailers.size { succeeds } else { fails :unknown_trailer }
  claim if succeeds { result.size == @route.size + 1 }
  claim if succeeds {
    every stops_made, loads in result {
      loads == loads_under(@trailers[trailer].chassis, cargo_after(@load_of(trailer), stops_made))
    }
  }

  // No pallet's weight is left out before its stop, and none is left aboard after the last.
  claim if succeeds {
    every stops_made, loads in result { loads.cargo_kg == kg_on(@entries, trailer, stops_made) }
  }

  claim if succeeds { result[@route.size].cargo_kg == 0 }

  // The dispatcher never sees a ready truck outside its limits.
  claim if succeeds and @is_marked_ready {
    truck = @trailers[trailer].chassis
    every loads in result {
      truck.steer.min_kg <= loads.steer_kg <= truck.steer.max_kg
        and truck.drive.min_kg <= loads.drive_kg <= truck.drive.max_kg
        and truck.trailer_group.min_kg <= loads.trailer_group_kg <= truck.trailer_group.max_kg
    }
  }

  // Nor is one ever over its gross limit, anywhere on the route.
  claim if succeeds and @is_marked_ready and @trailers[trailer].gross_limit_kg is some(limit_kg) {
    truck = @trailers[trailer].chassis
    own_kg = truck.steer.empty_kg + truck.drive.empty_kg + truck.trailer_group.empty_kg
    every loads in result { own_kg + loads.cargo_kg <= limit_kg }
  }

  chassis = @trailer(trailer).chassis
  load = @load_of(trailer)
  prove every stops_made in 0..=@route.size {
    kg_after(load, stops_made) == kg_on(@entries, trailer, stops_made)
  } by {
    no_weight_is_left_out(@entries, trailer, stops_made)
  }

  List.filled_by(@route.size + 1, stops_made => loads_under(chassis, cargo_after(load, stops_made)))
}

// Returns each spot where you could place a pallet and leave that spot's trailer with no problems,
// in order of trailer, row and lane. A pallet that's already aboard is first imagined off, so its
// own spot may be among them. A pinned pallet has none.
export fn Plan.valid_spots(self, pallet: Int) -> List<Spot> fails Refusal {
  claim if @has(pallet) { succeeds } else { fails :unknown_pallet }
  claim if succeeds {
    every spot: Spot {
      result.has(spot) == is_valid_spot(@route.size, @trailers, @entries, pallet, spot)
    }
  }

  claim if succeeds { are_in_order(result) }

  if @is_pinned(pallet) { return [] }

  goods = @entries[@index_of(pallet)].goods
  var spots = List<Spot>()
  for number, trailer in @trailers {
    invariant every spot: Spot {
      spots.has(spot)
        == (spot.trailer < number and is_valid_spot(@route.size, @trailers, @entries, pallet, spot))
    }

    others = @load_of(number).filter(other => other.goods.id != pallet)
    prove every spot: Spot {
      if spot.trailer == number {
        can_take_at(trailer, @route.size, others, goods, spot)
          == is_valid_spot(@route.size, @trailers, @entries, pallet, spot)
      }
    } by {
      taking_is_placing(@route.size, @trailers, @entries, goods, spot)
    }

    spots.append(valid_spots_on(number, trailer, @route.size, others, goods))
  }

  spots
}

// Returns each spot that's free or the pallet's own, where it would block none, be blocked by none
// and suit the others in its compartment, on a truck that would be within its gross limit. They're
// in order of trailer, row and lane, and each says how far that trailer's axles would then be out.
// Neither the axles nor a conflict between two other pallets hides one. A pinned pallet has none.
export fn Plan.possible_spots(self, pallet: Int) -> List<PossibleSpot> fails Refusal {
  claim if @has(pallet) { succeeds } else { fails :unknown_pallet }
  claim if succeeds {
    every spot: Spot {
      spots_of(result).has(spot) == is_possible_spot(@trailers, @entries, pallet, spot)
    }
  }

  claim if succeeds {
    every offer in result {
      has_true_figure(@route.size, @trailers, @entries, pallet, offer)
    }
  }

  claim if succeeds { are_in_order(spots_of(result)) }

  // The dispatcher loses no advice by asking for these in place of the valid spots.
  claim if succeeds {
    every spot: Spot {
      if is_valid_spot(@route.size, @trailers, @entries, pallet, spot) {
        result.has(PossibleSpot { spot, out_kg: 0 })
      }
    }
  }

  if @is_pinned(pallet) { return [] }

  goods = @entries[@index_of(pallet)].goods
  var offers = List<PossibleSpot>()
  for number, trailer in @trailers {
    invariant every spot: Spot {
      spots_of(offers).has(spot)
        == (spot.trailer < number and is_possible_spot(@trailers, @entries, pallet, spot))
    }

    others = @load_of(number).filter(other => other.goods.id != pallet)
    prove every spot: Spot {
      if spot.trailer == number {
        suits_at(trailer, others, goods, spot)
          == is_possible_spot(@trailers, @entries, pallet, spot)
      }
    } by {
      suiting_is_placing(@route.size, @trailers, @entries, goods, spot)
    }

    found = possible_spots_on(number, trailer, @route.size, others, goods)
    prove every offer in found {
      has_true_figure(@route.size, @trailers, @entries, pallet, offer)
    } by {
      suiting_is_placing(@route.size, @trailers, @entries, goods, offer.spot)
    }

    prove spots_of(offers + found) == spots_of(offers) + spots_of(found)
    offers.append(found)
  }

  offers
}

// Returns the temperatures that suit every fruit in a compartment, or none if it's empty.
export fn Plan.temperature(self, trailer: Int, compartment: Int) -> TemperatureRange?
    fails Refusal {
  spec inside = @entries.filter(entry => entry.is_in(trailer, compartment))
  spec exists =
    0 <= trailer < @trailers.size and 0 <= compartment < @trailers[trailer].floor.compartments

  claim if not 0 <= trailer < @trailers.size {
    fails :unknown_trailer
  } else if not exists {
    fails :unknown_compartment
  } else if fails {
    fails :no_common_temperature and every tenths: Int {
      inside.any(entry => not includes(entry.goods.fruit.temperature, tenths))
    }
  }

  claim if succeeds { (result is none) == inside.is_empty() }
  claim if succeeds and result is some(range) {
    range.min_tenths <= range.max_tenths and every tenths: Int {
      includes(range, tenths)
        == inside.all(entry => includes(entry.goods.fruit.temperature, tenths))
    }
  }

  // The rules compare fruits in pairs. This says that one setting then suits them all.
  claim if @is_marked_ready and exists { succeeds }

  compartments = @trailer(trailer).floor.compartments
  if not 0 <= compartment < compartments { fail :unknown_compartment }

  // Without this step, the claim about a ready plan is at the limit of the prover's search.
  prove if @is_marked_ready {
    every a in inside, b in inside {
      a.goods.fruit.temperature.min_tenths <= b.goods.fruit.temperature.max_tenths
    }
  } by {
    neighbors_overlap(@entries, trailer, compartment)
  }

  needs = @entries
    .filter(entry => entry.is_in(trailer, compartment))
    .map(entry => entry.goods.fruit.temperature)
  range = try common_range(needs)
  if range.min_tenths > range.max_tenths { fail :no_common_temperature }
  range
}

// Lists all that keeps the plan from being ready: pallets on the dock, and then each trailer's
// problems.
export fn Plan.problems(self) -> List<Problem> {
  claim result.is_empty() == can_leave(@route.size, @trailers, @entries)

  // It names every problem, once, and each field of each is right.
  claim every problem: Problem {
    result.has(problem) == is_problem(@route.size, @trailers, @entries, problem)
  }

  claim has_no_repeats(result)

  // The dock's come first, and then each trailer's in turn.
  claim is_grouped(@entries, result)

  var problems: List<Problem> =
    @entries.filter(entry => entry.position is none).map(entry => :on_dock(entry.goods.id))
  for number, trailer in @trailers {
    // Each trailer's problems are its own, which keeps them both in order and free of repeats.
    invariant every problem in problems { trailer_of(@entries, problem) < number }

    found = problems_of(number, trailer, @route.size, @load_of(number))
    prove every problem in found { trailer_of(@entries, problem) == number }

    problems.append(found)
  }

  problems
}

// Marks the plan as ready, or fails with has_problems. The mark lasts until the next edit that
// isn't refused.
export fn Plan.mark_ready(edit self) fails Refusal {
  claim if can_leave(@route.size, @trailers, @entries) { succeeds } else { fails :has_problems }
  claim identical(self, Plan { ..old self, is_marked_ready: succeeds })
  claim @is_ready() == succeeds

  if @entries.any(entry => entry.position is none) { fail :has_problems }
  for number, trailer in @trailers {
    if has_problems(number, trailer, @route.size, @load_of(number)) { fail :has_problems }
  }

  @is_marked_ready = true
}

// Returns whether the plan has been marked as ready, and not edited since.
export fn Plan.is_ready(self) -> Bool {
  claim result == @is_marked_ready
  claim if result { can_leave(@route.size, @trailers, @entries) }

  // The driver never has to move a pallet that's staying aboard, and no fruit spoils another.
  claim if result {
    every a in @entries, b in @entries {
      a.position is some(here)
        and b.position is some(there)
        and if here.spot.trailer == there.spot.trailer and here.spot != there.spot {
          is_in_the_way = there.compartment > here.compartment
            or (there.spot.lane == here.spot.lane and there.spot.row > here.spot.row)
          spoils = a.goods.fruit.bad_companions.has(b.goods.fruit.id)
          not (is_in_the_way and b.goods.stop_index > a.goods.stop_index)
            and not (spoils and here.compartment == there.compartment)
        } else {
          true
        }
    }
  }

  @is_marked_ready
}

// This is only here for its claim: once an exchange is accepted, so is a second one of the same
// trucks in either order, and the plan is then as it was, apart from the mark.
pub fn exchanging_twice_restores(
  plan: Plan,
  first: Int,
  second: Int,
  is_reversed: Bool,
) -> ProofOnly<Bool> {
  claim result

  var trial = copy plan
  _ = trial.exchange_loads(first, second) catch _ { return proof_only(true) }
  (a, b) = if is_reversed { (second, first) } else { (first, second) }
  _ = trial.exchange_loads(a, b) catch _ { return proof_only(false) }
  proof_only(identical(trial, Plan { ..plan, is_marked_ready: false }))
}

spec fn can_leave(stop_count: Int, trailers: [Trailer], entries: [Entry]) -> Bool {
  entries.all(entry => entry.position is not none) and every number, trailer in trailers {
    is_sound(trailer, stop_count, load_on(entries, number))
  }
}

spec fn is_problem(
  stop_count: Int,
  trailers: [Trailer],
  entries: [Entry],
  problem: Problem,
) -> Bool {
  if problem is :on_dock(pallet) {
    return entries.any(entry => entry.goods.id == pallet and entry.position is none)
  }

  any number, trailer in trailers {
    is_problem_of(number, trailer, stop_count, load_on(entries, number), problem)
  }
}

spec fn is_grouped(entries: [Entry], problems: [Problem]) -> Bool {
  every j in 0..problems.size, i in 0..j {
    trailer_of(entries, problems[i]) <= trailer_of(entries, problems[j])
  }
}

// The trailer that a problem is on, or -1 for the dock.
spec fn trailer_of(entries: [Entry], problem: Problem) -> Int {
  match problem {
    :on_dock(_) => -1
    :axle(report) => report.trailer
    :gross(report) => report.trailer
    :blocked(ids) | :temperature(ids) | :bad_companions(ids) =>
      entries.first_where(entry => entry.goods.id == ids.pallet)?.position?.spot.trailer else -1
  }
}

spec fn keeps_pins(before: [Entry], after: [Entry]) -> Bool {
  every was in before {
    if was.is_pinned {
      any now in after {
        now.goods.id == was.goods.id and now.position == was.position and now.is_pinned
      }
    }
  }
}

spec fn move_refusal(entries: [Entry], pallet: Int) -> Refusal? {
  if not entries.any(entry => entry.goods.id == pallet) { return :unknown_pallet }
  if has_pin(entries, pallet) { :pallet_pinned } else { none }
}

spec fn exchange_refusal(
  trailers: [Trailer],
  entries: [Entry],
  first: Int,
  second: Int,
) -> Refusal? {
  if trailers.get(first) is none or trailers.get(second) is none { return :unknown_trailer }
  if first == second { return none }
  if not loads_fit(trailers, entries, first, second) { return :unknown_spot }
  has_pins = any entry in entries {
    entry.is_pinned and (entry.spot()?.trailer == first or entry.spot()?.trailer == second)
  }

  if has_pins { :pallet_pinned } else { none }
}

spec fn pallet_refusal(route: [Int], fruits: Map<Int, ValidFruit>, pallet: Pallet) -> Refusal? {
  if not 1 <= pallet.weight_kg <= 10_000 { return :bad_weight }
  if not route.has(pallet.stop) { return :unknown_stop }
  if fruits.has(pallet.fruit) { none } else { :unknown_fruit }
}

spec fn gross_limit_refusal(trailers: [Trailer], trailer: Int, limit_kg: Int) -> Refusal? {
  truck = trailers.get(trailer)?.chassis else return :unknown_trailer
  lowest_kg = truck.steer.empty_kg + truck.drive.empty_kg + truck.trailer_group.empty_kg
  if lowest_kg <= limit_kg <= 300_000 { none } else { :bad_gross_limit }
}

// Whether that trailer now has that gross limit, and all else is as it was.
spec fn differ_only_by_limit(
  before: [Trailer],
  after: [Trailer],
  trailer: Int,
  limit_kg: Int?,
) -> Bool {
  after.size == before.size and every number, was in before {
    now = after[number]
    (Trailer { ..now, gross_limit_kg: none }) == (Trailer { ..was, gross_limit_kg: none })
      and now.gross_limit_kg == if number == trailer { limit_kg } else { was.gross_limit_kg }
  }
}

spec fn spot_refusal(trailers: [Trailer], spot: Spot) -> Refusal? {
  if not 0 <= spot.trailer < trailers.size { return :unknown_trailer }
  if position_in(trailers, spot) is none { :unknown_spot } else { none }
}

fn Plan.load_of(self, trailer: Int) -> List<Stowed> {
  claim result == load_on(@entries, trailer) and result.size <= max_spots
  claim result.all_distinct(pallet => pallet.goods.id)

  proof load_fits(@trailers, @entries, trailer)
  load_of(@entries, trailer)
}

fn Plan.trailer(self, number: Int) -> read Trailer fails Refusal {
  @trailers.get(number) else fail :unknown_trailer
}

fn Plan.position(self, spot: Spot) -> Position fails Refusal {
  @trailer(spot.trailer).position(spot) else fail :unknown_spot
}

fn Plan.has(self, pallet: Int) -> Bool {
  claim result == any entry in @entries { entry.goods.id == pallet }

  @entries.any(entry => entry.goods.id == pallet)
}

fn Plan.index_of(self, pallet: Int) -> Size fails Refusal {
  claim if succeeds {
    result < @entries.size and @entries[result].goods.id == pallet
  }

  @entries.find_where(entry => entry.goods.id == pallet) else fail :unknown_pallet
}

fn Plan.index_of_unpinned(self, pallet: Int) -> Size fails Refusal {
  index = @index_of(pallet)
  if @entries[index].is_pinned { fail :pallet_pinned }
  index
}

fn Plan.look_up(self, pallet: Pallet) -> Goods fails Refusal {
  claim if succeeds {
    result.id == pallet.id
      and result.weight_kg == pallet.weight_kg
      and @route.get(result.stop_index) == pallet.stop
      and @fruits.get(pallet.fruit) == result.fruit
  }

  Goods {
    id: pallet.id,
    weight_kg: Weight.of(pallet.weight_kg) else fail :bad_weight,
    stop_index: @route.find(pallet.stop) else fail :unknown_stop,
    fruit: @fruits.get(pallet.fruit) else fail :unknown_fruit,
  }
}
