// The rules that a loaded trailer has to keep, and the search for what breaks them. Each rule is
// stated as a spec function, apart from the code that's proved against it.

import ./axles {
  Axle, Cargo, ValidChassis, axle_out_kg, can_bear, empty_kg, is_within_limits, kg_outside,
  limits_of, load_kg, max_pallets, reported_kg,
}
import ./balance { are_cargoes_of, cargo_after, kg_after, moment_after }
import ./fruit { Fruit }
import ./pallet { Stowed }
import ./trailer { Trailer }

// An axle that's over its maximum or under its minimum.
pub data AxleProblem {
  trailer: Int,
  // 0 is at departure.
  stops_made: Int,
  axle: Axle,
  load_kg: Int,
}

// A truck that's over its gross limit.
pub data GrossProblem {
  trailer: Int,
  // The empty truck, and every pallet that's aboard at departure.
  gross_kg: Int,
}

// The ids of two pallets.
pub data Pair { pallet: Int, other: Int }

// Something that keeps a plan from being ready.
//
// A case's position is its `kind` in C, so a new one goes last.
pub type Problem =
  // The pallet with this id has no spot.
  | on_dock(Int)
  | axle(AxleProblem)
  // `pallet` can't be unloaded, because `other` is in its way and stays for a later stop.
  | blocked(Pair)
  // They share a compartment, and no temperature suits both.
  | temperature(Pair)
  // They share a compartment, and one's fruit is a bad companion of the other's.
  | bad_companions(Pair)
  // The truck is over its gross limit.
  | gross(GrossProblem)

pub spec fn is_sound(trailer: Trailer, stop_count: Int, load: [Stowed]) -> Bool {
  gross_holds(trailer, load)
    and axles_hold(trailer.chassis, stop_count, load)
    and pallets_agree(load)
}

pub spec fn gross_holds(trailer: Trailer, load: [Stowed]) -> Bool {
  limit_kg = trailer.gross_limit_kg else return true
  gross_kg(trailer.chassis, load) <= limit_kg
}

spec fn gross_kg(chassis: ValidChassis, load: [Stowed]) -> Int {
  chassis.steer.empty_kg
    + chassis.drive.empty_kg
    + chassis.trailer_group.empty_kg
    + kg_after(load, 0)
}

pub spec fn axles_hold(chassis: ValidChassis, stop_count: Int, load: [Stowed]) -> Bool {
  every stops_made in 0..=stop_count, axle in Axle.all {
    is_within_limits(chassis, axle, kg_after(load, stops_made), moment_after(load, stops_made))
  }
}

// Whether that's the most by which any axle is outside its limits, anywhere on the route.
pub spec fn is_out_by(chassis: ValidChassis, stop_count: Int, load: [Stowed], out_kg: Int) -> Bool {
  (every stops_made in 0..=stop_count { worst_after(chassis, load, stops_made) <= out_kg })
    and any stops_made in 0..=stop_count { worst_after(chassis, load, stops_made) == out_kg }
}

spec fn worst_after(chassis: ValidChassis, load: [Stowed], stops_made: Int) -> Int {
  (kg, moment) = (kg_after(load, stops_made), moment_after(load, stops_made))
  max(
    kg_outside(chassis, :steer, kg, moment),
    max(kg_outside(chassis, :drive, kg, moment), kg_outside(chassis, :trailer_group, kg, moment)),
  )
}

pub spec fn pallets_agree(load: [Stowed]) -> Bool {
  every a in load, b in load { agree(a, b) }
}

pub spec fn agree(a: Stowed, b: Stowed) -> Bool {
  a.goods.id == b.goods.id or (leaves_way_out(a, b) and leaves_way_out(b, a) and may_share(a, b))
}

// Whether `other` is gone or out of the way when `pallet` is unloaded.
pub spec fn leaves_way_out(pallet: Stowed, other: Stowed) -> Bool {
  (here, there) = (pallet.position, other.position)
  is_behind_in_lane = there.spot.lane == here.spot.lane and there.spot.row > here.spot.row
  if is_behind_in_lane or there.compartment > here.compartment {
    other.goods.stop_index <= pallet.goods.stop_index
  } else {
    true
  }
}

pub spec fn may_share(a: Stowed, b: Stowed) -> Bool {
  a.position.compartment != b.position.compartment
    or (tolerates(a.goods.fruit, b.goods.fruit) and tolerates(b.goods.fruit, a.goods.fruit))
}

spec fn tolerates(fruit: Fruit, other: Fruit) -> Bool {
  fruit.temperature.min_tenths <= other.temperature.max_tenths
    and not fruit.bad_companions.has(other.id)
}

// Whether a problem is true of this trailer, in every field.
pub spec fn is_problem_of(
  number: Int,
  trailer: Trailer,
  stop_count: Int,
  load: [Stowed],
  problem: Problem,
) -> Bool {
  is_gross_problem(number, trailer, load, problem)
    or is_axle_problem(number, trailer.chassis, stop_count, load, problem)
    or is_pair_problem(load, problem)
}

spec fn is_gross_problem(number: Int, trailer: Trailer, load: [Stowed], problem: Problem) -> Bool {
  :gross(report) = problem else return false
  report.trailer == number
    and not gross_holds(trailer, load)
    and report.gross_kg == gross_kg(trailer.chassis, load)
}

spec fn is_axle_problem(
  trailer: Int,
  chassis: ValidChassis,
  stop_count: Int,
  load: [Stowed],
  problem: Problem,
) -> Bool {
  :axle(report) = problem else return false
  (kg, moment) = (kg_after(load, report.stops_made), moment_after(load, report.stops_made))
  report.trailer == trailer
    and 0 <= report.stops_made <= stop_count
    and not is_within_limits(chassis, report.axle, kg, moment)
    and report.load_kg == reported_kg(chassis, report.axle, kg, moment)
}

spec fn is_pair_problem(load: [Stowed], problem: Problem) -> Bool {
  any j in 0..load.size, i in 0..j { is_conflict(load[i], load[j], problem) }
}

// Either pallet may block the other. Two that can't share are reported once, with the older first.
spec fn is_conflict(older: Stowed, newer: Stowed, problem: Problem) -> Bool {
  (a, b) = (older.goods.fruit, newer.goods.fruit)
  are_together = older.position.compartment == newer.position.compartment
  older.goods.id != newer.goods.id and match problem {
    :blocked(ids) => (names(ids, older, newer) and not leaves_way_out(older, newer))
      or (names(ids, newer, older) and not leaves_way_out(newer, older))
    :temperature(ids) => names(ids, older, newer)
      and are_together
      and (a.temperature.max_tenths < b.temperature.min_tenths
        or b.temperature.max_tenths < a.temperature.min_tenths)
    :bad_companions(ids) => names(ids, older, newer)
      and are_together
      and (a.bad_companions.has(b.id) or b.bad_companions.has(a.id))
    :on_dock(_) | :axle(_) | :gross(_) => false
  }
}

spec fn names(ids: Pair, pallet: Stowed, other: Stowed) -> Bool {
  ids.pallet == pallet.goods.id and ids.other == other.goods.id
}

pub spec fn has_no_repeats(problems: [Problem]) -> Bool {
  problems.all_distinct(problem => problem)
}

// Use this and `has_conflicts` where a yes or no will do. A list of problems can have a few for
// every pair of pallets, which is millions on the largest trailer.
pub fn has_problems(number: Int, trailer: Trailer, stop_count: Size, load: [Stowed]) -> Bool {
  proved require load.size <= max_pallets
  claim result == not is_sound(trailer, stop_count, load)

  has_conflicts(load)
    or not gross_problems(number, trailer, load).is_empty()
    or not axle_problems(number, trailer.chassis, stop_count, load).is_empty()
}

pub fn has_conflicts(load: [Stowed]) -> Bool {
  claim result == not pallets_agree(load)

  first_conflict(load) is not none
}

pub fn first_conflict(load: [Stowed]) -> Pair? {
  claim if result is some(ids) {
    any a in load, b in load { names(ids, a, b) and not agree(a, b) }
  } else {
    pallets_agree(load)
  }

  for index, pallet in load {
    for other in load[..index] {
      if not gets_along(pallet, other) { return pair(pallet, other) }
    }
  }

  none
}

pub fn gets_along_with_all(pallet: Stowed, load: [Stowed]) -> Bool {
  claim result == every other in load { agree(pallet, other) }

  load.all(other => gets_along(pallet, other))
}

fn gets_along(a: Stowed, b: Stowed) -> Bool {
  claim result == agree(a, b)

  if a.goods.id == b.goods.id { return true }
  if a.is_blocked_by(b) or b.is_blocked_by(a) { return false }
  a.position.compartment != b.position.compartment or a.goods.fruit.can_travel_with(b.goods.fruit)
}

// Lists all that's wrong with one trailer.
pub fn problems_of(
  number: Int,
  trailer: Trailer,
  stop_count: Size,
  load: [Stowed],
) -> List<Problem> {
  proved require load.size <= max_pallets
  claim result.is_empty() == is_sound(trailer, stop_count, load)
  claim every problem: Problem {
    result.has(problem) == is_problem_of(number, trailer, stop_count, load, problem)
  }

  claim if load.all_distinct(pallet => pallet.goods.id) { has_no_repeats(result) }

  gross_problems(number, trailer, load)
    + axle_problems(number, trailer.chassis, stop_count, load)
    + pair_problems(load)
}

fn gross_problems(number: Int, trailer: Trailer, load: [Stowed]) -> List<Problem> {
  proved require load.size <= max_pallets
  claim result.size == if gross_holds(trailer, load) { 0 } else { 1 }
  claim every problem: Problem {
    result.has(problem) == is_gross_problem(number, trailer, load, problem)
  }

  cargo_kg = cargo_after(load, 0).kg
  if trailer.can_carry(cargo_kg) { return [] }
  [:gross(GrossProblem { trailer: number, gross_kg: empty_kg(trailer.chassis) + cargo_kg })]
}

pub fn axle_problems(
  trailer: Int,
  chassis: ValidChassis,
  stop_count: Size,
  load: [Stowed],
) -> List<Problem> {
  proved require load.size <= max_pallets
  claim result.is_empty() == axles_hold(chassis, stop_count, load)
  claim every problem: Problem {
    result.has(problem) == is_axle_problem(trailer, chassis, stop_count, load, problem)
  }

  claim has_no_repeats(result)

  var problems = List<Problem>()
  for stops_made in 0..=stop_count {
    cargo = cargo_after(load, stops_made)
    for index, axle in Axle.all {
      invariant has_no_repeats(problems)
      invariant every problem: Problem {
        problems.has(problem)
          == (is_axle_problem(trailer, chassis, stops_made, load, problem)
            and problem is :axle(report)
            and (report.stops_made < stops_made or Int(report.axle) < index))
      }

      kg = load_kg(chassis, axle, cargo)
      if not limits_of(chassis, axle).allow(kg) {
        problems.push(:axle(AxleProblem { trailer, stops_made, axle, load_kg: kg }))
      }
    }
  }

  problems
}

pub type Change = put_on | take_off

// Whether the axles would hold all along the route, once one pallet is put on beside the others or
// taken off from among them. It's given the cargoes as they are now, so as not to weigh them again.
pub fn axles_bear(
  chassis: ValidChassis,
  cargoes: [Cargo],
  others: [Stowed],
  change: Change,
  pallet: Stowed,
) -> Bool {
  spec now = if change == :put_on { others } else { others + [pallet] }
  spec next = if change == :put_on { others + [pallet] } else { others }

  proved require others.size < max_pallets and are_cargoes_of(cargoes, now)
  claim result == axles_hold(chassis, cargoes.size - 1, next)

  change_kg = if change == :put_on { pallet.goods.weight_kg } else { -pallet.goods.weight_kg }
  for stops_made, cargo in cargoes {
    kg = if pallet.goods.stop_index >= stops_made { change_kg } else { 0 }
    moment = cargo.moment + kg * pallet.position.middle_half_mm
    prove cargo.kg + kg == kg_after(next, stops_made) and moment == moment_after(next, stops_made)
    if not can_bear(chassis, Cargo { kg: cargo.kg + kg, moment }) { return false }
  }

  true
}

// Returns how far the worst axle is outside its limits, at departure or after any stop.
pub fn worst_out_kg(chassis: ValidChassis, stop_count: Size, load: [Stowed]) -> Int {
  proved require load.size <= max_pallets
  claim is_out_by(chassis, stop_count, load, result)
  claim (result == 0) == axles_hold(chassis, stop_count, load)

  var worst_kg = out_kg_after(chassis, load, 0)
  for stop in 0..stop_count {
    worst_kg = max(worst_kg, out_kg_after(chassis, load, stop + 1))
  }

  worst_kg
}

fn out_kg_after(chassis: ValidChassis, load: [Stowed], stops_made: Int) -> Int {
  proved require load.size <= max_pallets
  claim result == worst_after(chassis, load, stops_made) and result >= 0
  claim (result == 0) == every axle in Axle.all {
    is_within_limits(chassis, axle, kg_after(load, stops_made), moment_after(load, stops_made))
  }

  cargo = cargo_after(load, stops_made)
  max(
    axle_out_kg(chassis, :steer, cargo),
    max(axle_out_kg(chassis, :drive, cargo), axle_out_kg(chassis, :trailer_group, cargo)),
  )
}

fn pair_problems(load: [Stowed]) -> List<Problem> {
  claim result.is_empty() == pallets_agree(load)
  claim every problem: Problem { result.has(problem) == is_pair_problem(load, problem) }
  claim if load.all_distinct(pallet => pallet.goods.id) { has_no_repeats(result) }

  var problems = List<Problem>()
  for index, pallet in load { problems.append(conflicts(load[..index], pallet)) }

  problems
}

// Lists the problems between one pallet and the others on its trailer.
fn conflicts(load: [Stowed], pallet: Stowed) -> List<Problem> {
  claim result.is_empty() == every other in load { agree(pallet, other) }
  claim every problem: Problem {
    result.has(problem) == any other in load { is_conflict(other, pallet, problem) }
  }

  claim if load.all_distinct(other => other.goods.id) { has_no_repeats(result) }

  var problems = List<Problem>()
  for other in load {
    if other.goods.id == pallet.goods.id { continue }
    if pallet.is_blocked_by(other) { problems.push(:blocked(pair(pallet, other))) }
    if other.is_blocked_by(pallet) { problems.push(:blocked(pair(other, pallet))) }
    if other.position.compartment != pallet.position.compartment { continue }

    if not other.goods.fruit.shares_temperature_with(pallet.goods.fruit) {
      problems.push(:temperature(pair(other, pallet)))
    }

    if other.goods.fruit.clashes_with(pallet.goods.fruit) {
      problems.push(:bad_companions(pair(other, pallet)))
    }
  }

  problems
}

fn pair(pallet: Stowed, other: Stowed) -> Pair {
  Pair { pallet: pallet.goods.id, other: other.goods.id }
}

pub proof fn order_is_ignored(trailer: Trailer, stop_count: Int, a: [Stowed], b: [Stowed]) {
  require is_permutation(a, b)
  claim is_sound(trailer, stop_count, a) == is_sound(trailer, stop_count, b)
  claim gross_holds(trailer, a) == gross_holds(trailer, b)
  claim axles_hold(trailer.chassis, stop_count, a) == axles_hold(trailer.chassis, stop_count, b)
  claim every out_kg: Int {
    is_out_by(trailer.chassis, stop_count, a, out_kg)
      == is_out_by(trailer.chassis, stop_count, b, out_kg)
  }

  prove every n in 0..=stop_count {
    kg_after(a, n) == kg_after(b, n) and moment_after(a, n) == moment_after(b, n)
  }

  prove pallets_agree(a) == pallets_agree(b)
}
