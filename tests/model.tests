// Runs random edits on a plan and on a plain model of three tiny trucks. The model shares no logic
// with the library: it weighs in floating point, walks each pallet to the doors, and tries every
// thermostat setting. Its distances are chosen so that the floats are exact.

import /loadplan { Plan }
import /src/axles { Axle, AxleLimits, Chassis }
import /src/floor { Body, Bulkhead }
import /src/moves { Move }
import /src/pallet { Pallet }
import /src/rules { AxleProblem, GrossProblem, Pair, Problem }
import /src/spots { PossibleSpot }
import /src/trailer { Spot }
import ./samples { new_fruit, spot }

const route = [30, 10, 20]

// Each fruit's lowest and highest temperature. Fruit 1 names fruit 0 as a bad companion.
const ranges = [(0, 4), (2, 3), (4, 7), (6, 9)]

// Trailer 1 has a bulkhead behind its second row. Trailer 2 has two, and spots of an odd length.
const middles_mm = [
  [512.0, 1536.0, 2560.0, 3584.0],
  [512.0, 1536.0, 2688.0, 3712.0],
  [512.5, 1632.5, 2657.5, 3712.5],
]

const compartments = [[0, 0, 0, 0], [0, 0, 1, 1], [0, 1, 1, 2]]

const steer = AxleLimits { empty_kg: 1_000, min_kg: 940, max_kg: 1_500 }
const drive = AxleLimits { empty_kg: 1_000, min_kg: 800, max_kg: 2_400 }
const group = AxleLimits { empty_kg: 1_000, min_kg: 750, max_kg: 2_800 }

fn new_plan() -> Plan {
  var plan = Plan.new(route)
  chassis = Chassis {
    kingpin_mm: 1_024,
    trailer_group_mm: 3_072,
    wheelbase_mm: 4_096,
    fifth_wheel_mm: 1_024,
    steer,
    drive,
    trailer_group: group,
  }

  body = Body {
    length_mm: 4_300,
    width_mm: 2_100,
    spot_length_mm: 1_024,
    spot_width_mm: 1_000,
    bulkheads: [],
  }

  _ = plan.add_trailer(body, chassis)
  _ = plan.add_trailer(
    Body { ..body, bulkheads: [Bulkhead { front_mm: 2_048, thickness_mm: 128 }] },
    chassis,
  )
  walls = [
    Bulkhead { front_mm: 1_100, thickness_mm: 20 },
    Bulkhead { front_mm: 3_170, thickness_mm: 30 },
  ]
  _ = plan.add_trailer(Body { ..body, spot_length_mm: 1_025, bulkheads: walls }, chassis)
  for id, (low, high) in ranges {
    plan.add_fruit(new_fruit(id, low, high, if id == 1 { [0] } else { [99] }))
  }

  plan
}

data Model {
  pallets: Map<Int, Pallet> = Map(),
  grid: Map<Spot, Int> = Map(),
  gross_limits: [Int?; 3] = [none, none, none],
  pins: Set<Int> = Set(),
  is_ready: Bool = false,
}

fn all_spots() -> List<Spot> { List.filled_by(24, n => spot(n / 8, n / 2 % 4, n % 2)) }

fn Model.spot_of(self, id: Int) -> Spot? { all_spots().first_where(at => @grid.get(at) == id) }

fn Model.put(edit self, id: Int, at: Spot?) {
  @grid.retain((_, other) => other != id)
  if at is some(target) { @grid[target] = id }
  @is_ready = false
}

fn Model.pallet(self, at: Spot) -> Pallet { @pallets[@grid[at]] }

// The spots that are still full after this many stops.
fn Model.full(self, trailer: Int, stops_made: Int) -> List<Spot> {
  @grid.keys().filter(at => at.trailer == trailer and not route[..stops_made].has(@pallet(at).stop))
}

fn Model.weigh(self, trailer: Int, stops_made: Int) -> [F64; 3] {
  var kingpin = 0.0, rear = 0.0
  for at in @full(trailer, stops_made) {
    kg = F64(@pallet(at).weight_kg)
    part_on_rear = (middles_mm[trailer][at.row] - 1024.0) / 2048.0
    rear += kg * part_on_rear
    kingpin += kg * (1.0 - part_on_rear)
  }

  [1000.0 + kingpin * 0.25, 1000.0 + kingpin * 0.75, 1000.0 + rear]
}

fn reading(exact: F64, limits: AxleLimits) -> Int {
  rounded = if exact < F64(limits.min_kg) { exact.floor() } else { exact.ceil() }
  rounded.to_int() else panic("a load is a number")
}

fn Model.bad_axles(self, trailer: Int) -> List<Problem> {
  var found = List<Problem>()
  for stops_made in 0..=3 {
    kgs = @weigh(trailer, stops_made)
    for index, (axle, limits) in [
      (Axle.steer, steer),
      (Axle.drive, drive),
      (Axle.trailer_group, group),
    ] {
      if not F64(limits.min_kg) <= kgs[index] <= F64(limits.max_kg) {
        found.push(:axle(AxleProblem {
          trailer,
          stops_made,
          axle,
          load_kg: reading(kgs[index], limits),
        }))
      }
    }
  }

  found
}

// A weighbridge adds up the three axles.
fn Model.overweight(self, trailer: Int) -> List<Problem> {
  limit_kg = @gross_limits[trailer] else return []
  kgs = @weigh(trailer, 0)
  gross_kg = (kgs[0] + kgs[1] + kgs[2]).to_int() else panic("a load is a number")
  if gross_kg > limit_kg { [:gross(GrossProblem { trailer, gross_kg })] } else { [] }
}

fn Model.blockages(self, trailer: Int) -> List<Problem> {
  var found = List<Problem>()
  for index, stop in route {
    staying = @full(trailer, index + 1)
    for at in @full(trailer, index).filter(at => @pallet(at).stop == stop) {
      var needs_every_lane = false
      for row in at.row + 1..4 {
        if compartments[trailer][row] != compartments[trailer][row - 1] { needs_every_lane = true }
        for other in staying.filter(
          it => it.row == row and (needs_every_lane or it.lane == at.lane)
        ) {
          found.push(:blocked(Pair { pallet: @grid[at], other: @grid[other] }))
        }
      }
    }
  }

  found
}

fn Model.fruits(self, trailer: Int, compartment: Int) -> List<Int> {
  @full(trailer, 0)
    .filter(at => compartments[trailer][at.row] == compartment)
    .map(at => @pallet(at).fruit)
}

fn settings(fruits: [Int]) -> List<Int> {
  List.filled_by(10, n => Int(n)).filter(n => fruits.all(id => ranges[id].0 <= n <= ranges[id].1))
}

fn Model.is_sound(self, trailer: Int) -> Bool {
  mixes = [0, 1, 2].map(compartment => @fruits(trailer, compartment))
  @bad_axles(trailer).is_empty()
    and @overweight(trailer).is_empty()
    and @blockages(trailer).is_empty()
    and mixes.all(
      fruits => not settings(fruits).is_empty() and not (fruits.has(0) and fruits.has(1))
    )
}

// Each pair has the pallet that joined the plan first, and then the other.
fn Model.bad_mixes(self, trailer: Int) -> List<Problem> {
  aboard = @pallets.keys().filter_map(id => @spot_of(id)).filter(at => at.trailer == trailer)
  var found = List<Problem>()
  for index, a in aboard {
    for b in aboard[index + 1..] {
      if compartments[trailer][a.row] != compartments[trailer][b.row] { continue }
      ids = Pair { pallet: @grid[a], other: @grid[b] }
      fruits = [@pallet(a).fruit, @pallet(b).fruit]
      if settings(fruits).is_empty() { found.push(:temperature(ids)) }
      if fruits.has(0) and fruits.has(1) { found.push(:bad_companions(ids)) }
    }
  }

  found
}

// The problems on the dock, and then those of each trailer.
fn Model.problem_groups(self) -> List<List<Problem>> {
  var groups: List<List<Problem>> = []
  groups.push(@pallets.keys().filter(id => @spot_of(id) is none).map(id => Problem.on_dock(id)))
  for trailer in 0..3 {
    groups.push(
      @overweight(trailer) + @bad_axles(trailer) + @blockages(trailer) + @bad_mixes(trailer)
    )
  }

  groups
}

fn Model.valid_spots(self, id: Int) -> List<Spot> {
  if @pins.has(id) { return [] }
  all_spots().filter(at => {
    var trial = copy self
    trial.put(id, at)
    (@grid.get(at) else id) == id and trial.is_sound(at.trailer)
  })
}

fn Model.out_kg(self, trailer: Int) -> Int {
  var worst = 0.0
  for stops_made in 0..=3 {
    kgs = @weigh(trailer, stops_made)
    for index, limits in [steer, drive, group] {
      worst = max(worst, max(kgs[index] - F64(limits.max_kg), F64(limits.min_kg) - kgs[index]))
    }
  }

  worst.ceil().to_int() else panic("a load is a number")
}

fn Model.is_in_conflict(self, id: Int, trailer: Int) -> Bool {
  (@blockages(trailer) + @bad_mixes(trailer)).any(problem => match problem {
    :blocked(ids) | :temperature(ids) | :bad_companions(ids) => ids.pallet == id or ids.other == id
    else => false
  })
}

fn Model.possible_spots(self, id: Int) -> List<PossibleSpot> {
  if @pins.has(id) { return [] }
  var found = List<PossibleSpot>()
  for at in all_spots().filter(it => (@grid.get(it) else id) == id) {
    var trial = copy self
    trial.put(id, at)
    if trial.overweight(at.trailer).is_empty() and not trial.is_in_conflict(id, at.trailer) {
      found.push(PossibleSpot { spot: at, out_kg: trial.out_kg(at.trailer) })
    }
  }

  found
}

// Drives the forklift in from the doors. It needs every lane to be clear to open a bulkhead.
fn Model.can_reach(self, at: Spot) -> Bool {
  for row in reverse at.row + 1..4 {
    has_wall_ahead = compartments[at.trailer][row] != compartments[at.trailer][at.row]
    for lane in 0..2 {
      id = @grid.get(spot(at.trailer, row, lane)) else continue
      if @pins.has(id) and (has_wall_ahead or lane == at.lane) { return false }
    }
  }

  true
}

fn Model.has_even_sides(self, trailer: Int) -> Bool {
  var lean_kg = 0, pinned_lean_kg = 0, heaviest_kg = 0
  for at in @full(trailer, 0) {
    kg = @pallet(at).weight_kg
    signed_kg = if at.lane == 0 { kg } else { -kg }
    lean_kg += signed_kg
    if @pins.has(@grid[at]) { pinned_lean_kg += signed_kg }
    heaviest_kg = max(heaviest_kg, kg)
  }

  lean_kg.abs() <= heaviest_kg + pinned_lean_kg.abs()
}

fn Model.can_load(self, id: Int) -> Bool {
  @valid_spots(id).any(at => {
    var trial = copy self
    trial.put(id, at)
    @can_reach(at) and trial.has_even_sides(at.trailer)
  })
}

fn Model.can_clear_by_taking_one(self, trailer: Int) -> Bool {
  @full(trailer, 0).any(at => {
    var trial = copy self
    trial.put(@grid[at], none)
    not @pins.has(@grid[at])
      and @can_reach(at)
      and trial.is_sound(trailer)
      and trial.has_even_sides(trailer)
  })
}

fn Model.dock(self) -> List<Int> { @pallets.keys().filter(id => @spot_of(id) is none) }

fn Model.moves_since(self, before: Model) -> List<Move> {
  (all_spots().filter_map(at => @grid.get(at)) + @dock())
    .map(id => Move { pallet: id, from: before.spot_of(id), to: @spot_of(id) })
    .filter(move => move.from != move.to)
}

type Id = Int where 0 <= it < 6
type SpotIndex = Int where 0 <= it < 24
type Weight = Int where 1 <= it <= 1_500
type StopIndex = Int where 0 <= it < 3
type FruitId = Int where 0 <= it < 4
type TrailerNumber = Int where 0 <= it < 3

// An empty truck weighs 3,000 kg, and its axles can take 6,700.
type LimitKg = Int where 2_900 <= it <= 7_000

type Step =
  | load(Id, Weight, StopIndex, FruitId, SpotIndex)
  | follow_advice(Id, SpotIndex)
  | swap(Id, Id)
  | exchange(TrailerNumber, TrailerNumber)
  | unplace(Id)
  | remove(Id)
  | pin(Id)
  | unpin(Id)
  | limit(TrailerNumber, LimitKg?)
  | arrange
  | mark_ready

fn place(edit plan: Plan, edit model: Model, id: Int, at: Spot) {
  if model.pins.has(id) {
    expect plan.place(id, at) fails :pallet_pinned
    return
  }

  if (model.grid.get(at) else id) != id {
    expect plan.place(id, at) fails :spot_taken
    return
  }

  plan.place(id, at)
  model.put(id, at)
}

fn load(edit plan: Plan, edit model: Model, pallet: Pallet, at: Int) {
  if model.pallets.has(pallet.id) { plan.update_pallet(pallet) } else { plan.add_pallet(pallet) }
  model.pallets[pallet.id] = pallet
  model.is_ready = false
  place(edit plan, edit model, pallet.id, all_spots()[at])
}

fn limit(edit plan: Plan, edit model: Model, trailer: Int, limit_kg: Int?) {
  match limit_kg {
    some(kg) if kg < 3_000 => {
      expect plan.set_gross_limit(trailer, kg) fails :bad_gross_limit
      return
    }
    some(kg) => plan.set_gross_limit(trailer, kg)
    none => plan.remove_gross_limit(trailer)
  }

  model.gross_limits[trailer] = limit_kg
  model.is_ready = false
}

fn pin(edit plan: Plan, edit model: Model, id: Int) {
  if model.spot_of(id) is none {
    expect plan.pin(id) fails :pallet_on_dock
    return
  }

  plan.pin(id)
  model.pins.add(id)
}

// The model's trucks all have the same rows and lanes, so any load fits.
fn exchange(edit plan: Plan, edit model: Model, first: Int, second: Int) {
  before = copy model
  full = before.full(first, 0) + before.full(second, 0)
  if first != second and full.any(at => before.pins.has(before.grid[at])) {
    expect plan.exchange_loads(first, second) fails :pallet_pinned
    return
  }

  model.is_ready = false
  for at in full { model.put(before.grid[at], none) }
  for (from, to) in [(first, second), (second, first)] {
    for at in before.full(from, 0) { model.put(before.grid[at], spot(to, at.row, at.lane)) }
  }

  expect plan.exchange_loads(first, second) == model.moves_since(before)
}

fn follow_advice(edit plan: Plan, edit model: Model, id: Int, choice: Int) {
  spots = plan.valid_spots(id)
  expect spots == model.valid_spots(id)

  offers = plan.possible_spots(id)
  expect offers == model.possible_spots(id)
  expect spots.all(at => offers.has(PossibleSpot { spot: at, out_kg: 0 }))

  if not spots.is_empty() { place(edit plan, edit model, id, spots[choice % spots.size]) }
}

// Many arrangements would do, so the model follows the plan's, and holds it to each promise.
fn arrange(edit plan: Plan, edit model: Model) {
  before = copy model
  troubled = [0, 1, 2].filter(trailer => not before.is_sound(trailer))
  was_sound = troubled.is_empty()
  is_easy = troubled.all(trailer => before.can_clear_by_taking_one(trailer))
  moves = plan.arrange() catch refusal {
    expect refusal == :no_arrangement and not is_easy and not before.pins.is_empty()
    return
  }

  model.is_ready = false
  for move in moves { model.put(move.pallet, none) }
  for move in moves { model.put(move.pallet, move.to) }
  expect moves == model.moves_since(before)
  expect [0, 1, 2].all(trailer => model.is_sound(trailer))
  expect not model.dock().any(id => model.can_load(id))
  if is_easy { expect model.grid.size >= before.grid.size - troubled.size }

  for move in moves {
    expect not before.pins.has(move.pallet)
    if move.from is some(from) and before.is_sound(from.trailer) { expect move.to is not none }
    for at in [move.from, move.to].filter_map(it => it) {
      expect before.can_reach(at) and model.has_even_sides(at.trailer)
    }
  }

  if was_sound and before.dock().size <= 1 and before.dock().all(id => before.can_load(id)) {
    expect moves.map(move => move.pallet) == before.dock()
  }
}

fn take_step(edit plan: Plan, edit model: Model, step: Step) {
  match step {
    :load(id, weight_kg, stop, fruit, at) =>
      load(edit plan, edit model, Pallet { id, weight_kg, stop: route[stop], fruit }, at)
    :follow_advice(id, choice) if model.pallets.has(id) =>
      follow_advice(edit plan, edit model, id, choice)
    :swap(a, b) if model.pallets.has(a) and model.pallets.has(b) => {
      if model.pins.has(a) or model.pins.has(b) {
        expect plan.swap(a, b) fails :pallet_pinned
        return
      }

      plan.swap(a, b)
      (a_was, b_was) = (model.spot_of(a), model.spot_of(b))
      model.put(a, b_was)
      model.put(b, a_was)
    }
    :unplace(id) if model.pins.has(id) => expect plan.unplace(id) fails :pallet_pinned
    :remove(id) if model.pins.has(id) => expect plan.remove_pallet(id) fails :pallet_pinned
    :unplace(id) if model.pallets.has(id) => {
      plan.unplace(id)
      model.put(id, none)
    }
    :remove(id) if model.pallets.has(id) => {
      plan.remove_pallet(id)
      model.put(id, none)
      model.pallets.retain((other, _) => other != id)
    }
    :pin(id) if model.pallets.has(id) => pin(edit plan, edit model, id)
    :unpin(id) if model.pallets.has(id) => {
      plan.unpin(id)
      model.pins.retain(other => other != id)
    }
    :limit(trailer, limit_kg) => limit(edit plan, edit model, trailer, limit_kg)
    :exchange(first, second) => exchange(edit plan, edit model, first, second)
    :arrange => arrange(edit plan, edit model)
    :mark_ready => {
      model.is_ready =
        model.grid.size == model.pallets.size and [0, 1, 2].all(trailer => model.is_sound(trailer))
      if model.is_ready { plan.mark_ready() } else { expect plan.mark_ready() fails :has_problems }
    }
    :follow_advice(id, _) => {
      expect plan.valid_spots(id) fails :unknown_pallet
      expect plan.possible_spots(id) fails :unknown_pallet
    }
    :swap(a, b) => expect plan.swap(a, b) fails :unknown_pallet
    :unplace(id) => expect plan.unplace(id) fails :unknown_pallet
    :remove(id) => expect plan.remove_pallet(id) fails :unknown_pallet
    :pin(id) => expect plan.pin(id) fails :unknown_pallet
    :unpin(id) => expect plan.unpin(id) fails :unknown_pallet
  }
}

fn compare(plan: Plan, model: Model) {
  expect plan.is_ready() == model.is_ready
  for id, _ in model.pallets { expect plan.spot_of(id) == model.spot_of(id) }
  for id, _ in model.pallets { expect plan.is_pinned(id) == model.pins.has(id) }
  for at in all_spots() { expect plan.pallet_at(at) == model.grid.get(at) }

  // The order inside a group isn't promised.
  var problems = plan.problems()
  for expected in model.problem_groups() {
    expect problems.size >= expected.size
    rest = problems.split_off(expected.size)
    expect Set.of(problems) == Set.of(expected)
    problems = rest
  }

  expect problems == []

  for trailer in 0..3 {
    for stops_made, loads in plan.axle_loads(trailer) {
      exact = model.weigh(trailer, stops_made)
      for axle, kg in [loads.steer_kg, loads.drive_kg, loads.trailer_group_kg] {
        expect kg == reading(exact[axle], [steer, drive, group][axle])
      }
    }
  }

  for (trailer, compartment) in [(0, 0), (1, 0), (1, 1), (2, 0), (2, 1), (2, 2)] {
    fruits = model.fruits(trailer, compartment)
    if fruits.is_empty() {
      expect plan.temperature(trailer, compartment) is none
    } else if settings(fruits).is_empty() {
      expect plan.temperature(trailer, compartment) fails :no_common_temperature
    } else {
      range = plan.temperature(trailer, compartment)
      expect range?.min_tenths == settings(fruits).first()
        and range?.max_tenths == settings(fruits).last()
    }
  }
}

test "a plan agrees with a plain model" (steps: List<Step>) {
  var plan = new_plan(), model = Model {}
  for step in steps {
    take_step(edit plan, edit model, step)
    compare(plan, model)
  }
}

// Generated lists are mostly short, so this one makes sure that the trailers get crowded.
test "they agree on crowded trailers" (
  pallets: [(Weight, StopIndex, FruitId, SpotIndex); 9],
  choice: SpotIndex,
  limits: [LimitKg?; 3],
) {
  var plan = new_plan(), model = Model {}
  for trailer, limit_kg in limits { limit(edit plan, edit model, trailer, limit_kg) }

  for id, (weight_kg, stop, fruit, at) in pallets {
    load(edit plan, edit model, Pallet { id, weight_kg, stop: route[stop], fruit }, at)
    compare(plan, model)
    follow_advice(edit plan, edit model, id, choice)
    compare(plan, model)
    take_step(edit plan, edit model, :mark_ready)
    compare(plan, model)
  }
}

type Steps = List<Step> where it.size <= 12

// Pallets 0 to 5, which the steps edit, have 14 others around them.
test "they agree on a convoy that's nearly full" (
  pallets: [(Weight, StopIndex, FruitId); 20],
  steps: Steps,
) {
  var plan = new_plan(), model = Model {}
  for id, (weight_kg, stop, fruit) in pallets {
    load(edit plan, edit model, Pallet { id, weight_kg, stop: route[stop], fruit }, id * 7 % 24)
  }

  compare(plan, model)
  for step in steps {
    take_step(edit plan, edit model, step)
    compare(plan, model)
  }
}

type Start = on_dock | placed | well_placed | pinned

test "arranging keeps its promises, as pallets are pinned and more arrive" (
  pallets: [(Weight, StopIndex, FruitId, SpotIndex, Start); 10],
  limits: [LimitKg?; 3],
) {
  set_time_limit(300s)
  var plan = new_plan(), model = Model {}
  for trailer, limit_kg in limits { limit(edit plan, edit model, trailer, limit_kg) }

  for id, (weight_kg, stop, fruit, at, start) in pallets {
    load(edit plan, edit model, Pallet { id, weight_kg, stop: route[stop], fruit }, at)
    match start {
      :on_dock => {
        plan.unplace(id)
        model.put(id, none)
      }
      :placed => {}
      :well_placed => follow_advice(edit plan, edit model, id, at)
      :pinned => pin(edit plan, edit model, id)
    }

    if id == 6 or id >= 8 { arrange(edit plan, edit model) }
    compare(plan, model)
  }
}
