// Arranging trucks whose compartments have to be left part empty. A pallet for an early stop in a
// spare spot keeps every later stop's out of the compartments behind it.

import random
import /loadplan { Plan }
import ./samples {
  cherries, cherry, left_on_dock, lemon, lemons, load, new_pallet, nth_spot, readme_plan, reefers,
  route_of,
}

// Each order is a number of pallets, a stop and a fruit. They all start on the dock.
fn plan_of(bulkheads_mm: [Int], orders: [(Int, Int, Int)]) -> Plan {
  var plan = readme_plan(reefers(1, bulkheads_mm), route_of(3), [cherries, lemons]), id = 0
  for (count, stop, fruit) in orders {
    for _ in 0..count {
      plan.add_pallet(new_pallet(id, 700, stop, fruit))
      id += 1
    }
  }

  plan
}

fn three_orders(front: Int, middle: Int, rear: Int) -> Plan {
  plan_of([4_800, 9_700], [(front, 2, cherry), (middle, 1, lemon), (rear, 0, cherry)])
}

test "one pallet is left behind, and not the twelve that it would shut out" {
  var plan = plan_of(
    [6_000],
    [(14, 2, lemon), (1, 0, lemon), (6, 2, cherry), (6, 1, cherry), (6, 0, cherry)],
  )
  expect plan.arrange().size == 32 and left_on_dock(plan) == 1
}

test "three orders get a compartment each" {
  var plan = three_orders(9, 9, 9)
  pins = each(0, 9)
  for id in 0..pins {
    plan.place(id, nth_spot(0, id))
    plan.pin(id)
  }

  expect plan.arrange().size == 27 - pins
  plan.mark_ready()
}

test "so do three orders of any sizes that fit" {
  (front, middle) = (each(1..=12), each(1..=12))
  for rear in 1..=9 {
    // That one would take too much off the drive axle.
    if (front, middle, rear) == (1, 1, 9) { continue }

    var plan = three_orders(front, middle, rear)
    expect plan.arrange().size == front + middle + rear
    plan.mark_ready()
  }
}

// Draws a truck with no problems and even sides, which has some of one fruit in each compartment.
// Returns it with its pallets back on the dock.
fn draw_part_load(stops: Size, bulkheads_mm: [Int], edit rng: random.Rng) -> Plan {
  loop {
    var plan = readme_plan(reefers(1, bulkheads_mm), route_of(stops), [cherries, lemons])
    var count = 0, first_row = 0, lean_kg = 0
    stop_by_spot = List.filled_by(33, _ => rng.below(stops)).sorted().reversed()
    floor = plan.floor(0)
    for rows in floor.rows.chunks_by(row => row.compartment) {
      fruit = [cherry, lemon][rng.below(2)]
      for n in 3 * first_row..=3 * first_row + rng.below(3 * rows.size) {
        pallet = new_pallet(count, rng.between(600, 900), stop_by_spot[n], fruit)
        load(edit plan, pallet, nth_spot(0, n))
        lean_kg += (n % 3 - 1) * pallet.weight_kg
        count += 1
      }

      first_row += rows.size
    }

    if lean_kg.abs() > 600 or plan.problems() != [] { continue }
    for id in 0..count { plan.unplace(id) }
    return plan
  }
}

const layouts: List<List<Int>> = [[6_000], [4_800, 9_700], [2_400, 7_300], [3_600, 7_300, 9_800]]

test "part loads that are known to fit are loaded in full" {
  bulkheads_mm = layouts[each(0..4)]
  var rng = random.new(1)
  for _ in 0..200 {
    var plan = draw_part_load(2 + rng.below(7), bulkheads_mm, edit rng)
    _ = plan.arrange()
    expect left_on_dock(plan) == 0
  }
}

test "one more pallet, for any stop, leaves no more than one behind" {
  set_time_limit(120s)
  bulkheads_mm = layouts[each(0..4)]
  var rng = random.new(2)
  for _ in 0..25 {
    var plan = draw_part_load(4, bulkheads_mm, edit rng)
    plan.add_pallet(new_pallet(99, 700, rng.below(4), [cherry, lemon][rng.below(2)]))
    _ = plan.arrange()
    expect left_on_dock(plan) <= 1
  }
}
