// Arranging trucks whose compartments have to be left part empty. A pallet for an early stop in a
// spare spot keeps every later stop's out of the compartments behind it.

import /loadplan { Plan }
import ./samples { cherry, left_on_dock, lemon, new_pallet, readme_convoy, spot }

// Each order is a number of pallets, a stop and a fruit. They all start on the dock.
fn plan_of(bulkheads_mm: [Int], orders: [(Int, Int, Int)]) -> Plan {
  var plan = readme_convoy(1, 3, bulkheads_mm), id = 0
  for (count, stop, fruit) in orders {
    for _ in 0..count {
      plan.add_pallet(new_pallet(id, 700, stop, fruit))
      id += 1
    }
  }

  plan
}

fn three_orders(front: Int, middle: Int, rear: Int) -> Plan {
  plan_of([4_800, 9_700], [(front, 2, cherry), (middle, 1, lemon), (rear, 0, cherry)])
}

test "one pallet is left behind, and not the twelve that it would shut out" {
  var plan = plan_of(
    [6_000],
    [(14, 2, lemon), (1, 0, lemon), (6, 2, cherry), (6, 1, cherry), (6, 0, cherry)],
  )
  expect plan.arrange().size == 32 and left_on_dock(plan) == 1
}

test "three orders get a compartment each" {
  var plan = three_orders(9, 9, 9)
  pins = each(0, 9)
  for id in 0..pins {
    plan.place(id, spot(0, id / 3, id % 3))
    plan.pin(id)
  }

  expect plan.arrange().size == 27 - pins
  plan.mark_ready()
}

test "so do three orders of any sizes that fit" {
  (front, middle) = (each(1..=12), each(1..=12))
  for rear in 1..=9 {
    // That one would take too much off the drive axle.
    if (front, middle, rear) == (1, 1, 9) { continue }

    var plan = three_orders(front, middle, rear)
    expect plan.arrange().size == front + middle + rear
    plan.mark_ready()
  }
}
