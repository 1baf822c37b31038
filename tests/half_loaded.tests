// Arranging convoys whose pinned pallets overload the drive axles, until more go in at the back.

import random
import /loadplan { Plan }
import /src/pallet { Pallet }
import ./samples {
  cherries, cherry, lemon, lemons, load, load_rows, new_pallet, readme_plan, readme_truck, reefer,
  reefers, route_of, spot,
}

fn pin_rows(edit plan: Plan, trailer: Int, pallets: [Pallet]) {
  load_rows(edit plan, trailer, pallets)
  for pallet in pallets { plan.pin(pallet.id) }
}

// Each truck has 18 pallets pinned at the front, and needs three more in its last row.
fn half_loaded(trucks: Int) -> Plan {
  var plan = readme_plan(reefers(trucks), route_of(1), [cherries, lemons])
  for trailer in 0..trucks {
    front = List.filled_by(18, n => new_pallet(18 * trailer + n, 800, 0, cherry))
    pin_rows(edit plan, trailer, front)
  }

  plan
}

test "the dock is shared among the trucks that need it" {
  trucks = each(1..=20)
  var plan = half_loaded(trucks)
  for id in 18 * trucks..21 * trucks { plan.add_pallet(new_pallet(id, 800, 0, cherry)) }

  expect plan.arrange().size == 3 * trucks
  plan.mark_ready()
}

test "so are other trucks' pallets, if the dock is empty" {
  var plan = half_loaded(4)
  for id in 72..84 {
    trailer = plan.add_trailer(reefer(), readme_truck())
    load(edit plan, new_pallet(id, 800, 0, cherry), spot(trailer, 0, 1))
  }

  expect plan.arrange().size == 12
  plan.mark_ready()
}

// Pins six rows of an empty truck, and finds pallets that just balance it, working from the doors.
// It leaves those on the dock.
fn half_load(edit plan: Plan, trailer: Int, stop: Int, fruit: Int, edit rng: random.Rng) {
  front = List.filled_by(18, n => new_pallet(33 * trailer + n, rng.between(760, 860), stop, fruit))
  pin_rows(edit plan, trailer, front)

  var needed = List<Int>()
  for n in reverse 18..33 {
    if plan.axle_loads(trailer)[0].drive_kg <= 11_500 { break }
    pallet = new_pallet(33 * trailer + n, rng.between(750, 950), stop, fruit)
    load(edit plan, pallet, spot(trailer, n / 3, (n + 2) % 3))
    needed.push(pallet.id)
  }

  expect not plan.problems().any(problem => problem is :axle(axle) and axle.trailer == trailer)
  for id in needed { plan.unplace(id) }
}

const layouts: List<List<Int>> = [[], [6_000]]

test "a convoy with just enough on the dock is finished, and a truck that's full is left alone" {
  (trucks, bulkheads_mm) = (each(2..=20), layouts[each(0..2)])
  (stops, fruits) = each((1, 1), (1, 2), (3, 2))
  var rng = random.new(trucks)
  var plan = readme_plan(reefers(trucks + 1, bulkheads_mm), route_of(3), [cherries, lemons])
  for trailer in 0..trucks {
    (stop, fruit) = (rng.below(stops), [cherry, lemon][rng.below(fruits)])
    half_load(edit plan, trailer, stop, fruit, edit rng)
  }

  load_rows(edit plan, trucks, List.filled_by(33, n => new_pallet(33 * trucks + n, 700, 0, cherry)))
  expect plan.arrange().all(move => move.from is none)
  plan.mark_ready()
}
