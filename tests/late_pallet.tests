// Arranging a convoy that was ready, after adding one pallet that can't travel with any of its own.

import ./samples { cherry, lemon, load, new_pallet, readme_convoy, spot }

test "a late pallet takes at most twice the moves of sharing out one truck's load" {
  (trucks, per_truck, step_kg) = each((20, 31, 0), (20, 31, 37), (6, 27, 37))
  var plan = readme_convoy(trucks)
  for id in 0..trucks * per_truck {
    n = id % per_truck
    pallet = new_pallet(id, 600 + step_kg * id % 101, 0, cherry)
    load(edit plan, pallet, spot(id / per_truck, n / 3, n % 3))
  }

  plan.mark_ready()
  plan.add_pallet(new_pallet(999, 600, 0, lemon))
  expect plan.arrange().size <= 2 * (per_truck + 1)
  plan.mark_ready()
}
