// Arranging a plan that was ready until a pallet was corrected.

import ./samples { cherry, left_on_dock, load, new_pallet, readme_convoy, spot }

test "a problem on one truck sends none of another truck's pallets to the dock" {
  var plan = readme_convoy(2)
  for trailer in 0..2 {
    plan.set_gross_limit(trailer, 36_000)
    for n in 0..21 {
      pallet = new_pallet(21 * trailer + n, 1_000, 0, cherry)
      load(edit plan, pallet, spot(trailer, 2 + n / 3, n % 3))
    }
  }

  plan.mark_ready()
  for id in 42..52 { plan.add_pallet(new_pallet(id, 500, 0, cherry)) }
  plan.update_pallet(new_pallet(22, 1_001, 0, cherry))

  _ = plan.arrange()
  for id in 0..21 { expect plan.spot_of(id) is not none }
  expect 52 - left_on_dock(plan) >= 43
}
