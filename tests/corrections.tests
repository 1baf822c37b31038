// Arranging a plan that was ready until a pallet was corrected.

import /src/moves { Move }
import /src/rules { GrossProblem, Problem }
import ./samples {
  cherries, cherry, left_on_dock, lemon, lemons, load_rows, new_pallet, readme_plan, reefers,
  route_of, spot,
}

test "a problem on one truck sends none of another truck's pallets to the dock" {
  var plan = readme_plan(reefers(2), route_of(1), [cherries, lemons])
  for trailer in 0..2 {
    plan.set_gross_limit(trailer, 36_000)
    pallets = List.filled_by(21, n => new_pallet(21 * trailer + n, 1_000, 0, cherry))
    load_rows(edit plan, trailer, pallets, first_row: 2)
  }

  plan.mark_ready()
  for id in 42..52 { plan.add_pallet(new_pallet(id, 500, 0, cherry)) }
  plan.update_pallet(new_pallet(22, 1_001, 0, cherry))

  _ = plan.arrange()
  for id in 0..21 { expect plan.spot_of(id) is not none }
  expect 52 - left_on_dock(plan) >= 43
}

test "a pallet whose new stop leaves it blocked is all that comes off" {
  var plan = readme_plan(reefers(1, [6_000]), route_of(3), [cherries, lemons])
  pallets = List.filled_by(33, id => {
    stop = if id < 21 { 2 } else if id < 27 { 1 } else { 0 }
    new_pallet(id, 700, stop, if id < 15 { lemon } else { cherry })
  })

  load_rows(edit plan, 0, pallets)
  plan.mark_ready()
  plan.update_pallet(new_pallet(14, 700, 0, lemon))
  expect plan.arrange() == [Move { pallet: 14, from: spot(0, 4, 2), to: none }]
}

test "pallets that go to the dock are listed in the order that they joined the plan" {
  var plan = readme_plan(reefers(2), route_of(1), [cherries])
  for trailer in 0..2 {
    plan.set_gross_limit(trailer, 18_000)
    pallets = List.filled_by(3, lane => new_pallet(3 * trailer + lane, 1_000, 0, cherry))
    load_rows(edit plan, trailer, pallets, first_row: 4)
  }

  for id in [0, 2, 3, 5] { plan.pin(id) }
  for id in [4, 1] { plan.update_pallet(new_pallet(id, 1_001, 0, cherry)) }
  expect plan.problems()
    == List.filled_by(2, trailer => Problem.gross(GrossProblem { trailer, gross_kg: 18_001 }))
  expect plan.arrange() == [
    Move { pallet: 1, from: spot(0, 4, 1), to: none },
    Move { pallet: 4, from: spot(1, 4, 1), to: none },
  ]
}
