import /loadplan { Plan }
import /src/moves { Move }
import ./samples { load, new_pallet, readme_plan, spot }

fn add_to_dock(edit plan: Plan, first_id: Int, count: Int, weight_kg: Int) {
  for id in first_id..first_id + count { plan.add_pallet(new_pallet(id, weight_kg)) }
}

// Expects that no truck has a problem.
fn left_on_dock(plan: Plan) -> Int {
  expect plan.problems().all(problem => problem is :on_dock(_))
  plan.problems().size
}

test "a plan with no problems is left alone, however lopsided" {
  var plan = readme_plan()
  for id in 0..11 { load(edit plan, new_pallet(id, 1_100), spot(0, id, 0)) }
  expect plan.arrange() == []
  plan.mark_ready()
}

test "one late pallet is all that moves" {
  var plan = readme_plan(30, 700)
  plan.pin(0)
  plan.add_pallet(new_pallet(30, 700))
  expect plan.pin(30) fails :pallet_on_dock
  expect plan.arrange() == [Move { pallet: 30, from: none, to: spot(0, 10, 0) }]
  expect plan.is_pinned(0) and not plan.is_pinned(30) and not plan.is_ready()
}

test "nothing is put ahead of a pinned pallet" {
  var plan = readme_plan()
  add_to_dock(edit plan, 0, 33, 500)
  plan.place(0, spot(0, 10, 1))
  plan.pin(0)

  moves = plan.arrange()
  expect moves.size == 22 and moves.all(move => move.to is some(to) and to.lane != 1)
  expect left_on_dock(plan) == 10
  for id in 0..33 {
    if plan.spot_of(id) is none { expect plan.valid_spots(id).size == 10 }
  }
}

test "nothing is taken from ahead of a pinned pallet, even to clear a problem" {
  var plan = readme_plan(4)
  plan.pin(3)
  plan.set_gross_limit(0, 16_599)
  before = copy plan
  expect plan.arrange() fails :no_arrangement
  expect plan == before

  plan.set_gross_limit(0, 16_600)
  expect plan.arrange() == [
    Move { pallet: 1, from: spot(0, 0, 1), to: none },
    Move { pallet: 2, from: spot(0, 0, 2), to: none },
  ]
}
