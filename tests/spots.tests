import /loadplan { Plan }
import ./samples { apple, convoy, kiwi, lemon, load, munich, new_pallet, sofia, spot, vienna }

// The rows of one lane where a pallet can go.
fn rows(plan: Plan, pallet: Int, trailer: Int, lane: Int) -> List<Int> {
  plan.valid_spots(pallet).filter(it => it.trailer == trailer and it.lane == lane).map(it => it.row)
}

test "a first pallet can go anywhere, and the spots come in order" {
  var plan = convoy()
  plan.add_pallet(new_pallet(1))
  spots = plan.valid_spots(1)
  expect spots.size == 66 and spots == spots.sorted_by(it => (it.trailer, it.row, it.lane))
  expect plan.valid_spots(2) fails :unknown_pallet
}

test "a pallet goes behind later stops, and ahead of earlier ones" {
  var plan = convoy()
  load(edit plan, new_pallet(1, stop: munich), spot(0, 2, 0))
  load(edit plan, new_pallet(2, stop: sofia), spot(0, 6, 0))
  plan.add_pallet(new_pallet(3, stop: vienna))
  expect rows(plan, 3, 0, 0) == [3, 4, 5] and rows(plan, 3, 0, 1).size == 11
}

test "a pallet keeps out of a compartment that doesn't suit it" {
  var plan = convoy()
  load(edit plan, new_pallet(1, fruit: apple), spot(1, 10, 0))
  plan.add_pallet(new_pallet(2, fruit: each(kiwi, lemon)))
  expect rows(plan, 2, 1, 1) == [0, 1, 2, 3, 4]
}

test "a heavy pallet keeps away from both ends" {
  var plan = convoy()
  plan.add_pallet(new_pallet(1, 10_000))
  expect rows(plan, 1, 0, 0) == [1, 2, 3, 4, 5, 6, 7, 8, 9]
}

test "a counterweight only helps if it stays aboard for long enough" {
  var plan = convoy()
  load(edit plan, new_pallet(1, 9_500, vienna), spot(0, 0, 0))
  plan.add_pallet(new_pallet(2, 500, vienna))
  plan.add_pallet(new_pallet(3, 500, sofia))
  expect rows(plan, 2, 0, 0) == [10] and rows(plan, 3, 0, 0) == []
}

test "a trailer with a conflict only has spots for the pallets that cause it" {
  var plan = convoy()
  load(edit plan, new_pallet(1, stop: sofia), spot(0, 2, 0))
  load(edit plan, new_pallet(2, stop: munich), spot(0, 3, 0))
  plan.add_pallet(new_pallet(3))
  expect rows(plan, 3, 0, 1) == [] and rows(plan, 2, 0, 0) == [0, 1]
}

test "a pallet isn't in its own way" {
  var plan = convoy()
  load(edit plan, new_pallet(1, 9_000), spot(0, 0, 0))
  expect rows(plan, 1, 0, 0) == [0, 1, 2, 3, 4, 5, 6, 7, 8, 9]
}
