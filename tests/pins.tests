import ./samples { convoy, front_loaded, lemon, load, new_pallet, sofia, spot }

test "a pinned pallet can't be moved or removed, and the plan stays ready" {
  var plan = front_loaded(30, 700)
  plan.mark_ready()
  plan.pin(0)
  before = copy plan

  expect plan.place(
    0,
    each(spot(0, 10, 0), spot(0, 0, 0), spot(0, 0, 1), spot(9, 0, 0)),
  ) fails :pallet_pinned
  expect plan.unplace(0) fails :pallet_pinned
  expect plan.remove_pallet(0) fails :pallet_pinned
  for (first, second) in [(0, 1), (1, 0), (0, 0)] {
    expect plan.swap(first, second) fails :pallet_pinned
  }

  expect plan.valid_spots(0) == [] and plan.possible_spots(0) == []
  expect plan.is_ready() and plan == before

  plan.unpin(0)
  expect plan.is_ready()
  plan.remove_pallet(0)
}

test "pinning or unpinning twice is harmless" {
  var plan = front_loaded(2)
  expect not plan.is_pinned(0)
  for _ in 0..2 { plan.pin(0) }
  expect plan.is_pinned(0) and not plan.is_pinned(1)
  for _ in 0..2 { plan.unpin(0) }
  expect plan == front_loaded(2)
}

test "only a pallet that's aboard can be pinned" {
  var plan = front_loaded(1)
  plan.pin(0)
  plan.add_pallet(new_pallet(1))
  before = copy plan

  expect plan.pin(1) fails :pallet_on_dock
  plan.unpin(1)
  expect plan.pin(9) fails :unknown_pallet
  expect plan.unpin(9) fails :unknown_pallet
  expect plan.is_pinned(9) fails :unknown_pallet
  expect plan.swap(0, 9) fails :unknown_pallet
  expect plan == before
}

test "a pinned pallet's weight, stop and fruit can be corrected" {
  var plan = convoy()
  load(edit plan, new_pallet(1), spot(0, 4, 0))
  plan.pin(1)
  plan.update_pallet(new_pallet(1, 900, sofia, lemon))
  expect plan.is_pinned(1) and plan.spot_of(1) == spot(0, 4, 0)
  expect plan.axle_loads(0).map(loads => loads.cargo_kg) == [900, 0, 0, 0]
  expect plan.temperature(0, 0)?.min_tenths == 90
}
