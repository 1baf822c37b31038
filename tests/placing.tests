import /loadplan { Plan }
import ./samples { convoy, load, new_pallet, spot }

// Pallets 1 and 2 are on different trailers, and pallet 3 is on the dock.
fn started() -> Plan {
  var plan = convoy()
  load(edit plan, new_pallet(1), spot(0, 0, 0))
  load(edit plan, new_pallet(2), spot(1, 10, 2))
  plan.add_pallet(new_pallet(3))
  plan
}

test "a pallet that moves leaves its spot free" {
  var plan = started()
  plan.place(1, spot(1, 4, 1))
  expect plan.spot_of(1) == spot(1, 4, 1) and plan.pallet_at(spot(1, 4, 1)) == 1
  expect plan.pallet_at(spot(0, 0, 0)) is none

  plan.unplace(1)
  expect plan.spot_of(1) is none and plan.pallet_at(spot(1, 4, 1)) is none
}

test "a spot takes one pallet, until that one is removed" {
  var plan = started()
  expect plan.place(each(2, 3), spot(0, 0, 0)) fails :spot_taken
  plan.place(1, spot(0, 0, 0))
  expect plan == started()

  plan.remove_pallet(1)
  plan.place(3, spot(0, 0, 0))
}

test "pallets swap between trailers, with the dock, or with themselves" {
  var plan = started()
  plan.swap(1, 2)
  expect plan.spot_of(1) == spot(1, 10, 2) and plan.spot_of(2) == spot(0, 0, 0)

  plan.swap(3, 2)
  plan.swap(3, 3)
  expect plan.spot_of(2) is none and plan.spot_of(3) == spot(0, 0, 0)
}

test "a pallet that's weighed again stays where it is" {
  var plan = started()
  plan.update_pallet(new_pallet(1, weight_kg: 900))
  expect plan.spot_of(1) == spot(0, 0, 0)
}

test "an unknown pallet or spot is refused, and nothing moves" {
  var plan = started()
  outside = each(spot(0, -1, 0), spot(0, 11, 0), spot(0, 0, -1), spot(0, 0, 3))
  expect plan.place(1, outside) fails :unknown_spot
  expect plan.pallet_at(outside) fails :unknown_spot
  expect plan.place(1, spot(2, 0, 0)) fails :unknown_trailer
  expect plan.place(9, spot(0, 1, 0)) fails :unknown_pallet
  expect plan.swap(1, 9) fails :unknown_pallet
  expect plan.unplace(9) fails :unknown_pallet
  expect plan.spot_of(9) fails :unknown_pallet
  expect plan == started()
}
