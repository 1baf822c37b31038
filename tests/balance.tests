import /loadplan { Plan }
import /src/floor { Body }
import ./samples { convoy, load, munich, new_pallet, reefer, sofia, spot, truck, vienna }

// The steer axle, the drive axle, the trailer's group and the cargo, at each point on the route.
fn loads(plan: Plan, trailer: Int) -> List<(Int, Int, Int, Int)> {
  plan.axle_loads(trailer).map(it => (it.steer_kg, it.drive_kg, it.trailer_group_kg, it.cargo_kg))
}

const empty = (5_000, 4_000, 6_000, 0)

test "each stop takes its own pallets off the axles" {
  var plan = convoy()
  load(edit plan, new_pallet(1, 1_000, munich), spot(0, 0, 0))
  load(edit plan, new_pallet(2, 1_000, vienna), spot(0, 4, 1))
  load(edit plan, new_pallet(3, 1_000, sofia), spot(0, 8, 2))
  plan.add_pallet(new_pallet(4))

  expect loads(plan, 0) == [
    (5_300, 5_200, 7_500, 3_000),
    (5_300, 5_200, 6_500, 2_000),
    (5_200, 4_800, 6_000, 1_000),
    empty,
  ]
  expect loads(plan, 1) == [empty, empty, empty, empty]
  expect plan.axle_loads(each(-1, 2)) fails :unknown_trailer
}

test "a swap changes the balance of both trailers" {
  var plan = convoy()
  load(edit plan, new_pallet(1, 1_000), spot(0, 8, 0))
  load(edit plan, new_pallet(2, 500), spot(1, 0, 0))
  plan.swap(1, 2)
  expect loads(plan, 0)[0] == (5_000, 4_000, 6_500, 500)
  expect loads(plan, 1)[0] == (5_200, 4_800, 6_000, 1_000)
}

test "unloading the tail makes the drive axle heavier" {
  var plan = convoy()
  load(edit plan, new_pallet(1, 1_000, munich), spot(0, 0, 0))
  load(edit plan, new_pallet(2, 1_000, sofia), spot(0, 10, 0))
  expect plan.axle_loads(0).map(it => it.drive_kg) == [4_600, 4_800, 4_800, 4_000]
}

// The pallet is half a millimeter behind the kingpin, which moves half a kilogram to the back.
test "the middle of a spot of odd length isn't rounded" {
  var plan = convoy()
  trailer = plan.add_trailer(Body { ..reefer(), spot_length_mm: 1_201 }, truck())
  load(edit plan, new_pallet(1, 9_600), spot(trailer, 0, 0))
  expect loads(plan, trailer)[0] == (6_920, 11_680, 6_001, 9_600)
}
