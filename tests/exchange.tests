import /loadplan { Plan }
import /src/balance { AxleLoads }
import /src/floor { Body }
import /src/moves { Move }
import /src/rules { GrossProblem, Pair }
import /src/trailer { Spot }
import ./samples {
  cherries, cherry, divided_reefer, lemon, lemons, load, new_pallet, nth_spot, readme_plan, reefer,
  reefers, spot,
}

// Pallet n is 700 kg of cherries, at the nth of the spots.
fn cherries_at(bodies: [Body], spots: [Spot]) -> Plan {
  var plan = readme_plan(bodies, fruits: [cherries])
  for id, at in spots { load(edit plan, new_pallet(id, 700, fruit: cherry), at) }

  plan
}

fn thirty_on_first_truck() -> Plan {
  var plan = cherries_at(reefers(2), List.filled_by(30, n => nth_spot(0, n)))
  plan.mark_ready()
  plan
}

fn short_reefer() -> Body { Body { ..reefer(), length_mm: 12_000 } }

test "an empty truck takes over a load, in the same layout" {
  var plan = thirty_on_first_truck()
  expect plan.exchange_loads(0, 1)
    == List.filled_by(30, n => Move { pallet: n, from: nth_spot(0, n), to: nth_spot(1, n) })

  expect plan.axle_loads(0)[0].cargo_kg == 0
  expect plan.axle_loads(1)[0]
    == AxleLoads { steer_kg: 6_816, drive_kg: 10_813, trailer_group_kg: 18_373, cargo_kg: 21_000 }
  expect not plan.is_ready()
  plan.mark_ready()
}

test "two loads cross over and back, and the other truck and the dock are left alone" {
  var plan = cherries_at(reefers(3), [spot(0, 5, 1), spot(0, 2, 0), spot(1, 2, 0), spot(2, 2, 0)])
  plan.add_pallet(new_pallet(4, 700, fruit: cherry))
  before = copy plan

  expect plan.exchange_loads(1, 0) == [
    Move { pallet: 2, from: spot(1, 2, 0), to: spot(0, 2, 0) },
    Move { pallet: 1, from: spot(0, 2, 0), to: spot(1, 2, 0) },
    Move { pallet: 0, from: spot(0, 5, 1), to: spot(1, 5, 1) },
  ]
  expect plan.spot_of(3) == spot(2, 2, 0) and plan.spot_of(4) is none

  expect plan.exchange_loads(0, 1).map(move => move.pallet) == [1, 0, 2]
  expect plan == before
}

test "a gross limit stays with its truck, which an exchange may overload" {
  var plan = thirty_on_first_truck()
  plan.set_gross_limit(1, 35_000)
  plan.mark_ready()
  expect plan.exchange_loads(0, 1).size == 30
  expect plan.problems() == [:gross(GrossProblem { trailer: 1, gross_kg: 36_000 })]
}

test "an exchanged pallet gets its new truck's compartment and distance from the front" {
  var plan = cherries_at([divided_reefer(), reefer()], [spot(0, 4, 1), spot(0, 5, 1)])
  plan.add_fruit(lemons)
  plan.update_pallet(new_pallet(0, 700, fruit: lemon))
  expect plan.axle_loads(0)[0].drive_kg == 3_980

  _ = plan.exchange_loads(0, 1)
  expect plan.axle_loads(1)[0].drive_kg == 3_988
  expect plan.problems() == [:temperature(Pair { pallet: 0, other: 1 })]

  _ = plan.exchange_loads(0, 1)
  plan.mark_ready()
}

test "one row that the other truck lacks has the whole exchange refused" {
  (first, second) = each((0, 1), (1, 0))
  var plan = cherries_at([reefer(), short_reefer()], [spot(0, 0, 0), spot(0, 10, 0), spot(1, 3, 2)])
  plan.mark_ready()
  before = copy plan
  expect plan.exchange_loads(first, second) fails :unknown_spot
  expect plan.is_ready() and plan == before

  plan.place(1, spot(0, 9, 0))
  expect plan.exchange_loads(first, second).map(move => move.pallet) == [2, 0, 1]
}

test "one lane that the other truck lacks has the whole exchange refused" {
  (first, second) = each((0, 1), (1, 0))
  narrow = Body { ..reefer(), spot_width_mm: 1_000 }
  var plan = cherries_at([narrow, reefer()], [spot(0, 0, 0), spot(1, 3, 2)])
  before = copy plan
  expect plan.exchange_loads(first, second) fails :unknown_spot
  expect plan == before
}

test "an exchange with an unknown trailer is refused for that, even if there's a pin" {
  var plan = cherries_at(reefers(3), [spot(0, 2, 0)])
  plan.mark_ready()
  if each(false, true) { plan.pin(0) }
  before = copy plan
  for (first, second) in [(0, 3), (-1, 0), (3, 3)] {
    expect plan.exchange_loads(first, second) fails :unknown_trailer
  }

  expect plan.is_ready() and plan == before
}

test "an exchange that moves nothing takes the mark off, and no pin stops it" {
  (first, second) = each((0, 0), (1, 2))
  var plan = cherries_at(reefers(3), [spot(0, 2, 0)])
  if each(false, true) { plan.pin(0) }
  unmarked = copy plan
  plan.mark_ready()
  expect plan.exchange_loads(first, second) == []
  expect not plan.is_ready() and plan == unmarked
}

test "a pin on either truck has the whole exchange refused, until it's unpinned" {
  (first, second) = each((0, 1), (1, 0))
  var plan = thirty_on_first_truck()
  plan.pin(29)
  before = copy plan
  expect plan.exchange_loads(first, second) fails :pallet_pinned
  expect plan.is_ready() and plan == before

  plan.unpin(29)
  expect plan.exchange_loads(first, second).size == 30
}

test "a load that doesn't fit is refused as an unknown spot, ahead of any pin" {
  var plan = cherries_at([reefer(), short_reefer()], [spot(0, 0, 0), spot(0, 10, 0)])
  plan.pin(each(0, 1))
  expect plan.exchange_loads(0, 1) fails :unknown_spot
}
