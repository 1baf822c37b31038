import /loadplan { Plan }
import /src/axles { Chassis }
import /src/balance { AxleLoads }
import /src/floor { Body }
import /src/pallet { Pallet }
import /src/refusal { Refusal }
import ./samples {
  apple, cherries, cherry, convoy, load, load_rows, new_fruit, new_pallet, nth_spot, readme_plan,
  reefer, sofia, truck, vienna,
}

test "a route can't name a stop twice" {
  expect Plan.new([sofia, vienna, sofia]) fails :duplicate_stop
}

test "a route with no stops takes no pallets, but its empty truck can leave" {
  var plan = readme_plan(route: [], fruits: [cherries])
  expect plan.axle_loads(0)
    == [AxleLoads { steer_kg: 5_400, drive_kg: 3_500, trailer_group_kg: 6_100, cargo_kg: 0 }]
  expect plan.add_pallet(new_pallet(1, 700, fruit: cherry)) fails :unknown_stop
  expect plan.arrange() == []
  plan.mark_ready()
}

test "trailers are numbered in the order that they're added" {
  var plan = convoy()
  expect plan.add_trailer(Body { ..reefer(), width_mm: 1_600 }, truck()) == 2
  expect plan.floor(0).lanes == 3 and plan.floor(2).lanes == 2
  expect plan.floor(each(-1, 3)) fails :unknown_trailer
}

test "an impossible trailer is refused, with the reason" {
  var plan = convoy()
  expect plan.add_trailer(Body { ..reefer(), length_mm: 0 }, truck()) fails :bad_dimensions
  expect plan.add_trailer(reefer(), Chassis {
    ..truck(),
    wheelbase_mm: 0,
  }) fails :bad_axle_positions

  expect plan.add_trailer(Body { ..reefer(), length_mm: 10_199 }, truck()) fails :bad_axle_positions

  var overweight = truck()
  overweight.drive.empty_kg = 11_501
  expect plan.add_trailer(reefer(), overweight) fails :bad_axle_limits
  expect plan.floor(2) fails :unknown_trailer
}

test "a fruit needs an id of its own, and at least one temperature" {
  var plan = convoy()
  expect plan.add_fruit(new_fruit(apple, 0, 10)) fails :duplicate_fruit
  expect plan.add_fruit(new_fruit(9, 11, 10)) fails :bad_temperature
  plan.add_fruit(new_fruit(9, 10, 10, [77]))
}

test "a pallet needs a possible weight, and a known stop and fruit" {
  var plan = convoy()
  plan.add_pallet(new_pallet(1, weight_kg: each(1, 10_000)))
  before = copy plan

  (bad, refusal) = each(
    (new_pallet(2, weight_kg: each(Int.min_value(), 0, 10_001)), Refusal.bad_weight),
    (new_pallet(2, stop: 0), Refusal.unknown_stop),
    (new_pallet(2, fruit: 0), Refusal.unknown_fruit),
  )
  expect plan.add_pallet(bad) fails refusal
  expect plan.update_pallet(Pallet { ..bad, id: 1 }) fails refusal
  expect plan == before
}

test "a pallet's id is taken until it's removed" {
  var plan = convoy()
  plan.add_pallet(new_pallet(1))
  expect plan.add_pallet(new_pallet(1)) fails :duplicate_pallet

  plan.remove_pallet(1)
  expect plan.remove_pallet(1) fails :unknown_pallet
  expect plan.update_pallet(new_pallet(1)) fails :unknown_pallet
  plan.add_pallet(new_pallet(1))
}

test "a full trailer can be taken out of the plan and put back, one pallet at a time" {
  var plan = convoy()
  load_rows(edit plan, 0, List.filled_by(33, id => new_pallet(id)))
  before = copy plan

  for id in 0..33 {
    plan.remove_pallet(id)
    load(edit plan, new_pallet(id), nth_spot(0, id))
  }

  expect plan == before
}
