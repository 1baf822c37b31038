import /loadplan { Plan }
import /src/axles { Chassis }
import /src/floor { Body }
import ./samples { convoy, reefer, sofia, truck, vienna }

test "a route can't name a stop twice" {
  expect Plan.new([sofia, vienna, sofia]) fails :duplicate_stop
}

test "trailers are numbered in the order that they're added" {
  var plan = convoy()
  expect plan.add_trailer(Body { ..reefer(), width_mm: 1_600 }, truck()) == 2
  expect plan.floor(0).lanes == 3 and plan.floor(2).lanes == 2
  expect plan.floor(each(-1, 3)) fails :unknown_trailer
}

test "an impossible trailer is refused, with the reason" {
  var plan = convoy()
  expect plan.add_trailer(Body { ..reefer(), length_mm: 0 }, truck()) fails :bad_dimensions
  expect plan.add_trailer(reefer(), Chassis {
    ..truck(),
    wheelbase_mm: 0,
  }) fails :bad_axle_positions

  expect plan.add_trailer(Body { ..reefer(), length_mm: 10_199 }, truck()) fails :bad_axle_positions

  var overweight = truck()
  overweight.drive.empty_kg = 11_501
  expect plan.add_trailer(reefer(), overweight) fails :bad_axle_limits
  expect plan.floor(2) fails :unknown_trailer
}
