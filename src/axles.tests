// The kingpin takes a tenth of a weight for each meter that it's ahead of the axle group, and
// passes a fifth of that to the steer axle.
const truck = Chassis {
  kingpin_mm: 1_000,
  trailer_group_mm: 11_000,
  wheelbase_mm: 4_000,
  fifth_wheel_mm: 800,
  steer: AxleLimits { empty_kg: 5_000, min_kg: 4_000, max_kg: 7_500 },
  drive: AxleLimits { empty_kg: 4_000, min_kg: 3_000, max_kg: 11_500 },
  trailer_group: AxleLimits { empty_kg: 6_000, min_kg: 0, max_kg: 24_000 },
}

fn loads(kg: Int, at_mm: Int) -> List<Int> {
  Axle.all.map(axle => load_kg(truck, axle, Cargo { kg, moment: 2 * kg * at_mm }))
}

test loads {
  0, 0          => [5_000, 4_000, 6_000]
  1_000, 1_000  => [5_200, 4_800, 6_000]
  1_000, 6_000  => [5_100, 4_400, 6_500]
  1_000, 11_000 => [5_000, 4_000, 7_000]
}

test "a weight outside the supports lifts the other end" {
  expect loads(1_000, 0) == [5_220, 4_880, 5_900]
  expect loads(1_000, 13_000) == [4_960, 3_840, 7_200]
}

test "rounding never hides a broken limit" {
  expect loads(9_375, 1_000)[1] == 11_500
  expect loads(9_375, 999)[1] == 11_501  // It's 11,500.75.
  expect loads(6_250, 13_000)[1] == 3_000
  expect loads(6_251, 13_000)[1] == 2_999  // It's 2,999.84.
}

test "an impossible chassis is refused" {
  expect ValidChassis.of(truck) is not none
  chassis = each(
    Chassis { ..truck, kingpin_mm: each(-1, 11_000) },
    Chassis { ..truck, trailer_group_mm: each(1_000, 30_001) },
    Chassis { ..truck, wheelbase_mm: each(0, 800, 30_001) },
    Chassis { ..truck, fifth_wheel_mm: -1 },
    Chassis { ..truck, steer: AxleLimits { ..truck.steer, min_kg: each(-1, 5_001) } },
    Chassis { ..truck, drive: AxleLimits { ..truck.drive, max_kg: 3_999 } },
    Chassis { ..truck, trailer_group: AxleLimits { ..truck.trailer_group, max_kg: 100_001 } },
  )
  expect ValidChassis.of(chassis) is none
}
