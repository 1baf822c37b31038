import /src/fruit { TemperatureRange }
import ./samples { apple, convoy, lemon, load, new_pallet, orange, spot }

test "each compartment's range narrows with the fruits that are in it" {
  var plan = convoy()
  load(edit plan, new_pallet(1, fruit: orange), spot(1, 4, 0))
  load(edit plan, new_pallet(2, fruit: lemon), spot(1, 4, 1))
  load(edit plan, new_pallet(3, fruit: apple), spot(1, 5, 0))
  expect plan.temperature(1, 0) == TemperatureRange { min_tenths: 90, max_tenths: 100 }
  expect plan.temperature(1, 1) == TemperatureRange { min_tenths: -10, max_tenths: 40 }
  expect plan.temperature(0, 0) is none

  plan.swap(2, 3)
  expect plan.temperature(1, 0) == TemperatureRange { min_tenths: 40, max_tenths: 40 }

  plan.place(2, spot(1, 0, 0))
  expect plan.temperature(1, 0) fails :no_common_temperature
}

test "a compartment has to exist" {
  expect convoy().temperature(0, each(-1, 1)) fails :unknown_compartment
  expect convoy().temperature(2, each(-1, 0)) fails :unknown_trailer
}
