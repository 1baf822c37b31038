import /loadplan { Plan }
import /src/axles { AxleLimits, Chassis }
import /src/rules { GrossProblem, Problem }
import ./samples {
  convoy, front_loaded, load, munich, new_pallet, readme_plan, readme_truck, reefer, reefers, sofia,
  spot,
}

fn over(trailer: Int, gross_kg: Int) -> Problem { :gross(GrossProblem { trailer, gross_kg }) }

// It weighs 41,730 kg.
fn full_and_ready() -> Plan {
  var plan = front_loaded(33, 810)
  plan.mark_ready()
  plan
}

test "a truck may be at its gross limit, and no more" {
  var plan = full_and_ready()
  plan.set_gross_limit(0, 41_729)
  expect not plan.is_ready() and plan.problems() == [over(0, 41_730)]
  expect plan.mark_ready() fails :has_problems

  if each(true, false) { plan.set_gross_limit(0, 41_730) } else { plan.remove_gross_limit(0) }
  plan.mark_ready()
  expect plan.is_ready()
}

test "a limit is refused if it's under the empty weight, over 300 t or for no trailer" {
  var plan = full_and_ready()
  before = copy plan
  for kg in [Int.min_value(), 0, 14_999, 300_001, Int.max_value()] {
    expect plan.set_gross_limit(0, kg) fails :bad_gross_limit
  }

  for trailer in [-1, 1] {
    expect plan.set_gross_limit(trailer, 40_000) fails :unknown_trailer
    expect plan.set_gross_limit(trailer, 0) fails :unknown_trailer
    expect plan.remove_gross_limit(trailer) fails :unknown_trailer
  }

  expect plan.is_ready() and plan == before
  plan.set_gross_limit(0, each(15_000, 300_000))
  expect not plan.is_ready()
}

test "the lowest limit is that truck's own empty weight" {
  var plan = readme_plan()
  axle = AxleLimits { empty_kg: 100_000, min_kg: 0, max_kg: 100_000 }
  _ = plan.add_trailer(reefer(), Chassis {
    ..readme_truck(),
    steer: axle,
    drive: axle,
    trailer_group: axle,
  })

  expect plan.set_gross_limit(1, 299_999) fails :bad_gross_limit
  plan.set_gross_limit(1, 300_000)
  expect plan.problems() == []
}

test "placing and swapping may overload a truck, which is one problem for the whole route" {
  var plan = convoy()
  plan.set_gross_limit(1, 16_000)
  load(edit plan, new_pallet(1, 1_100, munich), spot(1, 4, 0))
  expect plan.problems() == [over(1, 16_100)]

  load(edit plan, new_pallet(2, 1_000, munich), spot(0, 4, 0))
  plan.swap(1, 2)
  expect plan.problems() == []

  plan.swap(1, 2)
  load(edit plan, new_pallet(3, 50, sofia), spot(1, 5, 0))
  expect plan.problems() == [over(1, 16_150)]
}

test "no spot is valid on a truck that would then be over" {
  var plan = readme_plan(reefers(2))
  plan.set_gross_limit(0, 16_000)
  plan.add_pallet(new_pallet(1, 1_001))
  expect plan.valid_spots(1).map(it => it.trailer) == List.filled(33, 1)

  // A pallet that's already aboard is only counted once.
  plan.update_pallet(new_pallet(1, 1_000))
  if each(false, true) { plan.place(1, spot(0, 4, 0)) }
  expect plan.valid_spots(1).size == 66
}
