import /loadplan { Plan }
import /src/axles { Axle }
import /src/floor { Body, Bulkhead }
import /src/rules { AxleProblem, Pair, Problem }
import /src/trailer { Spot }
import ./samples {
  apple, cherries, cherry, convoy, kiwi, lemon, load, munich, new_fruit, new_pallet, orange,
  readme_plan, reefer, sofia, spot, truck, vienna,
}

const one_and_two = Pair { pallet: 1, other: 2 }

fn axle_problem(stops_made: Int, axle: Axle, load_kg: Int, trailer: Int = 0) -> Problem {
  :axle(AxleProblem { trailer, stops_made, axle, load_kg })
}

test "an empty plan has no problems, and a pallet on the dock is one" {
  expect Plan.new([]).problems() == []

  var plan = convoy()
  expect plan.problems() == []
  plan.add_pallet(new_pallet(7))
  expect plan.problems() == [:on_dock(7)]
}

test "an axle may be at its limit, and no more" {
  var plan = convoy()
  load(edit plan, new_pallet(1, 9_375, sofia), spot(0, 0, 0))
  expect plan.problems() == []
  plan.update_pallet(new_pallet(1, 9_376, sofia))
  expect plan.problems() == [axle_problem(0, :drive, 11_501)]
}

test "a truck that's fine at departure can be overloaded by a delivery" {
  var plan = convoy()
  load(edit plan, new_pallet(1, 9_500, vienna), spot(0, 0, 0))
  load(edit plan, new_pallet(2, 1_000, sofia), spot(0, 10, 0))
  expect plan.problems() == [axle_problem(1, :drive, 11_600)]
}

test "a heavy tail takes too much off the drive axle" {
  var plan = convoy()
  load(edit plan, new_pallet(1, 5_001, sofia), spot(0, 10, 0))
  expect plan.problems() == [axle_problem(0, :drive, 2_999)]
}

test "an axle's problem names its own trailer, at each stop until the load is off" {
  var plan = convoy()
  load(edit plan, new_pallet(1, 9_400, vienna), spot(1, 0, 0))
  load(edit plan, new_pallet(2, 9_500, sofia), spot(0, 0, 0))
  plan.add_pallet(new_pallet(3))
  expect plan.problems() == [
    :on_dock(3),
    axle_problem(0, :drive, 11_600),
    axle_problem(0, :drive, 11_520, trailer: 1),
    axle_problem(1, :drive, 11_520, trailer: 1),
  ]
}

// Pallet 1 is for Vienna, in the middle lane of the divided trailer's third row.
fn with_neighbor(stop: Int, at: Spot) -> List<Problem> {
  var plan = convoy()
  load(edit plan, new_pallet(1, stop: vienna), spot(1, 2, 1))
  load(edit plan, new_pallet(2, stop: stop), at)
  plan.problems()
}

test "a pallet for a later stop blocks its own lane, even across a gap" {
  expect with_neighbor(munich, spot(1, each(3, 4), 1)) == [:blocked(one_and_two)]
  expect with_neighbor(sofia, spot(1, 0, 1)) == [:blocked(Pair { pallet: 2, other: 1 })]
  expect with_neighbor(each(sofia, vienna), spot(1, 3, 1)) == []
  expect with_neighbor(munich, each(spot(1, 1, 1), spot(1, 3, 0), spot(0, 3, 1))) == []
}

test "a pallet for a later stop blocks every lane of a compartment that's ahead of it" {
  expect with_neighbor(munich, spot(1, 5, each(0..3))) == [:blocked(one_and_two)]
  expect with_neighbor(vienna, spot(1, 5, 0)) == []
}

test "a second bulkhead makes a third compartment" {
  var plan = convoy()
  walls = [4_000, 8_000].map(front_mm => Bulkhead { front_mm, thickness_mm: 100 })
  trailer = plan.add_trailer(Body { ..reefer(), bulkheads: walls }, truck())
  load(edit plan, new_pallet(1, stop: vienna, fruit: apple), spot(trailer, 5, 0))
  load(edit plan, new_pallet(2, stop: munich, fruit: lemon), spot(trailer, 6, 1))
  expect plan.problems() == [:blocked(one_and_two)]
}

// In trailer 1 there's a bulkhead between the two pallets.
fn mixing(first: Int, second: Int, trailer: Int) -> List<Problem> {
  var plan = convoy()
  plan.add_fruit(new_fruit(9, 110, 120, [lemon, 9]))
  load(edit plan, new_pallet(1, fruit: first), spot(trailer, 4, 0))
  load(edit plan, new_pallet(2, fruit: second), spot(trailer, 5, 2))
  plan.problems()
}

test "fruits in a compartment need a temperature in common, and one is enough" {
  expect mixing(apple, lemon, 0) == [:temperature(one_and_two)]
  expect mixing(apple, lemon, 1) == []
  expect mixing(apple, orange, 0) == []
}

test "bad companions are kept apart, whichever names the other" {
  (first, second) = each((apple, kiwi), (kiwi, apple), (lemon, 9), (9, 9))
  expect mixing(first, second, 0) == [:bad_companions(one_and_two)]
  expect mixing(first, second, 1) == []
}

test "a fruit that suits two others doesn't let them share" {
  var plan = convoy()
  for lane, fruit in [apple, orange, lemon] {
    load(edit plan, new_pallet(lane, fruit: fruit), spot(0, 0, lane))
  }

  expect plan.problems() == [:temperature(Pair { pallet: 0, other: 2 })]
}

test "two that can't share are listed for each reason, with the one that joined first as `pallet`" {
  var plan = readme_plan(fruits: [cherries, new_fruit(lemon, 100, 130, [cherry])])
  plan.add_pallet(new_pallet(5, 700, fruit: cherry))
  plan.add_pallet(new_pallet(2, 700, fruit: lemon))
  plan.place(2, spot(0, 4, 0))
  plan.place(5, spot(0, 4, 2))

  pair = Pair { pallet: 5, other: 2 }
  expect plan.problems() == [:temperature(pair), :bad_companions(pair)]
}
