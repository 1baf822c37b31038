import /src/spots { PossibleSpot }
import ./samples {
  apple, convoy, front_loaded, kiwi, lemon, load, munich, new_fruit, new_pallet, readme_plan,
  reefers, sofia, spot,
}

// Those lanes of trailer 0, with a figure for each row from `first_row` on.
fn offers(first_row: Int, figures: [Int], lanes: [Int] = [0, 1, 2]) -> List<PossibleSpot> {
  var all = List<PossibleSpot>()
  for index, out_kg in figures {
    for lane in lanes {
      all.push(PossibleSpot { spot: spot(0, first_row + index, lane), out_kg })
    }
  }

  all
}

test "a half-loaded truck has possible spots, where it has no valid one" {
  var plan = front_loaded(16)
  plan.add_pallet(new_pallet(16))
  expect plan.valid_spots(16) == []
  expect plan.possible_spots(16) == offers(5, [549], [1, 2]) + offers(6, [444, 340, 235, 131, 26])
  expect plan.possible_spots(17) fails :unknown_pallet
}

test "the valid spots are among the possible ones, out by 0" {
  var plan = front_loaded(15)
  plan.add_pallet(new_pallet(15))
  expect plan.possible_spots(15) == offers(5, [322, 218, 113, 9, 0, 0])
  expect plan.valid_spots(15) == offers(9, [0, 0]).map(it => it.spot)
}

test "a truck can be filled from the front by its possible spots" {
  var plan = readme_plan()
  for id in 0..33 {
    plan.add_pallet(new_pallet(id))
    found = plan.possible_spots(id)
    expect found.size == 33 - id
    plan.place(id, found[0].spot)
  }

  // All that's left for a pallet is its own spot.
  plan.mark_ready()
  expect plan.possible_spots(4) == offers(1, [0], [1])
  expect plan.is_ready()
}

test "a figure counts an axle that's under its minimum after a stop" {
  var plan = readme_plan(route: [sofia, munich])
  load(edit plan, new_pallet(1, 1_500, sofia), spot(0, 0, 0))
  plan.add_pallet(new_pallet(2, 1_500, munich))
  expect plan.possible_spots(2) == offers(0, List.filled(10, 0) + [55], [1, 2])
}

test "a conflict between two other pallets hides no possible spot" {
  var plan = readme_plan(route: [sofia, munich])
  load(edit plan, new_pallet(1, stop: sofia), spot(0, 0, 0))
  load(edit plan, new_pallet(2, stop: munich), spot(0, 1, 0))
  plan.add_pallet(new_pallet(3, stop: sofia))
  expect plan.valid_spots(3) == []
  expect plan.possible_spots(3) == offers(0, [0, 0], [1, 2]) + offers(2, List.filled(9, 0))

  plan.add_fruit(new_fruit(lemon, 130, 150))
  plan.add_pallet(new_pallet(4, stop: each(sofia, munich), fruit: lemon))
  expect plan.possible_spots(4) == []
}

test "no spot is possible beside a bad companion, whichever names the other" {
  var plan = convoy()
  (aboard, waiting) = each((apple, kiwi), (kiwi, apple))
  load(edit plan, new_pallet(1, fruit: aboard), spot(1, 10, 0))
  plan.add_pallet(new_pallet(2, fruit: waiting))
  found = plan.possible_spots(2).filter(it => it.spot.trailer == 1 and it.spot.lane == 1)
  expect found.map(it => it.spot.row) == [0, 1, 2, 3, 4]
}

test "no spot is possible on a truck that would then be over its gross limit" {
  var plan = readme_plan(reefers(2))
  plan.set_gross_limit(0, 16_000)
  plan.add_pallet(new_pallet(1, 1_001))

  // It's the same if the pallet is already on that truck.
  if each(false, true) { plan.place(1, spot(0, 4, 0)) }
  expect plan.possible_spots(1).map(it => it.spot.trailer) == List.filled(33, 1)
  plan.update_pallet(new_pallet(1, 1_000))
  expect plan.possible_spots(1).size == 66
}

test "the trailer that a pallet would leave isn't considered" {
  var plan = front_loaded(33, 810, trucks: 2)
  plan.place(32, spot(1, 5, 0))
  expect plan.possible_spots(31).has(PossibleSpot { spot: spot(1, 5, 1), out_kg: 0 })

  plan.place(31, spot(1, 5, 1))
  expect plan.axle_loads(0)[0].drive_kg == 11_662
}
