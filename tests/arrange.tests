import /loadplan { Plan }
import /src/moves { Move }
import ./samples {
  apple, apples, cherries, cherry, divided_reefer, front_loaded, left_on_dock, lemon, lemons, load,
  new_fruit, new_pallet, nth_spot, readme_plan, reefers, route_of, spot,
}

fn add_to_dock(edit plan: Plan, first_id: Int, count: Int, weight_kg: Int, fruit: Int = apple) {
  for id in first_id..first_id + count { plan.add_pallet(new_pallet(id, weight_kg, fruit: fruit)) }
}

fn mixed_kg(id: Int) -> Int { 600 + 37 * id % 251 }

test "a plan with no problems is left alone, however lopsided" {
  var plan = readme_plan()
  for id in 0..11 { load(edit plan, new_pallet(id, 1_100), spot(0, id, 0)) }
  expect plan.arrange() == []
  plan.mark_ready()
}

test "one late pallet is all that moves" {
  var plan = front_loaded(30, 700)
  plan.pin(0)
  plan.add_pallet(new_pallet(30, 700))
  expect plan.pin(30) fails :pallet_on_dock
  expect plan.arrange() == [Move { pallet: 30, from: none, to: spot(0, 10, 0) }]
  expect plan.is_pinned(0) and not plan.is_pinned(30) and not plan.is_ready()
}

test "nothing is put ahead of a pinned pallet" {
  var plan = readme_plan()
  add_to_dock(edit plan, 0, 33, 500)
  plan.place(0, spot(0, 10, 1))
  plan.pin(0)

  moves = plan.arrange()
  expect moves.size == 22 and moves.all(move => move.to is some(to) and to.lane != 1)
  expect left_on_dock(plan) == 10
  for id in 0..33 {
    if plan.spot_of(id) is none { expect plan.valid_spots(id).size == 10 }
  }
}

test "nothing is put in a compartment ahead of a pinned pallet's" {
  var plan = readme_plan([divided_reefer()], fruits: [cherries])
  add_to_dock(edit plan, 0, 33, 400, cherry)
  plan.place(0, spot(0, 5, 0))
  plan.pin(0)

  moves = plan.arrange()
  expect moves.size == 17 and moves.all(move => move.to is some(to) and 5 <= to.row <= 10)
  expect left_on_dock(plan) == 15
  for id in 0..33 {
    if plan.spot_of(id) is none {
      expect plan.valid_spots(id) == List.filled_by(15, n => nth_spot(0, n))
    }
  }
}

test "the sides rule allows for pinned pallets, but not for those that are only out of reach" {
  var plan = readme_plan(fruits: [cherries])
  add_to_dock(edit plan, 0, 16, 700, cherry)
  for id in 0..11 { plan.place(id, spot(0, id, 0)) }
  plan.pin(10)
  for id in 11..16 { expect plan.valid_spots(id).size == 22 }
  expect plan.arrange() == []

  for id in 0..11 { plan.pin(id) }
  expect plan.arrange().map(move => move.pallet).sorted() == [11, 12, 13, 14, 15]
  plan.mark_ready()
}

test "nothing is taken from ahead of a pinned pallet, even to clear a problem" {
  var plan = front_loaded(4)
  plan.pin(3)
  plan.set_gross_limit(0, 16_599)
  before = copy plan
  expect plan.arrange() fails :no_arrangement
  expect plan == before

  plan.set_gross_limit(0, 16_600)
  expect plan.arrange() == [
    Move { pallet: 1, from: spot(0, 0, 1), to: none },
    Move { pallet: 2, from: spot(0, 0, 2), to: none },
  ]
}

test "a full truck for three stops is loaded in one call, and a second moves nothing" {
  var plan = readme_plan(route: route_of(3))
  for id in 0..33 { plan.add_pallet(new_pallet(id, mixed_kg(id), id % 3)) }

  moves = plan.arrange()
  expect moves.size == 33
  for n, move in moves { expect move.from is none and move.to == nth_spot(0, n) }

  kgs = [0, 2].map(
    lane => moves.filter(move => move.to?.lane == lane).sum(move => mixed_kg(move.pallet))
  )
  expect (kgs[0] - kgs[1]).abs() <= 846

  expect not plan.is_ready()
  plan.mark_ready()
  expect plan.arrange() == [] and not plan.is_ready()
}

test "a light load is shared between the sides" {
  var plan = readme_plan()
  add_to_dock(edit plan, 0, 11, 1_100)
  lanes = plan.arrange().filter_map(move => move.to?.lane)
  expect lanes.size == 11
  expect (lanes.count(lane => lane == 0) - lanes.count(lane => lane == 2)).abs() <= 1
}

test "what the floor or the gross limit can't take is left on the dock" {
  var plan = readme_plan()
  add_to_dock(edit plan, 0, 34, 800)
  expect plan.arrange().size == 33 and left_on_dock(plan) == 1

  plan.set_gross_limit(0, 40_000)
  moves = plan.arrange()
  expect left_on_dock(plan) == 3
  expect moves.size == 2 and moves.all(move => move.to is none)
}

test "a truck whose pins leave it out of balance is refused until it can be finished" {
  var plan = front_loaded(18)
  for id in 0..18 { plan.pin(id) }
  before = copy plan
  expect plan.axle_loads(0)[0].drive_kg == 12_275
  expect plan.arrange() fails :no_arrangement
  expect plan == before

  add_to_dock(edit plan, 18, 15, 800)
  expect plan.arrange().filter_map(move => move.to) == List.filled_by(15, n => nth_spot(0, 18 + n))
  plan.mark_ready()
}

test "a convoy of 21 trucks takes 660 pallets of three fruits that can't mix" {
  fruits = [cherries, new_fruit(apple, 0, 40, [cherry]), lemons]
  var plan = readme_plan(reefers(21), route_of(10), fruits)
  for trailer in 0..21 { plan.set_gross_limit(trailer, 40_000) }
  for id in 0..660 {
    plan.add_pallet(new_pallet(id, mixed_kg(id), id % 10, fruits[id % 3].id))
  }

  expect plan.arrange().size == 660
  plan.mark_ready()
}

test "lemons for the last stop go ahead of the bulkhead, and those that don't fit stay behind" {
  (first_lemon, left) = each((18, 0), (15, 3))
  var plan = readme_plan([divided_reefer()], route_of(2), [apples, lemons])
  for id in 0..first_lemon { plan.add_pallet(new_pallet(id, 600, 0, apple)) }
  for id in first_lemon..33 { plan.add_pallet(new_pallet(id, 600, 1, lemon)) }

  moves = plan.arrange()
  expect left_on_dock(plan) == left
    and moves.count(move => move.pallet < first_lemon) == first_lemon
  expect moves.all(move => move.to is some(to) and (to.row <= 4) == (move.pallet >= first_lemon))
}

test "a pallet that had a spot keeps one, even if more could be loaded without it" {
  var plan = front_loaded(1, trucks: 2)
  load(edit plan, new_pallet(1), spot(1, 0, 0))
  plan.add_fruit(lemons)
  for id in 2..42 { plan.add_pallet(new_pallet(id, 500, fruit: lemon)) }

  // The apples go together, which frees one truck for the lemons.
  _ = plan.arrange()
  expect left_on_dock(plan) == 7
  expect plan.spot_of(0) is not none and plan.spot_of(1) is not none
  expect plan.arrange() == []
}

test "a pinned truck is finished with pallets from another, when the dock is empty" {
  var plan = front_loaded(18, trucks: 2)
  for id in 0..18 { plan.pin(id) }
  for n in 0..6 { load(edit plan, new_pallet(18 + n), spot(1, 2 + n, 0)) }

  expect plan.arrange().any(move => move.from?.trailer == 1 and move.to?.trailer == 0)
  plan.mark_ready()
}

test "two pinned pallets in conflict have the whole call refused" {
  var plan = front_loaded(2, trucks: 2)
  plan.add_fruit(lemons)
  plan.add_pallet(new_pallet(2))
  for id in 0..2 { plan.pin(id) }
  plan.update_pallet(new_pallet(1, fruit: lemon))

  before = copy plan
  expect plan.arrange() fails :no_arrangement
  expect plan == before
}
