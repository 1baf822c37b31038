// Trucks, fruits and pallets that the tests share.

import /loadplan { Plan }
import /src/axles { AxleLimits, Chassis }
import /src/floor { Body, Bulkhead }
import /src/fruit { Fruit, TemperatureRange }
import /src/pallet { Pallet }
import /src/trailer { Spot }

// The ids of the stops, which aren't in the order of the route.
pub const sofia = 359
pub const vienna = 43
pub const munich = 49

pub const apple = 1
pub const kiwi = 2
pub const orange = 3
pub const lemon = 4
pub const cherry = 7

pub fn new_fruit(id: Int, min_tenths: Int, max_tenths: Int, bad_companions: [Int] = []) -> Fruit {
  Fruit { id, temperature: TemperatureRange { min_tenths, max_tenths }, bad_companions }
}

pub fn new_pallet(id: Int, weight_kg: Int = 800, stop: Int = munich, fruit: Int = apple) -> Pallet {
  Pallet { id, weight_kg, stop, fruit }
}

// A route whose stops' ids count from 0.
pub fn route_of(stops: Size) -> List<Int> { List.filled_by(stops, stop => Int(stop)) }

pub fn spot(trailer: Int, row: Int, lane: Int) -> Spot { Spot { trailer, row, lane } }

// Counts a reefer's spots from 0, row by row from the front.
pub fn nth_spot(trailer: Int, n: Int) -> Spot { spot(trailer, n / 3, n % 3) }

// It has 11 rows of 3 spots.
pub fn reefer() -> Body {
  Body {
    length_mm: 13_400,
    width_mm: 2_460,
    spot_length_mm: 1_200,
    spot_width_mm: 800,
    bulkheads: [],
  }
}

// Rows 0 to 4 are in one compartment, and rows 5 to 10 in another.
pub fn divided_reefer() -> Body {
  Body { ..reefer(), bulkheads: [Bulkhead { front_mm: 6_000, thickness_mm: 100 }] }
}

pub fn reefers(count: Size, bulkheads_mm: [Int] = []) -> List<Body> {
  bulkheads = bulkheads_mm.map(front_mm => Bulkhead { front_mm, thickness_mm: 100 })
  List.filled(count, Body { ..reefer(), bulkheads })
}

// In a reefer, row 0 is over the kingpin, and row 8 is over the axle group.
pub fn truck() -> Chassis {
  Chassis {
    kingpin_mm: 600,
    trailer_group_mm: 10_200,
    wheelbase_mm: 4_000,
    fifth_wheel_mm: 800,
    steer: AxleLimits { empty_kg: 5_000, min_kg: 4_000, max_kg: 7_500 },
    drive: AxleLimits { empty_kg: 4_000, min_kg: 3_000, max_kg: 11_500 },
    trailer_group: AxleLimits { empty_kg: 6_000, min_kg: 0, max_kg: 24_000 },
  }
}

// Trailer 0 is one compartment, and trailer 1 is divided.
pub fn convoy() -> Plan {
  var plan = Plan.new([sofia, vienna, munich])
  _ = plan.add_trailer(reefer(), truck())
  _ = plan.add_trailer(divided_reefer(), truck())

  // Oranges can travel with apples or with lemons, but those two have no temperature in common.
  plan.add_fruit(new_fruit(apple, -10, 40))
  plan.add_fruit(new_fruit(kiwi, -5, 10, [apple]))
  plan.add_fruit(new_fruit(orange, 40, 100))
  plan.add_fruit(new_fruit(lemon, 90, 130))
  plan
}

// README.md's truck, which weighs 15,000 kg when it's empty.
pub fn readme_truck() -> Chassis {
  Chassis {
    kingpin_mm: 1_500,
    trailer_group_mm: 9_200,
    wheelbase_mm: 3_700,
    fifth_wheel_mm: 600,
    steer: AxleLimits { empty_kg: 5_400, min_kg: 4_000, max_kg: 7_500 },
    drive: AxleLimits { empty_kg: 3_500, min_kg: 3_000, max_kg: 11_500 },
    trailer_group: AxleLimits { empty_kg: 6_100, min_kg: 0, max_kg: 24_000 },
  }
}

// The fruits that go with README.md's trucks. Apples and cherries can share a compartment.
pub const apples = new_fruit(apple, 0, 40)
pub const cherries = new_fruit(cherry, 0, 40)
pub const lemons = new_fruit(lemon, 100, 130)

// A plan with no pallets yet, and one of README.md's trucks under each body.
pub fn readme_plan(
  bodies: [Body] = reefers(1),
  route: [Int] = [munich],
  fruits: [Fruit] = [apples],
) -> Plan {
  var plan = Plan.new(route)
  for body in bodies { _ = plan.add_trailer(body, readme_truck()) }
  for fruit in fruits { plan.add_fruit(fruit) }
  plan
}

// The first truck is filled row by row from the front with apples, whose ids count from 0.
pub fn front_loaded(pallets: Size, weight_kg: Int = 800, trucks: Size = 1) -> Plan {
  var plan = readme_plan(reefers(trucks))
  load_rows(edit plan, 0, List.filled_by(pallets, id => new_pallet(id, weight_kg)))
  plan
}

// Expects that no truck has a problem.
pub fn left_on_dock(plan: Plan) -> Int {
  expect plan.problems().all(problem => problem is :on_dock(_))
  plan.problems().size
}

pub fn load(edit plan: Plan, pallet: Pallet, at: Spot) {
  plan.add_pallet(pallet)
  plan.place(pallet.id, at)
}

// Loads a reefer row by row.
pub fn load_rows(edit plan: Plan, trailer: Int, pallets: [Pallet], first_row: Int = 0) {
  for n, pallet in pallets {
    load(edit plan, pallet, nth_spot(trailer, 3 * first_row + n))
  }
}
