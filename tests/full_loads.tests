// Arranging needn't find every plan, so these hold it to the ones that it does find. Each draws a
// convoy that's loaded and has no problems, takes it apart, and expects all of it to be loaded
// again.

import random
import /loadplan { Plan }
import ./samples {
  apple, apples, divided_reefer, kiwi, lemon, lemons, load, new_fruit, new_pallet, nth_spot,
  readme_plan, reefer, route_of,
}

data Shape {
  trucks: Size,
  stops: Size,
  fruits: List<Int> = [apple],
  heaviest_kg: Int = 850,
  has_bulkheads: Bool = false,
  most_pinned_rows: Size = 0,
  // How far each gross limit is above what the truck weighed.
  spare_kg: Int? = none,
}

// A truck's 33 pallets, row by row, as weights, stops and fruits.
type Load = List<(Int, Int, Int)>

fn loaded_with(shape: Shape, loads: [Load]) -> Plan {
  var plan = readme_plan(
    List.filled(loads.size, if shape.has_bulkheads { divided_reefer() } else { reefer() }),
    route_of(shape.stops),
    [apples, new_fruit(kiwi, 0, 40, [apple]), lemons],
  )
  for trailer, pallets in loads {
    for n, (kg, stop, fruit) in pallets {
      load(edit plan, new_pallet(33 * trailer + n, kg, stop, fruit), nth_spot(trailer, n))
    }

    if shape.spare_kg is some(spare_kg) {
      plan.set_gross_limit(trailer, 15_000 + pallets.sum(pallet => pallet.0) + spare_kg)
    }
  }

  plan
}

fn draw_load(shape: Shape, edit rng: random.Rng) -> Load {
  loop {
    stops = List.filled_by(33, _ => rng.below(shape.stops)).sorted().reversed()
    fruits = List.filled_by(2, _ => shape.fruits[rng.below(shape.fruits.size)])

    // With no bulkhead the stops go lane by lane, which many loads need.
    pallets: Load = List.filled_by(
      33,
      n => (
        rng.between(600, shape.heaviest_kg),
        stops[if shape.has_bulkheads { n } else { n % 3 * 11 + n / 3 }],
        fruits[if shape.has_bulkheads and n >= 15 { 1 } else { 0 }],
      ),
    )

    lean_kg = pallets.chunks(3).map(row => row[0].0 - row[2].0).sum()
    if lean_kg.abs() <= 600 and loaded_with(shape, [pallets]).problems() == [] { return pallets }
  }
}

fn expect_full_loads(shape: Shape, convoys: Size) {
  var rng = random.new(1)
  for _ in 0..convoys {
    var plan = loaded_with(shape, List.filled_by(shape.trucks, _ => draw_load(shape, edit rng)))
    for trailer in 0..shape.trucks {
      pins = 3 * rng.below(shape.most_pinned_rows + 1)
      for n in 0..33 {
        if n < pins { plan.pin(33 * trailer + n) } else { plan.unplace(33 * trailer + n) }
      }
    }

    _ = plan.arrange()
    expect plan.problems() == []
  }
}

test "100 full trucks with three stops are all loaded" {
  expect_full_loads(Shape { trucks: 1, stops: 3 }, 100)
}

test "heavy trucks that are half loaded are finished" {
  expect_full_loads(
    Shape {
      trucks: 4,
      stops: 5,
      fruits: [apple, kiwi, lemon],
      heaviest_kg: 1_000,
      most_pinned_rows: 8,
    },
    20,
  )
}

test "three fruits are shared out among full compartments" {
  expect_full_loads(
    Shape { trucks: 4, stops: 3, fruits: [apple, kiwi, lemon], has_bulkheads: true },
    20,
  )
}

test "the weight is shared out among trucks that have little to spare" {
  expect_full_loads(Shape { trucks: 4, stops: 3, spare_kg: 50 }, 10)
}
