import ./fruit { Fruit, TemperatureRange }
import ./pallet { Goods, Weight }
import ./trailer { Spot }

fn weighing(weight_kg: Weight) -> Goods {
  temperature = TemperatureRange { min_tenths: 0, max_tenths: 0 }
  Goods { id: 0, weight_kg, stop_index: 0, fruit: Fruit { id: 0, temperature, bad_companions: [] } }
}

fn at(row: Int, lane: Int, compartment: Size = 0) -> Position {
  Position { spot: Spot { trailer: 0, row, lane }, compartment, middle_half_mm: 0 }
}

test "a pin cuts off the spots ahead of it in its lane, and the compartments ahead of its own" {
  goods = weighing(500)
  pins = [Stowed { goods, position: at(6, 1, 1) }]
  expect not can_reach(pins, each(at(5, 1, 1), at(4, 0, 0)))
  expect can_reach(pins, each(at(7, 1, 1), at(5, 0, 1), at(9, 1, 2)))
}

// Each list has a pallet's weight for each of the first few lanes.
fn excess_kg(lanes: Lanes, weights: [Weight], pin_count: Size) -> Int {
  goods = weights.map(weighing)
  load = List.filled_by(goods.size, lane => Stowed { goods: goods[lane], position: at(0, lane) })
  sides_of(lanes, load).excess_kg(sides_of(lanes, load[..pin_count]))
}

test excess_kg {
  4, [], 0                => 0
  1, [900], 0             => 0
  4, [900], 0             => 0
  4, [900, 700], 0        => 700
  4, [900, 700, 699], 0   => 1
  4, [900, 700, 700], 0   => 0
  4, [1, 1, 900, 700], 0  => 698
  5, [900, 700, 699], 0   => 700
  5, [900, 700, 1_500], 0 => 100
  6, [200, 700, 900], 1   => 700
}
