import /tests/samples { new_fruit, readme_truck, reefer }
import ../pallet { Goods }
import ../trailer { GrossLimit, Trailer }
import ./draft { Freedom, Truck }

// Starts with 18 pallets of 800 kg at the front of the first truck, which overload its drive axle.
// Returns how many end on the dock, or none if the trucks couldn't be settled.
fn dock_after_settling(
  truck_count: Size,
  limit_kg: GrossLimit,
  freedom: Freedom,
  most_left: Int,
) -> Int? {
  trailer = Trailer { ..Trailer.new(reefer(), readme_truck()), gross_limit_kg: limit_kg }
  trucks = List.filled_by(truck_count, number => Truck.new(number, trailer, [], true))
  goods =
    List.filled_by(18, id => Goods { id, weight_kg: 800, stop_index: 0, fruit: new_fruit(0, 0, 0) })

  var effort = Effort.new(10_000_000)
  var yard = Yard { drafts: trucks.map(truck => Draft.new(truck)), dock: [] }
  for id in 0..18 {
    piece = Piece { goods: goods[id], freedom }
    yard.drafts[0] = try yard.drafts[0].replaced(trucks[0].open[id], piece, edit effort)
  }

  if not yard.settle(0, most_left, edit effort) { return none }
  expect yard.drafts.all(draft => draft.strain == 0)
  expect yard.drafts.sum(draft => draft.load.size) + yard.dock.size == 18
  yard.dock.size
}

test dock_after_settling {
  1, 40_000, :free, 18         => 0
  1, 27_000, :free, 18         => 3
  1, 27_000, :free, 2          => none
  1, 27_000, :stays_aboard, 18 => none
  2, 27_000, :stays_aboard, 18 => 0
}
