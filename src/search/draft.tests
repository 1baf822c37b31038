import /tests/samples { divided_reefer, new_fruit, readme_truck, reefer, spot }
import ../loading { has_even_sides }
import ../pallet { Weight }
import ../rules { has_conflicts, has_problems }

// Each fruit can only travel with itself, and the ones that are numbered next to it.
fn new_goods(id: Int, weight_kg: Weight, stop_index: Size, fruit: Int = 0) -> Goods {
  Goods { id, weight_kg, stop_index, fruit: new_fruit(fruit, fruit, fruit + 1) }
}

test "a piece for a later stop moves up its lane, but not past one that stays put" {
  trailer = Trailer.new(reefer(), readme_truck())
  truck = Truck.new(0, trailer, [], false)
  (early, late) = (new_goods(1, 500, 0), new_goods(2, 500, 1))
  (front, back) = (truck.open[1], truck.open[31])
  freedom = each(Freedom.free, Freedom.stays_put)

  var effort = Effort.new(0)
  started = Draft.new(truck).replaced(front, Piece { goods: early, freedom }, edit effort)
    else panic("it's empty")
  draft = started.replaced(back, Piece { goods: late, freedom: :free }, edit effort)
  expect (draft is none) == (freedom == :stays_put)
  if draft is some(both) {
    expect both.load.map(placed => (placed.piece.goods.id, placed.position))
      == [(2, front), (1, back)]
  }
}

type Kg = Int where 1 <= it <= 3_000
type Few = Int where 0 <= it < 3
type SpotIndex = Int where 0 <= it < 33

test "a draft has no conflicts, and has a strain just when it breaks another rule" (
  steps: [(Kg, Few, Few, SpotIndex, SpotIndex); 30],
) {
  trailer = Trailer { ..Trailer.new(divided_reefer(), readme_truck()), gross_limit_kg: 30_000 }
  truck = Truck.new(0, trailer, [], false)
  goods = List.filled_by(steps.size, id => new_goods(id, steps[id].0, steps[id].1, steps[id].2))

  var draft = Draft.new(truck), effort = Effort.new(0)
  for id, (_, _, _, a, b) in steps {
    draft = draft.replaced(truck.open[a], Piece { goods: goods[id], freedom: :free }, edit effort)
      else draft
    draft = draft.swapped(truck.open[a], truck.open[b], edit effort) else draft

    load = draft.load.map(placed => placed.stowed())
    expect not has_conflicts(load)
    expect Set.of(load.map(pallet => pallet.position.spot)).size == load.size
    expect (draft.strain == 0)
      == (not has_problems(0, trailer, 3, load) and has_even_sides(3, [], load))
  }
}
