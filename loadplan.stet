// Plans pallets across a convoy's refrigerated trailers.
//
// Every export takes plain integers and checks them itself. A ranged parameter would abort the C
// program on a typing mistake, where a Refusal lets the dispatcher carry on.

must not panic

import ./src/axles { Chassis }
import ./src/floor { Body, Floor }
import ./src/fruit { Fruit, ValidFruit }
import ./src/pallet { Goods, Pallet, Weight }
import ./src/refusal { Refusal }
import ./src/trailer { Trailer }

// A convoy's load plan.
pub type Plan {
  route: List<Int>,
  trailers: List<Trailer> = [],
  fruits: Map<Int, ValidFruit> = Map(),
  entries: List<Entry> = [],
}
  // No pallet is in the plan twice.
  claim @entries.all_distinct(entry => entry.goods.id)

// A pallet in the plan.
data Entry { goods: Goods }

// Starts an empty plan. The route has your own id for each stop, in the order that they're visited.
export fn Plan.new(route: [Int]) -> Plan fails Refusal {
  if Set.of(route).size < route.size { fail :duplicate_stop }
  Plan { route }
}

// Adds an empty trailer, and returns its number. Trailers are numbered from 0.
export fn Plan.add_trailer(edit self, body: Body, chassis: Chassis) -> Int fails Refusal {
  claim if fails { identical(self, old self) }

  @trailers.push(Trailer.new(body, chassis))
  @trailers.size - 1
}

// Adds a kind of fruit, which pallets can then name.
export fn Plan.add_fruit(edit self, fruit: Fruit) fails Refusal {
  claim if fails { identical(self, old self) }
  claim if succeeds { @fruits.get(fruit.id) == fruit }

  if @fruits.has(fruit.id) { fail :duplicate_fruit }
  @fruits[fruit.id] = ValidFruit.of(fruit) else fail :bad_temperature
}

// Adds a pallet, on the dock.
export fn Plan.add_pallet(edit self, pallet: Pallet) fails Refusal {
  claim if fails { identical(self, old self) }
  claim if succeeds {
    @entries == old @entries + [Entry { goods: @look_up(pallet) }]
  }

  if @entries.any(entry => entry.goods.id == pallet.id) { fail :duplicate_pallet }
  @entries.push(Entry { goods: @look_up(pallet) })
}

// Changes the weight, stop or fruit of the pallet that has this id, and leaves it where it is.
export fn Plan.update_pallet(edit self, pallet: Pallet) fails Refusal {
  claim if fails { identical(self, old self) }
  claim if succeeds {
    @entries == (old @entries).map(entry => if entry.goods.id == pallet.id {
      Entry { ..entry, goods: @look_up(pallet) }
    } else {
      entry
    })
  }

  index = @index_of(pallet.id)
  @entries[index].goods = @look_up(pallet)
}

// Takes a pallet out of the plan altogether.
export fn Plan.remove_pallet(edit self, pallet: Int) fails Refusal {
  claim if fails { identical(self, old self) }
  claim @entries == (old @entries).filter(entry => entry.goods.id != pallet)

  _ = @entries.remove(@index_of(pallet))
}

// Returns where a trailer's spots are, for drawing it.
export fn Plan.floor(self, trailer: Int) -> Floor fails Refusal { @trailer(trailer).floor }

fn Plan.trailer(self, number: Int) -> read Trailer fails Refusal {
  @trailers.get(number) else fail :unknown_trailer
}

fn Plan.index_of(self, pallet: Int) -> Size fails Refusal {
  @entries.find_where(entry => entry.goods.id == pallet) else fail :unknown_pallet
}

fn Plan.look_up(self, pallet: Pallet) -> Goods fails Refusal {
  claim if succeeds {
    result.id == pallet.id
      and result.weight_kg == pallet.weight_kg
      and @route.get(result.stop_index) == pallet.stop
      and @fruits.get(pallet.fruit) == result.fruit
  }

  Goods {
    id: pallet.id,
    weight_kg: Weight.of(pallet.weight_kg) else fail :bad_weight,
    stop_index: @route.find(pallet.stop) else fail :unknown_stop,
    fruit: @fruits.get(pallet.fruit) else fail :unknown_fruit,
  }
}
