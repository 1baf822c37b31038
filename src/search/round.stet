// One round of the search, which unloads a few trucks, fills them again and settles them.

import ./draft { Draft, Piece }
import ./effort { Effort }
import ./fill { Filling, Leader, Pattern, Stops, fill }
import ./yard { Yard, random_tolerance }

pub type Unloading = nothing | one_compartment | everything
pub type Order = last_stop_first | lightest_first | heaviest_first | shuffled

pub data Round {
  unloading: Unloading = :nothing,
  // How many of the dock's pallets the trucks are offered, or none for all of them.
  offered: Size? = none,
  order: Order = :last_stop_first,
  filling: Filling = Filling {},
  // See `Yard.settle`.
  tolerance: u16 = 0,
  // Whether the result is kept if it loads just as many as before.
  may_tie: Bool = false,
}

// Each truck gets these before any random ones, which the largest trailer has little time for. The
// first disturbs a load least, the second suits tight axle limits, and the third too much cargo.
pub const opening_rounds = [
  Round {},
  Round {
    unloading: :everything,
    filling: Filling { pattern: :by_lane, leader: :nobody },
    tolerance: 1,
  },
  Round {
    unloading: :everything,
    order: :lightest_first,
    filling: Filling { pattern: :scattered, leader: :nobody },
    tolerance: 1,
  },
]

pub fn random_round(may_tie: Bool, edit effort: Effort) -> Round {
  Round {
    unloading: effort.one_of(Unloading.all),
    offered: if effort.one_in(2) { none } else { Size(1 << effort.below(6)) },
    order: if effort.one_in(3) { :last_stop_first } else { effort.one_of(Order.all) },
    filling: Filling {
      pattern: effort.one_of(Pattern.all),
      leader: effort.one_of(Leader.all),
      stops: effort.one_of(Stops.all),
      may_overload: effort.one_in(2),
    },
    tolerance: random_tolerance(edit effort),
    may_tie,
  }
}

// Plays the round on those trucks, or changes nothing.
pub fn Round.play(self, edit convoy: Yard, numbers: [Size], edit effort: Effort) {
  proved require every number in numbers { number < convoy.drafts.size }
  claim convoy.drafts.size == old convoy.drafts.size

  convoy.try_on(numbers, (edit trial) => @reload(edit trial, edit effort))
}

// Returns whether the result is worth keeping. The trucks have to end with no strain, and it has to
// clear one's problems or leave few enough pallets on the dock.
fn Round.reload(self, edit yard: Yard, edit effort: Effort) -> Bool {
  claim yard.drafts.size == old yard.drafts.size

  most_left = if yard.is_troubled() {
    Int.max_value()
  } else {
    yard.dock.size - if @may_tie { 0 } else { 1 }
  }

  effort.count_sort(yard.dock.size)
  var queue = @take_offered(edit yard.dock, edit effort)
  for edit draft in yard.drafts { queue.append(@unload(edit draft, edit effort)) }
  @put_in_order(edit queue, edit effort)
  for edit draft in yard.drafts { fill(edit draft, edit queue, @filling, edit effort) }
  if queue.any(piece => piece.freedom != :free) { return false }

  yard.dock.append(queue)
  yard.dock.size <= most_left and yard.settle(@tolerance, most_left, edit effort)
}

fn Round.take_offered(self, edit dock: List<Piece>, edit effort: Effort) -> List<Piece> {
  count = @offered else return replace(edit dock, [])
  var taken = List<Piece>()
  for _ in 0..count {
    taken.push(dock.swap_remove(effort.index_in(dock) else break))
  }

  taken
}

fn Round.unload(self, edit draft: Draft, edit effort: Effort) -> List<Piece> {
  match @unloading {
    :nothing => []
    :everything => draft.unload(_ => true)
    :one_compartment => {
      index = effort.index_in(draft.load) else return []
      compartment = draft.load[index].position.compartment
      draft.unload(placed => placed.position.compartment == compartment)
    }
  }
}

fn Round.put_in_order(self, edit queue: List<Piece>, edit effort: Effort) {
  match @order {
    :last_stop_first => queue.sort_by_int(piece => -piece.goods.stop_index)
    :lightest_first => queue.sort_by_int(piece => piece.goods.weight_kg)
    :heaviest_first => queue.sort_by_int(piece => -piece.goods.weight_kg)
    :shuffled => effort.shuffle(edit queue)
  }

  // Those that have to stay aboard go first.
  queue.sort_by_int(piece => if piece.freedom == :free { 1 } else { 0 })
}
