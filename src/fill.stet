// Fills a truck's free spots from a queue of pallets, with no thought for its balance.

import ./draft { Draft, Piece }
import ./effort { Effort }
import ./trailer { Position }

// The order in which a compartment's spots are filled. Loaders like rows, but a load that goes lane
// by lane also comes off that way, which keeps its weight from shifting forward.
pub type Pattern = by_row | by_lane | scattered

// Whose fruit gets the first turn in each compartment. Keeping a fruit together leaves other
// compartments for those that it can't travel with.
pub type Leader = nobody | first_in_queue | anyone

pub data Filling {
  pattern: Pattern = :by_row,
  leader: Leader = :first_in_queue,
  // Whether one pallet may take the truck past its capacity, in the hope of lighter exchanges.
  may_overload: Bool = false,
}

pub fn fill(edit draft: Draft, edit queue: List<Piece>, filling: Filling, edit effort: Effort) {
  taken = Set.of(draft.load.map(placed => placed.position.spot))
  free = draft.truck.open.filter(position => not taken.has(position.spot))
  effort.count_sort(draft.truck.open.size)

  for compartment in free.chunks_by(position => position.compartment) {
    var positions = copy compartment
    match filling.pattern {
      :by_row => {}
      :by_lane => positions.sort_by(position => position.spot.lane)
      :scattered => effort.shuffle(edit positions)
    }

    index = effort.index_in(queue) else return
    if filling.leader != :nobody {
      fruit = queue[if filling.leader == :anyone { index } else { 0 }].goods.fruit.id
      load_from(edit queue, fruit, edit draft, edit positions, filling, edit effort)
    }

    load_from(edit queue, none, edit draft, edit positions, filling, edit effort)
  }
}

// Loads all that it can into one compartment's free positions, and leaves the rest in the queue.
fn load_from(
  edit queue: List<Piece>,
  only_fruit: Int?,
  edit draft: Draft,
  edit free: List<Position>,
  filling: Filling,
  edit effort: Effort,
) {
  if free.is_empty() { return }

  effort.count_sort(queue.size)
  capacity_kg = draft.truck.capacity_kg()
  var unsuited_fruits = Set<Int>()
  for piece in take replace(edit queue, []) {
    fruit = piece.goods.fruit.id
    needed_kg = if filling.may_overload { 0 } else { piece.goods.weight_kg }
    has_room = not free.is_empty() and draft.cargo_kg + needed_kg <= capacity_kg
    is_wanted = (only_fruit is none or only_fruit == fruit) and not unsuited_fruits.has(fruit)
    if has_room and is_wanted and effort.work_left > 0 {
      if not draft.suits(free[0].compartment, piece.goods, edit effort) {
        unsuited_fruits.add(fruit)
      } else if load_one(piece, edit draft, edit free, edit effort) {
        continue
      }
    }

    queue.push(piece)
  }
}

// Tries one position in each lane, since a draft moves a piece along its lane as it needs to.
fn load_one(
  take piece: Piece,
  edit draft: Draft,
  edit free: List<Position>,
  edit effort: Effort,
) -> Bool {
  var tried_lanes = List<Int>()
  for index in 0..free.size {
    if tried_lanes.has(free[index].spot.lane) { continue }
    if (copy draft).replaced(free[index], piece, edit effort) is some(next) {
      draft = next
      _ = free.remove(index)
      return true
    }

    tried_lanes.push(free[index].spot.lane)
  }

  false
}
