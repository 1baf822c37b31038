// Makes room for a late pallet, by taking the pallets that are in its way off one truck.

import ../pallet { Goods }
import ./draft { Piece, Placed }
import ./effort { Effort }
import ./fill { Filling, fill }
import ./round { Round }
import ./yard { Yard }

// A compartment that could take the late pallet, and how many others would have to move first.
pub data Berth { number: Size, compartment: Size, displaced: Size }

// Lists those that displace the fewest first.
pub fn berths_for(late: Goods, convoy: Yard, edit effort: Effort) -> List<Berth> {
  claim every berth in result { berth.number < convoy.drafts.size }

  var berths = List<Berth>()
  for number, draft in convoy.drafts {
    for positions in draft.truck.open.chunks_by(position => position.compartment) {
      effort.count_sort(draft.load.size)
      compartment = positions[0].compartment
      in_way = draft.load.filter(placed => is_in_way(placed, late, compartment))
      if in_way.all(placed => placed.piece.may_move()) {
        berths.push(Berth { number, compartment, displaced: in_way.size })
      }
    }
  }

  berths.sorted_by(berth => berth.displaced)
}

// Whether the two would be in conflict, wherever in the compartment the late one went.
fn is_in_way(placed: Placed, late: Goods, compartment: Size) -> Bool {
  goods = placed.piece.goods
  if placed.position.compartment < compartment { return goods.stop_index < late.stop_index }
  if placed.position.compartment > compartment { return goods.stop_index > late.stop_index }
  not goods.fruit.can_travel_with(late.fruit)
}

// Loads the dock's one pallet at the berth, and offers those that it displaces to each truck in
// turn. Any that find no spot are left on the dock. If this returns false, the convoy has to be
// thrown away.
//
// Unless `may_shift` is set, every other pallet is held where it is.
pub fn Berth.make_room(self, edit convoy: Yard, may_shift: Bool, edit effort: Effort) -> Bool {
  proved require @number < convoy.drafts.size

  late = convoy.dock.pop() else return false
  displaced = convoy.drafts[@number].unload(placed => is_in_way(placed, late.goods, @compartment))

  // A round only lets free pieces wait on the dock.
  convoy.dock = displaced.map(piece => Piece { ..piece, freedom: :free })
  if not may_shift {
    for edit draft in convoy.drafts { draft.hold() }
  }

  var queue: List<Piece> = [Piece { goods: late.goods, freedom: :stays_aboard }]
  fill(edit convoy.drafts[@number], edit queue, Filling {}, edit effort)
  if not queue.is_empty() { return false }
  Round { may_tie: true }.play(edit convoy, [@number], edit effort)
  if convoy.drafts[@number].strain > 0 { return false }

  for number in 0..convoy.drafts.size {
    if not convoy.dock.is_empty() and convoy.drafts[number].has_free_spot() {
      Round {}.play(edit convoy, [number], edit effort)
    }
  }

  true
}
