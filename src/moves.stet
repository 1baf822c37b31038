// The paperwork for an arrangement, or an exchange of loads.

import ./entry { Entry }
import ./trailer { Spot, comes_before }

// A pallet whose place changed. A place that's none is the dock.
pub data Move { pallet: Int, from: Spot?, to: Spot? }

// A move for each pallet whose place differs, in the order that they joined the plan.
pub spec fn differences(before: [Entry], after: [Entry]) -> [Move] {
  require before.size == after.size

  range_list(0, before.size)
    .map(i => Move { pallet: before[i].goods.id, from: before[i].spot(), to: after[i].spot() })
    .filter(move => move.from != move.to)
}

// Whether the moves are exactly the differences, in order of their new spots, with the dock's last.
pub spec fn are_moves_between(before: [Entry], after: [Entry], moves: [Move]) -> Bool {
  before.size == after.size
    and is_permutation(moves, differences(before, after))
    and moves.filter(move => move.to is none)
      == differences(before, after).filter(move => move.to is none)
    and every j in 0..moves.size, i in 0..j {
      if moves[j].to is some(later) {
        moves[i].to is some(earlier) and not comes_before(later, earlier)
      }
    }
}

pub fn moves_between(before: [Entry], after: [Entry]) -> List<Move> {
  proved require before.size == after.size
  claim are_moves_between(before, after, result)

  moves = List
    .filled_by(before.size, i => Move {
      pallet: before[i].goods.id,
      from: before[i].spot(),
      to: after[i].spot(),
    })
    .filter(move => move.from != move.to)
  prove moves == differences(before, after)
  var aboard = moves.filter(move => move.to is not none)
  aboard.sort_with((a, b) => is_listed_before(a, b))
  to_dock = moves.filter(move => move.to is none)
  prove is_permutation(moves.filter(move => move.to is not none) + to_dock, moves)
  prove is_permutation(aboard + to_dock, moves)
  prove aboard.filter(move => move.to is none).is_empty()
  prove (aboard + to_dock).filter(move => move.to is none) == to_dock
  aboard + to_dock
}

fn is_listed_before(first: Move, second: Move) -> Bool {
  a = first.to else return false
  b = second.to else return true
  (a.trailer, a.row, a.lane) < (b.trailer, b.row, b.lane)
}
