// Searches for an arrangement that loads as many pallets as it can. Nothing is proved of its
// answer, which arrange.stet checks.

import ./draft { Draft, Freedom, Piece, Truck }
import ./effort { Effort }
import ./entry { Entry, load_of }
import ./fill { Filling, fill }
import ./trailer { Position }
import ./yard { Patience, Yard }

// Returns a position for the id of each pallet that it loaded, or none if it couldn't clear a
// truck.
pub fn search(trucks: [Truck], entries: [Entry]) -> Map<Int, Position>? {
  var convoy = try convoy_of(trucks, entries), effort = Effort.new()
  load_each_truck(edit convoy, edit effort)
  if convoy.drafts.any(is_troubled) { return none }

  Map.of(
    convoy.drafts.flat_map(draft => draft.load),
    placed => (placed.piece.goods.id, placed.position),
  )
}

// A truck that had no problems may have a strain too, from its sides, so long as it's left alone.
fn is_troubled(draft: Draft) -> Bool { draft.truck.had_problems and draft.strain > 0 }

// Drafts the plan as it stands, but for its conflicts. It's none if two that stay put have one.
fn convoy_of(trucks: [Truck], entries: [Entry]) -> Yard? {
  var convoy = Yard { drafts: [], dock: [] }
  for entry in entries {
    if entry.position is none {
      convoy.dock.push(Piece { goods: entry.goods, freedom: :free })
    }
  }

  freedom: Freedom = if trucks.any(truck => truck.had_problems) { :free } else { :stays_aboard }
  for number, truck in trucks {
    load = load_of(entries, number)
    var draft = Draft.new(truck)
    for pallet in load.filter(it => not truck.open.has(it.position)) {
      draft =
        try draft.replaced(pallet.position, Piece { goods: pallet.goods, freedom: :stays_put })
    }

    for pallet in load.filter(it => truck.open.has(it.position)) {
      piece = Piece { goods: pallet.goods, freedom }
      if (copy draft).replaced(pallet.position, piece) is some(next) {
        draft = next
      } else {
        convoy.dock.push(piece)
      }
    }

    convoy.drafts.push(draft)
  }

  convoy
}

// Trucks that have problems get the first pick of the dock, and then those with the fewest choices.
fn load_each_truck(edit convoy: Yard, edit effort: Effort) {
  var turns = List.filled_by(
    convoy.drafts.size,
    number => (
      not is_troubled(convoy.drafts[number]),
      convoy.drafts[number].truck.open.size,
      number,
    ),
  )
  turns.sort()
  for (_, spots, number) in turns {
    var yard = Yard { drafts: [convoy.drafts[number]], dock: convoy.dock }
    yard.dock.sort_by(piece => -piece.goods.stop_index)
    fill(edit yard.drafts[0], edit yard.dock, Filling {}, edit effort)

    was_troubled = is_troubled(convoy.drafts[number])
    most_left = if was_troubled { Int.max_value() } else { convoy.dock.size - 1 }
    if yard.dock.size <= most_left
        and yard.settle(
          Patience { tries: u32(1_000 + 4 * spots), tolerance: 0 },
          most_left,
          edit effort,
        ) {
      convoy.drafts[number] = yard.drafts[0]
      convoy.dock = yard.dock
    } else if was_troubled {
      convoy.dock.append(convoy.drafts[number].unload(_ => true))
    }
  }
}
