// Searches for an arrangement that loads as many pallets as it can. The files in this folder are
// proved to finish without a panic, but nothing is proved of their answer, which ../arrange.stet
// checks. This file has the steps, in order.

import ../entry { Entry, load_of }
import ../trailer { Position }
import ./draft { Draft, Freedom, Piece, Truck }
import ./effort { Effort, Ration, work_for }
import ./improve { improved }
import ./late_pallet { load_late_pallet }
import ./round { Round, opening_rounds }
import ./yard { Yard }

// Sharing is tried twice, and even if both tries fail, the later steps keep over half of the work.
const sharing_ration = Ration.one_part_in(4)

// Few moves matter less than loading the pallet, so half of the work is kept for the random rounds.
const late_pallet_ration = Ration.one_part_in(2)

// Every truck gets its opening rounds, however long the convoy is, so their work is extra. The
// three together get less than a whole search of that truck would, plus enough to go through a long
// dock.
fn opening_ration(truck: Truck, dock: [Piece]) -> Ration {
  :extra(work_for(truck.open.size) / 4 + 100 * dock.size)
}

// Returns a position for the id of each pallet that it loaded, or none if it couldn't clear a
// truck.
pub fn search(trucks: [Truck], entries: [Entry]) -> Map<Int, Position>? {
  var convoy = try convoy_of(trucks, entries)
  var effort = Effort.new(work_for(min(entries.size, trucks.flat_map(truck => truck.open).size)))

  // Trucks that have problems get the first pick of the dock, and may take more than their share.
  // They even that out among themselves if they can, and only then turn to the other trucks.
  play_openings(edit convoy, draft => draft.is_troubled(), edit effort)
  share_among(edit convoy, draft => draft.truck.had_problems, edit effort)
  share_among(edit convoy, draft => draft.is_troubled() or draft.strain == 0, edit effort)

  all_aboard = effort.spend(late_pallet_ration, (edit part) => load_late_pallet(convoy, edit part))
  if all_aboard is some(positions) { return positions }

  play_openings(edit convoy, draft => not draft.is_troubled(), edit effort)
  best = improved(convoy, edit effort)
  if best.is_troubled() { return none }
  best.positions()
}

// Drafts the plan as it stands, but for its conflicts. It's none if two that stay put have one.
fn convoy_of(trucks: [Truck], entries: [Entry]) -> Yard? {
  // This isn't part of the search's work, so what it counts is thrown away.
  var effort = Effort.new(0)
  var convoy = Yard { drafts: [], dock: [] }
  for entry in entries {
    if entry.position is none {
      convoy.dock.push(Piece { goods: entry.goods, freedom: :free })
    }
  }

  for number, truck in trucks {
    freedom: Freedom = if truck.had_problems { :free } else { :stays_aboard }
    load = load_of(entries, number)
    var draft = Draft.new(truck)
    for pallet in load.filter(it => not truck.open.has(it.position)) {
      draft = try draft.replaced(
        pallet.position,
        Piece { goods: pallet.goods, freedom: :stays_put },
        edit effort,
      )
    }

    for pallet in load.filter(it => truck.open.has(it.position)) {
      piece = Piece { goods: pallet.goods, freedom }
      if (copy draft).replaced(pallet.position, piece, edit effort) is some(next) {
        draft = next
      } else {
        convoy.dock.push(piece)
      }
    }

    convoy.drafts.push(draft)
  }

  convoy
}

fn play_openings(edit convoy: Yard, is_wanted: pure fn(Draft) -> Bool, edit effort: Effort) {
  for round in opening_rounds {
    play_on_each_truck(edit convoy, round, is_wanted, edit effort)
  }
}

// Trucks with the fewest spots get the first pick of the dock.
fn play_on_each_truck(
  edit convoy: Yard,
  round: Round,
  is_wanted: pure fn(Draft) -> Bool,
  edit effort: Effort,
) {
  numbers =
    convoy.numbers_where(is_wanted).sorted_by(number => convoy.drafts[number].truck.open.size)
  for number in numbers {
    if not convoy.drafts[number].could_do_better(convoy.dock) { continue }

    ration = opening_ration(convoy.drafts[number].truck, convoy.dock)
    effort.spend(ration, (edit part) => round.play(edit convoy, [number], edit part))

    // That clears any truck that has no pins, and lets the others use these pallets.
    if convoy.drafts[number].is_troubled() {
      convoy.dock.append(convoy.drafts[number].unload(_ => true))
    }
  }
}

// Clears every troubled truck by swaps among the wanted ones and the dock, or changes nothing.
fn share_among(edit convoy: Yard, is_wanted: pure fn(Draft) -> Bool, edit effort: Effort) {
  if not convoy.is_troubled() { return }

  numbers = convoy.numbers_where(is_wanted)
  effort.spend(sharing_ration, (edit part) => {
    convoy.try_on(numbers, (edit trial) => trial.share_out(edit part))
  })
}
