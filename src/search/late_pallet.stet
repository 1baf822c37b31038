// Loads one late pallet with few moves, by taking only the pallets that are in its way off one
// truck. The rounds would reload whole trucks for it.

import ../pallet { Goods }
import ../trailer { Position }
import ./draft { Piece, Placed }
import ./effort { Effort, Ration }
import ./fill { Filling, fill }
import ./improve { improved }
import ./round { Round }
import ./yard { Yard }

// A compartment that could take the late pallet, and how many others would have to move first.
data Berth { number: Size, compartment: Size, displaced: Size }

// What happens to the pallets that aren't in the late one's way. Each berth is tried in both ways.
type Way = holding_the_rest | shifting_the_rest

// There may be a near miss at many berths, so no one of them may use up the work.
const near_miss_ration = Ration.one_part_in(8)

// If just one pallet is on the dock, returns every pallet's position in the plan that loads it with
// the fewest moves. It's none if no way was found to have them all aboard.
pub fn load_late_pallet(convoy: Yard, edit effort: Effort) -> Map<Int, Position>? {
  [late] = convoy.dock else return none
  if convoy.is_troubled() { return none }

  before = convoy.positions()
  var best: Map<Int, Position>? = none, fewest_moves = Int.max_value()
  for berth in berths_for(late.goods, convoy, edit effort) {
    for way in Way.all {
      // The berths that are left displace at least as many as this one.
      if effort.work_left == 0 or not berth.could_halve(fewest_moves) { return best }

      effort.count_sort(before.size)
      after = berth.attempt(way, copy convoy, edit effort) else continue
      moves = after.count((id, position) => before.get(id) != position)
      if moves < fewest_moves { (best, fewest_moves) = (after, moves) }
    }
  }

  best
}

// Lists those that displace the fewest first.
fn berths_for(late: Goods, convoy: Yard, edit effort: Effort) -> List<Berth> {
  claim every berth in result { berth.number < convoy.drafts.size }

  var berths = List<Berth>()
  for number, draft in convoy.drafts {
    for positions in draft.truck.open.chunks_by(position => position.compartment) {
      effort.count_sort(draft.load.size)
      compartment = positions[0].compartment
      in_way = draft.load.filter(placed => is_in_way(placed, late, compartment))
      if in_way.all(placed => placed.piece.may_move()) {
        berths.push(Berth { number, compartment, displaced: in_way.size })
      }
    }
  }

  berths.sorted_by(berth => berth.displaced)
}

// Whether the two would be in conflict, wherever in the compartment the late one went.
fn is_in_way(placed: Placed, late: Goods, compartment: Size) -> Bool {
  goods = placed.piece.goods
  if placed.position.compartment < compartment { return goods.stop_index < late.stop_index }
  if placed.position.compartment > compartment { return goods.stop_index > late.stop_index }
  not goods.fruit.can_travel_with(late.fruit)
}

// At best, only the late pallet and those that it displaces move.
fn Berth.could_halve(self, moves: Int) -> Bool { 2 * (@displaced + 1) < moves }

// Returns every pallet's position, if they all end up aboard.
fn Berth.attempt(self, way: Way, take trial: Yard, edit effort: Effort) -> Map<Int, Position>? {
  proved require @number < trial.drafts.size

  late = try trial.dock.pop()
  displaced = trial.drafts[@number].unload(placed => is_in_way(placed, late.goods, @compartment))

  // A round only lets free pieces wait on the dock.
  trial.dock = displaced.map(piece => Piece { ..piece, freedom: :free })
  loaded = try match way {
    :holding_the_rest => @load_holding_the_rest(late, trial, edit effort)
    :shifting_the_rest => @load(late, trial, edit effort)
  }

  if loaded.dock.is_empty() { loaded.positions() } else { none }
}

fn Berth.load_holding_the_rest(
  self,
  take late: Piece,
  take trial: Yard,
  edit effort: Effort,
) -> Yard? {
  proved require @number < trial.drafts.size

  for edit draft in trial.drafts { draft.hold() }
  loaded = try @load(late, trial, edit effort)
  if not @is_near_miss(loaded.dock) { return loaded }

  // With the rest held, random rounds cost no more moves.
  effort.spend(near_miss_ration, (edit part) => improved(loaded, edit part))
}

// Random rounds are slow, so they're only worth trying once about three quarters of the displaced
// pallets have found spots. The 1 gives a berth that displaces only a few its chance too.
fn Berth.is_near_miss(self, dock: [Piece]) -> Bool { dock.size <= 1 + @displaced / 4 }

// Loads the late pallet on the berth's truck, and then offers the dock to each truck in turn. It's
// none if that truck can't take the pallet.
fn Berth.load(self, take late: Piece, take trial: Yard, edit effort: Effort) -> Yard? {
  proved require @number < trial.drafts.size

  var queue: List<Piece> = [Piece { ..late, freedom: :stays_aboard }]
  fill(edit trial.drafts[@number], edit queue, Filling {}, edit effort)
  if not queue.is_empty() { return none }
  Round { may_tie: true }.play(edit trial, [@number], edit effort)
  if trial.drafts[@number].strain > 0 { return none }

  for number in 0..trial.drafts.size {
    if not trial.dock.is_empty() and trial.drafts[number].has_free_spot() {
      Round {}.play(edit trial, [number], edit effort)
    }
  }

  trial
}
