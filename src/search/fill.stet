// Fills a truck's free spots from a queue of pallets, with no thought for its balance.

import ../pallet { Goods }
import ../trailer { Position }
import ./draft { Draft, Piece }
import ./effort { Effort }

// The order in which a compartment's spots are filled. Loaders like rows, but a load that goes lane
// by lane also comes off that way, which keeps its weight from shifting forward.
pub type Pattern = by_row | by_lane | scattered

// Whose fruit gets the first turn in each compartment. Keeping a fruit together leaves other
// compartments for those that it can't travel with.
pub type Leader = nobody | first_in_queue | anyone

// Which stops a compartment takes pallets for. One for an early stop keeps every later stop's out
// of the compartments behind it, so it can pay to leave a spot empty.
pub type Stops =
  | every_stop
  // It leaves out the early stops whose pallets would shut out more than they add.
  | worthwhile
  // It leaves out those before a random pallet's.
  | from_anyone

pub data Filling {
  pattern: Pattern = :by_row,
  leader: Leader = :first_in_queue,
  stops: Stops = :worthwhile,
  // Whether one pallet may take the truck past its capacity, in the hope of swaps for lighter ones.
  may_overload: Bool = false,
}

pub fn fill(edit draft: Draft, edit queue: List<Piece>, filling: Filling, edit effort: Effort) {
  taken = Set.of(draft.load.map(placed => placed.position.spot))
  free = draft.truck.open.filter(position => not taken.has(position.spot))
  effort.count_sort(draft.truck.open.size)

  for compartment in free.chunks_by(position => position.compartment) {
    var positions = copy compartment
    match filling.pattern {
      :by_row => {}
      :by_lane => positions.sort_by(position => position.spot.lane)
      :scattered => effort.shuffle(edit positions)
    }

    index = effort.index_in(queue) else return
    var choice = filling.choice(queue[0].goods, queue[index].goods)
    spots_behind = free.count(position => position.compartment > compartment[0].compartment)
    if spots_behind == 0 {
      choice.first_stop = 0
    } else if filling.stops == :worthwhile {
      var trial = copy draft, rest = copy queue
      stops = fill_compartment(edit trial, edit rest, positions, choice, filling, edit effort)
      choice.first_stop = first_worthwhile_stop(stops, rest, spots_behind, edit effort)
    }

    _ = fill_compartment(edit draft, edit queue, positions, choice, filling, edit effort)
  }
}

// Given the stop of each pallet that a compartment could take, returns the earliest that it should,
// so as to load the most between it and the spots behind it.
fn first_worthwhile_stop(
  stops: [Size],
  rest: [Piece],
  spots_behind: Size,
  edit effort: Effort,
) -> Size {
  // The last stop that's still waiting is tried too, which may be to take none of them.
  var candidates = copy stops
  if rest.max_by(piece => piece.goods.stop_index) is some(last) {
    candidates.push(last.goods.stop_index)
  }

  candidates.sort()
  candidates.dedup()
  var best: Size = 0, most = 0
  for stop in candidates {
    here = stops.count(it => it >= stop)
    if here + spots_behind <= most { break }

    effort.count_pass(rest.size)
    waiting = stops.size - here + rest.count(piece => piece.goods.stop_index <= stop)
    behind = min(spots_behind, waiting)
    if here + behind > most { (best, most) = (stop, here + behind) }
  }

  best
}

// The pallets of one fruit, or of any, that are for this stop or a later one.
data Choice { fruit: Int?, first_stop: Size }

fn Filling.choice(self, first_in_queue: Goods, anyone: Goods) -> Choice {
  Choice {
    fruit: match @leader {
      :nobody => none
      :first_in_queue => first_in_queue.fruit.id
      :anyone => anyone.fruit.id
    },
    first_stop: if @stops == :from_anyone { anyone.stop_index } else { 0 },
  }
}

fn Choice.includes(self, goods: Goods) -> Bool {
  (@fruit is none or @fruit == goods.fruit.id) and goods.stop_index >= @first_stop
}

// Loads the chosen pallets, and then other fruits for the same stops. Returns each one's stop.
fn fill_compartment(
  edit draft: Draft,
  edit queue: List<Piece>,
  take free: List<Position>,
  choice: Choice,
  filling: Filling,
  edit effort: Effort,
) -> List<Size> {
  stops = load_from(edit queue, choice, edit draft, edit free, filling, edit effort)
  if choice.fruit is none { return stops }
  others = Choice { ..choice, fruit: none }
  stops + load_from(edit queue, others, edit draft, edit free, filling, edit effort)
}

// Loads all that it can into one compartment's free positions, and leaves the rest in the queue.
fn load_from(
  edit queue: List<Piece>,
  choice: Choice,
  edit draft: Draft,
  edit free: List<Position>,
  filling: Filling,
  edit effort: Effort,
) -> List<Size> {
  if free.is_empty() { return [] }

  effort.count_sort(queue.size)
  capacity_kg = draft.truck.capacity_kg()
  var unsuited_fruits = Set<Int>(), stops = List<Size>()
  for piece in take replace(edit queue, []) {
    fruit = piece.goods.fruit.id
    needed_kg = if filling.may_overload { 0 } else { piece.goods.weight_kg }
    would_fit = not free.is_empty() and draft.cargo_kg + needed_kg <= capacity_kg
    is_wanted = choice.includes(piece.goods) and not unsuited_fruits.has(fruit)
    if would_fit and is_wanted and effort.work_left > 0 {
      if not draft.suits(free[0].compartment, piece.goods, edit effort) {
        unsuited_fruits.add(fruit)
      } else if load_one(piece, edit draft, edit free, edit effort) {
        stops.push(piece.goods.stop_index)
        continue
      }
    }

    queue.push(piece)
  }

  stops
}

// Tries one position in each lane, since a draft moves a piece along its lane as it needs to.
fn load_one(
  take piece: Piece,
  edit draft: Draft,
  edit free: List<Position>,
  edit effort: Effort,
) -> Bool {
  var tried_lanes = List<Int>()
  for index in 0..free.size {
    if tried_lanes.has(free[index].spot.lane) { continue }
    if (copy draft).replaced(free[index], piece, edit effort) is some(next) {
      draft = next
      _ = free.remove(index)
      return true
    }

    tried_lanes.push(free[index].spot.lane)
  }

  false
}
