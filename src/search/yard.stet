// Trucks and the dock, and how the strain is taken off them by random swaps among their places.

import ../trailer { Position }
import ./draft { Draft, Piece, Strain }
import ./effort { Effort }

// The whole convoy, or a copy of some of its trucks that a step of the search is trying out. Either
// way, it has the whole dock.
pub data Yard { drafts: List<Draft>, dock: List<Piece> }

pub fn Yard.is_troubled(self) -> Bool { @drafts.any(draft => draft.is_troubled()) }

// Returns a position for the id of each pallet that's aboard.
pub fn Yard.positions(self) -> Map<Int, Position> {
  Map.of(@drafts.flat_map(draft => draft.load), placed => (placed.piece.goods.id, placed.position))
}

pub fn Yard.numbers_where(self, is_wanted: pure fn(Draft) -> Bool) -> List<Size> {
  claim every number in result { number < @drafts.size }

  var numbers = List<Size>()
  for number, draft in @drafts {
    if is_wanted(draft) { numbers.push(number) }
  }

  numbers
}

// Gives the attempt a copy of those trucks and the dock, and keeps the copy if it returns true.
pub fn Yard.try_on(edit self, numbers: [Size], attempt: fn(edit Yard) -> Bool) {
  // `must not panic` proves this. As a `proved require`, it would have the C header say of every
  // claim that it holds only for the closures that are passed here.
  require every number in numbers { number < @drafts.size }
  claim @drafts.size == old @drafts.size

  var trial = Yard { drafts: numbers.map(number => @drafts[number]), dock: @dock }
  if not attempt(edit trial) { return }

  for index, number in numbers { swap(edit @drafts[number], edit trial.drafts[index]) }
  @dock = trial.dock
}

// Returns whether it got every strain to 0, with no more than `most_left` pallets on the dock.
//
// With no tolerance, it only keeps a swap that lessens the strain. Otherwise it may keep one
// that adds up to that much, to get out of a dead end.
pub fn Yard.settle(edit self, tolerance: u16, most_left: Int, edit effort: Effort) -> Bool {
  // Each pass takes a tenth or more off the worst strain, so this is plenty.
  for _ in 0..1_000 {
    worst = @drafts.max_by(draft => draft.strain)?.strain else break
    @ease(tolerance, edit effort)
    number = @drafts.find_max_by(draft => draft.strain) else break
    if @drafts[number].strain == 0 { return @dock.size <= most_left }

    is_stuck = 10 * @drafts[number].strain > 9 * worst
    if is_stuck and not @halve_strain(number, most_left, edit effort) { return false }
  }

  false
}

// Returns whether swaps alone got every strain to 0. It's far more patient than `settle`, since
// among many trucks few swaps help.
pub fn Yard.share_out(edit self, edit effort: Effort) -> Bool {
  claim @drafts.size == old @drafts.size

  var fewest = Int.max_value(), batch_at_gain: Size = 0
  for batch in 0..effort.work_left {
    effort.count_sort(@drafts.size)
    strained = @drafts.count(draft => draft.strain > 0)
    if strained == 0 { return true }
    if strained < fewest { (fewest, batch_at_gain) = (strained, batch) }
    if effort.work_left == 0 or batch - batch_at_gain > 30 * @drafts.size { break }

    @ease(if effort.one_in(2) { 1 } else { random_tolerance(edit effort) }, edit effort)
  }

  false
}

pub fn random_tolerance(edit effort: Effort) -> u16 { u16(1 << effort.below(10)) }

// Tries a batch of swaps, with a tolerance that shrinks as it goes.
fn Yard.ease(edit self, first_tolerance: u16, edit effort: Effort) {
  fullest = @drafts.find_max_by(draft => draft.load.size) else return
  tries = 500 + 4 * @drafts[fullest].load.size
  for tries_left in reverse 0..tries {
    if effort.work_left == 0 { return }
    number = @pick_strained(edit effort) else return
    position = pick_position(@drafts[number], edit effort) else return
    tolerance = if first_tolerance == 0 {
      0
    } else {
      1 + effort.below(first_tolerance * tries_left / tries + 1)
    }

    other = effort.below(@drafts.size)
    if effort.one_in(4) and effort.index_in(@dock) is some(index) {
      @try_with_dock(number, position, index, tolerance, edit effort)
    } else if effort.index_in(@drafts[other].truck.open) is some(index) {
      target = @drafts[other].truck.open[index]
      if other == number {
        @try_within(number, position, target, tolerance, edit effort)
      } else {
        @try_between(number, position, other, target, tolerance, edit effort)
      }
    }
  }
}

fn Yard.pick_strained(self, edit effort: Effort) -> Size? {
  claim if result is some(number) { number < @drafts.size }

  number = try effort.index_in(@drafts)
  if @drafts[number].strain > 0 { number } else { @drafts.find_where(draft => draft.strain > 0) }
}

// Picks an open position. It favors the full ones, which may be few.
fn pick_position(draft: Draft, edit effort: Effort) -> Position? {
  if not effort.one_in(4)
      and effort.index_in(draft.load) is some(index)
      and draft.load[index].piece.may_move() {
    return draft.load[index].position
  }

  draft.truck.open[try effort.index_in(draft.truck.open)]
}

fn Yard.try_within(
  edit self,
  number: Size,
  a: Position,
  b: Position,
  tolerance: Strain,
  edit effort: Effort,
) {
  require number < @drafts.size

  next = @drafts[number].swapped(a, b, edit effort) else return
  if next.strain < @drafts[number].strain + tolerance { @drafts[number] = next }
}

fn Yard.try_between(
  edit self,
  first: Size,
  a: Position,
  second: Size,
  b: Position,
  tolerance: Strain,
  edit effort: Effort,
) {
  require first < @drafts.size and second < @drafts.size

  from_a = @drafts[first].find(a).map(at => @drafts[first].load[at].piece)
  from_b = @drafts[second].find(b).map(at => @drafts[second].load[at].piece)
  next_first = @drafts[first].replaced(a, from_b, edit effort) else return
  next_second = @drafts[second].replaced(b, from_a, edit effort) else return
  strain = @drafts[first].strain + @drafts[second].strain
  if next_first.strain + next_second.strain >= strain + tolerance { return }

  @drafts[first] = next_first
  @drafts[second] = next_second
}

fn Yard.try_with_dock(
  edit self,
  number: Size,
  position: Position,
  index: Size,
  tolerance: Strain,
  edit effort: Effort,
) {
  require number < @drafts.size and index < @dock.size

  leaving = @drafts[number].find(position).map(at => @drafts[number].load[at].piece)
  if leaving is some(piece) and piece.freedom != :free { return }
  next = @drafts[number].replaced(position, @dock[index], edit effort) else return
  if next.strain >= @drafts[number].strain + tolerance { return }

  @drafts[number] = next
  _ = @dock.swap_remove(index)
  if leaving is some(piece) { @dock.push(piece) }
}

// Sends pallets to the dock until a truck's strain has halved. Returns whether it could.
fn Yard.halve_strain(edit self, number: Size, most_left: Int, edit effort: Effort) -> Bool {
  require number < @drafts.size

  goal = @drafts[number].strain / 2
  for _ in 0..@drafts[number].load.size {
    if @dock.size >= most_left { return false }
    position = best_to_unload(@drafts[number], edit effort) else return false
    @dock.append(@drafts[number].unload(placed => placed.position == position))
    if @drafts[number].strain <= goal { return true }
  }

  false
}

// Of a sample of the pallets that may go to the dock, finds the one that leaves the least strain.
fn best_to_unload(draft: Draft, edit effort: Effort) -> Position? {
  var candidates = draft.load.filter(placed => placed.piece.freedom == :free)
  var best: Position? = none, least = Int.max_value()
  for _ in 0..12 {
    index = effort.index_in(candidates) else break
    position = candidates.swap_remove(index).position
    if (copy draft).replaced(position, none, edit effort) is some(next) and next.strain < least {
      (best, least) = (position, next.strain)
    }
  }

  best
}
