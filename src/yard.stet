// Takes the strain off a few trucks, by trying random exchanges among their spots and the dock.

import ./draft { Draft, Piece, Strain }
import ./effort { Effort }
import ./trailer { Position }

pub data Yard { drafts: List<Draft>, dock: List<Piece> }

// How hard `settle` tries before it sends pallets to the dock.
pub data Patience {
  tries: u32,
  // An exchange that adds up to this much strain may be kept at first, to get out of a dead end.
  tolerance: u32,
}

// Returns whether it got every strain to 0, with no more than `most_left` pallets on the dock.
pub fn Yard.settle(edit self, patience: Patience, most_left: Int, edit effort: Effort) -> Bool {
  // Each pass halves a strain, so this is plenty.
  for _ in 0..100 {
    @ease(patience, edit effort)
    number = @drafts.find_where(draft => draft.strain > 0) else return @dock.size <= most_left
    if not @halve_strain(number, most_left, edit effort) { return false }
  }

  false
}

fn Yard.ease(edit self, patience: Patience, edit effort: Effort) {
  for tries_left in reverse 0..Int(patience.tries) {
    number = @pick_strained(edit effort) else return
    position = pick_position(@drafts[number], edit effort) else return
    tolerance = effort.below(patience.tolerance * tries_left / patience.tries + 1)
    effort.count_pass(@drafts[number].load.size)

    other = effort.below(@drafts.size)
    if effort.one_in(4) and effort.index_in(@dock) is some(index) {
      @try_with_dock(number, position, index, tolerance)
    } else if effort.index_in(@drafts[other].truck.open) is some(index) {
      target = @drafts[other].truck.open[index]
      if other == number {
        @try_within(number, position, target, tolerance)
      } else {
        effort.count_pass(@drafts[other].load.size)
        @try_between(number, position, other, target, tolerance)
      }
    }
  }
}

fn Yard.pick_strained(self, edit effort: Effort) -> Size? {
  claim if result is some(number) { number < @drafts.size }

  number = try effort.index_in(@drafts)
  if @drafts[number].strain > 0 { number } else { @drafts.find_where(draft => draft.strain > 0) }
}

// Picks an open position. It favors the full ones, which may be few.
fn pick_position(draft: Draft, edit effort: Effort) -> Position? {
  if not effort.one_in(4)
      and effort.index_in(draft.load) is some(index)
      and draft.load[index].piece.freedom != :stays_put {
    return draft.load[index].position
  }

  draft.truck.open[try effort.index_in(draft.truck.open)]
}

fn Yard.try_within(edit self, number: Size, a: Position, b: Position, tolerance: Strain) {
  require number < @drafts.size

  next = @drafts[number].swapped(a, b) else return
  if next.strain <= @drafts[number].strain + tolerance { @drafts[number] = next }
}

fn Yard.try_between(
  edit self,
  first: Size,
  a: Position,
  second: Size,
  b: Position,
  tolerance: Strain,
) {
  require first < @drafts.size and second < @drafts.size

  from_a = @drafts[first].find(a).map(at => @drafts[first].load[at].piece)
  from_b = @drafts[second].find(b).map(at => @drafts[second].load[at].piece)
  next_first = @drafts[first].replaced(a, from_b) else return
  next_second = @drafts[second].replaced(b, from_a) else return
  strain = @drafts[first].strain + @drafts[second].strain
  if next_first.strain + next_second.strain > strain + tolerance { return }

  @drafts[first] = next_first
  @drafts[second] = next_second
}

fn Yard.try_with_dock(edit self, number: Size, position: Position, index: Size, tolerance: Strain) {
  require number < @drafts.size and index < @dock.size

  leaving = @drafts[number].find(position).map(at => @drafts[number].load[at].piece)
  if leaving is some(piece) and piece.freedom != :free { return }
  next = @drafts[number].replaced(position, @dock[index]) else return
  if next.strain > @drafts[number].strain + tolerance { return }

  @drafts[number] = next
  _ = @dock.swap_remove(index)
  if leaving is some(piece) { @dock.push(piece) }
}

// Sends pallets to the dock until a truck's strain has halved. Returns whether it could.
fn Yard.halve_strain(edit self, number: Size, most_left: Int, edit effort: Effort) -> Bool {
  require number < @drafts.size

  goal = @drafts[number].strain / 2
  for _ in 0..@drafts[number].load.size {
    if @dock.size >= most_left { return false }
    position = best_to_unload(@drafts[number], edit effort) else return false
    @dock.append(@drafts[number].unload(other => other == position))
    if @drafts[number].strain <= goal { return true }
  }

  false
}

// Of a sample of the pallets that may go to the dock, finds the one that leaves the least strain.
fn best_to_unload(draft: Draft, edit effort: Effort) -> Position? {
  var candidates = draft.load.filter(placed => placed.piece.freedom == :free)
  var best: Position? = none, least = Int.max_value()
  for _ in 0..12 {
    index = effort.index_in(candidates) else break
    position = candidates.swap_remove(index).position
    effort.count_pass(draft.load.size)
    if (copy draft).replaced(position, none) is some(next) and next.strain < least {
      (best, least) = (position, next.strain)
    }
  }

  best
}
