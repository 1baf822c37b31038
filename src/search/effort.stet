// The search's dice and its measure of time. It counts work, and never reads a clock, so the same
// plan gets the same answer on any machine.

import random

// A unit of work is about what it takes to look at one pallet.
pub type Effort { rng: random.Rng, pub readonly work_left: Size }

pub fn Effort.new(work: Size) -> Effort { Effort { rng: random.new(0), work_left: work } }

// The work that's allowed for this many pallets. It's about a fifth of a second for a truck, a
// second and a half for 20 trucks, three seconds for the largest trailer, and never much more than
// ten.
pub fn work_for(pallets: Size) -> u32 {
  size = min(pallets, 5_000) + 3
  u32(min(70_000 * size * size, 150_000_000 + 700_000 * size))
}

// How much work one step of the search may do. Changing a ration changes the moves that users get.
pub type Ration =
  // That fraction of the work that's left. What the step doesn't use is kept for the later ones.
  | one_part_in(Parts)
  // That much work, which isn't taken from what's left.
  | extra(Size)

pub type Parts = Int where it >= 1

pub fn Effort.spend<T>(edit self, ration: Ration, step: fn(edit Effort) -> T) -> T {
  before = @work_left
  allowed = match ration {
    :one_part_in(parts) => before / parts
    :extra(work) => work
  }

  @work_left = allowed
  outcome = step(edit self)
  @work_left = match ration {
    :one_part_in(_) => before - allowed + min(@work_left, allowed)
    :extra(_) => before
  }

  outcome
}

// Counts a pass over this many items, and what it costs to begin one.
pub fn Effort.count_pass(edit self, items: Size) { @work_left = max(0, @work_left - items - 10) }

// Counts a sort, or a pass that's as slow as one.
pub fn Effort.count_sort(edit self, items: Size) {
  for _ in 0..10 { @count_pass(items) }
}

pub fn Effort.below(edit self, count: Size) -> Size {
  require count > 0
  claim result < count

  Int(@rng.next() % u64(count))
}

pub fn Effort.one_in(edit self, count: Size) -> Bool {
  require count > 0

  @below(count) == 0
}

pub fn Effort.one_of<T: Plain>(edit self, choices: [T]) -> T {
  require choices.size > 0

  choices[@below(choices.size)]
}

pub fn Effort.index_in<T>(edit self, items: [T]) -> Size? {
  claim if result is some(index) { index < items.size } else { items.is_empty() }

  if items.is_empty() { none } else { @below(items.size) }
}

pub fn Effort.shuffle<T>(edit self, edit items: [T]) {
  for index in 0..items.size { items.swap(index, @below(index + 1)) }
}
