// The search's dice and its measure of time. It counts work, and never reads a clock, so the same
// plan gets the same answer on any machine.

import random

// A unit of work is about what it takes to look at one pallet.
pub type Effort { rng: random.Rng, pub readonly work: Int = 0 }

pub fn Effort.new() -> Effort { Effort { rng: random.new(0) } }

// Counts a pass over this many pallets, and what it costs to begin one.
pub fn Effort.count_pass(edit self, pallets: Size) { @work = @work.saturating_add(pallets + 10) }

pub fn Effort.below(edit self, count: Size) -> Size {
  require count > 0
  claim result < count

  Int(@rng.next() % u64(count))
}

pub fn Effort.one_in(edit self, count: Size) -> Bool {
  require count > 0

  @below(count) == 0
}

pub fn Effort.index_in<T>(edit self, items: [T]) -> Size? {
  claim if result is some(index) { index < items.size } else { items.is_empty() }

  if items.is_empty() { none } else { @below(items.size) }
}

pub fn Effort.shuffle<T>(edit self, edit items: [T]) {
  for index in 0..items.size { items.swap(index, @below(index + 1)) }
}
