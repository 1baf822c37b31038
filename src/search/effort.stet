// The search's dice and its measure of time. It counts work, and never reads a clock, so the same
// plan gets the same answer on any machine.

import random

// A unit of work is about what it takes to look at one pallet.
pub type Effort { rng: random.Rng, pub work_left: Size }

pub fn Effort.new(work: Size) -> Effort { Effort { rng: random.new(0), work_left: work } }

// Runs one part of the search, which may spend no more than this much of the work that's left.
pub fn Effort.spend_up_to<T>(edit self, work: Size, part: fn(edit Effort) -> T) -> T {
  held_back = max(0, @work_left - work)
  @work_left -= held_back
  outcome = part(edit self)
  @work_left = held_back + min(@work_left, work)
  outcome
}

// Counts a pass over this many items, and what it costs to begin one.
pub fn Effort.count_pass(edit self, items: Size) { @work_left = max(0, @work_left - items - 10) }

// Counts a sort, or a pass that's as slow as one.
pub fn Effort.count_sort(edit self, items: Size) {
  for _ in 0..10 { @count_pass(items) }
}

pub fn Effort.below(edit self, count: Size) -> Size {
  require count > 0
  claim result < count

  Int(@rng.next() % u64(count))
}

pub fn Effort.one_in(edit self, count: Size) -> Bool {
  require count > 0

  @below(count) == 0
}

pub fn Effort.one_of<T: Plain>(edit self, choices: [T]) -> T {
  require choices.size > 0

  choices[@below(choices.size)]
}

pub fn Effort.index_in<T>(edit self, items: [T]) -> Size? {
  claim if result is some(index) { index < items.size } else { items.is_empty() }

  if items.is_empty() { none } else { @below(items.size) }
}

pub fn Effort.shuffle<T>(edit self, edit items: [T]) {
  for index in 0..items.size { items.swap(index, @below(index + 1)) }
}
