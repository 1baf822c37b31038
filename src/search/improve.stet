// The last step of the search, which plays random rounds on a few trucks at a time.

import ./effort { Effort }
import ./round { random_round }
import ./yard { Yard }

// Plays random rounds until there's nothing left to gain, or its work is used up. It returns the
// convoy as it was at the last gain, so that a fruitless search moves nothing.
pub fn improved(take convoy: Yard, edit effort: Effort) -> Yard {
  // A tie reshuffles pallets for no gain of its own, so it's only kept once gains have dried up.
  work_before_ties = effort.work_left / 100
  var best = copy convoy, left_at_gain = effort.work_left
  for _ in 0..effort.work_left {
    if effort.work_left == 0 { break }
    numbers = pick_trucks(convoy, edit effort) else break
    may_tie = left_at_gain - effort.work_left > work_before_ties
    random_round(may_tie, edit effort).play(edit convoy, numbers, edit effort)
    if shortfall(convoy) < shortfall(best) {
      (best, left_at_gain) = (copy convoy, effort.work_left)
    }
  }

  best
}

fn shortfall(convoy: Yard) -> (Int, Int) {
  (convoy.drafts.count(draft => draft.is_troubled()), convoy.dock.size)
}

// Picks a truck that could do better, and up to two that could help it, in a random order.
fn pick_trucks(convoy: Yard, edit effort: Effort) -> List<Size>? {
  claim if result is some(picked) {
    every number in picked { number < convoy.drafts.size }
  }

  effort.count_sort(convoy.drafts.size)
  var needy = convoy.numbers_where(draft => draft.is_troubled())
  if needy.is_empty() {
    needy = convoy.numbers_where(draft => draft.could_do_better(convoy.dock))
  }

  var numbers: List<Size> = [needy[try effort.index_in(needy)]]
  for _ in 0..effort.below(3) {
    number = try effort.index_in(convoy.drafts)
    if not convoy.drafts[number].is_troubled() { numbers.push_unique(number) }
  }

  effort.shuffle(edit numbers)
  numbers
}
