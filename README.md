# loadplan

This is a library for C programs that plans how pallets are loaded across a convoy's refrigerated
trailers. You describe the trucks, the route and the pallets, and one call arranges them, around any
that are already aboard. You can also move pallets yourself, and ask for the spots where another
could go, the axle loads at departure and after every stop, and each compartment's temperature.

It only marks a plan as ready if the axle limits hold all the way, no truck is over its gross limit,
no pallet is blocked by one for a later stop, and fruits that travel together suit each other.
Side-to-side balance isn't part of that. It's the loader's job, and the library will mark a truck as
ready with all of its cargo along one wall.

## Arrange a load

A pallet starts on the dock, and needs a spot, which is a row and a lane of one trailer. This program
adds six pallets, arranges them on one truck, prints the moves and marks the plan. Lengths are in
millimeters, weights in kilograms, and temperatures in tenths of a degree Celsius. Stops, fruits and
pallets go by your own ids. Save the program as example.c, in this folder.

```c
#include <stdio.h>
#include <stdlib.h>
#include "loadplan.h"

static void refuse(loadplan_Refusal refusal) {
  loadplan_Str message = loadplan_Refusal_message(refusal);
  fprintf(stderr, "Refused: %.*s\n", (int)message.size, message.data);
  exit(1);
}

// A result's kind is 0 if the call worked. Otherwise its `failed` says why it was refused.
#define CHECKED(call) ({ __auto_type r = (call); if (r.kind) refuse(r.failed); r; })

int main(void) {
  enum { SOFIA = 1, MUNICH = 2, CHERRY = 7 };
  int64_t route[] = {SOFIA, MUNICH};
  loadplan_Plan plan = CHECKED(loadplan_Plan_new((loadplan_IntSlice){route, 2})).ok;

  loadplan_Body body = {.length_mm = 13400, .width_mm = 2460, .spot_length_mm = 1200, .spot_width_mm = 800};
  loadplan_Chassis chassis = {
      .kingpin_mm = 1500, .trailer_group_mm = 9200, .wheelbase_mm = 3700, .fifth_wheel_mm = 600,
      .steer = {.empty_kg = 5400, .min_kg = 4000, .max_kg = 7500},
      .drive = {.empty_kg = 3500, .min_kg = 3000, .max_kg = 11500},
      .trailer_group = {.empty_kg = 6100, .min_kg = 0, .max_kg = 24000},
  };
  CHECKED(loadplan_Plan_add_trailer(&plan, &body, &chassis));
  CHECKED(loadplan_Plan_add_fruit(&plan, &(loadplan_Fruit){.id = CHERRY, .temperature = {0, 40}}));
  for (int64_t id = 1; id <= 6; id++) {
    loadplan_Pallet pallet = {.id = id, .weight_kg = 800, .stop = id <= 3 ? SOFIA : MUNICH, .fruit = CHERRY};
    CHECKED(loadplan_Plan_add_pallet(&plan, &pallet));
  }

  loadplan_MoveList moves = CHECKED(loadplan_Plan_arrange(&plan)).ok;
  for (size_t i = 0; i < moves.size; i++) {
    loadplan_Move move = moves.data[i];
    if (move.to.is_some) {
      loadplan_Spot to = move.to.value;
      printf("Pallet %d goes to trailer %d, row %d, lane %d.\n", (int)move.pallet, (int)to.trailer, (int)to.row, (int)to.lane);
    } else {
      printf("Pallet %d goes back to the dock.\n", (int)move.pallet);
    }
  }
  loadplan_drop_MoveList(&moves);

  CHECKED(loadplan_Plan_mark_ready(&plan));  // This is refused if some pallet didn't fit.
  printf("The plan is ready.\n");
  loadplan_drop_Plan(&plan);
}
```

Build the library and the program, and run it. The first command takes about a minute, since it also
runs the proofs and the tests.

```sh
stet release loadplan.stet --lib c -o out
cc -O2 -iquote out example.c out/libloadplan.a -pthread -o out/example
out/example
```

Rows count from 0 at the front, so Munich's pallets go in first. The program prints:

```text
Pallet 4 goes to trailer 0, row 0, lane 0.
Pallet 5 goes to trailer 0, row 0, lane 1.
Pallet 6 goes to trailer 0, row 0, lane 2.
Pallet 1 goes to trailer 0, row 1, lane 0.
Pallet 2 goes to trailer 0, row 1, lane 1.
Pallet 3 goes to trailer 0, row 1, lane 2.
The plan is ready.
```

For a longer demo, build hosts/c/dispatch.c in place of example.c. It loads two trucks by hand, draws
them, tries a bad swap, and arranges a late order around the pallets that are aboard.

## What arranging does

`arrange` may move any unpinned pallet among the trucks and the dock, and loads as many as it can
find spots for. Whatever didn't fit is then on the dock, and the ready mark is off. It returns each
pallet whose place changed, in order of new trailer, row and lane, and then those sent to the dock, in
the order that they joined the plan. A move's `from` or `to` that has no spot is the dock.

You **pin** a pallet to say that it's physically aboard. Arranging works around the pins, and keeps
two loading rules, which don't bind your own edits:

- **Reach.** It moves no pallet into or out of a spot that's ahead of a pinned one in its lane, or
  in a compartment ahead of a pinned one's.
- **Sides.** On each truck that it changes, the cargo at departure in the left and right lanes
  differs by no more than that truck's heaviest pallet, plus the difference among its pinned pallets
  alone. A middle lane counts for neither.

### What it promises

These are all proved. The search itself isn't proved right: its answer is checked on every call, and
dropped if it breaks a rule.

- Afterwards no truck has a problem, both loading rules were kept, and no pallet was lost, doubled
  or altered.
- The moves are exactly the difference between the plan before and after, in the order given above.
- No pallet is left on the dock that has a valid spot (one that leaves its trailer with no problems)
  where placing it would keep the loading rules.
- Every pallet that was on a truck with no problem still has a spot, on that truck or another.
- It's never refused if the plan has no pins, or if no truck had a problem.
- If every truck that has problems could be cleared by taking one unpinned pallet off it, within both
  loading rules, it isn't refused, and it leaves at least as many pallets aboard as that would.
- If the plan had no problems at all, nothing moves. If its only problem was one pallet on the dock,
  which has a valid spot that keeps the loading rules, only that pallet moves.

### What to watch for

**Pin every pallet that's aboard.** Pinning only a lane's last one keeps those ahead of it in place,
but the sides rule makes no allowance for them, and that can keep the truck from being loaded.

**An arranged truck may be lopsided after a stop.** The sides rule is only about departure, so one
stop's pallets may all be on one side. With 24 pallets for three stops, the sides have been seen to
differ by 5.8 t. `problems` doesn't list that, and it doesn't keep a plan from being ready.

**It doesn't find every plan that exists.** Its search is limited, so it may leave pallets on the
dock that some plan would load. If some truck can't be cleared by taking one pallet off, it may send
more to the dock than it needs to, from any truck that had problems.

**It may refuse a plan that could be finished.** If it finds no way to clear one truck around its
pins while keeping its promises, the whole call is refused with `no_arrangement`, and nothing changes.
The refusal doesn't say which truck. This happens to a very long half-loaded convoy. Say that each
truck has 18 pallets pinned at the front, and needs three more from the dock to balance it. A convoy
of 100 such trucks is finished, but one of 500 is refused.

**The moves needn't be the fewest.** For one late pallet, it first tries moving only the pallets that
are in its way, so adding lemons to 20 trucks of 31 cherries takes 32 moves. It takes more where
every truck carries every stop: with four stops on each of those trucks, it took 148. A corrected
weight among tight gross limits, or several late pallets at once, may also take many more moves than
are needed.

**The moves aren't in an order to carry them out in.** A pallet's new spot may be one that a later
move frees.

### What's only tested in arranging

Nothing is proved about how many pallets it loads, or how many moves it takes, beyond those promises.
The demo's moves are compared with saved ones, and these tests draw random loads that are known to fit:

| It aims to | The test in tests/ |
|-|-|
| Load a convoy that only just fits. | full_loads.tests loads 150 convoys that fill every spot. |
| Load in full the orders that fit with one in each compartment. | compartments.tests loads 800 partly filled trucks, with two to four compartments. |
| Finish a half-loaded convoy that isn't too long, if the dock has what each truck needs at the back. | half_loaded.tests finishes 114 convoys of up to 20 such trucks. |
| Load a late pallet in at most twice the moves of sharing one truck's pallets among the others' free spots, where that can be done. | late_pallet.tests adds a pallet to 72 ready convoys. |

The same calls give the same arrangement, since the search counts its work in whole numbers and never
reads a clock. That's only tested too, and so is how long it takes. It stops as soon as everything is
loaded, so it's slowest when that can't be done:

| | If all fit easily | If they don't |
|-|-|-|
| One truck | under 1 ms | 0.2 s |
| 21 trucks, with 10 stops | 1 ms | 1.5 s |
| The largest trailer, with 1,600 pallets and 200 stops | 30 ms | 1 to 4 s |
| 500 trucks | 0.3 s | 7 s |

## The other calls

out/loadplan.h describes every call and field.

| To | Call `loadplan_Plan_…` |
|-|-|
| Set up | `new`, `add_trailer`, `add_fruit` |
| Limit a truck's gross weight | `set_gross_limit`, `remove_gross_limit` |
| Change what's shipped | `add_pallet`, `update_pallet`, `remove_pallet` |
| Reshuffle | `valid_spots`, `possible_spots`, `place`, `swap`, `unplace` |
| Give a load to another truck | `exchange_loads` |
| Say what's physically aboard | `pin`, `unpin`, `is_pinned` |
| Have the library find a plan | `arrange` |
| Draw and print | `floor`, `pallet_at`, `spot_of`, `axle_loads`, `temperature` |
| Sign off | `problems`, `mark_ready`, `is_ready` |

- `place`, `swap` and `exchange_loads` let you break a rule on the way to a better plan. `problems`
  lists what's wrong.
- A **valid** spot leaves its trailer with no problems, so a half-loaded truck may have none. A
  **possible** spot is one that's free or the pallet's own, where it's in no conflict and the truck is
  within its gross limit. Its `out_kg` says how far the worst axle would then be outside its limits,
  anywhere on the route. With 16 pallets of 800 kg at the front of the truck above, a 17th has no
  valid spot, but has 17 possible ones, from 549 kg out in row 5 to 26 kg in row 10.
- A pinned pallet can't be placed, swapped, exchanged, unplaced or removed, so it has no valid or
  possible spots. `update_pallet` still corrects it.
- A truck has no gross limit until you set one, from its empty weight up to 300 t. If it's over,
  `problems` has a `loadplan_Problem_gross` with its trailer and gross weight.
- A number that's out of range or an unknown id is refused, and `loadplan_Refusal_message` words the
  reason. A trailer may be up to 30 m by 5 m, with spots of at least 300 mm a side. A pallet may
  weigh from 1 kg to 10 t, and an axle's limit may be up to 100 t.
- Check temperatures and the ids of bad companions yourself. Any temperature is accepted, and a
  companion that isn't in the plan is ignored.
- The plan copies what you pass it. Leave `capacity` 0 in your own lists, and free each list, floor
  and plan that you get with its `loadplan_drop_…`.
- Several threads may read a plan at once, but an edit needs it to itself.
- With 20 full trucks and 10 stops, `valid_spots`, `possible_spots` and `mark_ready` each take under
  a millisecond.

NOTES.md has the smaller rules, such as what counts as blocking.

## Exchange two trucks' loads

`exchange_loads` takes two trucks, and sends each pallet on either to the same row and lane of the
other. You can name them in either order, and either may be empty. Each truck keeps its own number,
body, axles and gross limit, so a load may have problems on its new truck. The mark comes off, and
the moves are in the same form and order as `arrange`'s. Exchanging the same two again straight away
puts every pallet back. A pallet has no size of its own, so check yourself that it fits the other
truck's spots.

The loads are exchanged whole, or not at all. The call is refused for the first of these that applies:

1. `unknown_trailer`, if either truck isn't in the plan.
2. `unknown_spot`, if a pallet's row or lane doesn't exist on the other truck.
3. `pallet_pinned`, if a pinned pallet would have to move.

Exchanging two empty trucks is accepted, and gives no moves. So is exchanging a truck with itself,
even if it has pins.

## What's proved

These are proved, as well as [arranging's promises](#what-it-promises).

- A plan can be marked ready exactly when every pallet has a spot, every axle is within its limits
  at departure and after each stop, no truck is over its gross limit, no pallet is blocked by one
  for a later stop, and each compartment has a temperature that suits all of its fruits and holds no
  bad companions.
- Once a plan is marked, `is_ready` is true until the next edit that isn't refused. Pinning and
  unpinning leave the mark as it is.
- The spots follow from the dimensions that you gave. Each compartment has as many rows and lanes as
  fit, starting at its front wall. Each spot has its true middle and compartment, and none overlaps
  a wall, a bulkhead or another row.
- The axle loads obey the laws of statics. Each is rounded up to a kilogram, or down if it's under
  its minimum, so rounding never takes it across a limit. A pallet is counted until its own stop, on the
  route that you gave.
- `problems` lists every problem once, and nothing else, with the right trailer, stop, axle, load,
  gross weight and pallets. The dock's come first, and then each trailer's in turn. It's empty
  exactly when the plan can be marked.
- The valid spots are exactly those that `place` would accept, and that would leave that spot's
  trailer with no problems. They come in order of trailer, row and lane, with none twice.
- The possible spots are exactly those that `place` would accept, and that would leave the pallet in
  no conflict, on a truck that's within its gross limit. They come in the same order, with none
  twice. Each figure is the most by which an axle's exact load would be outside its limits, at
  departure or after any stop, rounded up, and is 0 exactly when the axles would all hold. Every
  valid spot is among them, out by 0.
- A truck starts with no gross limit, and only setting or removing its own changes that.
- A compartment's range has exactly the temperatures that suit all of its fruits.
- An edit does what it says, and changes nothing else but the mark. Moving and swapping never lose a
  pallet, double one or put two in one spot, and `spot_of` and `pallet_at` report where they are.
- A pinned pallet stays in the plan, pinned to the same spot, through every call but `unpin`.
- An exchange that's accepted sends every pallet on either truck to the same row and lane of the
  other truck, and moves nothing else. Exchanging the same two again straight away, in either order,
  is always accepted, and puts every pallet back.
- An exchange's moves are exactly the difference between the plan before and after, in the order
  given above.
- A refused call changes nothing. Apart from `arrange`, a call is refused exactly when there's a
  reason to refuse it, and the reason that it gives is true.
- No number that's passed to the library makes it panic or loop forever.

out/loadplan.h lists the claims on each call. Read the one from `stet release`, since `stet build`
proves nothing. Five claims that begin `every method` are listed there as "not proved", but that's
only how Stet's headers file them. They are proved, as `stet prove --list-claims` shows.

## Where the proofs stop

The proofs are about the Stet source, and not the generated C or machine code. They take NOTES.md's
rules as given, such as what counts as blocking, and that a pallet's weight acts at its spot's middle.
They also trust that Stet's own libraries do what they say. They can't tell whether your weights and
dimensions are true, or whether a pallet fits its spot on a truck whose spots are another size.

The C program still has C's duties, such as passing true sizes. Running out of memory aborts it.
The hungriest call is `problems`, since each pair of pallets on a trailer can have three. That's a
list of 63 KB for 33 pallets, but 150 MB on the largest trailer, and it takes a few times that to
build. Each pallet also keeps its own copy of its fruit's bad companions. `arrange` works on a few
copies of the plan, and `exchange_loads` on one copy of its pallets.

## What's only tested

The wording and the code of each refusal, the C callers, and reading a plan from several threads are
only tested. So is that no call needs much more memory than its answer, or for `arrange` and
`exchange_loads`, than the plan. [Arranging has its own list.](#whats-only-tested-in-arranging) Random edits
to plans of up to 20 pallets are also compared with a plain model, in tests/model.tests.

`stet prove` runs the proofs. `stet test --scripts` runs the tests, including the C ones and the
example on this page.
