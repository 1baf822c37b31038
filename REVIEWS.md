# Reviews

## 2027-01-07, of f7a028d

One bug was found. Trucks are README's, and a spot is (trailer, row, lane), counting from 0.

### What was tried
All of it went through the C library from `stet release`.
- 150,000 random edits to small plans, compared with a separate model in exact fractions: refusals,
  problems, axle loads, both lists of spots, exchanges and moves. Nothing differed. They included
  9,710 calls to `arrange`, and each that was accepted kept its rules.
- Arranging 1,440 convoys of 1 to 20 trucks that were known to fit, with pins, bulkheads and tight
  gross limits. Every single truck was loaded in full. The worst convoy, of 20 trucks with 100 kg to
  spare on each, left 16 pallets.
- Correcting one pallet's weight, stop or fruit in a finished plan, and arranging again.
- Up to 500 trucks, 18,000 pallets and 2,000 fruits, and the largest trailer with 1,600 stops or 99
  bulkheads. The slowest call took 7 s.
- README's three C samples, under the sanitizers. Reading from several threads wasn't tried.

### Bug: arranging takes 12 pallets off a full truck, where taking off one clears it
**Input.** The route is stops 0, 1 and 2. There's one truck, with a bulkhead at 6,000 mm, 100 mm
thick. Pallets 0 to 32 weigh 700 kg each, and pallet n is at (0, n / 3, n mod 3). None is pinned.

| Pallets | Fruit | Stop |
|-|-|-|
| 0 to 14 | lemons, 10 to 13 °C | 2 |
| 15 to 20 | cherries, 0 to 4 °C | 2 |
| 21 to 26 | cherries | 1 |
| 27 to 32 | cherries | 0 |

Mark it ready, which is accepted. Correct pallet 14's stop to 0 with `update_pallet`, and `arrange`.

**Right answer.** 32 pallets stay aboard. All 12 of the plan's problems are that pallet 14 is blocked,
and after `unplace(14)` alone the truck has none, with even enough sides. Arranging is meant to load
as many pallets as it can. README says that it doesn't find every plan, but this one is a single move
from the plan that it was given, and no owner would want a third of the truck left behind for it.

**What it did.** It sent pallets 15 to 26 to the dock and kept pallet 14, so 21 are aboard. A second
`arrange` moves nothing. With all 33 starting on the dock, it also loads only 21.

It isn't rare. Random full trucks with that bulkhead, three stops and up to two fruits each had one
pallet's stop corrected. In 163, unplacing that pallet would have cleared the truck, and in 34 of
those `arrange` left 2 to 11 on the dock. With six stops it left up to 13.

### Gaps, for the owner to decide
Each is allowed by README.md or NOTES.md, and each was seen.
1. **A half-loaded convoy can be refused, though it's easy to finish.** Six trucks each have 18
   pallets of 800 kg pinned in rows 0 to 5, and 18 more are on the dock. `arrange` gives
   `no_arrangement`, and doesn't say for which truck. Putting three in each truck's row 10 makes the
   plan ready. It finishes five such trucks, or six with one more pallet on the dock.
2. **A problem on one truck can put another truck's pallets on the dock.** Two trucks with gross
   limits of 35,000 kg are arranged with 20 pallets of 1,000 kg each. Ten of 500 kg are added, and one
   on truck 1 is reweighed at 1,001 kg. `arrange` makes 49 moves, and sends five to the dock, two of
   them from truck 0, which had no problem. It counts pallets, so late light ones displace heavy ones.
3. **One correction can reshuffle most of a convoy.** In 20 full trucks with 100 kg to spare on each,
   making one pallet 300 kg heavier gave up to 551 moves. Taking that pallet off would have cleared it.
4. **A load can go to spots of another size, with no warning.** Truck 0's spots are 1,000 mm long and
   1,200 mm wide, and 22 pallets of 700 kg fill its rows 0 to 10. Exchanging with README's truck puts
   them side by side in lanes that are 800 mm wide, and the plan can be marked ready. A pallet has no
   size of its own, so nothing tells the dispatcher that they won't fit.
5. **One pin blocks an exchange.** That's the open question in NOTES.md.

The owner has already settled these, and they behave as described: a ready truck may be lopsided, a
mistyped bad companion is ignored, and any temperature is accepted.

## 2027-01-07, a second review, of 8127f8f

One more bug was found. The code hasn't changed since the review above, so its bug stands too.

### What was tried
All of it went through the C library from `stet release`.
- Arranging 39,000 loads of 1 to 20 trucks that were known to fit, with up to two bulkheads, two or
  three lanes, mixed fleets, part loads and overlapping temperatures. Some began half loaded, pinned,
  or after a random swap. Apart from the bug below, none left more than three on the dock.
- 2,000 trucks of up to six spots, against the best of every possible plan. Six were one pallet short.
- Eight threads reading one plan, and then each arranging its own, on 128 KB stacks. Their answers
  matched. The sanitizers found nothing, and nor did Helgrind on the reading.
- The largest and smallest ids and temperatures, lists freed once they're passed in, and every code
  for a refusal's message.
- No stops, no trucks, 1,000 stops, 2,000 trucks, 20,000 pallets on the dock, 20,000 bad companions
  for each fruit, and 100,000 bulkheads. Each was arranged in under 2 s.

### Bug: with three compartments, arranging leaves a whole stop's order behind, though it fits
**Input.** The route is stops 0, 1 and 2. There's one of README's trucks, with bulkheads at 4,800 and
9,700 mm, each 100 mm thick. Its compartments are rows 0 to 3, 4 to 7 and 8 to 10. There are 27
pallets of 700 kg, all on the dock.

| Pallets | Fruit | Stop | They fit in rows |
|-|-|-|-|
| 0 to 8 | cherries, 0 to 4 °C | 2 | 0 to 2 |
| 9 to 17 | lemons, 10 to 13 °C | 1 | 4 to 6 |
| 18 to 26 | cherries | 0 | 8 to 10 |

Call `arrange`.

**Right answer.** All 27 are loaded. Placed by hand as in the last column, the plan is marked ready,
with equal sides and six spots to spare. README says that arranging doesn't find every plan. But this
is the first one that a dispatcher would try, with one compartment for each stop, and no owner would
want a third of the load left behind for it.

**What it did.** It put the 18 cherries in rows 0 to 5, left the rear compartment empty, and left all
nine lemons on the dock. They then have no possible spot, so it looks as if another truck is needed.
A second and a third `arrange` move nothing. With pallets 0 to 8 pinned in rows 0 to 2 beforehand, it
also leaves nine.

It isn't rare. On that truck, 1,295 combinations of sizes for those three orders fit with one in each
compartment. `arrange` left pallets behind in 672 of them, and as many as 11. With only six in each
order, it loads 12 of the 18. Of random single trucks that were known to fit, it fell short on 166 of
9,000 with two bulkheads, and on none of 18,000 with fewer.

### Gaps, for the owner to decide
Each is allowed by README.md or NOTES.md, and each was seen. The numbers go on from those above.

6. **Pinning only a lane's last pallet can stop a truck from being loaded.** Eleven pallets of 700 kg
   fill lane 0, and the one in row 10 is pinned. Five more are on the dock, and each has 22 valid
   spots. `arrange` loads none, because of the sides rule, and gives no reason, though they would make
   the truck less lopsided. With all eleven pinned, it loads all five.
7. **One late pallet can move nearly every pallet of a convoy that was ready.** Twenty trucks each
   have 31 pallets of cherries, of 600 kg, row by row from the front. One of lemons is added, and
   `arrange` moves 618 of the 621. By hand it takes 32 moves, by sharing out one truck's cherries.
   Unlike in gap 3, no truck had a problem, and none has a gross limit.
8. **Two late pallets can cost many more moves together than one at a time.** In 182 ready plans,
   arranging after each of two late pallets moved only those two. Arranging once, after both, made
   more moves in 133 of them, and as many as 20.
