# Reviews

## 2027-01-07, of f7a028d

One bug was found. Trucks are README's, and a spot is (trailer, row, lane), counting from 0.

### What was tried
All of it went through the C library from `stet release`.
- 150,000 random edits to small plans, compared with a separate model in exact fractions: refusals,
  problems, axle loads, both lists of spots, exchanges and moves. Nothing differed. They included
  9,710 calls to `arrange`, and each that was accepted kept its rules.
- Arranging 1,440 convoys of 1 to 20 trucks that were known to fit, with pins, bulkheads and tight
  gross limits. Every single truck was loaded in full. The worst convoy, of 20 trucks with 100 kg to
  spare on each, left 16 pallets.
- Correcting one pallet's weight, stop or fruit in a finished plan, and arranging again.
- Up to 500 trucks, 18,000 pallets and 2,000 fruits, and the largest trailer with 1,600 stops or 99
  bulkheads. The slowest call took 7 s.
- README's three C samples, under the sanitizers. Reading from several threads wasn't tried.

### Bug: arranging takes 12 pallets off a full truck, where taking off one clears it
**Input.** The route is stops 0, 1 and 2. There's one truck, with a bulkhead at 6,000 mm, 100 mm
thick. Pallets 0 to 32 weigh 700 kg each, and pallet n is at (0, n / 3, n mod 3). None is pinned.

| Pallets | Fruit | Stop |
|-|-|-|
| 0 to 14 | lemons, 10 to 13 °C | 2 |
| 15 to 20 | cherries, 0 to 4 °C | 2 |
| 21 to 26 | cherries | 1 |
| 27 to 32 | cherries | 0 |

Mark it ready, which is accepted. Correct pallet 14's stop to 0 with `update_pallet`, and `arrange`.

**Right answer.** 32 pallets stay aboard. All 12 of the plan's problems are that pallet 14 is blocked,
and after `unplace(14)` alone the truck has none, with even enough sides. Arranging is meant to load
as many pallets as it can. README says that it doesn't find every plan, but this one is a single move
from the plan that it was given, and no owner would want a third of the truck left behind for it.

**What it did.** It sent pallets 15 to 26 to the dock and kept pallet 14, so 21 are aboard. A second
`arrange` moves nothing. With all 33 starting on the dock, it also loads only 21.

It isn't rare. Random full trucks with that bulkhead, three stops and up to two fruits each had one
pallet's stop corrected. In 163, unplacing that pallet would have cleared the truck, and in 34 of
those `arrange` left 2 to 11 on the dock. With six stops it left up to 13.

### Gaps, for the owner to decide
Each is allowed by README.md or NOTES.md, and each was seen.
1. **A half-loaded convoy can be refused, though it's easy to finish.** Six trucks each have 18
   pallets of 800 kg pinned in rows 0 to 5, and 18 more are on the dock. `arrange` gives
   `no_arrangement`, and doesn't say for which truck. Putting three in each truck's row 10 makes the
   plan ready. It finishes five such trucks, or six with one more pallet on the dock.
2. **A problem on one truck can put another truck's pallets on the dock.** Two trucks with gross
   limits of 35,000 kg are arranged with 20 pallets of 1,000 kg each. Ten of 500 kg are added, and one
   on truck 1 is reweighed at 1,001 kg. `arrange` makes 49 moves, and sends five to the dock, two of
   them from truck 0, which had no problem. It counts pallets, so late light ones displace heavy ones.
3. **One correction can reshuffle most of a convoy.** In 20 full trucks with 100 kg to spare on each,
   making one pallet 300 kg heavier gave up to 551 moves. Taking that pallet off would have cleared it.
4. **A load can go to spots of another size, with no warning.** Truck 0's spots are 1,000 mm long and
   1,200 mm wide, and 22 pallets of 700 kg fill its rows 0 to 10. Exchanging with README's truck puts
   them side by side in lanes that are 800 mm wide, and the plan can be marked ready. A pallet has no
   size of its own, so nothing tells the dispatcher that they won't fit.
5. **One pin blocks an exchange.** That's the open question in NOTES.md.

The owner has already settled these, and they behave as described: a ready truck may be lopsided, a
mistyped bad companion is ignored, and any temperature is accepted.
