# Notes

## Open questions for the owner
SPEC.md is silent on these. Each has the answer that the library uses today.

1. **What blocks a pallet?** Trailers unload by the rear doors. A pallet for a later stop blocks
   one that's ahead of it in the same lane, and any that's in a compartment further forward, since
   the bulkhead can't be opened past it. Trailers with side doors would need a looser rule.
2. **Is there a limit on a truck's gross weight?** Only axle limits are supplied, so only they are
   checked. A truck can keep within all three and still be over a country's gross limit. README.md's
   truck is ready at 41.7 t, with 33 pallets of 810 kg.
3. **Does left-to-right balance matter?** No limit is supplied for it, so "balance" means the loads
   on the axles. That truck is ready with 22 t along one wall, and the other lanes empty.
4. **Do pallets come in several sizes?** Only their weights are supplied. So each trailer is divided
   into equal spots, a pallet takes one, and nothing is stacked.
5. **May a ready plan leave a pallet on the dock?** No, since it would be forgotten. A pallet that
   isn't going has to be removed from the plan.
6. **Should a spot be offered on the strength of a counterweight that's still to come?** No. A spot
   is valid only if its whole trailer would then have no problems, so a trailer with a problem
   offers none, unless this pallet's move would mend it. That truck can leave with 33 pallets of
   800 kg, but if it's filled row by row from the front, no spot is offered for the 17th to the
   31st, since its drive axle is overloaded until the tail is in. The alternative is to offer spots
   by blocking and fruit alone, and leave the axles to `problems`.
7. **Should valid spots consider the trailer that a pallet would leave?** They don't. If losing it
   upsets that one's balance, the plan's problems show it. Moving two 810 kg pallets off that full
   truck's tail, to spots that are offered on another, puts 11,662 kg on its 11,500 kg drive axle.
   The alternative is to offer no spots on other trailers for such a pallet.
8. **Should a bad companion have to be a fruit that's in the plan?** No, so that the dispatcher can
   pass a fruit's whole list. But a mistyped id then goes unnoticed, and the two fruits can leave in
   one compartment. The alternative is that a plan isn't ready until every id is known.
9. **Can a trailer or a fruit be corrected, or the route changed?** Not once they're in the plan. A
   trailer may leave empty, but to move a bulkhead or mend a fruit's range, start a new plan. A fruit
   that's added again under a new id isn't in the other fruits' lists of bad companions.

## Rules that must always hold
1. A ready plan keeps every axle within its limits, at departure and after every stop.
2. In a ready plan, no pallet is blocked by one for a later stop.
3. In a ready plan, each compartment has a temperature that suits all of its fruits, and holds no
   bad companions.
4. A plan that's changed isn't ready until it's checked again.
5. Reshuffling never loses a pallet, doubles one, or puts two in one spot, and an edit that's
   refused changes nothing.
6. The spots offered for a pallet are just those where its trailer would keep rules 1 to 3.
7. A number that's out of range is refused, and no number crashes or hangs the dispatcher's program.

## Other rules
- A truck is a tractor and a semi-trailer, on a steer axle, a drive axle and the trailer's axle
  group. Each has a minimum as well as a maximum, and a load that's exactly at either is allowed.
- A truck that's outside its limits when empty is refused. Its empty weights include its bulkheads,
  fuel and driver, and stay the same along the route.
- A pallet's weight acts at the middle of its spot.
- Rows start at each compartment's front wall, and any spare length is at its back. Gaps between
  pallets are allowed, and bracing them is left to the loader.
- The whole convoy follows one route, and picks nothing up. Loads are checked once a stop's pallets
  are all off, and not while they're being unloaded.
- Temperature ranges include their ends, so two that only touch can share a compartment. Any
  temperature is taken to be one that the trailer can hold.
- Two fruits are bad companions if either names the other. One that names itself can't have two
  pallets in a compartment.
- Two pallets that can't share a compartment are listed once for each reason, with the one that
  joined the plan first as `pallet`.
- Every edit that isn't refused takes the ready mark off, even one that moves nothing.
- Asking for the message of a code that isn't a refusal's gives a sentence that says so.
