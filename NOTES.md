# Notes

## Open questions for the owner
None.

## Rules that must always hold
1. A ready plan keeps every axle within its limits, at departure and after every stop.
2. In a ready plan, no pallet is blocked by one for a later stop.
3. In a ready plan, each compartment has a temperature that suits all of its fruits, and holds no
   bad companions.
4. A plan that's changed, other than by pinning or unpinning, isn't ready until it's checked again.
5. Reshuffling never loses a pallet, doubles one, or puts two in one spot, and an edit that's
   refused changes nothing.
6. An unpinned pallet's valid spots are just those where its trailer would keep rules 1 to 3, and 8.
7. A number that's out of range is refused, and no number crashes or hangs the dispatcher's program.
8. No truck in a ready plan is over its gross limit.
9. An unpinned pallet's possible spots are just those described below, each with its true figure,
   and every valid spot is among them, out by 0.
10. A pinned pallet never leaves its spot, so it has no valid or possible spots.
11. After arranging, no truck has a problem, both loading rules were kept, and no pallet was lost,
    doubled or altered.
12. The moves are exactly the difference between the plan before and after arranging or exchanging.
13. Two trucks' loads are exchanged whole, or not at all.
14. Exchanging the same two trucks again straight away puts every pallet back where it was.
15. After arranging, every pallet that was on a truck with no problem still has a spot.
16. Where taking one pallet off each truck that has problems would clear them all, within the pins and
    both loading rules, arranging isn't refused, and leaves at least as many aboard.

## Other rules

### Gross weight
- A truck starts with no gross limit. The dispatcher can give it one, change it or take it off.
- Gross weight is the three empty weights plus every pallet aboard at departure. Exactly at the
  limit is allowed.
- A limit below the truck's empty weight or above 300,000 kg is refused, with a reason of its own.
  If the trailer is unknown too, that's the reason given. A limit below the present load is accepted.
- Setting or removing a limit is an edit, even on a truck that already has that limit, or has none.
- A truck that's over has one problem for it, which gives the trailer and its gross weight. Placing
  and swapping may still overload it.

### Spots
- A spot is valid only if its whole trailer would then have no problems, so a trailer with a problem
  has none, unless this pallet's move would mend it.
- A spot is possible if it's free or the pallet's own, and the pallet there would block none, be
  blocked by none, and suit every other pallet in its compartment, by temperature and by companions.
  The truck must also be within its gross limit with the pallet aboard, so one that's over has no
  spots even for its own pallets. Axle loads hide no possible spot, and nor does a conflict between
  two other pallets.
- Each possible spot comes with how far the trailer would be out, with the pallet moved there. That's
  the most by which any of its axles would be over its maximum or under its minimum, at departure or
  after any stop, rounded up to a kilogram. It's 0 exactly when the axles would all hold.
- Both lists come in order of trailer, row and lane.
- Neither list considers the trailer that a pallet would leave. If losing it upsets that one's
  balance, the plan's problems show it.

### Pins
- Only a pallet that has a spot can be pinned. Unpinning one that isn't pinned is harmless, even on
  the dock.
- Placing a pinned pallet is refused as pinned, whatever the spot, even its own. So is swapping it
  with itself. If the other pallet of a swap is unknown, that's the reason given.
- Correcting a pinned pallet's weight, stop or fruit leaves it pinned.

### Arranging
- README.md gives the two loading rules, reach and sides, and what arranging promises.
- An unpinned pallet that's out of reach stays where it is, but isn't one of the pinned pallets whose
  difference the sides rule allows for. Only pinned pallets put a spot out of reach.
- A truck is changed if a pallet moves onto it, off it or within it. Its heaviest pallet is the
  heaviest that's aboard afterwards, in any lane, pinned or not.
- The sides rule is only about departure. The owner has decided that it needn't hold after a stop.
- "As many as it can" counts pallets, whatever their weight, stop or fruit. Rule 15 outranks it,
  and the call is refused if it finds no way to clear a pinned truck within that rule.
- Orders that fit with one in each compartment are loaded in full.
- A half-loaded convoy is finished if the dock has what each truck needs at the back, and the search
  doesn't run out of time. One of 100 trucks is finished, but one of 500 is refused.
- Where one late pallet can be loaded by sharing one truck's pallets among the others' free spots,
  arranging takes at most twice that way's moves.
- One truck that can't be cleared has the whole call refused. The refusal doesn't say which.
- The moves needn't be the fewest, and their order isn't one to carry them out in: a pallet's new
  spot may be one that a later move frees.

### Exchanging loads
- Each pallet on either truck goes to the same row and lane of the other, whose own floor decides
  its compartment and its distance from the front wall. The two loading rules don't bind it.
- It's refused for the first of these that applies: an unknown trailer, a pallet whose row or lane
  the other truck lacks, and a pinned pallet on either truck.
- Pins don't travel with a load, and there's no call to unpin a whole truck.
- Exchanging a truck with itself moves nothing, so it's accepted even if that truck has pins.

### Trucks, fruits and the route
- Trailers unload by the rear doors. A pallet for a later stop blocks one that's ahead of it in the
  same lane, and any that's in a compartment further forward, since the bulkhead can't be opened
  past it.
- Apart from arranging's sides rule, side-to-side balance is the loader's job, so "balance" means the
  loads on the axles.
- Each trailer has one size of spot. A pallet takes one spot, and nothing is stacked. It has no
  size of its own, so whether it fits a truck's spots is for the dispatcher to check.
- A ready plan leaves nothing on the dock. A pallet that isn't going has to be removed from the
  plan, but a trailer may leave empty.
- A bad companion needn't be in the plan, so a mistyped id goes unnoticed.
- Apart from a gross limit, a trailer, a fruit or the route can't be corrected once it's in the
  plan. A fruit that's added again under a new id isn't in the other fruits' lists of bad companions.
- A truck is a tractor and a semi-trailer, on a steer axle, a drive axle and the trailer's axle
  group. Each has a minimum as well as a maximum, and a load that's exactly at either is allowed.
- A truck that's outside its limits when empty is refused. Its empty weights include its bulkheads,
  fuel and driver, and stay the same along the route.
- A pallet's weight acts at the middle of its spot.
- Rows start at each compartment's front wall, and any spare length is at its back. Gaps between
  pallets are allowed, and bracing them is left to the loader.
- The whole convoy follows one route, and picks nothing up. Loads are checked once a stop's pallets
  are all off, and not while they're being unloaded.
- Temperature ranges include their ends, so two that only touch can share a compartment. Any
  temperature is taken to be one that the trailer can hold.
- Two fruits are bad companions if either names the other. One that names itself can't have two
  pallets in a compartment.
- Two pallets that can't share a compartment are listed once for each reason, with the one that
  joined the plan first as `pallet`.

### Calls
- Every edit that isn't refused takes the ready mark off, even one that moves nothing. Arranging and
  exchanging are such edits. Pinning and unpinning leave the mark as it is.
- Asking for the message of a code that isn't a refusal's gives a sentence that says so.
- A new refusal or kind of problem gets the next code, so the codes that C programs know stay the same.
