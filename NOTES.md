# Notes

## Open questions for the owner
None.

## Rules that must always hold
1. In a ready plan, every pallet has a spot, no truck is over its gross limit, and every axle is
   within its limits at departure and after every stop.
2. In a ready plan, no pallet is blocked by one for a later stop.
3. In a ready plan, each compartment has a temperature that suits all of its fruits, and holds no
   bad companions.
4. Pinning and unpinning leave the ready mark as it is. Every other edit that isn't refused takes it
   off, even one that changes nothing, such as arranging with no moves or setting the same limit.
5. Reshuffling and arranging never lose a pallet, double one or put two in one spot. A call that's
   refused changes nothing.
6. A number that's out of range is refused, and no number crashes or hangs the dispatcher's program.
7. An unpinned pallet's valid and possible spots are just those that README.md describes. Each
   possible spot has its true figure, and every valid spot is among them, out by 0.
8. A pinned pallet never leaves its spot, so it has no valid or possible spots.
9. After arranging, no truck has a problem, both loading rules were kept, no pallet was altered, and
   every pallet that was on a truck with no problem still has a spot.
10. Where taking one pallet off each truck that has problems would clear them all, within the pins
    and both loading rules, arranging isn't refused, and leaves at least as many aboard.
11. The moves are exactly the difference between the plan before and after arranging or exchanging.
12. Two trucks' loads are exchanged whole or not at all, and exchanging the same two again straight
    away puts every pallet back.
13. The codes that C programs know never change, so a new refusal or kind of problem gets the next.

## Other rules
README.md gives the rest.

### Trucks
- A truck is a tractor and a semi-trailer, on a steer axle, a drive axle and the trailer's axle
  group. Each has a minimum as well as a maximum, and a load that's exactly at either is allowed.
- A truck that's outside its limits when empty is refused. Its empty weights include its bulkheads,
  fuel and driver, and stay the same along the route.
- Gross weight is the three empty weights plus every pallet aboard at departure. Exactly at the
  limit is allowed, and so is setting a limit that's below the present load.
- A gross limit that's out of range has a refusal of its own. If the trailer is unknown too, that's
  the reason given.
- Each trailer has one size of spot. A pallet takes one spot, nothing is stacked, and its weight acts
  at the middle of the spot.
- Gaps between pallets are allowed, and bracing them is left to the loader. A trailer may leave empty.
- Apart from a gross limit, a trailer, a fruit or the route can't be corrected once it's in the plan.

### The route
- The whole convoy follows one route, and picks nothing up. Loads are checked once a stop's pallets
  are all off, and not while they're being unloaded.
- Trailers unload by the rear doors. A pallet for a later stop blocks one that's ahead of it in the
  same lane, and any that's in a compartment further forward, since the bulkhead can't be opened
  past it.

### Fruits
- Temperature ranges include their ends, so two that only touch can share a compartment.
- Two fruits are bad companions if either names the other. One that names itself can't have two
  pallets in a compartment. One that's added again under a new id isn't in the others' lists.
- Two pallets that can't share a compartment are listed once for each reason, with the one that
  joined the plan first as `pallet`.

### Spots
- A pallet is in conflict if it blocks another, is blocked by one, or shares a compartment with one
  that doesn't suit it. A conflict between two other pallets hides none of its possible spots.
- A truck that's over its gross limit has no valid or possible spots, even for its own pallets.
- Neither list of spots considers the trailer that a pallet would leave. If losing it upsets that
  one's balance, the plan's problems show it.

### Pins
- Only a pallet that has a spot can be pinned. Unpinning one that isn't pinned is harmless, even on
  the dock.
- Placing a pinned pallet is refused as pinned, whatever the spot, even its own. So is swapping it
  with itself. If the other pallet of a swap is unknown, that's the reason given.

### Arranging and exchanging
- For the sides rule, a truck is changed if a pallet moves onto it, off it or within it. Its heaviest
  pallet is the heaviest that's aboard afterwards, in any lane, pinned or not.
- Loading as many as it can counts pallets, whatever their weight, stop or fruit. Rule 9 outranks it.
- An exchanged pallet's compartment, and its distance from the front wall, come from its new truck's
  floor. The two loading rules don't bind an exchange.

### Messages
- Asking for the message of a code that isn't a refusal's gives a sentence that says so.
