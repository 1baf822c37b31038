Trailer 0, from the front wall to the doors
  Compartment 0, at 9.0 to 10.0 C
  |  1 orange Munich |  2 orange Munich |  3 orange Munich |
  |  4 orange Munich |  5 orange Munich |  6 orange Munich |
  |  7 orange Munich |  8 orange Munich |  9 orange Munich |
  | 10 orange Munich | 11 orange Munich | 12 orange Munich |
  | 22 lemon  Vienna | 23 lemon  Vienna | 24 lemon  Vienna |
  | 25 lemon  Vienna | 26 lemon  Vienna | 27 lemon  Vienna |
  |                  |                  | 45 orange Sofia  |
  | 28 lemon  Vienna | 30 lemon  Vienna | 43 orange Sofia  |
  | 29 lemon  Vienna | 44 orange Sofia  | 46 orange Sofia  |
  | 47 orange Sofia  | 48 orange Sofia  | 49 orange Sofia  |
  | 50 orange Sofia  | 51 orange Sofia  |                  |
  Kg leaving   steer   drive trailer   cargo
  Mersin        6726   10350   19885   21960
  Sofia         6936   11431   12115   15480
  Vienna        6638    9893    7110    8640
  Munich        5400    3500    6100       0

Trailer 1, from the front wall to the doors
  Compartment 0, at -1.0 to 4.0 C
  | 13 apple  Munich | 14 apple  Munich | 15 apple  Munich |
  | 16 apple  Munich | 17 apple  Munich | 18 apple  Munich |
  | 19 apple  Munich | 20 apple  Munich | 21 apple  Munich |
  | 31 apple  Vienna | 32 apple  Vienna | 33 apple  Vienna |
  | 34 apple  Vienna | 35 apple  Vienna | 36 apple  Vienna |
  Compartment 1, at -0.5 to 1.0 C
  |                  |                  |                  |
  | 37 kiwi   Vienna |                  |                  |
  | 38 kiwi   Vienna | 40 kiwi   Vienna | 41 kiwi   Vienna |
  | 39 kiwi   Vienna | 42 kiwi   Vienna | 52 kiwi   Sofia  |
  | 53 kiwi   Sofia  | 54 kiwi   Sofia  | 55 kiwi   Sofia  |
  | 56 kiwi   Sofia  | 57 kiwi   Sofia  |                  |
  Kg leaving   steer   drive trailer   cargo
  Mersin        6698   10205   18198   20100
  Sofia         6919   11348   12634   15900
  Vienna        6495    9153    6374    7020
  Munich        5400    3500    6100       0

The plan is ready.

Swapping pallets 10 and 43.
The plan isn't ready:
  Pallet 24 is blocked by pallet 10.
  Pallet 27 is blocked by pallet 10.
  Pallet 43 is blocked by pallet 22.
  Pallet 43 is blocked by pallet 25.
  Pallet 43 is blocked by pallet 28.
  Pallet 43 is blocked by pallet 29.
  Pallet 45 is blocked by pallet 10.

Swapping them back.
The plan is ready.

Pallets 1 to 21 are aboard, and three more of lemons are wanted in Vienna. Arranging.
  Pallet 26 goes from trailer 0 row 5 lane 1 to trailer 0 row 4 lane 1.
  Pallet 30 goes from trailer 0 row 7 lane 1 to trailer 0 row 5 lane 1.
  Pallet 58 goes from the dock to trailer 0 row 6 lane 0.
  Pallet 59 goes from the dock to trailer 0 row 6 lane 1.
  Pallet 48 goes from trailer 0 row 9 lane 1 to trailer 0 row 6 lane 2.
  Pallet 60 goes from the dock to trailer 0 row 7 lane 1.
  Pallet 50 goes from trailer 0 row 10 lane 0 to trailer 0 row 8 lane 1.
  Pallet 45 goes from trailer 0 row 6 lane 2 to trailer 0 row 8 lane 2.
  Pallet 23 goes from trailer 0 row 4 lane 1 to trailer 0 row 9 lane 0.
  Pallet 44 goes from trailer 0 row 8 lane 1 to trailer 0 row 9 lane 1.
  Pallet 46 goes from trailer 0 row 8 lane 2 to trailer 0 row 9 lane 2.
  Pallet 47 goes from trailer 0 row 9 lane 0 to trailer 0 row 10 lane 0.
  Pallet 49 goes from trailer 0 row 9 lane 2 to trailer 0 row 10 lane 2.
The plan is ready.
