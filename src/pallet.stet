// Pallets, as the dispatcher describes them and as the plan keeps them. One pallet takes six forms:
//
// - A `Pallet` is what the dispatcher passes in, and hasn't been checked.
// - `Goods` is that pallet once it's checked. Each of the other four is goods and something more.
// - An `Entry`, in entry.stet, is the plan's record. It owns the goods, and has any position and
//   pin.
// - A `Stowed` borrows the goods of an entry that's aboard, and has its position. The rules see
//   these.
// - A `Piece`, in search/draft.stet, borrows the goods, and says what the search may do with them.
// - A `Placed`, in the same file, is a piece at a position. It's the search's form of a `Stowed`.

import ./axles { max_pallet_kg }
import ./fruit { ValidFruit }
import ./trailer { Position }

pub data Pallet {
  // Your own number for it, such as its SSCC.
  id: Int,
  // With the pallet itself and the packing.
  weight_kg: Int,
  // The id of the stop where it's unloaded.
  stop: Int,
  // The id of its fruit.
  fruit: Int,
}

pub type Weight = Int where 1 <= it <= max_pallet_kg

// A pallet whose weight has been checked, and whose stop and fruit have been looked up.
pub data Goods { id: Int, weight_kg: Weight, stop_index: Size, fruit: ValidFruit }

// A pallet on a trailer. A trailer's load is a list of these.
pub data Stowed { goods: read Goods, position: Position }

pub fn Stowed.is_blocked_by(self, other: Stowed) -> Bool {
  other.goods.stop_index > @goods.stop_index and other.position.is_in_way_of(@position)
}
