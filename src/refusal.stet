// Why a call was refused. A refused call changes nothing.
//
// A row's position is its code in C, so a new one goes last.
pub table Refusal       | reason: Str {
  bad_dimensions        | "the trailer's or the spot's size is out of range, or the spot doesn't fit"
  bad_bulkhead          | "a bulkhead is outside the trailer, or isn't behind the one before it"
  bad_axle_positions    | "the kingpin, the fifth wheel or an axle is out of place"
  bad_axle_limits       | "an axle's limits are out of range, or the empty truck is outside them"
  bad_temperature       | "the fruit's lowest temperature is above its highest"
  bad_weight            | "the pallet's weight is out of range"
  duplicate_fruit       | "there's already a fruit with that id"
  duplicate_pallet      | "there's already a pallet with that id"
  duplicate_stop        | "two stops on the route have the same id"
  has_problems          | "the plan has problems, so it isn't ready"
  no_common_temperature | "no temperature suits all the fruits in that compartment"
  spot_taken            | "another pallet is in that spot"
  unknown_compartment   | "the trailer has no such compartment"
  unknown_fruit         | "there's no such fruit"
  unknown_pallet        | "there's no such pallet"
  unknown_spot          | "the trailer has no such row or lane"
  unknown_stop          | "that stop isn't on the route"
  unknown_trailer       | "there's no such trailer"
  bad_gross_limit       | "the gross limit is below the truck's empty weight, or above 300,000 kg"
  pallet_on_dock        | "the pallet is on the dock, so it can't be pinned"
  pallet_pinned         | "the pallet is pinned to its spot"
  no_arrangement        | "no way was found to clear a truck's problems around its pinned pallets"
}

// Returns a sentence for the dispatcher. It's never freed, and has no zero byte after it.
// Any code is safe to pass, even the `failed` of a call that worked.
export fn Refusal.message(code: u8) -> Str {
  Refusal.all.get(code)?.reason else "that isn't the code of a refusal"
}
