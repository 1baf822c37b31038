// Works out how cargo bears on a truck's axles. The trailer is a beam that rests on its kingpin and
// its axle group, and the tractor is a beam that shares the kingpin's load between its two axles.

import ./floor { max_length_mm, max_spots }

export const max_axle_kg = 100_000
export const max_pallet_kg = 10_000
export const max_gross_limit_kg = 300_000

// The most that are ever weighed together: a full trailer, and one that's looking for a spot.
pub const max_pallets = max_spots + 1

const max_cargo_kg = max_pallets * max_pallet_kg

// No axle is further out than this, even with the shortest span and the heaviest cargo.
pub const max_out_kg = 1 << 42

// A tandem or a tridem counts as one axle, at its middle.
pub type Axle = steer | drive | trailer_group

pub data AxleLimits {
  // What the axle carries when the truck is coupled and ready to go, with no cargo.
  empty_kg: Int,
  // The least that it may carry, for grip. Even with 0, a load mustn't lift it off the road.
  min_kg: Int,
  max_kg: Int,
}

// The wheels under a trailer and its tractor.
pub data Chassis {
  // From the trailer's inside front wall back to the kingpin.
  kingpin_mm: Int,
  // From the trailer's inside front wall back to the middle of its axle group.
  trailer_group_mm: Int,
  // From the tractor's steer axle back to its drive axle.
  wheelbase_mm: Int,
  // How far the fifth wheel is ahead of the drive axle.
  fifth_wheel_mm: Int,
  steer: AxleLimits,
  drive: AxleLimits,
  trailer_group: AxleLimits,
}

pub type ValidChassis = Chassis where it.has_valid_geometry() and it.has_valid_limits()

pub fn Chassis.has_valid_geometry(self) -> Bool {
  0 <= @kingpin_mm < @trailer_group_mm <= max_length_mm
    and 0 <= @fifth_wheel_mm < @wheelbase_mm <= max_length_mm
}

// Every truck is empty after its last stop, so one that's outside its limits then could never go.
fn Chassis.has_valid_limits(self) -> Bool {
  @steer.allow_empty() and @drive.allow_empty() and @trailer_group.allow_empty()
}

fn AxleLimits.allow_empty(self) -> Bool { 0 <= @min_kg <= @empty_kg <= @max_kg <= max_axle_kg }

pub fn empty_kg(chassis: ValidChassis) -> Int {
  chassis.steer.empty_kg + chassis.drive.empty_kg + chassis.trailer_group.empty_kg
}

pub table limits_of(chassis: Chassis, axle: Axle) -> AxleLimits {
  _ | :steer         => chassis.steer
  _ | :drive         => chassis.drive
  _ | :trailer_group => chassis.trailer_group
}

// The claims look limits up by that table too, so this holds each axle to its own.
pub proof fn each_axle_has_its_own_limits(chassis: Chassis) {
  claim limits_of(chassis, :steer) == chassis.steer
    and limits_of(chassis, :drive) == chassis.drive
    and limits_of(chassis, :trailer_group) == chassis.trailer_group
}

// All that the axles can tell about a trailer's cargo. The moment is about the front wall, in
// kilograms times half millimeters, so that the middle of any spot is a whole number.
pub data Cargo { kg: Int, moment: Int }
  where 0 <= kg <= max_cargo_kg and 0 <= moment <= max_cargo_kg * 3 * max_length_mm

// Exact loads are whole numbers in units of 1 / parts_per_kg of a kilogram.
pub spec fn parts_per_kg(chassis: Chassis) -> Int {
  2 * (chassis.trailer_group_mm - chassis.kingpin_mm) * chassis.wheelbase_mm
}

// The exact part of the cargo's weight that an axle carries. It's negative if the cargo lifts it.
pub spec fn exact_share(chassis: Chassis, axle: Axle, kg: Int, moment: Int) -> Int {
  on_kingpin = 2 * chassis.trailer_group_mm * kg - moment
  match axle {
    :steer => on_kingpin * chassis.fifth_wheel_mm
    :drive => on_kingpin * (chassis.wheelbase_mm - chassis.fifth_wheel_mm)
    :trailer_group => (moment - 2 * chassis.kingpin_mm * kg) * chassis.wheelbase_mm
  }
}

pub spec fn is_within_limits(chassis: Chassis, axle: Axle, kg: Int, moment: Int) -> Bool {
  limits = limits_of(chassis, axle)
  (limits.min_kg - limits.empty_kg) * parts_per_kg(chassis)
    <= exact_share(chassis, axle, kg, moment)
    <= (limits.max_kg - limits.empty_kg) * parts_per_kg(chassis)
}

// Checks the formulas above against the laws of statics, which have only one solution.
pub proof fn shares_are_in_equilibrium(chassis: ValidChassis, kg: Int, moment: Int) {
  spec steer = exact_share(chassis, :steer, kg, moment)
  spec drive = exact_share(chassis, :drive, kg, moment)
  spec group = exact_share(chassis, :trailer_group, kg, moment)
  spec drive_mm = chassis.kingpin_mm + chassis.fifth_wheel_mm
  spec steer_mm = drive_mm - chassis.wheelbase_mm

  // The road carries the whole weight, the truck doesn't tip, and nor does it fold at the kingpin.
  claim steer + drive + group == kg * parts_per_kg(chassis)
  claim 2 * (steer * steer_mm + drive * drive_mm + group * chassis.trailer_group_mm)
    == moment * parts_per_kg(chassis)
  claim steer * (chassis.kingpin_mm - steer_mm) == drive * (drive_mm - chassis.kingpin_mm)
}

// Whether a load is within a kilogram of the exact one, and inside the limits just when that is.
pub spec fn is_fair_reading(chassis: Chassis, axle: Axle, cargo: Cargo, reading_kg: Int) -> Bool {
  limits = limits_of(chassis, axle)
  added_kg = reading_kg - limits.empty_kg
  exact = exact_share(chassis, axle, cargo.kg, cargo.moment)
  (added_kg - 1) * parts_per_kg(chassis) < exact < (added_kg + 1) * parts_per_kg(chassis)
    and (limits.min_kg <= reading_kg <= limits.max_kg)
      == is_within_limits(chassis, axle, cargo.kg, cargo.moment)
}

// The one fair reading that's given to the dispatcher.
pub spec fn reported_kg(chassis: ValidChassis, axle: Axle, kg: Int, moment: Int) -> Int {
  limits = limits_of(chassis, axle)
  (exact, parts) = (exact_share(chassis, axle, kg, moment), parts_per_kg(chassis))
  is_too_light = exact < (limits.min_kg - limits.empty_kg) * parts
  limits.empty_kg + if is_too_light { exact.floor_div(parts) } else { exact.ceil_div(parts) }
}

// Returns an axle's whole load. It's rounded up, or down if it's under the minimum, so that
// rounding never takes it across a limit.
pub fn load_kg(chassis: ValidChassis, axle: Axle, cargo: Cargo) -> Int {
  claim is_fair_reading(chassis, axle, cargo, result)
  claim result == reported_kg(chassis, axle, cargo.kg, cargo.moment)

  (share, parts) = share_of(chassis, axle, cargo)
  limits = limits_of(chassis, axle)
  limits.empty_kg + rounded(share, parts, limits.min_kg - limits.empty_kg)
}

// Returns the kilograms that the cargo puts on an axle, as a numerator and a denominator.
fn share_of(chassis: ValidChassis, axle: Axle, cargo: Cargo) -> (Int, Int) {
  claim result.0 == exact_share(chassis, axle, cargo.kg, cargo.moment)
    and result.1 == parts_per_kg(chassis)

  span = 2 * (chassis.trailer_group_mm - chassis.kingpin_mm)
  on_group = cargo.moment - 2 * chassis.kingpin_mm * cargo.kg
  on_kingpin = span * cargo.kg - on_group
  share = match axle {
    :steer => on_kingpin * chassis.fifth_wheel_mm
    :drive => on_kingpin * (chassis.wheelbase_mm - chassis.fifth_wheel_mm)
    :trailer_group => on_group * chassis.wheelbase_mm
  }

  (share, span * chassis.wheelbase_mm)
}

// Rounds a fraction up, or down if it's under `low`.
fn rounded(numerator: Int, denominator: Int, low: Int) -> Int {
  require denominator > 0
  claim (result - 1) * denominator < numerator < (result + 1) * denominator
  claim (low <= result) == (low * denominator <= numerator)
  claim if low <= result { numerator <= result * denominator }
  claim result
    == if numerator < low * denominator {
      numerator.floor_div(denominator)
    } else {
      numerator.ceil_div(denominator)
    }

  down = numerator.floor_div(denominator)
  if down < low { down } else { numerator.ceil_div(denominator) }
}

// The most that cargo may add to the axle's load.
pub fn AxleLimits.payload_kg(self) -> Int {
  require @allow_empty()

  @max_kg - @empty_kg
}

pub fn AxleLimits.allow(self, load_kg: Int) -> Bool { @min_kg <= load_kg <= @max_kg }

// Whether all three axles are within their limits. It's quicker than working out their loads.
pub fn can_bear(chassis: ValidChassis, cargo: Cargo) -> Bool {
  claim result == every axle in Axle.all { is_within_limits(chassis, axle, cargo.kg, cargo.moment) }

  bears(chassis, :steer, cargo)
    and bears(chassis, :drive, cargo)
    and bears(chassis, :trailer_group, cargo)
}

fn bears(chassis: ValidChassis, axle: Axle, cargo: Cargo) -> Bool {
  claim result == is_within_limits(chassis, axle, cargo.kg, cargo.moment)

  (share, parts) = share_of(chassis, axle, cargo)
  limits = limits_of(chassis, axle)
  (limits.min_kg - limits.empty_kg) * parts <= share <= (limits.max_kg - limits.empty_kg) * parts
}

// How far an axle's exact load is over its maximum or under its minimum, rounded up, or else 0.
pub spec fn kg_outside(chassis: ValidChassis, axle: Axle, kg: Int, moment: Int) -> Int {
  limits = limits_of(chassis, axle)
  (exact, parts) = (exact_share(chassis, axle, kg, moment), parts_per_kg(chassis))
  over = exact - (limits.max_kg - limits.empty_kg) * parts
  under = (limits.min_kg - limits.empty_kg) * parts - exact
  if over > 0 { over.ceil_div(parts) } else if under > 0 { under.ceil_div(parts) } else { 0 }
}

// A load that's outside its limits is rounded away from them, so its distance is rounded up.
pub fn axle_out_kg(chassis: ValidChassis, axle: Axle, cargo: Cargo) -> Int {
  claim result == kg_outside(chassis, axle, cargo.kg, cargo.moment)
  claim result <= max_out_kg
  claim result >= 0 and (result == 0) == is_within_limits(chassis, axle, cargo.kg, cargo.moment)

  limits = limits_of(chassis, axle)
  kg = load_kg(chassis, axle, cargo)
  spec exact = exact_share(chassis, axle, cargo.kg, cargo.moment)
  proof whole_numbers_survive_rounding(
    exact,
    parts_per_kg(chassis),
    limits.max_kg - limits.empty_kg,
  )
  proof whole_numbers_survive_rounding(
    exact,
    parts_per_kg(chassis),
    limits.min_kg - limits.empty_kg,
  )
  proof share_is_bounded(chassis, axle, cargo)
  max(0, max(kg - limits.max_kg, limits.min_kg - kg))
}

proof fn share_is_bounded(chassis: ValidChassis, axle: Axle, cargo: Cargo) {
  spec exact = exact_share(chassis, axle, cargo.kg, cargo.moment)
  spec parts = parts_per_kg(chassis)
  spec most_kg = max_out_kg / 2
  claim -most_kg <= exact.floor_div(parts) and exact.ceil_div(parts) <= most_kg

  prove -most_kg * parts <= exact <= most_kg * parts
}

proof fn whole_numbers_survive_rounding(numerator: Int, denominator: Int, whole: Int) {
  require denominator > 0
  claim (numerator - whole * denominator).ceil_div(denominator)
    == numerator.ceil_div(denominator) - whole
  claim (whole * denominator - numerator).ceil_div(denominator)
    == whole - numerator.floor_div(denominator)
}
