// Follows a trailer's axle loads along the route.

import ./axles { Cargo, ValidChassis, is_fair_reading, load_kg, max_pallets, reported_kg }
import ./pallet { Stowed }

// A truck's loads at one point on the route, including its own weight. Each is rounded up to a
// whole kilogram, or down if it's under its minimum, so you can compare it with its limits.
pub data AxleLoads { steer_kg: Int, drive_kg: Int, trailer_group_kg: Int, cargo_kg: Int }

pub spec fn kg_after(load: [Stowed], stops_made: Int) -> Int {
  load.sum(pallet => if pallet.goods.stop_index >= stops_made { pallet.goods.weight_kg } else { 0 })
}

pub spec fn moment_after(load: [Stowed], stops_made: Int) -> Int {
  load.sum(pallet => if pallet.goods.stop_index >= stops_made {
    pallet.goods.weight_kg * pallet.position.middle_half_mm
  } else {
    0
  })
}

pub spec fn are_cargoes_of(cargoes: [Cargo], load: [Stowed]) -> Bool {
  every stops_made, cargo in cargoes {
    cargo.kg == kg_after(load, stops_made) and cargo.moment == moment_after(load, stops_made)
  }
}

// Adds up the pallets that are still aboard.
pub fn cargo_after(load: [Stowed], stops_made: Int) -> Cargo {
  proved require load.size <= max_pallets
  claim result.kg == kg_after(load, stops_made) and result.moment == moment_after(load, stops_made)

  var kg = 0, moment = 0
  for pallet in load {
    if pallet.goods.stop_index < stops_made { continue }
    kg += pallet.goods.weight_kg
    moment += pallet.goods.weight_kg * pallet.position.middle_half_mm
  }

  Cargo { kg, moment }
}

// Returns the cargo at departure, and then after each stop.
pub fn cargoes_of(load: [Stowed], stop_count: Size) -> List<Cargo> {
  proved require load.size <= max_pallets
  claim result.size == stop_count + 1 and are_cargoes_of(result, load)

  List.filled_by(stop_count + 1, stops_made => cargo_after(load, stops_made))
}

pub fn loads_under(chassis: ValidChassis, cargo: Cargo) -> AxleLoads {
  claim is_fair_reading(chassis, :steer, cargo, result.steer_kg)
  claim is_fair_reading(chassis, :drive, cargo, result.drive_kg)
  claim is_fair_reading(chassis, :trailer_group, cargo, result.trailer_group_kg)
  claim result.cargo_kg == cargo.kg

  // Each is rounded as in a problem, so the two never differ by a kilogram on the paperwork.
  claim result.steer_kg == reported_kg(chassis, :steer, cargo.kg, cargo.moment)
    and result.drive_kg == reported_kg(chassis, :drive, cargo.kg, cargo.moment)
    and result.trailer_group_kg == reported_kg(chassis, :trailer_group, cargo.kg, cargo.moment)

  AxleLoads {
    steer_kg: load_kg(chassis, :steer, cargo),
    drive_kg: load_kg(chassis, :drive, cargo),
    trailer_group_kg: load_kg(chassis, :trailer_group, cargo),
    cargo_kg: cargo.kg,
  }
}
