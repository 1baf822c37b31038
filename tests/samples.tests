// Trucks, fruits and pallets that the tests share.

import /loadplan { Plan }
import /src/axles { AxleLimits, Chassis }
import /src/floor { Body, Bulkhead }

// The ids of the stops, which aren't in the order of the route.
pub const sofia = 359
pub const vienna = 43
pub const munich = 49

// It has 11 rows of 3 spots.
pub fn reefer() -> Body {
  Body {
    length_mm: 13_400,
    width_mm: 2_460,
    spot_length_mm: 1_200,
    spot_width_mm: 800,
    bulkheads: [],
  }
}

// Rows 0 to 4 are in one compartment, and rows 5 to 10 in another.
pub fn divided_reefer() -> Body {
  Body { ..reefer(), bulkheads: [Bulkhead { front_mm: 6_000, thickness_mm: 100 }] }
}

// In a reefer, row 0 is over the kingpin, and row 8 is over the axle group.
pub fn truck() -> Chassis {
  Chassis {
    kingpin_mm: 600,
    trailer_group_mm: 10_200,
    wheelbase_mm: 4_000,
    fifth_wheel_mm: 800,
    steer: AxleLimits { empty_kg: 5_000, min_kg: 4_000, max_kg: 7_500 },
    drive: AxleLimits { empty_kg: 4_000, min_kg: 3_000, max_kg: 11_500 },
    trailer_group: AxleLimits { empty_kg: 6_000, min_kg: 0, max_kg: 24_000 },
  }
}

// Trailer 0 is one compartment, and trailer 1 is divided.
pub fn convoy() -> Plan {
  var plan = Plan.new([sofia, vienna, munich])
  _ = plan.add_trailer(reefer(), truck())
  _ = plan.add_trailer(divided_reefer(), truck())
  plan
}
