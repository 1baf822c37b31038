// One trailer of the convoy, with its tractor.

import ./axles { Chassis, ValidChassis }
import ./floor { Body, Floor, lay_out }
import ./refusal { Refusal }

pub data Trailer { floor: Floor, chassis: ValidChassis }

pub fn Trailer.new(body: Body, chassis: Chassis) -> Trailer fails Refusal {
  floor = lay_out(body)
  if not chassis.has_valid_geometry() or chassis.trailer_group_mm > body.length_mm {
    fail :bad_axle_positions
  }

  Trailer { floor, chassis: ValidChassis.of(chassis) else fail :bad_axle_limits }
}
