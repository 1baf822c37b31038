// One trailer of the convoy, with its tractor.

import ./axles { Chassis, ValidChassis }
import ./floor { Body, Floor, lay_out, max_length_mm }
import ./refusal { Refusal }

// A place for one pallet. Rows count from 0 at the front, and lanes from 0 at one side.
pub data Spot { trailer: Int, row: Int, lane: Int }

// A spot that exists, with its compartment, and the distance from the front wall to its middle.
pub data Position { spot: Spot, compartment: Size, middle_half_mm: HalfMillimeters }

pub type HalfMillimeters = Int where 0 <= it <= 3 * max_length_mm

pub data Trailer { floor: Floor, chassis: ValidChassis }

pub fn Trailer.new(body: Body, chassis: Chassis) -> Trailer fails Refusal {
  floor = lay_out(body)
  if not chassis.has_valid_geometry() or chassis.trailer_group_mm > body.length_mm {
    fail :bad_axle_positions
  }

  Trailer { floor, chassis: ValidChassis.of(chassis) else fail :bad_axle_limits }
}

pub fn Trailer.position(self, spot: Spot) -> Position? {
  if not 0 <= spot.lane < @floor.lanes { return none }
  row = try @floor.rows.get(spot.row)
  Position {
    spot,
    compartment: row.compartment,
    middle_half_mm: 2 * row.front_mm + @floor.spot_length_mm,
  }
}

// Lists every position on the trailer, row by row from the front.
pub fn Trailer.positions(self, number: Int) -> List<Position> {
  claim every position in result {
    position.spot.trailer == number and @position(position.spot) == position
  }

  claim every spot: Spot {
    if spot.trailer == number and @position(spot) is some(position) { result.has(position) }
  }

  var positions = List<Position>()
  for row in 0..@floor.rows.size {
    invariant every r in 0..row, l in 0..@floor.lanes {
      @position(Spot { trailer: number, row: r, lane: l }) is some(position)
        and positions.has(position)
    }

    for lane in 0..@floor.lanes {
      positions.push(@position(Spot { trailer: number, row, lane }) else never)
    }
  }

  positions
}

pub fn position_in(trailers: [Trailer], spot: Spot) -> Position? {
  (try trailers.get(spot.trailer)).position(spot)
}
