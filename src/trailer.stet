// One trailer of the convoy, with its tractor.

import ./axles { Chassis, ValidChassis, empty_kg, max_gross_limit_kg }
import ./floor {
  Body, Floor, has_bulkheads_in_order, has_possible_sizes, is_floor_of, lay_out, max_length_mm,
}
import ./refusal { Refusal }

// A place for one pallet. Rows count from 0 at the front, and lanes from 0 at one side.
pub data Spot { trailer: Int, row: Int, lane: Int }

// Whether the spots are in order of trailer, row and lane, with none twice.
pub spec fn are_in_order(spots: [Spot]) -> Bool {
  every j in 0..spots.size, i in 0..j { comes_before(spots[i], spots[j]) }
}

pub spec fn comes_before(a: Spot, b: Spot) -> Bool {
  a.trailer < b.trailer
    or (a.trailer == b.trailer and (a.row < b.row or (a.row == b.row and a.lane < b.lane)))
}

// A spot that exists, with its compartment, and the distance from the front wall to its middle.
pub data Position { spot: Spot, compartment: Size, middle_half_mm: HalfMillimeters }

pub type HalfMillimeters = Int where 0 <= it <= 3 * max_length_mm

// A pallet comes and goes by the rear doors, straight along its lane. A bulkhead spans every lane,
// and can only be opened while there's nothing behind it.
pub fn Position.is_in_way_of(self, other: Position) -> Bool {
  @compartment > other.compartment or (@spot.lane == other.spot.lane and @spot.row > other.spot.row)
}

pub data Trailer { floor: Floor, chassis: ValidChassis, gross_limit_kg: GrossLimit? = none }
  where if gross_limit_kg is some(limit_kg) { limit_kg >= empty_kg(chassis) } else { true }

pub type GrossLimit = Int where 0 <= it <= max_gross_limit_kg

// Why a trailer has to be refused, or none if it has to be accepted.
pub spec fn trailer_refusal(body: Body, chassis: Chassis) -> Refusal? {
  if not has_possible_sizes(body) { return :bad_dimensions }
  if not has_bulkheads_in_order(body, body.bulkheads.size) { return :bad_bulkhead }
  if not (0 <= chassis.kingpin_mm < chassis.trailer_group_mm <= body.length_mm
      and 0 <= chassis.fifth_wheel_mm < chassis.wheelbase_mm <= 30_000) {
    return :bad_axle_positions
  }

  if [chassis.steer, chassis.drive, chassis.trailer_group].all(
    axle => 0 <= axle.min_kg <= axle.empty_kg <= axle.max_kg <= 100_000
  ) {
    none
  } else {
    :bad_axle_limits
  }
}

// Whether a pallet there is inside the trailer, behind just as many bulkheads as its compartment's
// number, and ahead of the rest.
pub spec fn is_between_its_walls(position: Position, body: Body) -> Bool {
  front_half_mm = position.middle_half_mm - body.spot_length_mm
  back_half_mm = position.middle_half_mm + body.spot_length_mm
  0 <= front_half_mm
    and back_half_mm <= 2 * body.length_mm
    and 0 <= position.spot.lane * body.spot_width_mm <= body.width_mm - body.spot_width_mm
    and position.compartment <= body.bulkheads.size
    and every index, bulkhead in body.bulkheads {
      if index < position.compartment {
        2 * (bulkhead.front_mm + bulkhead.thickness_mm) <= front_half_mm
      } else {
        back_half_mm <= 2 * bulkhead.front_mm
      }
    }
}

pub fn Trailer.new(body: Body, chassis: Chassis) -> Trailer fails Refusal {
  claim if trailer_refusal(body, chassis) is some(refusal) { fails refusal } else { succeeds }
  claim if succeeds {
    is_floor_of(result.floor, body) and result.chassis == chassis and result.gross_limit_kg is none
  }

  // The rules only see positions. So these hold each one to the walls that the dispatcher gave.
  claim if succeeds {
    every spot: Spot {
      if result.position(spot) is some(position) { is_between_its_walls(position, body) }
    }
  }

  claim if succeeds {
    every a: Spot, b: Spot {
      if result.position(a) is some(ahead)
          and result.position(b) is some(behind)
          and a.row < b.row {
        ahead.middle_half_mm + 2 * body.spot_length_mm <= behind.middle_half_mm
          and ahead.compartment <= behind.compartment
      }
    }
  }

  floor = lay_out(body)
  if not chassis.has_valid_geometry() or chassis.trailer_group_mm > body.length_mm {
    fail :bad_axle_positions
  }

  Trailer { floor, chassis: ValidChassis.of(chassis) else fail :bad_axle_limits }
}

// Whether the truck is within its gross limit, with this much cargo.
pub fn Trailer.can_carry(self, cargo_kg: Int) -> Bool {
  limit_kg = @gross_limit_kg else return true
  cargo_kg <= limit_kg - empty_kg(@chassis)
}

pub fn Trailer.position(self, spot: Spot) -> Position? {
  claim (result is not none) == (0 <= spot.row < @floor.rows.size and 0 <= spot.lane < @floor.lanes)
  claim if result is some(position) {
    row = @floor.rows[spot.row]
    back_mm = row.front_mm + @floor.spot_length_mm
    position.spot == spot
      and position.compartment == row.compartment
      and position.middle_half_mm == row.front_mm + back_mm
  }

  if not 0 <= spot.lane < @floor.lanes { return none }
  row = try @floor.rows.get(spot.row)
  Position {
    spot,
    compartment: row.compartment,
    middle_half_mm: 2 * row.front_mm + @floor.spot_length_mm,
  }
}

// Lists every position on the trailer, row by row from the front.
pub fn Trailer.positions(self, number: Int) -> List<Position> {
  claim every position in result {
    position.spot.trailer == number and @position(position.spot) == position
  }

  claim every spot: Spot {
    if spot.trailer == number and @position(spot) is some(position) { result.has(position) }
  }

  claim are_in_order(result.map(position => position.spot))

  var positions = List<Position>()
  for row in 0..@floor.rows.size {
    invariant every r in 0..row, l in 0..@floor.lanes {
      @position(Spot { trailer: number, row: r, lane: l }) is some(position)
        and positions.has(position)
    }

    invariant every done in positions { done.spot.trailer == number and done.spot.row < row }

    for lane in 0..@floor.lanes {
      invariant are_in_order(positions.map(position => position.spot))

      positions.push(@position(Spot { trailer: number, row, lane }) else never)
    }
  }

  positions
}

pub fn position_in(trailers: [Trailer], spot: Spot) -> Position? {
  claim result
    == if 0 <= spot.trailer < trailers.size { trailers[spot.trailer].position(spot) } else { none }

  (try trailers.get(spot.trailer)).position(spot)
}
