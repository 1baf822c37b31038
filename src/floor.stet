// Divides a trailer's floor into rows and lanes of pallet spots.

import ./refusal { Refusal }

// These limits are beyond any road trailer. They keep the arithmetic exact, and catch a size that
// was given in the wrong unit.
export const max_length_mm = 30_000
export const max_width_mm = 5_000
export const min_spot_mm = 300

pub const max_rows = max_length_mm / min_spot_mm
pub const max_lanes = max_width_mm / min_spot_mm
pub const max_spots = max_rows * max_lanes

pub type Millimeters = Int where 0 <= it <= max_length_mm
type SpotSide = Int where min_spot_mm <= it <= max_length_mm

// A wall across the trailer's whole width, between two compartments.
pub data Bulkhead {
  // From the trailer's inside front wall to the bulkhead's front face.
  front_mm: Int,
  thickness_mm: Int,
}

// The inside of a trailer.
pub data Body {
  length_mm: Int,
  width_mm: Int,
  // The floor that one pallet takes along the trailer, including any air gap.
  spot_length_mm: Int,
  // The floor that one pallet takes across the trailer.
  spot_width_mm: Int,
  // From front to back. With none, the trailer is one compartment.
  bulkheads: List<Bulkhead>,
}

// One row of spots, across the trailer.
pub data Row {
  // Counted from 0 at the front.
  compartment: Size,
  // From the trailer's inside front wall to the row's front edge.
  front_mm: Millimeters,
}

// A trailer's spots. Row 0 is at the front wall, and the last row is at the doors.
pub data Floor { rows: List<Row>, lanes: Size, compartments: Int, spot_length_mm: Millimeters }
  where rows.size <= max_rows and lanes <= max_lanes

// The limits are README.md's, written out so that a slip in a constant can't change them too.
pub spec fn has_possible_sizes(body: Body) -> Bool {
  300 <= body.spot_length_mm <= body.length_mm <= 30_000
    and 300 <= body.spot_width_mm <= body.width_mm <= 5_000
}

// Whether the first `count` bulkheads are inside the trailer, each behind the one before it.
pub spec fn has_bulkheads_in_order(body: Body, count: Int) -> Bool {
  every compartment in 0..count {
    front_wall(body, compartment)
      <= back_wall(body, compartment)
      <= front_wall(body, compartment + 1)
      <= body.length_mm
  }
}

pub spec fn front_wall(body: Body, compartment: Int) -> Int {
  bulkhead = body.bulkheads.get(compartment - 1) else return 0
  bulkhead.front_mm + bulkhead.thickness_mm
}

pub spec fn back_wall(body: Body, compartment: Int) -> Int {
  body.bulkheads.get(compartment)?.front_mm else body.length_mm
}

// Only one floor meets this for a body.
pub spec fn is_floor_of(floor: Floor, body: Body) -> Bool {
  floor.spot_length_mm == body.spot_length_mm
    and floor.compartments == body.bulkheads.size + 1
    and floor.lanes * body.spot_width_mm <= body.width_mm < (floor.lanes + 1) * body.spot_width_mm
    and fills(floor.rows, body, floor.compartments)
}

// Whether the rows run from front to back, and pack each of the first `count` compartments from its
// front wall until no more fit.
spec fn fills(rows: [Row], body: Body, count: Int) -> Bool {
  length = body.spot_length_mm
  length > 0
    and (every row in rows {
      row.compartment < count
        and front_wall(body, row.compartment) <= row.front_mm
        and row.front_mm + length <= back_wall(body, row.compartment)
        and (row.front_mm - front_wall(body, row.compartment)) % length == 0
    })
    and (every j in 0..rows.size, i in 0..j { rows[i].front_mm + length <= rows[j].front_mm })
    and every compartment in 0..count {
      rows.count(row => row.compartment == compartment)
        == (back_wall(body, compartment) - front_wall(body, compartment)) / length
    }
}

// Fills each compartment with rows from its front wall, and leaves any spare length at its back.
pub fn lay_out(body: Body) -> Floor fails Refusal {
  claim terminates
  claim if not has_possible_sizes(body) {
    fails :bad_dimensions
  } else if not has_bulkheads_in_order(body, body.bulkheads.size) {
    fails :bad_bulkhead
  } else {
    succeeds and is_floor_of(result, body)
  }

  length = Millimeters.of(body.length_mm) else fail :bad_dimensions
  spot_length = SpotSide.of(body.spot_length_mm) else fail :bad_dimensions
  if spot_length > length { fail :bad_dimensions }
  if not min_spot_mm <= body.spot_width_mm <= body.width_mm <= max_width_mm { fail :bad_dimensions }

  var rows = List<Row>(), start: Millimeters = 0
  for compartment, bulkhead in body.bulkheads {
    invariant start == front_wall(body, compartment) and has_bulkheads_in_order(body, compartment)
    invariant fills(rows, body, compartment)
    invariant every row in rows { row.front_mm + spot_length <= start }

    if not start <= bulkhead.front_mm <= length { fail :bad_bulkhead }
    if not 0 <= bulkhead.thickness_mm <= length - bulkhead.front_mm { fail :bad_bulkhead }

    add_rows(edit rows, compartment, start, bulkhead.front_mm, spot_length)
    start = bulkhead.front_mm + bulkhead.thickness_mm
  }

  add_rows(edit rows, body.bulkheads.size, start, length, spot_length)
  Floor {
    rows,
    lanes: body.width_mm / body.spot_width_mm,
    compartments: body.bulkheads.size + 1,
    spot_length_mm: spot_length,
  }
}

fn add_rows(
  edit rows: List<Row>,
  compartment: Size,
  start: Millimeters,
  end: Millimeters,
  spot_length: SpotSide,
) {
  require start <= end
  claim (rows.size - old rows.size) * min_spot_mm <= end - start
  claim rows.size == old rows.size + (end - start) / spot_length
  claim rows[..old rows.size] == old rows
  claim every n, row in rows[old rows.size..] {
    row.compartment == compartment and row.front_mm == start + n * spot_length
  }

  var front = start
  while front + spot_length <= end {
    invariant front == start + (rows.size - old rows.size) * spot_length and front <= end

    rows.push(Row { compartment, front_mm: front })
    front += spot_length
  }
}
