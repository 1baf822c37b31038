fn reefer(bulkheads: [Bulkhead] = []) -> Body {
  Body { length_mm: 13_400, width_mm: 2_460, spot_length_mm: 1_200, spot_width_mm: 800, bulkheads }
}

fn wall(front_mm: Int, thickness_mm: Int) -> Bulkhead { Bulkhead { front_mm, thickness_mm } }

test "a standard reefer takes 33 Euro pallets lengthwise, or 32 crosswise" {
  lengthwise = lay_out(reefer())
  expect lengthwise.rows.size == 11 and lengthwise.lanes == 3
  expect lengthwise.rows[10] == Row { compartment: 0, front_mm: 12_000 }

  crosswise = lay_out(Body { ..reefer(), spot_length_mm: 800, spot_width_mm: 1_200 })
  expect crosswise.rows.size == 16 and crosswise.lanes == 2
}

test "rows start again behind a bulkhead" {
  rows = lay_out(reefer([wall(2_500, 100)])).rows
  expect rows.size == 11
  expect rows[1] == Row { compartment: 0, front_mm: 1_200 }
  expect rows[2] == Row { compartment: 1, front_mm: 2_600 }
  expect rows[10] == Row { compartment: 1, front_mm: 12_200 }
}

test "a compartment that's too short for a pallet has no rows, and keeps its number" {
  expect lay_out(reefer([wall(1_199, 0)])).rows[0] == Row { compartment: 1, front_mm: 1_199 }
}

test "impossible sizes are refused" {
  body = each(
    Body { ..reefer(), length_mm: each(Int.min_value(), 0, 1_199, 30_001) },
    Body { ..reefer(), width_mm: each(-1, 799, 5_001) },
    Body { ..reefer(), spot_length_mm: each(0, 120, 299, 13_401) },
    Body { ..reefer(), spot_width_mm: each(0, 80, 299, 2_461) },
  )
  expect lay_out(body) fails :bad_dimensions
}

test "bulkheads have to be inside the trailer, and in order" {
  bad = each(wall(-1, 0), wall(13_401, 0), wall(13_400, 1), wall(9, -1), wall(9, Int.max_value()))
  expect lay_out(reefer([bad])) fails :bad_bulkhead
  expect lay_out(reefer([wall(5_000, 100), wall(5_099, 100)])) fails :bad_bulkhead
}

test "rows stay inside their compartments, and no more would fit" (
  a: Millimeters,
  b: Millimeters,
  thickness: u8,
  spot_length: SpotSide,
) {
  first = wall(min(a, b) / 2, thickness)
  second = wall(max(a, b) / 2 + thickness, 50)
  rows =
    lay_out(Body { ..reefer([first, second]), length_mm: 30_000, spot_length_mm: spot_length }).rows

  for compartment, (start, end) in [
    (0, first.front_mm),
    (first.front_mm + thickness, second.front_mm),
    (second.front_mm + 50, 30_000),
  ] {
    fronts = rows.filter(row => row.compartment == compartment).map(row => Int(row.front_mm))
    expect fronts == List.filled_by((end - start) / spot_length, n => start + n * spot_length)
  }

  expect rows.map(row => row.front_mm).is_sorted()
}
