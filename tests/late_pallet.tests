// Arranging a convoy that was ready, after adding one pallet that can't travel with any of its own.

import random
import /loadplan { Plan }
import ./samples {
  cherries, cherry, lemon, lemons, load_rows, new_pallet, nth_spot, readme_plan, reefers, route_of,
  spot,
}

test "a late pallet takes at most twice the moves of sharing out one truck's load" {
  (trucks, per_truck, step_kg) = each((20, 31, 0), (20, 31, 37), (6, 27, 37))
  var plan = readme_plan(reefers(trucks), route_of(1), [cherries, lemons])
  pallets =
    List.filled_by(trucks * per_truck, id => new_pallet(id, 600 + step_kg * id % 101, 0, cherry))
  for trailer in 0..trucks {
    load_rows(edit plan, trailer, pallets[trailer * per_truck..(trailer + 1) * per_truck])
  }

  plan.mark_ready()
  plan.add_pallet(new_pallet(999, 600, 0, lemon))
  expect plan.arrange().size <= 2 * (per_truck + 1)
  plan.mark_ready()
}

// Each truck is filled from the front. The one numbered `spare` is all for the first stop, so that
// its pallets can go at the back of any other.
fn draw_convoy(
  trucks: Int,
  spare: Int,
  stops: Size,
  bulkheads_mm: [Int],
  edit rng: random.Rng,
) -> Plan {
  var plan = readme_plan(reefers(trucks, bulkheads_mm), route_of(stops), [cherries, lemons])
  for trailer in 0..trucks {
    count = 33 - Int(33).ceil_div(trucks) - rng.below(2)
    pallets = List.filled_by(count, n => {
      stop = if trailer == spare { 0 } else { (count - 1 - n) * stops / count }
      new_pallet(33 * trailer + n, rng.between(550, 700), stop, cherry)
    })

    load_rows(edit plan, trailer, pallets)
  }

  plan.mark_ready()
  plan
}

// Moves the pallets of a truck's last compartment to the other trucks' first free spots, as a
// dispatcher would. Returns how many there were.
fn share_out_by_hand(edit plan: Plan, spare: Int) -> Int {
  floor = plan.floor(spare)
  var moved = 0
  for n in 0..33 {
    from = nth_spot(spare, n)
    if floor.rows[from.row].compartment < floor.compartments - 1 { continue }
    id = plan.pallet_at(from) else continue
    plan.place(id, plan.valid_spots(id).filter(to => to.trailer != spare)[0])
    moved += 1
  }

  moved
}

const layouts: List<List<Int>> = [[], [6_000], [4_800, 9_700]]

test "so it does with other trucks, stops, bulkheads and gross limits" {
  (trucks, bulkheads_mm) = (each(5, 8, 11, 14, 17, 20), layouts[each(0..3)])
  (stops, has_limits) = (each(1, 4), each(false, true))
  var rng = random.new(trucks)
  spare = rng.below(trucks)
  var plan = draw_convoy(trucks, spare, stops, bulkheads_mm, edit rng)
  plan.add_pallet(new_pallet(999, 600, 0, lemon))

  var by_hand = copy plan
  moves_by_hand = share_out_by_hand(edit by_hand, spare) + 1
  by_hand.place(999, spot(spare, 10, 1))
  by_hand.mark_ready()
  if has_limits {
    for trailer in 0..trucks {
      (was, now) = (plan.axle_loads(trailer)[0], by_hand.axle_loads(trailer)[0])
      plan.set_gross_limit(trailer, 15_050 + max(was.cargo_kg, now.cargo_kg))
    }
  }

  expect plan.arrange().size <= 2 * moves_by_hand
  plan.mark_ready()
}
