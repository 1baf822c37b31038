// Arranging convoys whose pinned pallets overload the drive axles, until more go in at the back.

import /loadplan { Plan }
import ./samples { cherry, load, new_pallet, readme_convoy, spot }

// Each truck has 18 pallets pinned at the front, and needs three more in its last row.
fn half_loaded(trucks: Int) -> Plan {
  var plan = readme_convoy(trucks)
  for id in 0..18 * trucks {
    load(edit plan, new_pallet(id, 800, 0, cherry), spot(id / 18, id % 18 / 3, id % 3))
    plan.pin(id)
  }

  plan
}

test "the dock is shared among the trucks that need it" {
  trucks = each(1..=20)
  var plan = half_loaded(trucks)
  for id in 18 * trucks..21 * trucks { plan.add_pallet(new_pallet(id, 800, 0, cherry)) }

  expect plan.arrange().size == 3 * trucks
  plan.mark_ready()
}
