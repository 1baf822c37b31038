import /loadplan { Plan }
import ./samples { convoy, load, munich, new_fruit, new_pallet, reefer, sofia, spot, truck }

fn ready_plan() -> Plan {
  var plan = convoy()
  load(edit plan, new_pallet(1, stop: munich), spot(0, 0, 0))
  load(edit plan, new_pallet(2, stop: sofia), spot(0, 1, 0))
  expect not plan.is_ready()
  plan.mark_ready()
  plan
}

test "a plan is only marked ready while it has no problems" {
  var plan = ready_plan()
  expect plan.is_ready()

  plan.swap(1, 2)
  expect plan.mark_ready() fails :has_problems
  expect not plan.is_ready()

  plan.swap(1, 2)
  expect not plan.is_ready()
  plan.mark_ready()
  expect plan.is_ready()
}

test "every edit takes the mark off, even a harmless one" {
  var plan = ready_plan()
  match each(0..11) {
    0 => _ = plan.add_trailer(reefer(), truck())
    1 => plan.add_fruit(new_fruit(9, 0, 0))
    2 => plan.add_pallet(new_pallet(3))
    3 => plan.update_pallet(new_pallet(1, 801))
    4 => plan.remove_pallet(2)
    5 => plan.place(2, spot(0, 2, 0))
    6 => plan.unplace(2)
    7 => plan.set_gross_limit(0, 40_000)
    8 => plan.remove_gross_limit(0)
    9 => _ = plan.arrange()
    else => plan.swap(1, 1)
  }

  expect not plan.is_ready()
}

test "an edit that's refused leaves the mark on" {
  var plan = ready_plan()
  expect plan.place(2, spot(0, 0, 0)) fails :spot_taken
  expect plan.update_pallet(new_pallet(1, 0)) fails :bad_weight
  expect plan.is_ready()
}
