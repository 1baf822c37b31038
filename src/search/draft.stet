// One truck's load, as the search tries it out. A draft never has two pallets in conflict, but it
// may be out of balance or overweight, and knows by how much.

import ../axles { Cargo, ValidChassis, axle_out_kg, can_bear, empty_kg, max_out_kg }
import ../floor { max_spots }
import ../loading { LoadKg, Sides, can_reach, sides_of }
import ../pallet { Goods, Stowed }
import ../trailer { Position, Trailer }
import ./effort { Effort }

// What the search may do with a pallet.
pub type Freedom =
  // It's pinned or out of reach.
  | stays_put
  // It's in an open position, but is being kept there to save a move.
  | held
  | stays_aboard
  | free

// A pallet as the search sees it, on a truck or on the dock. ../pallet.stet lists its other forms.
pub data Piece { goods: read Goods, freedom: Freedom }

pub fn Piece.may_move(self) -> Bool { @freedom is :stays_aboard | :free }

pub data Placed { piece: Piece, position: Position }

fn Placed.stowed(self) -> Stowed { Stowed { goods: @piece.goods, position: @position } }

// What's the same in every draft of a truck.
pub data Truck {
  trailer: read Trailer,
  // The positions that are in reach and have no pin, row by row.
  open: List<Position>,
  pinned: Sides,
  had_problems: Bool,
}

pub fn Truck.new(number: Int, trailer: Trailer, pins: [Stowed], had_problems: Bool) -> Truck {
  from trailer
  proved require pins.size <= max_spots

  open = trailer.positions(number)
    .filter(position => can_reach(pins, position) and pins.all(pin => pin.position != position))
  Truck { trailer, open, pinned: sides_of(trailer.floor.lanes, pins), had_problems }
}

// No load that's heavier than this can be arranged.
pub fn Truck.capacity_kg(self) -> Int {
  chassis = @trailer.chassis
  (wheelbase_mm, ahead_mm) = (chassis.wheelbase_mm, chassis.fifth_wheel_mm)
  var kingpin_kg = chassis.drive.payload_kg() * wheelbase_mm / (wheelbase_mm - ahead_mm)
  if ahead_mm > 0 {
    kingpin_kg = min(kingpin_kg, chassis.steer.payload_kg() * wheelbase_mm / ahead_mm)
  }

  axles_kg = kingpin_kg + chassis.trailer_group.payload_kg()
  limit_kg = @trailer.gross_limit_kg else return axles_kg
  min(axles_kg, limit_kg - empty_kg(chassis))
}

// The kilograms by which a load breaks its limits, added up over the gross weight, the sides, and
// each axle on each leg of the route. It's 0 just when they all hold.
pub type Strain = Size

// The load is in order from the last stop to the first, so that one pass weighs it for every stop.
pub type Draft {
  pub readonly truck: read Truck,
  pub readonly load: List<Placed> = [],
  pub readonly cargo_kg: LoadKg = 0,
  pub readonly strain: Strain = 0,
} where load.size <= max_spots

pub fn Draft.new(truck: Truck) -> Draft { Draft { truck } }

// A truck that had no problems may have a strain too, from its sides, so long as it's left alone.
pub fn Draft.is_troubled(self) -> Bool { @truck.had_problems and @strain > 0 }

pub fn Draft.has_free_spot(self) -> Bool {
  @load.count(placed => placed.piece.freedom != :stays_put) < @truck.open.size
}

pub fn Draft.could_do_better(self, dock: [Piece]) -> Bool {
  @is_troubled() or (not dock.is_empty() and @has_free_spot())
}

// Returns the index in the load of any piece that's at the position.
pub fn Draft.find(self, position: Position) -> Size? {
  claim if result is some(index) { index < @load.size }

  @load.find_where(placed => placed.position.spot == position.spot)
}

// Returns a draft that has this piece, or nothing, in place of whatever is at the position. It's
// none if that would leave a conflict, or move a piece that's held.
pub fn Draft.replaced(
  take self,
  position: Position,
  take piece: Piece?,
  edit effort: Effort,
) -> Draft? {
  @count_edit(edit effort)
  if @lift(position)?.freedom == :held { return none }
  if not @put(position, piece, edit effort) { return none }
  @weigh()
  self
}

// The same, for two of its own positions that swap whatever they have.
pub fn Draft.swapped(take self, a: Position, b: Position, edit effort: Effort) -> Draft? {
  @count_edit(edit effort)
  from_a = @lift(a)
  from_b = @lift(b)
  if from_a?.freedom == :held or from_b?.freedom == :held { return none }
  if not (@put(b, from_a, edit effort) and @put(a, from_b, edit effort)) { return none }
  @weigh()
  self
}

// Takes off the pieces that may move and that `is_chosen` picks.
pub fn Draft.unload(edit self, is_chosen: pure fn(Placed) -> Bool) -> List<Piece> {
  taken = @load.filter(placed => placed.piece.may_move() and is_chosen(placed))
  @load.retain(placed => not (placed.piece.may_move() and is_chosen(placed)))
  @weigh()
  taken.map(placed => placed.piece)
}

pub fn Draft.hold(edit self) {
  for edit placed in @load {
    if placed.piece.may_move() { placed.piece.freedom = :held }
  }
}

// Whether the goods can travel with all that's in the compartment.
pub fn Draft.suits(self, compartment: Size, goods: Goods, edit effort: Effort) -> Bool {
  effort.count_pass(@load.size)
  var checked_fruit: Int? = none
  for other in @load {
    fruit = other.piece.goods.fruit
    if other.position.compartment != compartment or fruit.id == checked_fruit { continue }

    effort.count_pass(max(fruit.bad_companions.size, goods.fruit.bad_companions.size))
    if not fruit.can_travel_with(goods.fruit) { return false }
    checked_fruit = fruit.id
  }

  true
}

// Copying, searching and weighing the load take about as long as four plain passes, and an
// allocation.
fn Draft.count_edit(self, edit effort: Effort) { effort.count_pass(4 * @load.size + 60) }

fn Draft.lift(edit self, position: Position) -> Piece? {
  index = try @find(position)
  @load.remove(index).piece
}

// Puts any piece in a free position, and then has it change places with each that it blocks or is
// blocked by. The same positions end up full, but in unloading order. If this returns false, the
// draft has to be thrown away.
fn Draft.put(edit self, position: Position, take piece: Piece?, edit effort: Effort) -> Bool {
  var mover = Placed { piece: piece else return true, position }
  if @load.size == max_spots { return false }

  effort.count_pass(@load.size)
  rank =
    @load.partition_point(other => other.piece.goods.stop_index >= mover.piece.goods.stop_index)
  for index in 0..rank {
    if mover.stowed().is_blocked_by(@load[index].stowed())
        and not @trade(index, edit mover.position, edit effort) {
      return false
    }
  }

  for index in reverse rank..@load.size {
    if @load[index].stowed().is_blocked_by(mover.stowed())
        and not @trade(index, edit mover.position, edit effort) {
      return false
    }
  }

  if not @suits(mover.position.compartment, mover.piece.goods, edit effort) { return false }
  @load.insert(rank, mover)
  true
}

// Moves a piece into the gap if it may go there, so that the gap is then where the piece was.
fn Draft.trade(edit self, index: Size, edit gap: Position, edit effort: Effort) -> Bool {
  from constants
  require index < @load.size
  claim @load.size == old @load.size

  placed = @load[index]
  if not placed.piece.may_move() { return false }
  if gap.compartment != placed.position.compartment
      and not @suits(gap.compartment, placed.piece.goods, edit effort) {
    return false
  }

  swap(edit @load[index].position, edit gap)
  true
}

fn Draft.weigh(edit self) {
  trailer = @truck.trailer
  var kg = 0, moment = 0, sides = Sides {}, axles_kg = 0
  for index, placed in @load {
    invariant 0 <= axles_kg <= index * 3 * max_out_kg

    goods = placed.piece.goods
    kg += goods.weight_kg
    moment += goods.weight_kg * placed.position.middle_half_mm
    sides = sides.plus(trailer.floor.lanes, placed.stowed())
    if @load.get(index + 1)?.piece.goods.stop_index != goods.stop_index {
      axles_kg += axles_out_kg(trailer.chassis, Cargo { kg, moment })
    }
  }

  gross_kg = empty_kg(trailer.chassis) + kg
  over_kg = max(0, gross_kg - (trailer.gross_limit_kg else gross_kg))
  @cargo_kg = kg
  @strain = axles_kg + over_kg + sides.excess_kg(@truck.pinned)
}

fn axles_out_kg(chassis: ValidChassis, cargo: Cargo) -> Int {
  claim 0 <= result <= 3 * max_out_kg

  if can_bear(chassis, cargo) { return 0 }
  axle_out_kg(chassis, :steer, cargo)
    + axle_out_kg(chassis, :drive, cargo)
    + axle_out_kg(chassis, :trailer_group, cargo)
}
