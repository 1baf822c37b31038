// Checks that however many problems a plan has, no call needs much more memory than its answer does.
// Outside loadplan_TRY, running out would abort the dispatcher's program.
#undef NDEBUG
#include <assert.h>
#include <stdio.h>
#include <stdlib.h>

#include "loadplan.h"

enum { TRAILERS = 2, STOPS = 200, ROWS = 100, LANES = 16, SPOTS = ROWS * LANES, SPARE_BYTES = 1 << 20 };

// Each of these is a bit, and gives a plan as many problems of one kind as it can.
enum {
  ON_DOCK = 1, TOO_HEAVY = 2, BLOCKED = 4, NO_TEMPERATURE = 8, BAD_COMPANIONS = 16, OVER_GROSS = 32,
  ALL_FAULTS = 63,
};

// loadplan_TRY is built on setjmp, which is why these aren't local variables.
static loadplan_Heap heap;
static loadplan_Plan plan;
static int faults;
static int64_t id;

// Gives a call's result, or ends the program if the call needs more memory than it's allowed.
#define WITHIN(bytes, call)                                                      \
  ({                                                                             \
    static __typeof__(call) result;                                              \
    heap.limit = heap.size + (bytes);                                            \
    if (loadplan_TRY(&heap, result = (call)) != loadplan_RETURNED) {             \
      fprintf(stderr, "faults %d, %s: %s\n", faults, #call, loadplan_stopped()); \
      exit(1);                                                                   \
    }                                                                            \
    result;                                                                      \
  })

#define LEAN(call) WITHIN(SPARE_BYTES, call)

static const loadplan_Body largest = {
    .length_mm = loadplan_max_length_mm, .width_mm = loadplan_max_width_mm,
    .spot_length_mm = loadplan_min_spot_mm, .spot_width_mm = loadplan_min_spot_mm,
};

static const loadplan_Chassis truck = {
    .kingpin_mm = 0, .trailer_group_mm = loadplan_max_length_mm, .wheelbase_mm = 4000, .fifth_wheel_mm = 800,
    .steer = {.max_kg = 7500}, .drive = {.max_kg = 11500}, .trailer_group = {.max_kg = 24000},
};

static loadplan_Spot spot_for(int64_t pallet) {
  return (loadplan_Spot){.trailer = pallet / SPOTS, .row = pallet % SPOTS / LANES, .lane = pallet % LANES};
}

static loadplan_Pallet pallet_for(int64_t pallet) {
  return (loadplan_Pallet){
      .id = pallet, .weight_kg = faults & TOO_HEAVY ? loadplan_max_pallet_kg : 1,
      .stop = faults & BLOCKED ? spot_for(pallet).row : STOPS - 1, .fruit = pallet % 2};
}

// Fills every spot, with two fruits in turn.
static void load_plan(void) {
  static int64_t route[STOPS], both_fruits[] = {0, 1};
  for (id = 0; id < STOPS; id++) route[id] = id;
  plan = LEAN(loadplan_Plan_new((loadplan_IntSlice){route, STOPS})).ok;
  for (id = 0; id < TRAILERS; id++) assert(LEAN(loadplan_Plan_add_trailer(&plan, &largest, &truck)).kind == 0);

  for (id = 0; id < 2; id++) {
    loadplan_Fruit fruit = {.id = id};
    if (faults & NO_TEMPERATURE) fruit.temperature = (loadplan_TemperatureRange){id, id};
    if (faults & BAD_COMPANIONS) fruit.bad_companions = (loadplan_IntList){.data = both_fruits, .size = 2};
    assert(LEAN(loadplan_Plan_add_fruit(&plan, &fruit)).kind == 0);
  }

  for (id = 0; id < TRAILERS * SPOTS; id++) {
    loadplan_Pallet pallet = pallet_for(id);
    loadplan_Spot spot = spot_for(id);
    assert(LEAN(loadplan_Plan_add_pallet(&plan, &pallet)).kind == 0);
    assert(LEAN(loadplan_Plan_place(&plan, id, &spot)).kind == 0);
  }
  for (id = 0; id < TRAILERS && faults & OVER_GROSS; id++) {
    assert(LEAN(loadplan_Plan_set_gross_limit(&plan, id, SPOTS - 1)).kind == 0);
  }
  if (faults & ON_DOCK) assert(LEAN(loadplan_Plan_unplace(&plan, 0)).kind == 0);
}

static void make_every_call(void) {
  // Only the spot that pallet 0 came from can be free.
  loadplan_SpotListOrRefusal spots = LEAN(loadplan_Plan_valid_spots(&plan, 0));
  assert(spots.kind == 0 && spots.ok.size == (faults & ~ON_DOCK ? 0 : 1));
  loadplan_PossibleSpotListOrRefusal offers = LEAN(loadplan_Plan_possible_spots(&plan, 0));
  assert(offers.kind == 0 && offers.ok.size == (faults & ~(ON_DOCK | TOO_HEAVY) ? 0 : 1));
  assert((LEAN(loadplan_Plan_mark_ready(&plan)).kind == 0) == (faults == 0));
  assert(LEAN(loadplan_Plan_is_ready(&plan)) == (faults == 0));

  loadplan_Pallet pallet = pallet_for(1);
  loadplan_Spot spot = spot_for(1);
  assert(LEAN(loadplan_Plan_floor(&plan, 0)).kind == 0);
  assert(LEAN(loadplan_Plan_axle_loads(&plan, 0)).kind == 0);
  assert((LEAN(loadplan_Plan_temperature(&plan, 0, 0)).kind == 0) == !(faults & NO_TEMPERATURE));
  assert(LEAN(loadplan_Plan_pallet_at(&plan, &spot)).kind == 0);
  assert(LEAN(loadplan_Plan_spot_of(&plan, 1)).kind == 0);
  assert(LEAN(loadplan_Plan_update_pallet(&plan, &pallet)).kind == 0);
  assert(LEAN(loadplan_Plan_swap(&plan, 1, 3)).kind == 0);
  assert(LEAN(loadplan_Plan_remove_pallet(&plan, 2)).kind == 0);
  assert(LEAN(loadplan_Plan_remove_gross_limit(&plan, 0)).kind == 0);

  // Exchanging works on a copy of the plan's pallets, and here has a move for each. The second call undoes the first.
  assert(WITHIN(TRAILERS * SPOTS * 1024, loadplan_Plan_exchange_loads(&plan, 0, 1)).kind == 0);
  assert(WITHIN(TRAILERS * SPOTS * 1024, loadplan_Plan_exchange_loads(&plan, 1, 0)).kind == 0);

  // This answer is large by nature. Its lists double as they grow, and are copied as they're joined.
  static size_t count;
  count = WITHIN((size_t)1 << 30, loadplan_Plan_problems(&plan)).size;
  assert((count == 0) == (faults == 0));
  assert(WITHIN(SPARE_BYTES + 6 * count * sizeof(loadplan_Problem), loadplan_Plan_problems(&plan)).size == count);
}

// The search keeps a few copies of the plan.
static void pin_and_arrange(void) {
  assert(LEAN(loadplan_Plan_pin(&plan, 1)).kind == 0);
  assert(LEAN(loadplan_Plan_is_pinned(&plan, 1)).ok);
  assert(LEAN(loadplan_Plan_unpin(&plan, 1)).kind == 0);
  assert(WITHIN(TRAILERS * SPOTS * 2048, loadplan_Plan_arrange(&plan)).kind == 0);
}

int main(void) {
  static const int cases[] = {0, ON_DOCK, TOO_HEAVY, BLOCKED, NO_TEMPERATURE, BAD_COMPANIONS, OVER_GROSS, ALL_FAULTS};
  for (size_t i = 0; i < sizeof cases / sizeof *cases; i++) {
    faults = cases[i];
    load_plan();
    make_every_call();
    if (faults == ON_DOCK || faults == BLOCKED || faults == ALL_FAULTS) pin_and_arrange();
    loadplan_free_heap(&heap);
    heap = (loadplan_Heap){0};
  }
}
