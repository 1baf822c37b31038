// Checks that a plan with a great many problems can still be worked on with little memory to spare.
// Outside loadplan_TRY, running out would abort the dispatcher's program.
#undef NDEBUG
#include <assert.h>
#include <stdio.h>
#include <stdlib.h>

#include "loadplan.h"

enum { ROWS = 100, LANES = 16, SPOTS = ROWS * LANES, SPARE_BYTES = 1 << 20 };

static loadplan_Heap heap;

// Gives a call's result, or ends the program if the call needs more memory than it's allowed.
#define WITHIN(bytes, call)                                             \
  ({                                                                    \
    static __typeof__(call) result;                                     \
    heap.limit = heap.size + (bytes);                                   \
    if (loadplan_TRY(&heap, result = (call)) != loadplan_RETURNED) {    \
      fprintf(stderr, "%s: %s\n", #call, loadplan_stopped());           \
      exit(1);                                                          \
    }                                                                   \
    result;                                                             \
  })

#define LEAN(call) WITHIN(SPARE_BYTES, call)

static const loadplan_Body largest = {
    .length_mm = loadplan_max_length_mm, .width_mm = loadplan_max_width_mm,
    .spot_length_mm = loadplan_min_spot_mm, .spot_width_mm = loadplan_min_spot_mm,
};

static const loadplan_Chassis truck = {
    .kingpin_mm = 0, .trailer_group_mm = loadplan_max_length_mm, .wheelbase_mm = 4000, .fifth_wheel_mm = 800,
    .steer = {.max_kg = 7500}, .drive = {.max_kg = 11500}, .trailer_group = {.max_kg = 24000},
};

static loadplan_Plan plan;
static int64_t id;

// The largest trailer is full of a fruit that names itself as a bad companion.
int main(void) {
  int64_t route[] = {0}, itself[] = {0};
  plan = LEAN(loadplan_Plan_new((loadplan_IntSlice){route, 1})).ok;
  assert(LEAN(loadplan_Plan_add_trailer(&plan, &largest, &truck)).kind == 0);
  assert(LEAN(loadplan_Plan_add_fruit(&plan, &(loadplan_Fruit){.bad_companions = {itself, 1, 0}})).kind == 0);
  for (id = 0; id < SPOTS; id++) {
    assert(LEAN(loadplan_Plan_add_pallet(&plan, &(loadplan_Pallet){.id = id, .weight_kg = 1})).kind == 0);
    assert(LEAN(loadplan_Plan_place(&plan, id, &(loadplan_Spot){0, id / LANES, id % LANES})).kind == 0);
  }

  loadplan_NothingOrRefusal marked = LEAN(loadplan_Plan_mark_ready(&plan));
  assert(marked.kind != 0 && marked.failed == loadplan_Refusal_has_problems);
  loadplan_free_heap(&heap);
}
