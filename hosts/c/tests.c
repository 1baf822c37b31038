// Tests the library through its C header. The rules themselves are tested in Stet, so these are
// about what crosses over: layouts, refusals and who frees what.
#include <stdio.h>
#include <stdlib.h>

#include "loadplan.h"

#define EXPECT(condition)                                           \
  do {                                                              \
    if (!(condition)) {                                             \
      fprintf(stderr, "%s:%d: %s\n", __FILE__, __LINE__, #condition); \
      exit(1);                                                      \
    }                                                               \
  } while (0)

// In every result that can be refused, kind 0 is `ok`.
#define EXPECT_OK(call) EXPECT((call).kind == 0)
#define EXPECT_REFUSED(call, why)                                       \
  do {                                                                  \
    __auto_type result = (call);                                        \
    EXPECT(result.kind != 0 && result.failed == loadplan_Refusal_##why); \
  } while (0)

enum { SOFIA = 359, VIENNA = 43 };

static loadplan_Bulkhead bulkhead = {.front_mm = 6000, .thickness_mm = 100};

static const loadplan_Body reefer = {
    .length_mm = 13400, .width_mm = 2460, .spot_length_mm = 1200, .spot_width_mm = 800,
    .bulkheads = {.data = &bulkhead, .size = 1},
};

// Row 0 is over the kingpin.
static const loadplan_Chassis truck = {
    .kingpin_mm = 600, .trailer_group_mm = 10200, .wheelbase_mm = 4000, .fifth_wheel_mm = 800,
    .steer = {.empty_kg = 5000, .min_kg = 4000, .max_kg = 7500},
    .drive = {.empty_kg = 4000, .min_kg = 3000, .max_kg = 11500},
    .trailer_group = {.empty_kg = 6000, .min_kg = 0, .max_kg = 24000},
};

static loadplan_Plan new_plan(void) {
  int64_t route[] = {SOFIA, VIENNA};
  loadplan_PlanOrRefusal made = loadplan_Plan_new((loadplan_IntSlice){route, 2});
  EXPECT_OK(made);
  EXPECT_OK(loadplan_Plan_add_trailer(&made.ok, &reefer, &truck));
  return made.ok;
}

static void test_floor(loadplan_Plan *plan) {
  loadplan_FloorOrRefusal floor = loadplan_Plan_floor(plan, 0);
  EXPECT_OK(floor);
  EXPECT(floor.ok.lanes == 3 && floor.ok.rows.size == 11);
  EXPECT(floor.ok.rows.data[5].compartment == 1 && floor.ok.rows.data[5].front_mm == 6100);
  loadplan_drop_Floor(&floor.ok);
}

static void test_wrong_numbers(loadplan_Plan *plan) {
  int64_t wrong[] = {INT64_MIN, -1, INT64_MAX};
  for (size_t i = 0; i < 3; i++) {
    loadplan_Body body = reefer;
    body.length_mm = wrong[i];
    EXPECT_REFUSED(loadplan_Plan_add_trailer(plan, &body, &truck), bad_dimensions);
    EXPECT_REFUSED(loadplan_Plan_floor(plan, wrong[i]), unknown_trailer);
  }
}

int main(void) {
  void (*tests[])(loadplan_Plan *) = {
      test_floor,
      test_wrong_numbers,
  };

  for (size_t i = 0; i < sizeof tests / sizeof *tests; i++) {
    loadplan_Plan plan = new_plan();
    tests[i](&plan);
    loadplan_drop_Plan(&plan);
  }
}
