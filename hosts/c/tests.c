// Tests the library through its C header. The rules themselves are tested in Stet, so these are
// about what crosses over: layouts, refusals and who frees what.
#include <pthread.h>
#include <stdio.h>
#include <stdlib.h>
#include <string.h>

#include "loadplan.h"

#define EXPECT(condition)                                                \
  do {                                                                   \
    if (!(condition)) {                                                  \
      fprintf(stderr, "%s:%d: %s\n", __FILE__, __LINE__, #condition);    \
      exit(1);                                                           \
    }                                                                    \
  } while (0)

// In every result that can be refused, kind 0 is `ok`.
#define EXPECT_OK(call) EXPECT((call).kind == 0)
#define EXPECT_REFUSED(call, why)                                        \
  do {                                                                   \
    __auto_type result = (call);                                         \
    EXPECT(result.kind != 0 && result.failed == loadplan_Refusal_##why); \
  } while (0)

enum { SOFIA = 359, VIENNA = 43 };
enum { APPLE = 1, KIWI, LEMON };

static loadplan_Bulkhead bulkhead = {.front_mm = 6000, .thickness_mm = 100};

static const loadplan_Body reefer = {
    .length_mm = 13400, .width_mm = 2460, .spot_length_mm = 1200, .spot_width_mm = 800,
    .bulkheads = {.data = &bulkhead, .size = 1},
};

// Row 0 is over the kingpin.
static const loadplan_Chassis truck = {
    .kingpin_mm = 600, .trailer_group_mm = 10200, .wheelbase_mm = 4000, .fifth_wheel_mm = 800,
    .steer = {.empty_kg = 5000, .min_kg = 4000, .max_kg = 7500},
    .drive = {.empty_kg = 4000, .min_kg = 3000, .max_kg = 11500},
    .trailer_group = {.empty_kg = 6000, .min_kg = 0, .max_kg = 24000},
};

static void load(loadplan_Plan *plan, loadplan_Pallet pallet, loadplan_Spot spot) {
  EXPECT_OK(loadplan_Plan_add_pallet(plan, &pallet));
  EXPECT_OK(loadplan_Plan_place(plan, pallet.id, &spot));
}

// The library has to keep its own copy of the companions, since these are on the stack.
static void add_fruits(loadplan_Plan *plan) {
  int64_t companions[] = {APPLE};
  loadplan_Fruit fruits[] = {
      {.id = APPLE, .temperature = {-10, 40}},
      {.id = KIWI, .temperature = {-5, 10}, .bad_companions = {.data = companions, .size = 1}},
      {.id = LEMON, .temperature = {90, 130}},
  };
  for (size_t i = 0; i < 3; i++) EXPECT_OK(loadplan_Plan_add_fruit(plan, &fruits[i]));
  companions[0] = LEMON;
}

// Its one trailer has pallet 1 over the kingpin.
static loadplan_Plan new_plan(void) {
  int64_t route[] = {SOFIA, VIENNA};
  loadplan_PlanOrRefusal made = loadplan_Plan_new((loadplan_IntSlice){route, 2});
  EXPECT_OK(made);
  EXPECT_OK(loadplan_Plan_add_trailer(&made.ok, &reefer, &truck));
  add_fruits(&made.ok);
  load(&made.ok, (loadplan_Pallet){1, 1000, VIENNA, APPLE}, (loadplan_Spot){0, 0, 0});
  return made.ok;
}

static void test_floor(loadplan_Plan *plan) {
  loadplan_FloorOrRefusal floor = loadplan_Plan_floor(plan, 0);
  EXPECT_OK(floor);
  EXPECT(floor.ok.lanes == 3 && floor.ok.rows.size == 11);
  EXPECT(floor.ok.rows.data[5].compartment == 1 && floor.ok.rows.data[5].front_mm == 6100);
  loadplan_drop_Floor(&floor.ok);
}

static void test_axle_loads(loadplan_Plan *plan) {
  load(plan, (loadplan_Pallet){2, 1000, SOFIA, APPLE}, (loadplan_Spot){0, 4, 0});
  loadplan_AxleLoads expected[] = {{5300, 5200, 6500, 2000}, {5200, 4800, 6000, 1000}, {5000, 4000, 6000, 0}};

  loadplan_AxleLoadsListOrRefusal loads = loadplan_Plan_axle_loads(plan, 0);
  EXPECT_OK(loads);
  EXPECT(loads.ok.size == 3 && memcmp(loads.ok.data, expected, sizeof expected) == 0);
  loadplan_drop_AxleLoadsList(&loads.ok);
}

static void test_reshuffling(loadplan_Plan *plan) {
  const int64_t sscc = 386912345000000017;
  loadplan_Spot front = {0, 0, 0}, back = {0, 10, 2};
  load(plan, (loadplan_Pallet){sscc, 900, VIENNA, LEMON}, back);
  EXPECT_OK(loadplan_Plan_mark_ready(plan));
  EXPECT_REFUSED(loadplan_Plan_place(plan, sscc, &front), spot_taken);
  EXPECT(loadplan_Plan_is_ready(plan));

  EXPECT_OK(loadplan_Plan_swap(plan, 1, sscc));
  EXPECT(!loadplan_Plan_is_ready(plan));
  EXPECT(loadplan_Plan_pallet_at(plan, &front).ok.value == sscc);
  EXPECT(loadplan_Plan_spot_of(plan, 1).ok.value.row == 10);
  EXPECT(loadplan_Plan_temperature(plan, 0, 0).ok.value.min_tenths == 90);

  EXPECT_OK(loadplan_Plan_update_pallet(plan, &(loadplan_Pallet){sscc, 900, VIENNA, KIWI}));
  EXPECT(loadplan_Plan_temperature(plan, 0, 0).ok.value.min_tenths == -5);

  EXPECT_OK(loadplan_Plan_unplace(plan, 1));
  EXPECT(!loadplan_Plan_spot_of(plan, 1).ok.is_some);
  EXPECT_OK(loadplan_Plan_remove_pallet(plan, sscc));
  EXPECT(!loadplan_Plan_pallet_at(plan, &front).ok.is_some);
}

static void test_every_kind_of_problem(loadplan_Plan *plan) {
  load(plan, (loadplan_Pallet){2, 8376, SOFIA, KIWI}, (loadplan_Spot){0, 0, 1});
  load(plan, (loadplan_Pallet){3, 1, SOFIA, APPLE}, (loadplan_Spot){0, 8, 0});
  load(plan, (loadplan_Pallet){4, 1, SOFIA, LEMON}, (loadplan_Spot){0, 8, 1});
  EXPECT_OK(loadplan_Plan_add_pallet(plan, &(loadplan_Pallet){5, 1, SOFIA, APPLE}));
  load(plan, (loadplan_Pallet){6, 1, VIENNA, APPLE}, (loadplan_Spot){0, 7, 2});
  EXPECT_REFUSED(loadplan_Plan_mark_ready(plan), has_problems);

  loadplan_ProblemList problems = loadplan_Plan_problems(plan);
  const loadplan_Problem *p = problems.data;
  EXPECT(problems.size == 6);
  EXPECT(p[0].kind == loadplan_Problem_on_dock && p[0].on_dock == 5);
  EXPECT(p[1].kind == loadplan_Problem_axle && p[1].axle.axle == loadplan_Axle_drive);
  EXPECT(p[1].axle.trailer == 0 && p[1].axle.stops_made == 0 && p[1].axle.load_kg == 11501);
  EXPECT(p[2].kind == loadplan_Problem_bad_companions && p[2].bad_companions.other == 2);
  EXPECT(p[3].kind == loadplan_Problem_temperature && p[3].temperature.pallet == 3);
  EXPECT(p[4].kind == loadplan_Problem_blocked && p[4].blocked.pallet == 2 && p[4].blocked.other == 6);
  EXPECT(p[5].kind == loadplan_Problem_temperature && p[5].temperature.other == 6);
  loadplan_drop_ProblemList(&problems);
}

static void test_gross_limit(loadplan_Plan *plan) {
  EXPECT_OK(loadplan_Plan_set_gross_limit(plan, 0, 15999));
  EXPECT_REFUSED(loadplan_Plan_mark_ready(plan), has_problems);

  loadplan_ProblemList problems = loadplan_Plan_problems(plan);
  const loadplan_Problem *p = problems.data;
  EXPECT(problems.size == 1 && p[0].kind == loadplan_Problem_gross);
  EXPECT(p[0].gross.trailer == 0 && p[0].gross.gross_kg == 16000);
  loadplan_drop_ProblemList(&problems);

  EXPECT_OK(loadplan_Plan_remove_gross_limit(plan, 0));
  EXPECT_OK(loadplan_Plan_mark_ready(plan));
  EXPECT_OK(loadplan_Plan_set_gross_limit(plan, 0, loadplan_max_gross_limit_kg));
  EXPECT(!loadplan_Plan_is_ready(plan));
}

// Beside pallet 1, this one puts 12,800 kg on the drive axle. At the doors, it leaves 2,716.7 kg there.
static void test_possible_spots(loadplan_Plan *plan) {
  EXPECT_OK(loadplan_Plan_add_pallet(plan, &(loadplan_Pallet){2, 10000, VIENNA, APPLE}));
  loadplan_PossibleSpotListOrRefusal offers = loadplan_Plan_possible_spots(plan, 2);
  EXPECT_OK(offers);
  EXPECT(offers.ok.size == 32);

  loadplan_PossibleSpot first = {{0, 0, 1}, 1300}, last = {{0, 10, 2}, 284};
  EXPECT(memcmp(&offers.ok.data[0], &first, sizeof first) == 0);
  EXPECT(memcmp(&offers.ok.data[31], &last, sizeof last) == 0);
  loadplan_drop_PossibleSpotList(&offers.ok);
}

static void test_pins(loadplan_Plan *plan) {
  EXPECT_OK(loadplan_Plan_pin(plan, 1));
  EXPECT(loadplan_Plan_is_pinned(plan, 1).ok);
  EXPECT_REFUSED(loadplan_Plan_unplace(plan, 1), pallet_pinned);

  EXPECT_OK(loadplan_Plan_unpin(plan, 1));
  EXPECT(!loadplan_Plan_is_pinned(plan, 1).ok);
  EXPECT_OK(loadplan_Plan_unplace(plan, 1));
  EXPECT_REFUSED(loadplan_Plan_pin(plan, 1), pallet_on_dock);
}

static void test_arranging(loadplan_Plan *plan) {
  EXPECT_OK(loadplan_Plan_pin(plan, 1));
  EXPECT_OK(loadplan_Plan_add_pallet(plan, &(loadplan_Pallet){2, 800, SOFIA, KIWI}));
  loadplan_MoveListOrRefusal moves = loadplan_Plan_arrange(plan);
  EXPECT_OK(moves);
  const loadplan_Move *move = moves.ok.data;
  EXPECT(moves.ok.size == 1 && move->pallet == 2 && !move->from.is_some && move->to.value.row == 5);
  loadplan_drop_MoveList(&moves.ok);

  EXPECT_OK(loadplan_Plan_set_gross_limit(plan, 0, 15999));
  EXPECT_REFUSED(loadplan_Plan_arrange(plan), no_arrangement);

  EXPECT_OK(loadplan_Plan_set_gross_limit(plan, 0, 16000));
  moves = loadplan_Plan_arrange(plan);
  EXPECT_OK(moves);
  move = moves.ok.data;
  EXPECT(moves.ok.size == 1 && move->pallet == 2 && move->from.value.row == 5 && !move->to.is_some);
  loadplan_drop_MoveList(&moves.ok);
}

static void test_exchanging(loadplan_Plan *plan) {
  EXPECT_OK(loadplan_Plan_add_trailer(plan, &reefer, &truck));
  load(plan, (loadplan_Pallet){2, 800, SOFIA, KIWI}, (loadplan_Spot){1, 7, 2});
  loadplan_MoveListOrRefusal moves = loadplan_Plan_exchange_loads(plan, 0, 1);
  EXPECT_OK(moves);
  const loadplan_Move *move = moves.ok.data;
  EXPECT(moves.ok.size == 2 && move[0].pallet == 2 && move[1].pallet == 1);
  EXPECT(move->from.is_some && move->from.value.trailer == 1);
  EXPECT(move->to.is_some && move->to.value.trailer == 0 && move->to.value.row == 7 && move->to.value.lane == 2);
  loadplan_drop_MoveList(&moves.ok);

  EXPECT_OK(loadplan_Plan_pin(plan, 1));
  EXPECT_REFUSED(loadplan_Plan_exchange_loads(plan, 0, 1), pallet_pinned);
}

// Kiwis can only go behind the bulkhead, away from the apples.
static void *ask_for_kiwi_spots(void *plan) {
  for (int i = 0; i < 200; i++) {
    loadplan_SpotListOrRefusal spots = loadplan_Plan_valid_spots(plan, 2);
    EXPECT_OK(spots);
    EXPECT(spots.ok.size == 18 && spots.ok.data[0].row == 5 && spots.ok.data[17].lane == 2);
    loadplan_drop_SpotList(&spots.ok);

    loadplan_PossibleSpotListOrRefusal offers = loadplan_Plan_possible_spots(plan, 2);
    EXPECT_OK(offers);
    EXPECT(offers.ok.size == 18 && offers.ok.data[0].spot.row == 5 && offers.ok.data[17].out_kg == 0);
    loadplan_drop_PossibleSpotList(&offers.ok);
  }
  return NULL;
}

static void test_spots_from_several_threads(loadplan_Plan *plan) {
  EXPECT_OK(loadplan_Plan_add_pallet(plan, &(loadplan_Pallet){2, 800, SOFIA, KIWI}));
  pthread_t threads[4];
  for (size_t i = 0; i < 4; i++) EXPECT(pthread_create(&threads[i], NULL, ask_for_kiwi_spots, plan) == 0);
  for (size_t i = 0; i < 4; i++) EXPECT(pthread_join(threads[i], NULL) == 0);
}

static void test_wrong_numbers(loadplan_Plan *plan) {
  int64_t wrong[] = {INT64_MIN, -1, INT64_MAX};
  for (size_t i = 0; i < 3; i++) {
    loadplan_Body body = reefer;
    body.length_mm = wrong[i];
    EXPECT_REFUSED(loadplan_Plan_add_trailer(plan, &body, &truck), bad_dimensions);
    EXPECT_REFUSED(loadplan_Plan_set_gross_limit(plan, 0, wrong[i]), bad_gross_limit);
    EXPECT_REFUSED(loadplan_Plan_set_gross_limit(plan, wrong[i], 40000), unknown_trailer);
    EXPECT_REFUSED(loadplan_Plan_remove_gross_limit(plan, wrong[i]), unknown_trailer);
    EXPECT_REFUSED(loadplan_Plan_exchange_loads(plan, wrong[i], 0), unknown_trailer);
    EXPECT_REFUSED(loadplan_Plan_exchange_loads(plan, 0, wrong[i]), unknown_trailer);
    EXPECT_REFUSED(loadplan_Plan_floor(plan, wrong[i]), unknown_trailer);
    EXPECT_REFUSED(loadplan_Plan_axle_loads(plan, wrong[i]), unknown_trailer);
    EXPECT_REFUSED(loadplan_Plan_temperature(plan, 0, wrong[i]), unknown_compartment);
    EXPECT_REFUSED(loadplan_Plan_valid_spots(plan, wrong[i]), unknown_pallet);
    EXPECT_REFUSED(loadplan_Plan_possible_spots(plan, wrong[i]), unknown_pallet);
    EXPECT_REFUSED(loadplan_Plan_pin(plan, wrong[i]), unknown_pallet);
    EXPECT_REFUSED(loadplan_Plan_unpin(plan, wrong[i]), unknown_pallet);
    EXPECT_REFUSED(loadplan_Plan_is_pinned(plan, wrong[i]), unknown_pallet);
    EXPECT_REFUSED(loadplan_Plan_place(plan, 1, &(loadplan_Spot){0, wrong[i], 0}), unknown_spot);
    EXPECT_REFUSED(loadplan_Plan_add_pallet(plan, &(loadplan_Pallet){2, wrong[i], SOFIA, KIWI}), bad_weight);
  }
}

static bool has_message(loadplan_Refusal code, const char *expected) {
  loadplan_Str message = loadplan_Refusal_message(code);
  return message.size == strlen(expected) && memcmp(message.data, expected, message.size) == 0;
}

static void test_messages(void) {
  static const char *const messages[UINT8_MAX + 1] = {
      [loadplan_Refusal_bad_dimensions] = "the trailer's or the spot's size is out of range, or the spot doesn't fit",
      [loadplan_Refusal_bad_bulkhead] = "a bulkhead is outside the trailer, or isn't behind the one before it",
      [loadplan_Refusal_bad_axle_positions] = "the kingpin, the fifth wheel or an axle is out of place",
      [loadplan_Refusal_bad_axle_limits] = "an axle's limits are out of range, or the empty truck is outside them",
      [loadplan_Refusal_bad_temperature] = "the fruit's lowest temperature is above its highest",
      [loadplan_Refusal_bad_weight] = "the pallet's weight is out of range",
      [loadplan_Refusal_duplicate_fruit] = "there's already a fruit with that id",
      [loadplan_Refusal_duplicate_pallet] = "there's already a pallet with that id",
      [loadplan_Refusal_duplicate_stop] = "two stops on the route have the same id",
      [loadplan_Refusal_has_problems] = "the plan has problems, so it isn't ready",
      [loadplan_Refusal_no_common_temperature] = "no temperature suits all the fruits in that compartment",
      [loadplan_Refusal_spot_taken] = "another pallet is in that spot",
      [loadplan_Refusal_unknown_compartment] = "the trailer has no such compartment",
      [loadplan_Refusal_unknown_fruit] = "there's no such fruit",
      [loadplan_Refusal_unknown_pallet] = "there's no such pallet",
      [loadplan_Refusal_unknown_spot] = "the trailer has no such row or lane",
      [loadplan_Refusal_unknown_stop] = "that stop isn't on the route",
      [loadplan_Refusal_unknown_trailer] = "there's no such trailer",
      [loadplan_Refusal_bad_gross_limit] = "the gross limit is below the truck's empty weight, or above 300,000 kg",
      [loadplan_Refusal_pallet_on_dock] = "the pallet is on the dock, so it can't be pinned",
      [loadplan_Refusal_pallet_pinned] = "the pallet is pinned to its spot",
      [loadplan_Refusal_no_arrangement] = "no way was found to clear a truck's problems around its pinned pallets",
  };
  for (int code = 0; code <= UINT8_MAX; code++) {
    EXPECT(has_message(code, messages[code] ? messages[code] : "that isn't the code of a refusal"));
  }
}

// A dispatcher may have stored these codes, so a new one mustn't push the old ones along.
_Static_assert(loadplan_Refusal_bad_dimensions == 0 && loadplan_Refusal_unknown_trailer == 17, "a refusal moved");
_Static_assert(loadplan_Refusal_bad_gross_limit == 18 && loadplan_Refusal_pallet_on_dock == 19, "a refusal moved");
_Static_assert(loadplan_Refusal_pallet_pinned == 20 && loadplan_Refusal_no_arrangement == 21, "a refusal moved");
_Static_assert(loadplan_Problem_on_dock == 0 && loadplan_Problem_bad_companions == 4, "a problem moved");
_Static_assert(loadplan_Problem_gross == 5, "a problem moved");

int main(void) {
  void (*tests[])(loadplan_Plan *) = {
      test_floor,
      test_axle_loads,
      test_reshuffling,
      test_every_kind_of_problem,
      test_gross_limit,
      test_possible_spots,
      test_pins,
      test_arranging,
      test_exchanging,
      test_spots_from_several_threads,
      test_wrong_numbers,
  };

  for (size_t i = 0; i < sizeof tests / sizeof *tests; i++) {
    loadplan_Plan plan = new_plan();
    tests[i](&plan);
    loadplan_drop_Plan(&plan);
  }
  test_messages();
}
