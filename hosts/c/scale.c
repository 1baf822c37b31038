// Runs the library on a very long convoy and on the largest trailer that it accepts, and prints how
// long the calls take. With the argument `arrange`, it holds arranging to its time limits instead.
#undef NDEBUG
#include <assert.h>
#include <stdio.h>
#include <string.h>
#include <time.h>

#include "loadplan.h"

enum { MAX_STOPS = 200, FRUIT = 1 };

static const loadplan_Body largest = {
    .length_mm = loadplan_max_length_mm, .width_mm = loadplan_max_width_mm,
    .spot_length_mm = loadplan_min_spot_mm, .spot_width_mm = loadplan_min_spot_mm,
};

static double now_ms(void) { return 1000.0 * (double)clock() / CLOCKS_PER_SEC; }

// The kingpin and the axle group are at the trailer's ends, so each takes half of an even load.
static loadplan_Plan new_plan(int64_t stops, int64_t trailers, loadplan_Body body) {
  int64_t route[MAX_STOPS];
  for (int64_t i = 0; i < stops; i++) route[i] = i;
  loadplan_PlanOrRefusal made = loadplan_Plan_new((loadplan_IntSlice){route, (size_t)stops});
  assert(made.kind == 0);

  loadplan_AxleLimits limits = {.empty_kg = 20000, .min_kg = 0, .max_kg = loadplan_max_axle_kg};
  loadplan_Chassis chassis = {
      .kingpin_mm = 0, .trailer_group_mm = body.length_mm, .wheelbase_mm = loadplan_max_length_mm,
      .fifth_wheel_mm = 0, .steer = limits, .drive = limits, .trailer_group = limits,
  };
  for (int64_t i = 0; i < trailers; i++) assert(loadplan_Plan_add_trailer(&made.ok, &body, &chassis).kind == 0);
  assert(loadplan_Plan_add_fruit(&made.ok, &(loadplan_Fruit){.id = FRUIT}).kind == 0);
  return made.ok;
}

// Exchanges two trucks' loads, and then puts them back.
static void exchange_twice(loadplan_Plan *plan, int64_t first, int64_t second, int64_t pallets) {
  double start = now_ms();
  for (int i = 0; i < 2; i++) {
    loadplan_MoveListOrRefusal moves = loadplan_Plan_exchange_loads(plan, first, second);
    assert(moves.kind == 0 && moves.ok.size == (size_t)pallets);
    loadplan_drop_MoveList(&moves.ok);
  }
  printf("      exchange_loads: %d moves in %.2f ms\n", (int)pallets, (now_ms() - start) / 2);
}

// Fills every spot, with the last stop's pallets at the front.
static void run(int64_t stops, int64_t trailers, loadplan_Body body, int64_t weight_kg) {
  int64_t rows = body.length_mm / body.spot_length_mm, lanes = body.width_mm / body.spot_width_mm;
  int64_t per_trailer = rows * lanes, count = trailers * per_trailer;
  loadplan_Plan plan = new_plan(stops, trailers, body);

  double slowest_search = 0, slowest_offer = 0;
  for (int64_t id = 0; id < count; id++) {
    int64_t index = id / trailers;
    loadplan_Spot spot = {.trailer = id % trailers, .row = index / lanes, .lane = index % lanes};
    loadplan_Pallet pallet = {id, weight_kg, stops - 1 - index * stops / per_trailer, FRUIT};
    assert(loadplan_Plan_add_pallet(&plan, &pallet).kind == 0);

    if (id % (count / 8) == 0) {
      double start = now_ms();
      loadplan_SpotListOrRefusal spots = loadplan_Plan_valid_spots(&plan, id);
      double took = now_ms() - start;
      if (took > slowest_search) slowest_search = took;
      assert(spots.kind == 0 && spots.ok.size == (size_t)(count - id));
      loadplan_drop_SpotList(&spots.ok);

      start = now_ms();
      loadplan_PossibleSpotListOrRefusal offers = loadplan_Plan_possible_spots(&plan, id);
      took = now_ms() - start;
      if (took > slowest_offer) slowest_offer = took;
      assert(offers.kind == 0 && offers.ok.size == (size_t)(count - id));
      loadplan_drop_PossibleSpotList(&offers.ok);
    }
    assert(loadplan_Plan_place(&plan, id, &spot).kind == 0);
  }

  double start = now_ms();
  assert(loadplan_Plan_mark_ready(&plan).kind == 0);
  printf("%5d pallets, %3d trailers, %3d stops: valid_spots %.2f ms, possible_spots %.2f ms, mark_ready %.2f ms\n",
         (int)count, (int)trailers, (int)stops, slowest_search, slowest_offer, now_ms() - start);
  if (trailers > 1) exchange_twice(&plan, 0, trailers - 1, 2 * per_trailer);

  // The heaviest pallets still add up exactly, and overload the first trailer.
  for (int64_t id = 0; id < count; id += trailers) {
    assert(loadplan_Plan_update_pallet(&plan, &(loadplan_Pallet){id, loadplan_max_pallet_kg, 0, FRUIT}).kind == 0);
  }
  loadplan_AxleLoadsListOrRefusal loads = loadplan_Plan_axle_loads(&plan, 0);
  int64_t cargo_kg = per_trailer * loadplan_max_pallet_kg;
  assert(loads.kind == 0 && loads.ok.data[0].cargo_kg == cargo_kg);
  assert(loads.ok.data[0].drive_kg == 20000 + cargo_kg / 2);
  assert(loadplan_Plan_mark_ready(&plan).kind != 0);

  // Pallet 0 can only stay where it is. The drive axle and the axle group are equally far over.
  loadplan_PossibleSpotListOrRefusal offers = loadplan_Plan_possible_spots(&plan, 0);
  assert(offers.kind == 0 && offers.ok.size == 1);
  assert(offers.ok.data[0].out_kg == 20000 + cargo_kg / 2 - loadplan_max_axle_kg);

  assert(loadplan_Plan_set_gross_limit(&plan, 0, loadplan_max_gross_limit_kg).kind == 0);
  loadplan_ProblemList problems = loadplan_Plan_problems(&plan);
  assert(problems.data[0].kind == loadplan_Problem_gross && problems.data[0].gross.gross_kg == 60000 + cargo_kg);

  loadplan_drop_ProblemList(&problems);
  loadplan_drop_PossibleSpotList(&offers.ok);
  loadplan_drop_AxleLoadsList(&loads.ok);
  loadplan_drop_Plan(&plan);
}

// Returns how many pallets are left on the dock.
static size_t arrange(const char *name, loadplan_Plan plan, double limit_ms) {
  double start = now_ms();
  loadplan_MoveListOrRefusal moves = loadplan_Plan_arrange(&plan);
  double took = now_ms() - start;
  assert(moves.kind == 0);
  printf("arrange, %s: %zu moves in %.0f ms\n", name, moves.ok.size, took);
  assert(took < limit_ms);

  loadplan_ProblemList problems = loadplan_Plan_problems(&plan);
  size_t left = problems.size;
  for (size_t i = 0; i < left; i++) assert(problems.data[i].kind == loadplan_Problem_on_dock);
  loadplan_drop_ProblemList(&problems);
  loadplan_drop_MoveList(&moves.ok);
  loadplan_drop_Plan(&plan);
  return left;
}

// README.md's trucks, with ten stops and three fruits that can't mix.
static loadplan_Plan mixed_convoy(int64_t trucks, int64_t pallets) {
  enum { CHERRY = 10, APPLE, LEMON };
  loadplan_Body body = {.length_mm = 13400, .width_mm = 2460, .spot_length_mm = 1200, .spot_width_mm = 800};
  loadplan_Chassis chassis = {
      .kingpin_mm = 1500, .trailer_group_mm = 9200, .wheelbase_mm = 3700, .fifth_wheel_mm = 600,
      .steer = {5400, 4000, 7500}, .drive = {3500, 3000, 11500}, .trailer_group = {6100, 0, 24000},
  };
  loadplan_Plan plan = new_plan(10, 0, body);
  for (int64_t i = 0; i < trucks; i++) {
    assert(loadplan_Plan_add_trailer(&plan, &body, &chassis).kind == 0);
    assert(loadplan_Plan_set_gross_limit(&plan, i, 40000).kind == 0);
  }

  int64_t cherry = CHERRY;
  loadplan_Fruit fruits[] = {
      {.id = CHERRY, .temperature = {0, 40}},
      {.id = APPLE, .temperature = {0, 40}, .bad_companions = {.data = &cherry, .size = 1}},
      {.id = LEMON, .temperature = {100, 130}},
  };
  for (size_t i = 0; i < 3; i++) assert(loadplan_Plan_add_fruit(&plan, &fruits[i]).kind == 0);
  for (int64_t id = 0; id < pallets; id++) {
    loadplan_Pallet pallet = {id, 600 + 37 * id % 251, id % 10, fruits[id % 3].id};
    assert(loadplan_Plan_add_pallet(&plan, &pallet).kind == 0);
  }
  return plan;
}

// The dock has a pallet for each of 1,600 spots. Each fruit is a bad companion of the next.
static loadplan_Plan largest_load(int64_t lightest_kg, int64_t fruits) {
  loadplan_Plan plan = new_plan(MAX_STOPS, 1, largest);
  for (int64_t last = FRUIT; last < FRUIT + fruits - 1; last++) {
    loadplan_Fruit fruit = {.id = last + 1, .bad_companions = {.data = &last, .size = 1}};
    assert(loadplan_Plan_add_fruit(&plan, &fruit).kind == 0);
  }
  for (int64_t id = 0; id < 1600; id++) {
    loadplan_Pallet pallet = {id, lightest_kg + 37 * id % 51, id % MAX_STOPS, FRUIT + id % fruits};
    assert(loadplan_Plan_add_pallet(&plan, &pallet).kind == 0);
  }
  return plan;
}

// The largest trailer is full, and just at its axles' limits, until its last pallet is corrected.
static loadplan_Plan corrected_load(int64_t weight_kg, int64_t fruit) {
  loadplan_Plan plan = new_plan(MAX_STOPS, 1, largest);
  assert(loadplan_Plan_add_fruit(&plan, &(loadplan_Fruit){.id = FRUIT + 1, .temperature = {100, 130}}).kind == 0);
  for (int64_t id = 0; id < 1600; id++) {
    assert(loadplan_Plan_add_pallet(&plan, &(loadplan_Pallet){id, 100, (1599 - id) / 8, FRUIT}).kind == 0);
    assert(loadplan_Plan_place(&plan, id, &(loadplan_Spot){0, id / 16, id % 16}).kind == 0);
  }
  assert(loadplan_Plan_mark_ready(&plan).kind == 0);
  assert(loadplan_Plan_update_pallet(&plan, &(loadplan_Pallet){1599, weight_kg, 0, fruit}).kind == 0);
  return plan;
}

static void time_arranging(void) {
  assert(arrange("21 trucks", mixed_convoy(21, 660), 2000) == 0);
  assert(arrange("500 trucks", mixed_convoy(500, 15700), 10000) == 0);
  assert(arrange("largest trailer", largest_load(74, 1), 10000) == 0);

  // It searches longest when not all can be loaded. The axles take 160 t, which is the lightest 1,326
  // of the heavier pallets, and 1,067 pallets are of the first or the third fruit.
  assert(arrange("largest trailer, too heavy", largest_load(100, 1), 10000) == 1600 - 1326);
  assert(arrange("largest trailer, three fruits", largest_load(50, 3), 10000) == 1600 - 1067);

  // Every other pallet is considered before the one that has to come off.
  assert(arrange("largest trailer, one reweighed", corrected_load(5000, FRUIT), 10000) == 1);
  assert(arrange("largest trailer, one of another fruit", corrected_load(100, FRUIT + 1), 10000) == 1);
}

int main(int argc, char **argv) {
  if (argc == 2 && strcmp(argv[1], "arrange") == 0) {
    time_arranging();
    return 0;
  }

  loadplan_Body reefer = {.length_mm = 13200, .width_mm = 2460, .spot_length_mm = 1200, .spot_width_mm = 800};
  run(10, 20, reefer, 700);
  run(20, 500, reefer, 700);
  run(MAX_STOPS, 1, largest, 50);
  run(MAX_STOPS, 2, largest, 50);
}
