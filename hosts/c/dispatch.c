// A small dispatcher. It loads two trucks at Mersin, draws them, and then deals with a last-minute
// swap that would have buried a pallet for the first stop. Once loading has begun, it has the library
// arrange a late order around the pallets that are aboard.
#include <inttypes.h>
#include <stdio.h>
#include <stdlib.h>

#include "loadplan.h"

#define COUNT(array) (sizeof(array) / sizeof *(array))

// Gives a call's result, or ends the program with the reason for its refusal. Kind 0 is `ok`.
#define CHECKED(call)                         \
  ({                                          \
    __auto_type checked = (call);             \
    if (checked.kind) refuse(checked.failed); \
    checked;                                  \
  })

static void refuse(loadplan_Refusal refusal) {
  loadplan_Str message = loadplan_Refusal_message(refusal);
  fprintf(stderr, "Refused: %.*s\n", (int)message.size, message.data);
  exit(1);
}

enum { SOFIA, VIENNA, MUNICH };
static const int64_t route[] = {SOFIA, VIENNA, MUNICH};
static const char *const stop_names[] = {"Sofia", "Vienna", "Munich"};

enum { APPLE, KIWI, ORANGE, LEMON };
static const char *const fruit_names[] = {"apple", "kiwi", "orange", "lemon"};
static int64_t ethylene_makers[] = {APPLE};
static const loadplan_Fruit fruits[] = {
    {.id = APPLE, .temperature = {.min_tenths = -10, .max_tenths = 40}},
    {.id = KIWI, .temperature = {.min_tenths = -5, .max_tenths = 10},
     .bad_companions = {.data = ethylene_makers, .size = COUNT(ethylene_makers)}},
    {.id = ORANGE, .temperature = {.min_tenths = 50, .max_tenths = 100}},
    {.id = LEMON, .temperature = {.min_tenths = 90, .max_tenths = 130}},
};

// The last stop's orders come first, since they go in deepest.
static const struct { int pallets, weight_kg, stop, fruit; } orders[] = {
    {12, 720, MUNICH, ORANGE}, {9, 780, MUNICH, APPLE}, {9, 760, VIENNA, LEMON},
    {6, 780, VIENNA, APPLE},   {6, 700, VIENNA, KIWI},  {9, 720, SOFIA, ORANGE},
    {6, 700, SOFIA, KIWI},
};

// The dispatcher's own paperwork, indexed by a pallet's id.
static loadplan_Pallet pallets[100];

enum { TRAILER_COUNT = 2, BORDER_LIMIT_KG = 40000 };

static void add_trailers(loadplan_Plan *plan) {
  loadplan_Chassis chassis = {
      .kingpin_mm = 1500, .trailer_group_mm = 9200, .wheelbase_mm = 3700, .fifth_wheel_mm = 600,
      .steer = {.empty_kg = 5400, .min_kg = 4000, .max_kg = 7500},
      .drive = {.empty_kg = 3500, .min_kg = 3000, .max_kg = 11500},
      .trailer_group = {.empty_kg = 6100, .min_kg = 0, .max_kg = 24000},
  };
  loadplan_Body body = {.length_mm = 13400, .width_mm = 2460, .spot_length_mm = 1200, .spot_width_mm = 800};
  CHECKED(loadplan_Plan_add_trailer(plan, &body, &chassis));

  loadplan_Bulkhead bulkhead = {.front_mm = 6000, .thickness_mm = 100};
  body.bulkheads = (loadplan_BulkheadList){.data = &bulkhead, .size = 1};
  CHECKED(loadplan_Plan_add_trailer(plan, &body, &chassis));

  for (int64_t trailer = 0; trailer < TRAILER_COUNT; trailer++) {
    CHECKED(loadplan_Plan_set_gross_limit(plan, trailer, BORDER_LIMIT_KG));
  }
}

// Puts each pallet in the first spot that's offered. One that has none stays on the dock. The gaps
// that this leaves are where a pallet would overload the drive axle once Sofia's pallets are off.
static void load_orders(loadplan_Plan *plan) {
  int64_t id = 0;
  for (size_t i = 0; i < COUNT(orders); i++) {
    for (int n = 0; n < orders[i].pallets; n++) {
      id++;
      pallets[id] = (loadplan_Pallet){
          .id = id, .weight_kg = orders[i].weight_kg, .stop = orders[i].stop, .fruit = orders[i].fruit};
      CHECKED(loadplan_Plan_add_pallet(plan, &pallets[id]));

      loadplan_SpotList spots = CHECKED(loadplan_Plan_valid_spots(plan, id)).ok;
      if (spots.size > 0) CHECKED(loadplan_Plan_place(plan, id, &spots.data[0]));
      loadplan_drop_SpotList(&spots);
    }
  }
}

static void print_temperature(const loadplan_Plan *plan, int64_t trailer, int64_t compartment) {
  loadplan_TemperatureRangeOrNone range = CHECKED(loadplan_Plan_temperature(plan, trailer, compartment)).ok;
  printf("  Compartment %" PRId64, compartment);
  if (range.is_some) printf(", at %.1f to %.1f C", range.value.min_tenths / 10.0, range.value.max_tenths / 10.0);
  printf("\n");
}

static void print_spot(const loadplan_Plan *plan, loadplan_Spot spot) {
  loadplan_IntOrNone id = CHECKED(loadplan_Plan_pallet_at(plan, &spot)).ok;
  if (!id.is_some) {
    printf(" %16s |", "");
    return;
  }

  loadplan_Pallet pallet = pallets[id.value];
  printf(" %2" PRId64 " %-6s %-6s |", pallet.id, fruit_names[pallet.fruit], stop_names[pallet.stop]);
}

static void print_floor(const loadplan_Plan *plan, int64_t trailer) {
  loadplan_Floor floor = CHECKED(loadplan_Plan_floor(plan, trailer)).ok;
  printf("Trailer %" PRId64 ", from the front wall to the doors\n", trailer);
  for (size_t row = 0; row < floor.rows.size; row++) {
    int64_t compartment = floor.rows.data[row].compartment;
    if (row == 0 || compartment != floor.rows.data[row - 1].compartment) print_temperature(plan, trailer, compartment);

    printf("  |");
    for (int64_t lane = 0; lane < floor.lanes; lane++) {
      print_spot(plan, (loadplan_Spot){.trailer = trailer, .row = (int64_t)row, .lane = lane});
    }
    printf("\n");
  }
  loadplan_drop_Floor(&floor);
}

static const char *leaving(int64_t stops_made) { return stops_made ? stop_names[route[stops_made - 1]] : "Mersin"; }

static void print_axle_loads(const loadplan_Plan *plan, int64_t trailer) {
  loadplan_AxleLoadsList loads = CHECKED(loadplan_Plan_axle_loads(plan, trailer)).ok;
  printf("  Kg leaving   steer   drive trailer   cargo\n");
  for (size_t i = 0; i < loads.size; i++) {
    loadplan_AxleLoads at = loads.data[i];
    printf("  %-10s %7" PRId64 " %7" PRId64 " %7" PRId64 " %7" PRId64 "\n", leaving((int64_t)i),
           at.steer_kg, at.drive_kg, at.trailer_group_kg, at.cargo_kg);
  }
  printf("\n");
  loadplan_drop_AxleLoadsList(&loads);
}

static void print_pair(loadplan_Pair pair, const char *relation) {
  printf("  Pallet %" PRId64 " %s pallet %" PRId64 ".\n", pair.pallet, relation, pair.other);
}

static void print_problem(loadplan_Problem problem) {
  static const char *const axle_names[] = {
      [loadplan_Axle_steer] = "steer axle",
      [loadplan_Axle_drive] = "drive axle",
      [loadplan_Axle_trailer_group] = "axle group",
  };

  switch (problem.kind) {
    case loadplan_Problem_on_dock:
      printf("  Pallet %" PRId64 " is still on the dock.\n", problem.on_dock);
      break;
    case loadplan_Problem_axle:
      printf("  Trailer %" PRId64 " would leave %s with %" PRId64 " kg on its %s.\n", problem.axle.trailer,
             leaving(problem.axle.stops_made), problem.axle.load_kg, axle_names[problem.axle.axle]);
      break;
    case loadplan_Problem_blocked:
      print_pair(problem.blocked, "is blocked by");
      break;
    case loadplan_Problem_temperature:
      print_pair(problem.temperature, "has no temperature in common with");
      break;
    case loadplan_Problem_bad_companions:
      print_pair(problem.bad_companions, "is a bad companion for");
      break;
    case loadplan_Problem_gross:
      printf("  Trailer %" PRId64 " is over its gross limit, at %" PRId64 " kg.\n", problem.gross.trailer,
             problem.gross.gross_kg);
      break;
  }
}

static void try_to_mark_ready(loadplan_Plan *plan) {
  if (loadplan_Plan_mark_ready(plan).kind == loadplan_NothingOrRefusal_ok) {
    printf("The plan is ready.\n");
    return;
  }

  printf("The plan isn't ready:\n");
  loadplan_ProblemList problems = loadplan_Plan_problems(plan);
  for (size_t i = 0; i < problems.size; i++) print_problem(problems.data[i]);
  loadplan_drop_ProblemList(&problems);
}

static void print_place(loadplan_SpotOrNone place) {
  if (!place.is_some) {
    printf("the dock");
    return;
  }

  printf("trailer %" PRId64 " row %" PRId64 " lane %" PRId64, place.value.trailer, place.value.row, place.value.lane);
}

static void arrange_late_order(loadplan_Plan *plan) {
  printf("\nPallets 1 to 21 are aboard, and three more of lemons are wanted in Vienna. Arranging.\n");
  for (int64_t id = 1; id <= 21; id++) CHECKED(loadplan_Plan_pin(plan, id));
  for (int64_t id = 58; id <= 60; id++) {
    pallets[id] = (loadplan_Pallet){.id = id, .weight_kg = 450, .stop = VIENNA, .fruit = LEMON};
    CHECKED(loadplan_Plan_add_pallet(plan, &pallets[id]));
  }

  loadplan_MoveList moves = CHECKED(loadplan_Plan_arrange(plan)).ok;
  for (size_t i = 0; i < moves.size; i++) {
    printf("  Pallet %" PRId64 " goes from ", moves.data[i].pallet);
    print_place(moves.data[i].from);
    printf(" to ");
    print_place(moves.data[i].to);
    printf(".\n");
  }
  loadplan_drop_MoveList(&moves);
}

int main(void) {
  loadplan_Plan plan = CHECKED(loadplan_Plan_new((loadplan_IntSlice){route, COUNT(route)})).ok;
  for (size_t i = 0; i < COUNT(fruits); i++) CHECKED(loadplan_Plan_add_fruit(&plan, &fruits[i]));
  add_trailers(&plan);
  load_orders(&plan);

  for (int64_t trailer = 0; trailer < TRAILER_COUNT; trailer++) {
    print_floor(&plan, trailer);
    print_axle_loads(&plan, trailer);
  }
  try_to_mark_ready(&plan);

  printf("\nSwapping pallets 10 and 43.\n");
  CHECKED(loadplan_Plan_swap(&plan, 10, 43));
  try_to_mark_ready(&plan);

  printf("\nSwapping them back.\n");
  CHECKED(loadplan_Plan_swap(&plan, 10, 43));
  try_to_mark_ready(&plan);

  arrange_late_order(&plan);
  try_to_mark_ready(&plan);

  bool is_ready = loadplan_Plan_is_ready(&plan);
  loadplan_drop_Plan(&plan);
  return is_ready ? 0 : 1;
}
