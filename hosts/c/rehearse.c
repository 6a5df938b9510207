// A small rehearsal tool. It loads one ship with heavy crude, blends oil for a second, discharges a
// third ship's cargo across several tanks, and shows what the jetty line does to each.
//
//   tank 0 --pipe 0--+
//   tank 1 --pipe 1--+ junction --pipe 3-- berth
//   tank 2 --pipe 2--+
#include <inttypes.h>
#include <stdio.h>
#include <stdlib.h>
#include "parcels.h"

enum { LIGHT, HEAVY, SOUR, GRADES };
enum { TANKS = 3, JETTY_LINE = 3, PIPES = 4, STAGES = 3, ORDERS = 4 + STAGES };
enum { SECOND = 1000, MINUTE = 60 * SECOND, HOUR = 60 * MINUTE };

static const char *const grade_names[GRADES] = {"light", "heavy", "sour"};
static const char *const order_names[ORDERS] = {
  "tank 1 to the first ship", "tank 0 to tank 2", "tank 1 to tank 2", "tank 2 to the second ship",
  "the third ship to tank 2", "the third ship to tank 0", "the third ship to tank 1",
};

static void give_up(const char *what) {
  fprintf(stderr, "The library refused %s.\n", what);
  exit(1);
}

// A list of the caller's own has a capacity of 0. The library copies what it keeps.
static parcels_IntList list_of(int64_t *items, size_t size) { return (parcels_IntList){items, size, 0}; }

static parcels_Terminal build_terminal(void) {
  int64_t stock[TANKS][GRADES] = {{[LIGHT] = 30000000}, {[HEAVY] = 25000000}, {[SOUR] = 1000000}};
  int64_t high_limits[TANKS] = {40000000, 40000000, 15000000};
  parcels_TankSetup tanks[TANKS];
  for (int id = 0; id < TANKS; id++) {
    tanks[id] = (parcels_TankSetup){
      .low_limit = 1000000,
      .high_limit = high_limits[id],
      .settling_ms = 2 * HOUR,
      .makeup = list_of(stock[id], GRADES),
    };
  }

  int64_t line_fill[PIPES][GRADES] = {{[LIGHT] = 80000}, {[HEAVY] = 80000}, {[SOUR] = 50000}, {[SOUR] = 900000}};
  int64_t volumes[PIPES] = {80000, 80000, 50000, 900000};
  parcels_Place junction = {.kind = parcels_Place_junction}, berth = {.kind = parcels_Place_berth};
  parcels_IntList contents[PIPES];
  parcels_PipeSetup pipes[PIPES];
  for (int id = 0; id < PIPES; id++) {
    contents[id] = list_of(line_fill[id], GRADES);
    pipes[id] = (parcels_PipeSetup){
      .first_end = id == JETTY_LINE ? berth : (parcels_Place){.kind = parcels_Place_tank, .tank = id},
      .second_end = junction,
      .volume = volumes[id],
      .contents = {&contents[id], 1, 0},
    };
  }

  parcels_Layout layout = {.grade_count = GRADES, .tanks = {tanks, TANKS, 0}, .pipes = {pipes, PIPES, 0}};
  parcels_TerminalOrBadLayout made = parcels_Terminal_new(&layout);
  if (made.kind != parcels_TerminalOrBadLayout_ok) give_up("the layout");
  return made.ok;
}

// Each tank's pipe has the tank's number, so every route is two pipes.
static void order(parcels_Terminal *terminal, int64_t tank, parcels_Destination to, int64_t liters) {
  int64_t route[] = {tank, to.kind == parcels_Destination_ship ? JETTY_LINE : to.tank};
  parcels_Order order = {
    .source = {.kind = parcels_Source_tank, .tank = tank},
    .destination = to,
    .route = list_of(route, 2),
    .liters = liters,
    .liters_per_hour = 6000000,
  };
  if (parcels_Terminal_place_order(terminal, &order).kind != parcels_IntOrBadOrder_ok) give_up("an order");
}

// The first stage slowly clears the blend out of the jetty line, into the tank that it came from.
// The last is there in case tank 0 fills up.
static int64_t discharge(parcels_Terminal *terminal) {
  int64_t routes[STAGES][2] = {{JETTY_LINE, 2}, {JETTY_LINE, 0}, {JETTY_LINE, 1}};
  parcels_Stage stages[STAGES] = {
    {.tank = 2, .route = list_of(routes[0], 2), .liters_per_hour = 2000000, .cap = {.is_some = true, .value = 1000000}},
    {.tank = 0, .route = list_of(routes[1], 2), .liters_per_hour = 6000000},
    {.tank = 1, .route = list_of(routes[2], 2), .liters_per_hour = 6000000},
  };
  parcels_CargoOrder cargo = {
    .berth = 0,
    .operation = {.kind = parcels_Operation_discharge, .discharge = LIGHT},
    .liters = 16000000,
    .not_before_ms = 8 * HOUR,
    .stages = {stages, STAGES, 0},
  };
  parcels_IntOrBadCargo placed = parcels_Terminal_place_cargo(terminal, &cargo);
  if (placed.kind != parcels_IntOrBadCargo_ok) give_up("a cargo");
  return placed.ok;
}

static void print_time(int64_t ms) {
  printf("%02" PRId64 ":%02" PRId64 ":%02" PRId64, ms / HOUR, ms / MINUTE % 60, ms / SECOND % 60);
}

static void print_makeup(parcels_IntList makeup) {
  const char *separator = "";
  for (size_t grade = 0; grade < makeup.size; grade++) {
    if (makeup.data[grade] == 0) continue;
    printf("%s%" PRId64 " %s", separator, makeup.data[grade], grade_names[grade]);
    separator = " + ";
  }
  puts(*separator ? "" : "nothing");
}

static void print_oil(parcels_IntList sent, parcels_IntList received, parcels_ArrivalList arrivals) {
  printf("\n  sent           ");
  print_makeup(sent);
  printf("  received       ");
  print_makeup(received);
  for (size_t at = 0; at < arrivals.size; at++) {
    printf("  from ");
    print_time(arrivals.data[at].at_ms);
    printf("  ");
    print_makeup(arrivals.data[at].makeup);
  }
}

static void print_levels(const parcels_Terminal *terminal) {
  print_time(parcels_Terminal_now_ms(terminal));
  for (int id = 0; id < TANKS; id++) {
    parcels_TankStateOrNone tank = parcels_Terminal_tank(terminal, id);
    printf(" %10" PRId64 "%s", tank.value.level, tank.value.settling_left_ms > 0 ? "*" : id < TANKS - 1 ? " " : "");
    parcels_drop_TankStateOrNone(&tank);
  }
  putchar('\n');
}

static void print_ended_delivery(const parcels_Terminal *terminal, int id) {
  static const char *const endings[] = {
    [parcels_Ending_complete] = "complete",
    [parcels_Ending_source_at_low_limit] = "stopped by the low limit",
    [parcels_Ending_destination_at_high_limit] = "stopped by the high limit",
    [parcels_Ending_canceled] = "canceled",
    [parcels_Ending_not_needed] = "not needed",
  };

  parcels_DeliveryOrNone found = parcels_Terminal_delivery(terminal, id);
  const parcels_Delivery *delivery = &found.value;
  printf("\nOrder %d, %s: %s at ", id, order_names[id], endings[delivery->status.ended.reason]);
  print_time(delivery->status.ended.at_ms);
  print_oil(delivery->sent, delivery->received, delivery->arrivals);
  parcels_drop_DeliveryOrNone(&found);
}

static void print_ended_cargo(const parcels_Terminal *terminal, int64_t id) {
  static const char *const endings[] = {
    [parcels_CargoEnding_complete] = "complete",
    [parcels_CargoEnding_short] = "short",
    [parcels_CargoEnding_canceled] = "canceled",
  };

  parcels_CargoStateOrNone found = parcels_Terminal_cargo(terminal, id);
  const parcels_CargoState *cargo = &found.value;
  printf("\nCargo %" PRId64 ", orders", id);
  for (size_t at = 0; at < cargo->orders.size; at++) printf(" %" PRId64, cargo->orders.data[at]);
  printf(": %s at ", endings[cargo->status.ended.reason]);
  print_time(cargo->status.ended.at_ms);
  printf(", with %" PRId64 " moved and %" PRId64 " left", cargo->liters, cargo->liters_left);
  print_oil(cargo->sent, cargo->received, cargo->arrivals);
  parcels_drop_CargoStateOrNone(&found);
}

int main(void) {
  parcels_Terminal terminal = build_terminal();
  parcels_Destination ship = {.kind = parcels_Destination_ship, .ship = 0};
  parcels_Destination blend_tank = {.kind = parcels_Destination_tank, .tank = 2};
  order(&terminal, 1, ship, 12000000);
  order(&terminal, 0, blend_tank, 10000000);
  order(&terminal, 1, blend_tank, 5000000);
  order(&terminal, 2, ship, 13000000);
  int64_t cargo_id = discharge(&terminal);

  puts("Liters in each tank (* is still settling)\n             tank 0      tank 1      tank 2");
  print_levels(&terminal);
  while (parcels_Terminal_next_event_ms(&terminal).is_some) {
    if (parcels_Terminal_advance(&terminal, HOUR).kind != parcels_NothingOrBadTick_ok) give_up("a tick");
    print_levels(&terminal);
  }

  for (int id = 0; id < ORDERS; id++) print_ended_delivery(&terminal, id);
  print_ended_cargo(&terminal, cargo_id);
  parcels_drop_Terminal(&terminal);
}
