// Runs rehearsals far larger than a real terminal's, checks their totals, and prints their times.
#include <stdio.h>
#include <string.h>
#include <time.h>
#include "parcels.h"
#include "testing.h"

enum { GRADES = 50, TANKS = 200, BERTHS = 10, PIPES = TANKS + BERTHS, ORDERS = 100000 };

// Each tank and berth has a pipe of its own number to one junction. The berths' numbers follow the tanks'.
static parcels_Place outer_end_of(int64_t pipe) {
  if (pipe < TANKS) return (parcels_Place){.kind = parcels_Place_tank, .tank = pipe};
  return (parcels_Place){.kind = parcels_Place_berth, .berth = pipe};
}

static parcels_Terminal build_terminal(int64_t tank_liters, int64_t pipe_liters) {
  static int64_t stock[TANKS][GRADES], line_fill[GRADES];
  static parcels_TankSetup tanks[TANKS];
  static parcels_PipeSetup pipes[PIPES];
  line_fill[0] = pipe_liters;
  parcels_IntList contents = {line_fill, GRADES, 0};

  for (int id = 0; id < TANKS; id++) {
    stock[id][id % GRADES] = tank_liters / 2;
    tanks[id] = (parcels_TankSetup){tank_liters / 20, tank_liters, HOUR, 0, {stock[id], GRADES, 0}};
  }

  for (int id = 0; id < PIPES; id++) {
    pipes[id] = (parcels_PipeSetup){outer_end_of(id), {.kind = parcels_Place_junction}, pipe_liters, {&contents, 1, 0}};
  }

  parcels_TerminalOrBadLayout made = parcels_Terminal_new(&(parcels_Layout){GRADES, {tanks, TANKS, 0}, {pipes, PIPES, 0}});
  EXPECT(made.kind == parcels_TerminalOrBadLayout_ok, "the layout is accepted");
  return made.ok;
}

// Each end is given by the number of its pipe.
static void place(parcels_Terminal *terminal, int64_t from, int64_t to, int64_t liters, int64_t rate) {
  parcels_Order order = {
    .source = {.kind = parcels_Source_tank, .tank = from},
    .destination = {.kind = parcels_Destination_tank, .tank = to},
    .route = {(int64_t[]){from, to}, 2, 0},
    .liters = liters,
    .liters_per_hour = rate,
  };
  if (from >= TANKS) order.source = (parcels_Source){.kind = parcels_Source_ship, .ship = {from, below(GRADES)}};
  if (to >= TANKS) order.destination = (parcels_Destination){.kind = parcels_Destination_ship, .ship = to};
  EXPECT(parcels_Terminal_place_order(terminal, &order).kind == parcels_IntOrBadOrder_ok, "an order is accepted");
}

static void add(int64_t totals[GRADES], parcels_IntList makeup, int sign) {
  for (int grade = 0; grade < GRADES; grade++) totals[grade] += sign * makeup.data[grade];
}

static void add_stock(int64_t totals[GRADES], const parcels_Terminal *terminal, int sign) {
  for (int id = 0; id < TANKS; id++) {
    parcels_TankStateOrNone tank = parcels_Terminal_tank(terminal, id);
    add(totals, tank.value.makeup, sign);
    parcels_drop_TankStateOrNone(&tank);
  }

  for (int id = 0; id < PIPES; id++) {
    parcels_PipeStateOrNone pipe = parcels_Terminal_pipe(terminal, id);
    for (size_t at = 0; at < pipe.value.contents.size; at++) add(totals, pipe.value.contents.data[at], sign);
    parcels_drop_PipeStateOrNone(&pipe);
  }
}

static void run_to_the_end(parcels_Terminal *terminal, int64_t tick_ms) {
  while (parcels_Terminal_next_event_ms(terminal).is_some) {
    EXPECT(parcels_Terminal_advance(terminal, tick_ms).kind == parcels_NothingOrBadTick_ok, "a tick is accepted");
  }
}

// Pumps between random places, and then checks every grade's total.
static void run_random_orders(int count, int64_t tank_liters, int64_t rate, int64_t tick_ms) {
  static int64_t froms[ORDERS], tos[ORDERS];
  int64_t totals[GRADES] = {0};
  parcels_Terminal terminal = build_terminal(tank_liters, tank_liters / 100);
  add_stock(totals, &terminal, -1);

  for (int id = 0; id < count; id++) {
    froms[id] = below(PIPES);
    tos[id] = (froms[id] + 1 + below(PIPES - 1)) % PIPES;
    place(&terminal, froms[id], tos[id], below(tank_liters / 2), rate);
  }

  run_to_the_end(&terminal, tick_ms);
  add_stock(totals, &terminal, 1);
  for (int id = 0; id < count; id++) {
    parcels_DeliveryOrNone delivery = parcels_Terminal_delivery(&terminal, id);
    EXPECT(delivery.value.status.kind == parcels_Status_ended, "every order ends");
    if (froms[id] >= TANKS) add(totals, delivery.value.sent, -1);
    if (tos[id] >= TANKS) add(totals, delivery.value.received, 1);
    parcels_drop_DeliveryOrNone(&delivery);
  }

  for (int grade = 0; grade < GRADES; grade++) EXPECT(totals[grade] == 0, "each grade is conserved");
  parcels_drop_Terminal(&terminal);
}

static void many_orders(void) { run_random_orders(ORDERS, 100000000, 10000000, parcels_max_ms); }
static void short_ticks(void) { run_random_orders(200, 100000000, 10000000, 1000); }
static void largest_numbers(void) { run_random_orders(1000, parcels_max_liters, parcels_max_liters, HOUR); }

static bool is_same_makeup(parcels_IntList a, parcels_IntList b) {
  return a.size == b.size && memcmp(a.data, b.data, a.size * sizeof *a.data) == 0;
}

static void expect_same_delivery(const parcels_Terminal *a, const parcels_Terminal *b, int64_t order) {
  parcels_DeliveryOrNone found[] = {parcels_Terminal_delivery(a, order), parcels_Terminal_delivery(b, order)};
  const parcels_Delivery *x = &found[0].value, *y = &found[1].value;
  EXPECT(x->status.kind == parcels_Status_ended && y->status.kind == parcels_Status_ended, "every order ends");
  EXPECT(x->status.ended.at_ms == y->status.ended.at_ms && x->status.ended.reason == y->status.ended.reason,
         "ticks change no ending");
  EXPECT(is_same_makeup(x->sent, y->sent) && x->arrivals.size == y->arrivals.size, "ticks change no delivery");
  for (size_t at = 0; at < x->arrivals.size; at++) {
    parcels_Arrival first = x->arrivals.data[at], second = y->arrivals.data[at];
    EXPECT(first.at_ms == second.at_ms && is_same_makeup(first.makeup, second.makeup), "ticks change no arrival");
  }

  parcels_drop_DeliveryOrNone(&found[0]);
  parcels_drop_DeliveryOrNone(&found[1]);
}

// Blends uneven amounts among a few tanks for days, in one tick and then in steady ones.
static void any_tick_length(void) {
  enum { COUNT = 60, PLACES = 8 };
  const int64_t places[PLACES] = {0, 1, 2, 3, 4, 5, TANKS, TANKS + 1}, ticks[] = {1000, 59999, 3 * HOUR};
  parcels_Terminal start = build_terminal(79999993, 912347), at_once, ticked;
  for (int id = 0; id < COUNT; id++) {
    int64_t from = below(PLACES), to = (from + 1 + below(PLACES - 1)) % PLACES;
    int64_t liters = below(40000000), rate = 2000000 + below(13000000);
    place(&start, places[from], places[to], liters, rate);
  }

  parcels_Terminal_snapshot(&start, &at_once);
  run_to_the_end(&at_once, parcels_max_ms);
  for (int at = 0; at < 3; at++) {
    parcels_Terminal_snapshot(&start, &ticked);
    run_to_the_end(&ticked, ticks[at]);
    for (int id = 0; id < COUNT; id++) expect_same_delivery(&at_once, &ticked, id);
    parcels_drop_Terminal(&ticked);
  }

  parcels_drop_Terminal(&at_once);
  parcels_drop_Terminal(&start);
}

// Fills a jetty line with small parcels, and flushes them all out to a ship.
static void crowded_line(void) {
  enum { PARCELS = 10000, LITERS = 10 };
  parcels_Terminal terminal = build_terminal(100000000, PARCELS * LITERS);
  for (int id = 0; id < 2 * PARCELS; id++) place(&terminal, TANKS + 1, TANKS, LITERS, 10000000);
  place(&terminal, TANKS + 1, TANKS, 2 * PARCELS * LITERS, 10000000);
  run_to_the_end(&terminal, 1);

  parcels_DeliveryOrNone flush = parcels_Terminal_delivery(&terminal, 2 * PARCELS);
  EXPECT(flush.value.arrivals.size > PARCELS, "the flush reports the changes of grade");
  parcels_drop_DeliveryOrNone(&flush);
  parcels_drop_Terminal(&terminal);
}

static void cancel_a_long_queue(void) {
  parcels_Terminal terminal = build_terminal(100000000, 1000);
  for (int id = 0; id < ORDERS; id++) place(&terminal, 0, TANKS, 1, 1);
  for (int id = ORDERS - 1; id >= 0; id--) {
    EXPECT(parcels_Terminal_cancel_order(&terminal, id).kind == parcels_NothingOrBadCommand_ok, "an order is canceled");
  }

  EXPECT(!parcels_Terminal_next_event_ms(&terminal).is_some, "no order is left");
  parcels_drop_Terminal(&terminal);
}

// Discharges at the first berth, into each tank in turn.
static int64_t place_cargo(parcels_Terminal *terminal, int count, int64_t liters, int64_t cap) {
  static int64_t routes[TANKS][2];
  static parcels_Stage stages[ORDERS];
  for (int at = 0; at < count; at++) {
    int tank = at % TANKS;
    routes[tank][0] = TANKS;
    routes[tank][1] = tank;
    stages[at] = (parcels_Stage){tank, {routes[tank], 2, 0}, 10000000, {true, cap}};
  }

  parcels_Operation discharge = {.kind = parcels_Operation_discharge, .discharge = GRADES - 1};
  parcels_CargoOrder cargo = {TANKS, discharge, liters, 0, {stages, count, 0}};
  parcels_IntOrBadCargo placed = parcels_Terminal_place_cargo(terminal, &cargo);
  EXPECT(placed.kind == parcels_IntOrBadCargo_ok, "a cargo is accepted");
  return placed.ok;
}

static void expect_cargo(const parcels_Terminal *terminal, int64_t id, parcels_CargoEnding reason, int64_t liters) {
  parcels_CargoStateOrNone found = parcels_Terminal_cargo(terminal, id);
  parcels_CargoStatus status = found.value.status;
  EXPECT(status.kind == parcels_CargoStatus_ended && status.ended.reason == reason, "a cargo ends as it should");
  EXPECT(found.value.liters == liters && found.value.sent.data[GRADES - 1] == liters, "a cargo moves what it should");
  parcels_drop_CargoStateOrNone(&found);
}

// One cargo is canceled, one needs half of its stages, and one needs more than it has.
static void long_cargoes(void) {
  enum { CAP = 9999999 };
  parcels_Terminal terminal = build_terminal(parcels_max_liters, 1000);
  int64_t half = (int64_t)CAP * ORDERS / 2;
  int64_t canceled = place_cargo(&terminal, ORDERS, parcels_max_liters, CAP);
  int64_t complete = place_cargo(&terminal, ORDERS, half - 1, CAP);
  int64_t too_large = place_cargo(&terminal, ORDERS, parcels_max_liters, CAP);
  EXPECT(parcels_Terminal_cancel_cargo(&terminal, canceled).kind == parcels_NothingOrBadCommand_ok, "a cargo is canceled");
  run_to_the_end(&terminal, parcels_max_ms);
  expect_cargo(&terminal, canceled, parcels_CargoEnding_canceled, 0);
  expect_cargo(&terminal, complete, parcels_CargoEnding_complete, half - 1);
  expect_cargo(&terminal, too_large, parcels_CargoEnding_short, 2 * half);
  parcels_drop_Terminal(&terminal);
}

static void many_cargoes(void) {
  enum { STAGES = 4, CARGOES = ORDERS / STAGES };
  parcels_Terminal terminal = build_terminal(parcels_max_liters, 1000);
  for (int id = 0; id < CARGOES; id++) place_cargo(&terminal, STAGES, 2500, 1000);
  run_to_the_end(&terminal, parcels_max_ms);
  for (int id = 0; id < CARGOES; id++) expect_cargo(&terminal, id, parcels_CargoEnding_complete, 2500);
  parcels_drop_Terminal(&terminal);
}

static void change_total(parcels_Terminal *terminal, int64_t cargo_id, int64_t liters) {
  EXPECT(parcels_Terminal_change_cargo_total(terminal, cargo_id, liters).kind == parcels_NothingOrBadTotal_ok,
         "a new total is accepted");
}

// Changes a long cargo's total at each of the first half of its stages, and then ends it there.
static void many_totals(void) {
  enum { CAP = 9999999, HALF = ORDERS / 2, CHANGES = 20 };
  parcels_Terminal terminal = build_terminal(parcels_max_liters, 1000);
  int64_t cargo_id = place_cargo(&terminal, ORDERS, 1, CAP);
  for (int stage = 0; stage < HALF; stage++) {
    for (int change = 0; change < CHANGES; change++) change_total(&terminal, cargo_id, parcels_max_liters - change);
    EXPECT(parcels_Terminal_advance(&terminal, HOUR).kind == parcels_NothingOrBadTick_ok, "a tick is accepted");
  }

  change_total(&terminal, cargo_id, (int64_t)CAP * HALF);
  expect_cargo(&terminal, cargo_id, parcels_CargoEnding_complete, (int64_t)CAP * HALF);
  EXPECT(!parcels_Terminal_next_event_ms(&terminal).is_some, "no stage is left");
  parcels_drop_Terminal(&terminal);
}

static void timed(const char *name, void (*run)(void)) {
  clock_t start = clock();
  run();
  printf("%s: %.2f s\n", name, (double)(clock() - start) / CLOCKS_PER_SEC);
}

int main(void) {
  timed("100,000 orders in one tick", many_orders);
  timed("200 orders in ticks of a second", short_ticks);
  timed("the largest volumes and rates", largest_numbers);
  timed("10,000 parcels in each of two pipes", crowded_line);
  timed("100,000 orders canceled, newest first", cancel_a_long_queue);
  timed("60 uneven orders in ticks of a second, a minute and hours", any_tick_length);
  timed("3 cargoes of 100,000 stages", long_cargoes);
  timed("25,000 cargoes of 4 stages", many_cargoes);
  timed("a million new totals for a cargo of 100,000 stages", many_totals);
}
