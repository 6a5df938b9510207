// Tests the library through its C header. test/hosts.sh builds this with the address sanitizer,
// which also checks that everything is freed.
#include <stdio.h>
#include "parcels.h"
#include "testing.h"

enum { LIGHT, HEAVY, GRADES };

// Tank 0 holds light crude, and tank 1 is empty. Pipe 0 goes from tank 0 to a junction, pipe 1 from
// there to berth 7, and pipe 2 from there to tank 1. All three are full of heavy crude.
static parcels_TerminalOrBadLayout build_terminal(int64_t jetty_line_volume) {
  int64_t light[GRADES] = {[LIGHT] = 5000}, empty[GRADES] = {0}, heavy[GRADES] = {[HEAVY] = 200};
  parcels_TankSetup tanks[] = {
    {.low_limit = 500, .high_limit = 6000, .settling_ms = 30 * MINUTE, .makeup = {light, GRADES, 0}},
    {.low_limit = 0, .high_limit = 1050, .settling_ms = 30 * MINUTE, .makeup = {empty, GRADES, 0}},
  };

  parcels_IntList line_fill = {heavy, GRADES, 0};
  parcels_Place junction = {.kind = parcels_Place_junction, .junction = 0};
  parcels_PipeSetup pipes[] = {
    {{.kind = parcels_Place_tank, .tank = 0}, junction, 200, {&line_fill, 1, 0}},
    {junction, {.kind = parcels_Place_berth, .berth = 7}, jetty_line_volume, {&line_fill, 1, 0}},
    {junction, {.kind = parcels_Place_tank, .tank = 1}, 200, {&line_fill, 1, 0}},
  };

  return parcels_Terminal_new(&(parcels_Layout){.grade_count = GRADES, .tanks = {tanks, 2, 0}, .pipes = {pipes, 3, 0}});
}

static parcels_Terminal new_terminal(void) {
  parcels_TerminalOrBadLayout made = build_terminal(200);
  EXPECT(made.kind == parcels_TerminalOrBadLayout_ok);
  return made.ok;
}

static bool is_makeup(parcels_IntList makeup, int64_t light, int64_t heavy) {
  return makeup.size == GRADES && makeup.data[LIGHT] == light && makeup.data[HEAVY] == heavy;
}

static void test_layout(void) {
  parcels_TerminalOrBadLayout bad = build_terminal(201);
  EXPECT(bad.kind == parcels_TerminalOrBadLayout_failed && bad.failed.kind == parcels_BadLayout_pipe);
  EXPECT(bad.failed.pipe.pipe == 1 && bad.failed.pipe.problem == parcels_PipeProblem_not_exactly_full);

  // The layout was on build_terminal's stack, so the terminal must have its own copy.
  parcels_Terminal terminal = new_terminal();
  parcels_TankStateOrNone tank = parcels_Terminal_tank(&terminal, 0);
  EXPECT(tank.is_some && tank.value.level == 5000 && is_makeup(tank.value.makeup, 5000, 0));
  parcels_PipeStateOrNone pipe = parcels_Terminal_pipe(&terminal, 1);
  EXPECT(pipe.is_some && pipe.value.contents.size == 1 && is_makeup(pipe.value.contents.data[0], 0, 200));
  EXPECT(!parcels_Terminal_tank(&terminal, 2).is_some && !parcels_Terminal_pipe(&terminal, -1).is_some);

  parcels_drop_TankStateOrNone(&tank);
  parcels_drop_PipeStateOrNone(&pipe);
  parcels_drop_Terminal(&terminal);
}

static int64_t jetty_route[] = {0, 1}, transfer_route[] = {0, 2}, second_route[] = {2, 1};
static const parcels_Destination ship = {.kind = parcels_Destination_ship, .ship = 7};
static const parcels_Destination tank_1 = {.kind = parcels_Destination_tank, .tank = 1};

// Orders oil from a tank, at 100 liters a minute.
static parcels_IntOrBadOrder place(parcels_Terminal *terminal, int64_t tank, parcels_Destination to, int64_t route[2],
                                   int64_t liters) {
  return parcels_Terminal_place_order(terminal, &(parcels_Order){
    .source = {.kind = parcels_Source_tank, .tank = tank},
    .destination = to,
    .route = {route, 2, 0},
    .liters = liters,
    .liters_per_hour = 6000,
  });
}

static void advance(parcels_Terminal *terminal, int64_t ms) {
  EXPECT(parcels_Terminal_advance(terminal, ms).kind == parcels_NothingOrBadTick_ok);
}

static parcels_Status status_of(const parcels_Terminal *terminal, int64_t order) {
  parcels_DeliveryOrNone delivery = parcels_Terminal_delivery(terminal, order);
  EXPECT(delivery.is_some);
  parcels_Status status = delivery.value.status;
  parcels_drop_DeliveryOrNone(&delivery);
  return status;
}

static bool has_ended(parcels_Status status, parcels_Ending reason, int64_t at_ms) {
  return status.kind == parcels_Status_ended && status.ended.reason == reason && status.ended.at_ms == at_ms;
}

static bool is_held(parcels_Status status, parcels_Hold hold) {
  return status.kind == parcels_Status_held && status.held == hold;
}

static bool is_not_connected(parcels_IntOrBadOrder placed) {
  return placed.kind == parcels_IntOrBadOrder_failed && placed.failed == parcels_BadOrder_route_not_connected;
}

static void test_forecast_of_a_delivery(void) {
  parcels_Terminal terminal = new_terminal(), ahead;
  EXPECT(place(&terminal, 0, ship, jetty_route, 9000).ok == 0);
  parcels_Terminal_snapshot(&terminal, &ahead);
  advance(&ahead, 60 * MINUTE);
  EXPECT(status_of(&terminal, 0).kind == parcels_Status_pumping && parcels_Terminal_now_ms(&terminal) == 0);
  parcels_drop_Terminal(&terminal);

  parcels_DeliveryOrNone found = parcels_Terminal_delivery(&ahead, 0);
  parcels_drop_Terminal(&ahead);  // A result doesn't depend on its terminal.
  const parcels_Delivery *delivery = &found.value;
  EXPECT(found.is_some && has_ended(delivery->status, parcels_Ending_source_at_low_limit, 45 * MINUTE));
  EXPECT(is_makeup(delivery->sent, 4500, 0) && is_makeup(delivery->received, 4100, 400));
  EXPECT(delivery->arrivals.size == 2 && delivery->arrivals.data[1].at_ms == 4 * MINUTE + 600);
  parcels_drop_DeliveryOrNone(&found);
}

static void test_high_limit_and_settling(void) {
  parcels_Terminal terminal = new_terminal();
  EXPECT(place(&terminal, 0, tank_1, transfer_route, 2000).ok == 0);
  EXPECT(place(&terminal, 1, ship, second_route, 100).ok == 1);
  advance(&terminal, 40 * MINUTE);

  int64_t filled_at = 10 * MINUTE + MINUTE / 2;
  EXPECT(has_ended(status_of(&terminal, 0), parcels_Ending_destination_at_high_limit, filled_at));
  EXPECT(is_held(status_of(&terminal, 1), parcels_Hold_source_settling));
  advance(&terminal, 10 * MINUTE);
  EXPECT(has_ended(status_of(&terminal, 1), parcels_Ending_complete, filled_at + 31 * MINUTE));
  parcels_drop_Terminal(&terminal);
}

static void test_valves_and_canceling(void) {
  parcels_Terminal terminal = new_terminal();
  EXPECT(place(&terminal, 0, ship, jetty_route, 1000).ok == 0);
  EXPECT(parcels_Terminal_set_valve(&terminal, 1, false).kind == parcels_NothingOrBadCommand_ok);
  advance(&terminal, 20 * MINUTE);
  EXPECT(is_held(status_of(&terminal, 0), parcels_Hold_valve_closed));
  EXPECT(!parcels_Terminal_next_event_ms(&terminal).is_some);
  EXPECT(parcels_Terminal_cancel_order(&terminal, 0).kind == parcels_NothingOrBadCommand_ok);
  EXPECT(has_ended(status_of(&terminal, 0), parcels_Ending_canceled, 20 * MINUTE));
  parcels_drop_Terminal(&terminal);
}

// Discharges light crude at 100 liters a minute: into tank 0 with this cap, and then into tank 1 twice.
static parcels_IntOrBadCargo discharge(parcels_Terminal *terminal, int64_t liters, int64_t cap, int64_t last_tank) {
  int64_t to_0[] = {1, 0}, to_1[] = {1, 2};
  parcels_Stage stages[] = {
    {.tank = 0, .route = {to_0, 2, 0}, .liters_per_hour = 6000, .cap = {.is_some = true, .value = cap}},
    {.tank = 1, .route = {to_1, 2, 0}, .liters_per_hour = 6000},
    {.tank = last_tank, .route = {to_1, 2, 0}, .liters_per_hour = 6000},
  };
  return parcels_Terminal_place_cargo(terminal, &(parcels_CargoOrder){
    .berth = 7,
    .operation = {.kind = parcels_Operation_discharge, .discharge = LIGHT},
    .liters = liters,
    .stages = {stages, 3, 0},
  });
}

static void test_forecast_and_canceling_of_a_cargo(void) {
  parcels_Terminal terminal = new_terminal(), ahead;
  parcels_IntOrBadCargo placed = discharge(&terminal, 1000, 500, 1);
  EXPECT(placed.kind == parcels_IntOrBadCargo_ok && placed.ok == 0);
  advance(&terminal, 6 * MINUTE);
  parcels_CargoStateOrNone found = parcels_Terminal_cargo(&terminal, 0);
  const parcels_CargoState *cargo = &found.value;
  EXPECT(found.is_some && cargo->status.kind == parcels_CargoStatus_at_stage && cargo->status.at_stage.stage == 1);
  EXPECT(cargo->status.at_stage.status.kind == parcels_Status_pumping);
  EXPECT(cargo->liters == 600 && cargo->liters_left == 400 && cargo->orders.size == 3 && cargo->orders.data[2] == 2);
  parcels_drop_CargoStateOrNone(&found);

  parcels_Terminal_snapshot(&terminal, &ahead);
  EXPECT(parcels_Terminal_cancel_cargo(&terminal, 0).kind == parcels_NothingOrBadCommand_ok);
  EXPECT(has_ended(status_of(&terminal, 2), parcels_Ending_canceled, 6 * MINUTE));
  EXPECT(parcels_Terminal_cancel_cargo(&terminal, 0).failed == parcels_BadCommand_already_ended);
  parcels_drop_Terminal(&terminal);

  advance(&ahead, 60 * MINUTE);
  EXPECT(has_ended(status_of(&ahead, 2), parcels_Ending_not_needed, 10 * MINUTE));
  found = parcels_Terminal_cargo(&ahead, 0);
  parcels_drop_Terminal(&ahead);
  EXPECT(cargo->status.kind == parcels_CargoStatus_ended && cargo->status.ended.reason == parcels_CargoEnding_complete);
  EXPECT(is_makeup(cargo->sent, 1000, 0) && is_makeup(cargo->received, 400, 600));
  EXPECT(cargo->arrivals.size == 4 && cargo->arrivals.data[3].at_ms == 7 * MINUTE + 600);
  parcels_drop_CargoStateOrNone(&found);
}

static bool refuses_total(parcels_Terminal *terminal, int64_t cargo_id, int64_t liters, parcels_BadTotal reason) {
  parcels_NothingOrBadTotal changed = parcels_Terminal_change_cargo_total(terminal, cargo_id, liters);
  return changed.kind == parcels_NothingOrBadTotal_failed && changed.failed == reason;
}

static void test_changing_a_total(void) {
  parcels_Terminal terminal = new_terminal();
  EXPECT(discharge(&terminal, 300, 500, 1).kind == parcels_IntOrBadCargo_ok);
  advance(&terminal, 2 * MINUTE);
  EXPECT(parcels_Terminal_change_cargo_total(&terminal, 0, parcels_max_liters).kind == parcels_NothingOrBadTotal_ok);
  EXPECT(parcels_Terminal_next_event_ms(&terminal).value == 5 * MINUTE);
  advance(&terminal, 4 * MINUTE);

  int64_t numbers[] = {INT64_MIN, -1, INT64_MAX};
  for (int at = 0; at < 3; at++) {
    EXPECT(refuses_total(&terminal, numbers[at], 600, parcels_BadTotal_unknown_cargo));
    EXPECT(refuses_total(&terminal, 0, numbers[at], parcels_BadTotal_out_of_range));
  }

  EXPECT(refuses_total(&terminal, 0, 599, parcels_BadTotal_below_liters_moved));
  EXPECT(parcels_Terminal_change_cargo_total(&terminal, 0, 600).kind == parcels_NothingOrBadTotal_ok);
  EXPECT(has_ended(status_of(&terminal, 1), parcels_Ending_complete, 6 * MINUTE));
  EXPECT(has_ended(status_of(&terminal, 2), parcels_Ending_not_needed, 6 * MINUTE));
  EXPECT(refuses_total(&terminal, 0, 700, parcels_BadTotal_already_ended));
  parcels_drop_Terminal(&terminal);
}

static void test_bad_cargoes_fail_and_do_not_abort(void) {
  parcels_Terminal terminal = new_terminal();
  int64_t numbers[] = {INT64_MIN, -1, INT64_MAX};
  for (int at = 0; at < 3; at++) {
    int64_t bad = numbers[at];
    EXPECT(discharge(&terminal, bad, 1, 1).failed.kind == parcels_BadCargo_total_out_of_range);
    parcels_BadStage fault = discharge(&terminal, 1, bad, 1).failed.stage;
    EXPECT(fault.stage == 0 && fault.problem.kind == parcels_StageProblem_cap_out_of_range);
    fault = discharge(&terminal, 1, 1, bad).failed.stage;
    EXPECT(fault.stage == 2 && fault.problem.order == parcels_BadOrder_unknown_tank);
    EXPECT(parcels_Terminal_cancel_cargo(&terminal, bad).failed == parcels_BadCommand_unknown_cargo);
    EXPECT(!parcels_Terminal_cargo(&terminal, bad).is_some);
  }

  EXPECT(!parcels_Terminal_cargo(&terminal, 0).is_some && !parcels_Terminal_delivery(&terminal, 0).is_some);
  parcels_drop_Terminal(&terminal);
}

// Tank 0 has a pipe to berth 7, and so does tank 1, which also has one to tank 2.
static void test_routes_pass_only_through_junctions(void) {
  int64_t light[GRADES] = {[LIGHT] = 200};
  parcels_IntList makeup = {light, GRADES, 0};
  parcels_TankSetup tank = {.high_limit = 1000, .makeup = makeup}, tanks[] = {tank, tank, tank};
  parcels_Place berth = {.kind = parcels_Place_berth, .berth = 7};
  parcels_PipeSetup pipes[] = {
    {{.kind = parcels_Place_tank, .tank = 0}, berth, 200, {&makeup, 1, 0}},
    {berth, {.kind = parcels_Place_tank, .tank = 1}, 200, {&makeup, 1, 0}},
    {{.kind = parcels_Place_tank, .tank = 1}, {.kind = parcels_Place_tank, .tank = 2}, 200, {&makeup, 1, 0}},
  };

  parcels_TerminalOrBadLayout made = parcels_Terminal_new(&(parcels_Layout){GRADES, {tanks, 3, 0}, {pipes, 3, 0}});
  EXPECT(made.kind == parcels_TerminalOrBadLayout_ok);
  EXPECT(is_not_connected(place(&made.ok, 0, tank_1, (int64_t[]){0, 1}, 100)));  // By way of the berth.
  EXPECT(is_not_connected(place(&made.ok, 2, ship, (int64_t[]){2, 1}, 100)));  // By way of tank 1.
  EXPECT(!parcels_Terminal_delivery(&made.ok, 0).is_some);
  parcels_drop_Terminal(&made.ok);
}

static void test_bad_numbers_fail_and_do_not_abort(void) {
  parcels_Terminal terminal = new_terminal();
  int64_t numbers[] = {INT64_MIN, -1, INT64_MAX};
  for (int at = 0; at < 3; at++) {
    int64_t bad = numbers[at];
    EXPECT(place(&terminal, 0, ship, jetty_route, bad).kind == parcels_IntOrBadOrder_failed);
    EXPECT(place(&terminal, bad, ship, jetty_route, 1).failed == parcels_BadOrder_unknown_tank);
    EXPECT(place(&terminal, 0, ship, (int64_t[]){0, bad}, 1).failed == parcels_BadOrder_unknown_pipe);
    EXPECT(parcels_Terminal_advance(&terminal, bad).kind == parcels_NothingOrBadTick_failed);
    EXPECT(parcels_Terminal_set_valve(&terminal, bad, true).kind == parcels_NothingOrBadCommand_failed);
    EXPECT(parcels_Terminal_cancel_order(&terminal, bad).failed == parcels_BadCommand_unknown_order);
    EXPECT(!parcels_Terminal_delivery(&terminal, bad).is_some);
  }

  parcels_drop_Terminal(&terminal);
}

int main(void) {
  test_layout();
  test_forecast_of_a_delivery();
  test_high_limit_and_settling();
  test_valves_and_canceling();
  test_forecast_and_canceling_of_a_cargo();
  test_changing_a_total();
  test_bad_cargoes_fail_and_do_not_abort();
  test_routes_pass_only_through_junctions();
  test_bad_numbers_fail_and_do_not_abort();
  puts("The C tests passed.");
}
