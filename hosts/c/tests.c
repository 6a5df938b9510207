// Tests the library through its C header. test/hosts.sh builds this with the address sanitizer,
// which also checks that everything is freed.
#include <stdio.h>
#include <stdlib.h>
#include "parcels.h"

#define EXPECT(condition) \
  do { \
    if (!(condition)) { \
      printf("%s:%d: failed: %s\n", __FILE__, __LINE__, #condition); \
      exit(1); \
    } \
  } while (0)

enum { LIGHT, HEAVY, GRADES };
enum { MINUTE = 60000 };

// Tank 0 holds light crude, and tank 1 is empty. Pipe 0 goes from tank 0 to a junction, pipe 1 from
// there to berth 7, and pipe 2 from there to tank 1. All three are full of heavy crude.
static parcels_TerminalOrBadLayout build_terminal(int64_t jetty_line_volume) {
  int64_t light[GRADES] = {[LIGHT] = 5000}, empty[GRADES] = {0}, heavy[GRADES] = {[HEAVY] = 200};
  parcels_TankSetup tanks[] = {
    {.low_limit = 500, .high_limit = 6000, .settling_ms = 30 * MINUTE, .makeup = {light, GRADES, 0}},
    {.low_limit = 0, .high_limit = 1050, .settling_ms = 30 * MINUTE, .makeup = {empty, GRADES, 0}},
  };

  parcels_IntList line_fill = {heavy, GRADES, 0};
  parcels_Place junction = {.kind = parcels_Place_junction, .junction = 0};
  parcels_PipeSetup pipes[] = {
    {{.kind = parcels_Place_tank, .tank = 0}, junction, 200, {&line_fill, 1, 0}},
    {junction, {.kind = parcels_Place_berth, .berth = 7}, jetty_line_volume, {&line_fill, 1, 0}},
    {junction, {.kind = parcels_Place_tank, .tank = 1}, 200, {&line_fill, 1, 0}},
  };

  return parcels_Terminal_new(&(parcels_Layout){.grade_count = GRADES, .tanks = {tanks, 2, 0}, .pipes = {pipes, 3, 0}});
}

static parcels_Terminal new_terminal(void) {
  parcels_TerminalOrBadLayout made = build_terminal(200);
  EXPECT(made.kind == parcels_TerminalOrBadLayout_ok);
  return made.ok;
}

static bool is_makeup(parcels_IntList makeup, int64_t light, int64_t heavy) {
  return makeup.size == GRADES && makeup.data[LIGHT] == light && makeup.data[HEAVY] == heavy;
}

static void test_layout(void) {
  parcels_TerminalOrBadLayout bad = build_terminal(201);
  EXPECT(bad.kind == parcels_TerminalOrBadLayout_failed && bad.failed.kind == parcels_BadLayout_pipe);
  EXPECT(bad.failed.pipe.pipe == 1 && bad.failed.pipe.problem == parcels_PipeProblem_not_exactly_full);

  // The layout was on build_terminal's stack, so the terminal must have its own copy.
  parcels_Terminal terminal = new_terminal();
  parcels_TankStateOrNone tank = parcels_Terminal_tank(&terminal, 0);
  EXPECT(tank.is_some && tank.value.level == 5000 && is_makeup(tank.value.makeup, 5000, 0));
  parcels_PipeStateOrNone pipe = parcels_Terminal_pipe(&terminal, 1);
  EXPECT(pipe.is_some && pipe.value.contents.size == 1 && is_makeup(pipe.value.contents.data[0], 0, 200));
  EXPECT(!parcels_Terminal_tank(&terminal, 2).is_some && !parcels_Terminal_pipe(&terminal, -1).is_some);

  parcels_drop_TankStateOrNone(&tank);
  parcels_drop_PipeStateOrNone(&pipe);
  parcels_drop_Terminal(&terminal);
}

int main(void) {
  test_layout();
  puts("The C tests passed.");
}
