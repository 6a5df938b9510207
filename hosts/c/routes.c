// Checks what long routes cost. Calls are guarded with a heap, whose limit holds them to their memory.
#include <stdio.h>
#include <stdlib.h>
#include <time.h>
#include "parcels.h"
#include "testing.h"

enum { HEAVY, SOUR, GRADES };
enum { MAX_PIPES = 100000 };

static parcels_Heap heap;
static parcels_Terminal terminal;

#define GUARDED(call) EXPECT(parcels_TRY(&heap, call) == parcels_RETURNED, "a route keeps within its memory")

// A row of pipes leads from tank 0 to berth 0, by way of junctions. Any spurs come after it.
static parcels_PipeSetup pipes[2 * MAX_PIPES];
static int64_t forward[MAX_PIPES], backward[MAX_PIPES];
static int row_size, pipe_count;

// Fills one of the row's pipes with parcels of sour, which are all the same size.
static void fill(int pipe, int parcel_count, int liters) {
  static int64_t makeups[MAX_PIPES][GRADES];
  makeups[pipe][SOUR] = liters;

  parcels_IntList *parcels = realloc(pipes[pipe].contents.data, parcel_count * sizeof *parcels);
  EXPECT(parcels != NULL);
  for (int at = 0; at < parcel_count; at++) parcels[at] = (parcels_IntList){makeups[pipe], GRADES, 0};
  pipes[pipe].volume = parcel_count * liters;
  pipes[pipe].contents = (parcels_IntListList){parcels, parcel_count, 0};
}

static void lay_row(int count, int liters_each) {
  row_size = pipe_count = count;
  for (int id = 0; id < count; id++) {
    pipes[id].first_end = (parcels_Place){.kind = parcels_Place_junction, .junction = id};
    pipes[id].second_end = (parcels_Place){.kind = parcels_Place_junction, .junction = id + 1};
    fill(id, 1, liters_each);
    forward[id] = backward[count - 1 - id] = id;
  }

  pipes[0].first_end = (parcels_Place){.kind = parcels_Place_tank};
  pipes[count - 1].second_end = (parcels_Place){.kind = parcels_Place_berth};
}

// Joins each junction to the berth of the same number, by a pipe of no volume.
static void lay_spurs(void) {
  for (int junction = 1; junction < row_size; junction++) {
    pipes[pipe_count++] = (parcels_PipeSetup){
      .first_end = {.kind = parcels_Place_junction, .junction = junction},
      .second_end = {.kind = parcels_Place_berth, .berth = junction},
    };
  }
}

// A limit of 0 is no limit.
static void begin(size_t most_bytes) {
  int64_t stock[GRADES] = {[HEAVY] = 50 * MILLION};
  parcels_TankSetup tank = {.high_limit = 100 * MILLION, .makeup = {stock, GRADES, 0}};
  parcels_Layout layout = {GRADES, {&tank, 1, 0}, {pipes, pipe_count, 0}};
  parcels_TerminalOrBadLayout made;
  heap = (parcels_Heap){.limit = most_bytes};
  GUARDED(made = parcels_Terminal_new(&layout));
  EXPECT(made.kind == parcels_TerminalOrBadLayout_ok, "the layout is accepted");
  terminal = made.ok;
}

static void end(void) { GUARDED(parcels_drop_Terminal(&terminal)); }

static void place(parcels_Order order) {
  parcels_IntOrBadOrder placed;
  order.liters_per_hour = 10 * MILLION;
  GUARDED(placed = parcels_Terminal_place_order(&terminal, &order));
  EXPECT(placed.kind == parcels_IntOrBadOrder_ok, "an order is accepted");
}

static void load(int64_t liters) {
  place((parcels_Order){
    .source = {.kind = parcels_Source_tank},
    .destination = {.kind = parcels_Destination_ship},
    .route = {forward, row_size, 0},
    .liters = liters,
  });
}

static void discharge(int64_t liters) {
  place((parcels_Order){
    .source = {.kind = parcels_Source_ship, .ship = {.grade = HEAVY}},
    .destination = {.kind = parcels_Destination_tank},
    .route = {backward, row_size, 0},
    .liters = liters,
  });
}

// Sends a liter from one spur's berth to a later one's.
static void send_between(int from, int to) {
  static int64_t route[MAX_PIPES + 2];
  int size = 0;
  route[size++] = row_size + from - 1;
  for (int id = from; id < to; id++) route[size++] = id;
  route[size++] = row_size + to - 1;
  place((parcels_Order){
    .source = {.kind = parcels_Source_ship, .ship = {.berth = from}},
    .destination = {.kind = parcels_Destination_ship, .ship = to},
    .route = {route, size, 0},
    .liters = 1,
  });
}

static void advance(int64_t ms) { GUARDED(parcels_Terminal_advance(&terminal, ms)); }

static void cancel(int64_t order) {
  parcels_NothingOrBadCommand canceled;
  GUARDED(canceled = parcels_Terminal_cancel_order(&terminal, order));
  EXPECT(canceled.kind == parcels_NothingOrBadCommand_ok, "an order is canceled");
}

static void expect_quick(clock_t start) {
  EXPECT(clock() - start < 2 * CLOCKS_PER_SEC, "orders on a long route take under 2 s");
}

static bool is_makeup(parcels_IntList makeup, int64_t heavy, int64_t sour) {
  return makeup.data[HEAVY] == heavy && makeup.data[SOUR] == sour;
}

static void expect_complete(int64_t order, int64_t at_ms, int64_t heavy, int64_t sour) {
  parcels_DeliveryOrNone found = parcels_Terminal_delivery(&terminal, order);
  parcels_Status status = found.value.status;
  EXPECT(status.kind == parcels_Status_ended && status.ended.reason == parcels_Ending_complete, "an order is complete");
  EXPECT(status.ended.at_ms == at_ms && is_makeup(found.value.received, heavy, sour), "an order delivers its oil on time");
  parcels_drop_DeliveryOrNone(&found);
}

static void test_row_of_small_pipes(int count, int64_t heavy_at_ms) {
  int64_t sour = 10 * count;
  lay_row(count, 10);
  begin(100 * MILLION);
  load(MILLION);
  advance(60 * MINUTE);
  expect_complete(0, 6 * MINUTE, MILLION - sour, sour);

  parcels_DeliveryOrNone found = parcels_Terminal_delivery(&terminal, 0);
  const parcels_Arrival *arrivals = found.value.arrivals.data;
  EXPECT(found.value.arrivals.size == 2, "the grade changes once");
  EXPECT(arrivals[0].at_ms == 1 && is_makeup(arrivals[0].makeup, 0, sour), "the line's oil arrives first");
  EXPECT(arrivals[1].at_ms == heavy_at_ms && is_makeup(arrivals[1].makeup, MILLION - sour, 0), "the tank's oil follows");
  parcels_drop_DeliveryOrNone(&found);
  end();
}

static void test_two_orders(bool cancels_first) {
  clock_t start = clock();
  lay_row(MAX_PIPES, 0);
  begin(0);
  load(MILLION);
  load(MILLION);
  if (cancels_first) cancel(0);
  advance(12 * MINUTE);
  if (!cancels_first) expect_complete(0, 6 * MINUTE, MILLION, 0);
  expect_complete(1, (cancels_first ? 6 : 12) * MINUTE, MILLION, 0);
  end();
  expect_quick(start);
}

// Pumps to and fro through a random row, in long ticks or short ones. No pipe may keep room for the
// parcels that it passed on, or for a crowd of them that it once held.
static void test_memory_follows_pipes_and_parcels(void) {
  enum { BYTES_EACH = 1000 };
  const int sizes[] = {0, 1, 10, 1000};
  int count = 100 + below(200), parcels = count, liters = 0, largest = below(4);
  lay_row(count, 0);
  for (int id = 0; id < count; id++) fill(id, 1, sizes[below(largest + 1)]);
  for (int crowds = below(3); crowds > 0; crowds--) {
    int crowd = 1 + below(1000);
    fill(below(count), crowd, 1);
    parcels += crowd;
  }

  for (int id = 0; id < count; id++) liters += pipes[id].volume;
  begin(BYTES_EACH * (count + parcels));
  for (int orders = 0; orders < 3; orders++) {
    (below(2) == 0 ? load : discharge)(below(2 * liters + 2));
    int tick_ms = below(2) == 0 ? 60 * MINUTE : 1 + liters / (10 + below(3000));
    while (parcels_Terminal_next_event_ms(&terminal).is_some) advance(tick_ms);
  }

  end();
}

// Queues a few sets of orders, each of which covers a long row once, whole or in pieces. However they
// wait for each other, and whichever are canceled, they take about as long as that many loadings.
static void test_time_follows_the_length_of_routes(void) {
  clock_t start = clock();
  lay_row(MAX_PIPES, 0);
  lay_spurs();
  begin(0);

  int orders = 0;
  for (int sets = 0; sets < 3; sets++) {
    if (below(2) == 0) {
      (below(2) == 0 ? load : discharge)(1);
      orders++;
      continue;
    }

    int length = below(2) == 0 ? 10 : 1 + below(row_size / 2);
    for (int from = 1; from + length < row_size; from += length, orders++) send_between(from, from + length);
  }

  int canceled = below(2) * below(orders + 1), newest_first = below(2);
  for (int at = 0; at < canceled; at++) cancel(newest_first ? orders - 1 - at : at);
  advance(60 * MINUTE);
  EXPECT(!parcels_Terminal_next_event_ms(&terminal).is_some, "every order ends");
  end();
  expect_quick(start);
}

int main(void) {
  for (int round = 0; round < 60; round++) test_memory_follows_pipes_and_parcels();
  for (int round = 0; round < 20; round++) test_time_follows_the_length_of_routes();
  test_row_of_small_pipes(5000, 18001);
  test_row_of_small_pipes(10000, 36001);
  test_two_orders(false);
  test_two_orders(true);
  puts("The tests of long routes passed.");
}
