// Makes random calls that keep to README.md's rules on guards and heaps, and stops some of them.
// test/hosts.sh builds this with the address sanitizer, which catches any memory that's freed wrongly.
#include <sanitizer/lsan_interface.h>
#include <stdio.h>
#include <stdlib.h>
#include "parcels.h"
#include "testing.h"

enum { HEAPS = 2, SLOTS = 8 };

// A tank of heavy has one pipe to a berth.
static int64_t stock[] = {50 * MILLION, 0}, route[] = {0};
static parcels_TankSetup tank = {.high_limit = 100 * MILLION, .makeup = {stock, 2, 0}};
static parcels_PipeSetup jetty_line = {.first_end = {.kind = parcels_Place_tank}, .second_end = {.kind = parcels_Place_berth}};
static const parcels_Layout layout = {2, {&tank, 1, 0}, {&jetty_line, 1, 0}};
static parcels_Stage stage = {.route = {route, 1, 0}, .liters_per_hour = 10 * MILLION};
static const parcels_CargoOrder cargo = {.operation = {.kind = parcels_Operation_loading}, .liters = MILLION, .stages = {&stage, 1, 0}};
static const parcels_Order order = {
  .source = {.kind = parcels_Source_tank},
  .destination = {.kind = parcels_Destination_ship},
  .route = {route, 1, 0},
  .liters = MILLION,
  .liters_per_hour = 10 * MILLION,
};

static void test_one_guard_with_no_heap_among_plain_calls(void) {
  parcels_TerminalOrBadLayout made = parcels_Terminal_new(&layout);
  EXPECT(made.kind == parcels_TerminalOrBadLayout_ok, "the layout is accepted");
  EXPECT(parcels_TRY(NULL, parcels_Terminal_place_order(&made.ok, &order)) == parcels_RETURNED, "the order is placed");
  parcels_Terminal_advance(&made.ok, 60 * MINUTE);

  parcels_DeliveryOrNone found = parcels_Terminal_delivery(&made.ok, 0);
  EXPECT(found.is_some && found.value.status.kind == parcels_Status_ended, "the order ends");
  parcels_End end = found.value.status.ended;
  EXPECT(end.reason == parcels_Ending_complete && end.at_ms == 6 * MINUTE, "the order is complete at 00:06");
  EXPECT(found.value.received.data[0] == MILLION && found.value.received.data[1] == 0, "the ship gets its oil");
  parcels_drop_DeliveryOrNone(&found);
  parcels_drop_Terminal(&made.ok);
}

// While this isn't negative, the library gets so many more blocks, and then no more.
static int blocks_left = -1;

static bool take_block(void) {
  if (blocks_left == 0) return false;
  if (blocks_left > 0) blocks_left--;
  return true;
}

static void *allocate(size_t size) { return take_block() ? malloc(size) : NULL; }
static void *allocate_zeros(size_t size) { return take_block() ? calloc(1, size) : NULL; }
static void *resize(void *block, size_t size) { return take_block() ? realloc(block, size) : NULL; }

typedef struct {
  enum { NOTHING, TERMINAL, TANK, PIPE, DELIVERY, CARGO } kind;
  // The heap of the call that made it, or NULL.
  parcels_Heap *heap;
  union {
    parcels_TerminalOrBadLayout made;
    parcels_TankStateOrNone tank;
    parcels_PipeStateOrNone pipe;
    parcels_DeliveryOrNone delivery;
    parcels_CargoStateOrNone cargo;
  };
} Slot;

static parcels_Heap heaps[HEAPS];
static Slot slots[SLOTS];
static bool may_stop_with_no_heap;
static int stops;

// Reads or copies a terminal, or else makes a new one.
static void make(Slot *slot, const Slot *from) {
  const parcels_Terminal *terminal = &from->made.ok;
  if (from->kind != TERMINAL) {
    slot->made = parcels_Terminal_new(&layout);
    slot->kind = TERMINAL;
    return;
  }

  int kind = TERMINAL + below(CARGO - TERMINAL + 1);
  switch (kind) {
    case TERMINAL: parcels_Terminal_snapshot(terminal, &slot->made.ok); break;
    case TANK: slot->tank = parcels_Terminal_tank(terminal, 0); break;
    case PIPE: slot->pipe = parcels_Terminal_pipe(terminal, 0); break;
    case DELIVERY: slot->delivery = parcels_Terminal_delivery(terminal, below(3)); break;
    case CARGO: slot->cargo = parcels_Terminal_cargo(terminal, below(2)); break;
  }

  slot->kind = kind;
}

static void change(parcels_Terminal *terminal, bool may_stop) {
  parcels_Order next = order;
  if (may_stop && below(4) == 0) next.source.kind = 99;  // A bad kind stops the call.
  switch (below(7)) {
    case 0: parcels_Terminal_place_order(terminal, &next); break;
    case 1: parcels_Terminal_place_cargo(terminal, &cargo); break;
    case 2: parcels_Terminal_change_cargo_total(terminal, below(2), below(2 * MILLION)); break;
    case 3: parcels_Terminal_cancel_order(terminal, below(6)); break;
    case 4: parcels_Terminal_cancel_cargo(terminal, below(4)); break;
    case 5: parcels_Terminal_set_valve(terminal, 0, below(4) > 0); break;
    case 6: parcels_Terminal_advance(terminal, below(10 * MINUTE)); break;
  }
}

static void drop(Slot *slot) {
  switch (slot->kind) {
    case NOTHING: break;
    case TERMINAL: parcels_drop_Terminal(&slot->made.ok); break;
    case TANK: parcels_drop_TankStateOrNone(&slot->tank); break;
    case PIPE: parcels_drop_PipeStateOrNone(&slot->pipe); break;
    case DELIVERY: parcels_drop_DeliveryOrNone(&slot->delivery); break;
    case CARGO: parcels_drop_CargoStateOrNone(&slot->cargo); break;
  }

  slot->kind = NOTHING;
}

// Makes, changes or frees what's in a slot.
static void call(Slot *slot, bool may_stop) {
  if (slot->kind == NOTHING) {
    make(slot, &slots[below(SLOTS)]);
  } else if (slot->kind == TERMINAL && below(20) > 0) {
    change(&slot->made.ok, may_stop);
  } else {
    drop(slot);
  }
}

static void forget_all_of(parcels_Heap *heap) {
  EXPECT(heap->size == 0, "a lost heap holds no memory");
  for (Slot *slot = slots; slot < slots + SLOTS; slot++) {
    if (slot->heap != heap) continue;
    EXPECT(parcels_TRY(heap, drop(slot)) == parcels_HEAP_LOST, "no call is made with a lost heap");
    slot->kind = NOTHING;
  }

  *heap = (parcels_Heap){0};
}

static void take_step(Slot *slot) {
  if (slot->kind == NOTHING) slot->heap = below(3) == 0 ? NULL : &heaps[below(HEAPS)];
  if (slot->heap == NULL && below(2) == 0) {
    call(slot, false);
    return;
  }

  bool may_stop = (slot->heap != NULL || may_stop_with_no_heap) && below(20) == 0;
  if (may_stop) blocks_left = below(12);
  parcels_TryStatus status = parcels_TRY(slot->heap, call(slot, may_stop));
  blocks_left = -1;
  if (status == parcels_RETURNED) return;

  EXPECT(may_stop && (status == parcels_OUT_OF_MEMORY || status == parcels_PANICKED), "a call stops only for a reason");
  stops++;
  if (slot->heap != NULL) forget_all_of(slot->heap);
  slot->kind = NOTHING;
}

static void test_random_calls(void) {
  stops = 0;
  for (int step = 0; step < 200000; step++) take_step(&slots[below(SLOTS)]);
  EXPECT(stops > 500, "many calls stop");

  for (Slot *slot = slots; slot < slots + SLOTS; slot++) {
    EXPECT(parcels_TRY(slot->heap, drop(slot)) == parcels_RETURNED, "what's left is freed");
  }

  for (int at = 0; at < HEAPS; at++) EXPECT(heaps[at].size == 0, "a heap is empty once its values are freed");
}

int main(void) {
  static const parcels_Allocator allocator = {allocate, allocate_zeros, resize, free};
  parcels_use_allocator(&allocator);
  test_one_guard_with_no_heap_among_plain_calls();
  test_random_calls();

  // A call that stops with no heap may leak, so leaks are looked for here, and not at the exit.
  __lsan_do_leak_check();
  may_stop_with_no_heap = true;
  test_random_calls();
  puts("The tests of guards passed.");
}
