# Oil parcels in the pipes

The pipe to a ship is still full of the last oil that was pumped through it. This library works out
what that does to the next delivery, for a tank terminal's rehearsal tool. You give it tanks, pipes
and pumping orders. It pushes parcels of crude along the routes, blends them in tanks, and reports
levels, the times at which the grade changes, and what each delivery was made of. It's written in
Stet, and you call it from C.

## A first rehearsal

This program loads a ship with 10 million liters of heavy crude, through a line that still holds 2
million of sour. Save it as example.c.

```c
#include <stdio.h>
#include "parcels.h"

enum { HEAVY, SOUR, GRADES };
enum { MINUTE = 60000 };

int main(void) {
  // Pipe 0 goes from tank 0 to berth 0. Each list is given as {items, size, 0}.
  int64_t stock[GRADES] = {[HEAVY] = 50000000}, old_oil[GRADES] = {[SOUR] = 2000000};
  parcels_TankSetup tank = {.high_limit = 80000000, .makeup = {stock, GRADES, 0}};
  parcels_IntList parcel = {old_oil, GRADES, 0};
  parcels_PipeSetup pipe = {
    .first_end = {.kind = parcels_Place_tank, .tank = 0},
    .second_end = {.kind = parcels_Place_berth, .berth = 0},
    .volume = 2000000,
    .contents = {&parcel, 1, 0},
  };
  parcels_Layout layout = {.grade_count = GRADES, .tanks = {&tank, 1, 0}, .pipes = {&pipe, 1, 0}};
  parcels_TerminalOrBadLayout made = parcels_Terminal_new(&layout);
  if (made.kind != parcels_TerminalOrBadLayout_ok) return 1;
  parcels_Terminal *terminal = &made.ok;

  int64_t route[] = {0};
  parcels_Order order = {
    .source = {.kind = parcels_Source_tank, .tank = 0},
    .destination = {.kind = parcels_Destination_ship, .ship = 0},
    .route = {route, 1, 0},
    .liters = 10000000,
    .liters_per_hour = 10000000,
  };
  parcels_IntOrBadOrder placed = parcels_Terminal_place_order(terminal, &order);
  if (placed.kind != parcels_IntOrBadOrder_ok) return 1;
  if (parcels_Terminal_advance(terminal, 60 * MINUTE).kind != parcels_NothingOrBadTick_ok) return 1;

  parcels_DeliveryOrNone found = parcels_Terminal_delivery(terminal, placed.ok);
  for (size_t at = 0; at < found.value.arrivals.size; at++) {
    parcels_Arrival arrival = found.value.arrivals.data[at];
    long long minute = arrival.at_ms / MINUTE;
    long long heavy = arrival.makeup.data[HEAVY], sour = arrival.makeup.data[SOUR];
    printf("From minute %lld, the ship gets %lld heavy and %lld sour.\n", minute, heavy, sour);
  }

  parcels_drop_DeliveryOrNone(&found);
  parcels_drop_Terminal(terminal);
  return 0;
}
```

Build the library, and then build and run the program.

    stet release parcels.stet --lib c -o dist/c
    cc -iquote dist/c example.c dist/c/parcels_rt.c dist/c/libparcels.a -pthread -o dist/example
    dist/example

It shows that the line's old oil reaches the ship first.

```text
From minute 0, the ship gets 0 heavy and 2000000 sour.
From minute 12, the ship gets 8000000 heavy and 0 sour.
```

[hosts/c/rehearse.c](hosts/c/rehearse.c) is a fuller caller to copy, with blending, settling and a
cargo. You build it the same way, and [rehearse.expected](hosts/c/rehearse.expected) is what it prints.

## Calling it

dist/c/parcels.h describes each type. Each of these names begins with `parcels_Terminal_`.

| Call | What it does |
|-|-|
| `new` | Builds a terminal from its tanks and pipes, and what each holds |
| `place_order` | Queues an order from a tank or a ship, along a route of pipes, to a tank or a ship |
| `place_cargo` | Queues a ship's loading or discharge across several tanks, as one order for each stage |
| `change_cargo_total` | Gives a cargo a new total, higher or lower, at any time until it ends |
| `cancel_order`, `cancel_cargo` | End an order, or a cargo with all of its stages |
| `set_valve` | Closes or opens a pipe |
| `advance` | Lets a tick of any length pass |
| `tank`, `pipe` | Return a tank's level, makeup and settling time, and where each grade lies in a pipe |
| `delivery` | Returns an order's status, what it sent, what arrived, and when each grade began to arrive |
| `cargo` | Returns the same for a whole cargo, with its stages' order numbers and the liters left |
| `now_ms`, `next_event_ms` | Return the time, and when an order will next start or end |
| `snapshot` | Copies the terminal, so that you can run ahead for a forecast |

A bad number or route is returned as a failure, and changes nothing. A bad `kind` or a lack of memory
aborts the process, unless you guard the call. Read [Guarding calls](#guarding-calls) first, since a
guard with a heap binds later calls too.

Give your own lists a `capacity` of 0. Free a terminal, and each result that holds a list, with its
`parcels_drop_` function. Don't use a terminal from another thread while a call changes it.

### Numbers

- Volumes are whole liters and rates are liters an hour, each up to 10^12. Times are milliseconds
  from the start, up to 10^15. `next_event_ms` can name a later one, which `advance` won't reach.
- Grades are numbered from 0, and you keep their names. There can be 65,535. A *makeup* is a list
  with the liters of each grade.

### Layouts and orders

- A pipe joins two different places, each a tank, a berth or a junction, and has to begin exactly
  full. A tank may begin below its low limit, but not above its high one.
- An order's source and destination have to differ. Its route leads from one to the other through
  junctions alone, with no pipe twice. Those pipes are its *line*.
- **A junction is a manifold,** so routes that share only a junction don't mix or wait for each
  other. A shared header has to be given as a pipe, or the rehearsal can hide a spoiled delivery.
- Orders that share a pipe or a tank run in the order they were placed. Others run side by side.
- An order is *held* by a closed valve, a start time that hasn't come, or a source that's settling.
  **A held order blocks later ones that share a pipe or a tank with it,** so place orders in the
  order that they should run.
- A settling tank supplies nothing, to a ship or to another tank. Only tanks have a wait, so oil that
  the layout or a discharging ship put in a line goes to the next delivery, settled or not.

### Cargoes

- A cargo is a `parcels_CargoOrder`, with a total and one or more *stages*, each with a tank, a route,
  a rate and an optional cap. (A `parcels_Cargo` is only the berth and grade of a discharging ship.)
- Each stage becomes an order, which you can read or cancel. They pump one at a time, each until its
  cap, the total or its tank's limit. At the total the cargo is complete, and the remaining stages
  end as `not_needed`. If the stages run out first, it ends `short`.
- **A cargo doesn't reserve its berth.** A later order waits only for the stages with which it shares
  a pipe or a tank, so two ships can be pumping at one berth, and nothing warns of it.
- A new total is the figure for the whole cargo, including what it has moved. It takes effect at
  once, and the stages keep their numbers, places and caps. A total of just what has moved completes
  the cargo there. A lower one fails as `parcels_BadTotal_below_liters_moved`, and the cargo carries
  on toward its old total.

### Readings

- A delivery's arrivals and a pipe's contents are split into *stretches*. A new one begins at a
  *change of grade*, where some grade's share differs by 0.01 percentage points or more from the
  blend that began the current one. A delivery is read in the order of arrival, and a pipe from its
  first end.
- **A terminal's readings aren't an exact save of it.** A stretch adds up blends that differ a little,
  so a terminal that you build from the readings can report other changes of grade. `snapshot` makes
  an exact copy, but that lasts only as long as the process.

[NOTES.md](NOTES.md) has the finer rules, such as what happens at a tie.

## Rounding

**Rounding can add up, so a trace can't be followed over many fillings.** Blends are cut into whole
liters. The rounding favors the lower-numbered grades, and starts again at each filling. Take a tank
of 50 million liters with 5,000 of a trace, and draw and replace 5,000 liters a thousand times. 4,524
should be left, but 4,000 are if it's the first grade, and all 5,000 if it's the last.

**A transfer into an empty tank can read as another grade if it's less than 10,000 liters for each
grade in the blend.** From that size on, the oil from one such transfer never does. Move 5,000 liters
from a tank that holds 20 million of heavy and 10 million of sour, and they're rounded to 3,334 and
1,666. Load a ship from both tanks, and a change of grade is reported, though it's all one blend.
With 20,000 liters there's none. With 50 grades, it can happen to 240,000 liters, but not to 500,000.

That limit compares one transfer with the blend that it came from. Each transfer is rounded by
itself, as is each piece of oil that it pushes out of the line. So several can add up to a change of
grade, and two large ones can read as different grades from each other.

## Guarding calls

`parcels_TRY(heap, call)` gives `parcels_RETURNED` if the call returned, even with a failure. If the
call *stops*, as for a lack of memory, it gives another status, and your program carries on.

**A terminal, a copy or a result belongs to the heap of the call that made it. Every call that
changes or frees it has to be guarded with that same heap.** If it was made with no heap, those calls
have to have none. Nothing checks this, and a mistake corrupts memory or aborts with "free(): invalid
pointer".

| Call | The heap that it needs |
|-|-|
| `new` | Any, or none. The terminal belongs to it |
| `place_order`, `place_cargo`, `change_cargo_total`, `cancel_order`, `cancel_cargo`, `set_valve`, `advance`, `parcels_drop_Terminal` | The terminal's |
| `tank`, `pipe`, `delivery`, `cargo` | Any, or none. The result belongs to it, whatever the terminal's is |
| `parcels_drop_` of a result | The result's |
| `snapshot` | Any, or none. The copy belongs to it, and shares no memory with the original |
| `now_ms`, `next_event_ms` | Any, or none |

- **With a heap,** a call that stops frees all of that heap's memory, even if it was only reading.
  Every terminal, copy and result that belongs to the heap is lost, so don't read or free any of them.
  Later calls with it give `parcels_HEAP_LOST`, until you zero it to start again. To keep a terminal
  if a forecast runs out of memory, give the copy a heap of its own.
- Start a heap zeroed, don't move or copy it, and use it for one call at a time.
- **With no heap,** as in `parcels_TRY(NULL, call)`, memory comes from `malloc`, as it does for a plain
  call. So you can mix those two freely, and guard only some calls, but neither may change or free
  what belongs to a heap. A call that stops loses only the terminal that it was changing, if any.
  Don't use or free that again. Its memory leaks, as does any that the call had taken.

This program guards every call with one heap. Build it as you did the first.

```c
#include <stdio.h>
#include "parcels.h"

// After a stop, the heap has freed everything, so there's nothing to drop.
static int stopped(void) {
  printf("The rehearsal was lost: %s\n", parcels_stopped());
  return 1;
}

int main(void) {
  // Tank 0 holds heavy and no sour, and has one pipe to berth 0.
  int64_t stock[] = {50000000, 0}, route[] = {0};
  parcels_TankSetup tank = {.high_limit = 80000000, .makeup = {stock, 2, 0}};
  parcels_PipeSetup pipe = {
    .first_end = {.kind = parcels_Place_tank, .tank = 0},
    .second_end = {.kind = parcels_Place_berth, .berth = 0},
  };
  parcels_Layout layout = {.grade_count = 2, .tanks = {&tank, 1, 0}, .pipes = {&pipe, 1, 0}};
  parcels_Order order = {
    .source = {.kind = parcels_Source_tank, .tank = 0},
    .destination = {.kind = parcels_Destination_ship, .ship = 0},
    .route = {route, 1, 0},
    .liters = 1000000,
    .liters_per_hour = 10000000,
  };

  parcels_Heap heap = {0};
  parcels_TerminalOrBadLayout made;
  if (parcels_TRY(&heap, made = parcels_Terminal_new(&layout)) != parcels_RETURNED) return stopped();
  if (made.kind != parcels_TerminalOrBadLayout_ok) return 1;

  // This is order 0. A real caller would also see whether it or the tick was refused.
  if (parcels_TRY(&heap, parcels_Terminal_place_order(&made.ok, &order)) != parcels_RETURNED) return stopped();
  if (parcels_TRY(&heap, parcels_Terminal_advance(&made.ok, 3600000)) != parcels_RETURNED) return stopped();

  parcels_DeliveryOrNone found;
  if (parcels_TRY(&heap, found = parcels_Terminal_delivery(&made.ok, 0)) != parcels_RETURNED) return stopped();
  if (found.is_some && found.value.status.kind == parcels_Status_ended &&
      found.value.status.ended.reason == parcels_Ending_complete) {
    long long minutes = found.value.status.ended.at_ms / 60000;
    long long heavy = found.value.received.data[0], sour = found.value.received.data[1];
    printf("complete at %02lld:%02lld with %lld heavy and %lld sour\n", minutes / 60, minutes % 60, heavy, sour);
  }

  // Freeing needs the heap too.
  if (parcels_TRY(&heap, parcels_drop_DeliveryOrNone(&found)) != parcels_RETURNED) return stopped();
  if (parcels_TRY(&heap, parcels_drop_Terminal(&made.ok)) != parcels_RETURNED) return stopped();
  return 0;
}
```

It prints:

```text
complete at 00:06 with 1000000 heavy and 0 sour
```

## What's proved

These hold for every layout and every series of calls. The proofs are about the Stet source, and
don't say how much time or memory a call takes.

- **No liter of any grade is made or lost,** counting what ships bring and take, and the makeups that
  you read are those same amounts. A ship sends only the grade that its order names.
- **Every pipe holds exactly its volume,** and nothing moves in a closed one.
- **A delivery begins with what was in the line,** liter by liter and in either direction.
- **A change of grade is reported just where the rule above says,** going by the blends that the oil
  was cut from, and the stretches add up exactly. One unbroken cut of at least 10,000 liters for each
  grade in its blend is never rounded into a change of grade from that blend.
- **No tank goes above its high limit, or is drawn below its low one.** Unless it's held or canceled,
  an order whose turn has come pumps at its full rate until it's complete or a tank is at its limit.
- **No liter leaves a tank that's settling,** wherever it's going.
- **A pipe or a tank serves one order at a time,** in the order placed, and a cargo's stages pump one
  at a time, in the order listed. Nothing more is pumped for an order that has ended.
- **A cargo's figures are exactly the sum of its stages'.** It never moves more than its total, or a
  stage more than its cap, and it's complete just if it has moved its total.
- **Canceling or changing a total takes effect at once, and moves no oil.** Outside that order and
  its cargo, it changes only when other orders get their turns. Changing a total as soon as it's
  placed leaves the same orders, cargoes and oil as placing it with that total.
- **A layout, an order, a cargo or a new total is accepted just when it's valid,** so an order or a
  cargo that can be carried out is never refused. A refusal changes nothing.
- **`advance` always finishes its whole tick,** with each start or end of an order at its own time,
  and `next_event_ms` names the very next one. No fraction of a liter is lost between ticks or at a
  new total, and no index or sum goes out of range.

The parcels.h that `stet release` writes lists the exact claims of the terminal and of each call, all
as proved, and slow/header.sh checks that. `stet build` doesn't run the prover, so a header from it
calls the same claims "not proved".

## What's only tested

- `new` lays a pipe's parcels in the order that you give them.
- A tank's oil comes out in its true proportions, apart from rounding.
- A liter's blend is the one that the layout or its tank's last filling gave it, and a transfer into
  an empty tank leaves just one cut there as its blend.
- An order waits no longer than the settling time.
- Each arrival has the right time.
- The length of a tick changes no level, time, makeup or blend.
- A cargo whose total is changed as soon as it's placed goes on to run like one that was placed so.
- The right reason is given for a hold, for a refusal, and when two reasons to end coincide. For the
  refusal of a new total, that's proved.
- A caller that guards its calls by the rules above never frees memory wrongly.

Besides examples, tests/ generates rehearsals and compares them with two models. One moves a few
dozen liters or cells, a millisecond at a time. The other has a real terminal's numbers, with ticks
from a second to hours. There, levels and times have to match exactly, and makeups to within 10
liters. That's for three grades and about 30 orders and stages, and rounding can add up to more in a
longer run. The programs in hosts/c test the C interface, and both examples on this page are built
and run as they're shown. To check it all, run:

    stet prove --thorough
    stet test --thorough --scripts

## Time and memory

hosts/c/large.c runs 100,000 orders through 200 tanks with 50 grades, which takes about 9 s and
330 MB. At that size, a tick costs about 4 µs for each order that's pumping, and more grades make it
slower. Three cargoes of 100,000 stages take about 2 s and 630 MB, and a million new totals for one
such cargo take about half a second.

hosts/c/routes.c checks that memory grows in step with the pipes and their parcels, and that an order
costs no more for waiting behind others on a long route. Two orders through 100,000 pipes of no volume
take about 0.03 s. A tick's time grows with the parcels that it moves and the pipes that each passes,
so flushing a row of 10,000 full pipes takes about 0.3 s and 10 MB, and 90,000 take 23 s and 70 MB.
