# Oil parcels in the pipes

A library for a tank terminal's rehearsal tool, called from C. You give it tanks, pipes and pumping
orders. It pushes parcels of crude along the routes, blends them in tanks, and reports levels, the
times at which the grade changes, and the makeup of every delivery, including what was in the line.

## Build and run

    stet release parcels.stet --lib c -o dist/c
    cc -iquote dist/c hosts/c/rehearse.c dist/c/parcels_rt.c dist/c/libparcels.a -pthread -o dist/rehearse
    dist/rehearse

[hosts/c/rehearse.c](hosts/c/rehearse.c) is a small caller to start from. Among other things, it prints:

    Order 0, tank 1 to the first ship: complete at 02:00:00
      sent           12000000 heavy
      received       11100000 heavy + 900000 sour
      from 00:00:00  900000 sour
      from 00:09:00  11100000 heavy

    Cargo 0, orders 4 5 6: complete at 11:00:00, with 16000000 moved and 0 left
      sent           16000000 light
      received       15683333 light + 250167 heavy + 66500 sour
      from 08:00:00  633333 light + 250167 heavy + 66500 sour
      from 08:28:30  15050000 light

## Calling it

dist/c/parcels.h describes each type. Each of these names begins with `parcels_Terminal_`.

| Call | What it does |
|-|-|
| `new` | Builds a terminal from its tanks and pipes, and what each holds |
| `place_order` | Queues an order from a tank or a ship, along a route of pipes, to a tank or a ship |
| `place_cargo` | Queues a ship's loading or discharge across several tanks, as one order for each stage |
| `change_cargo_total` | Gives a cargo a new total, higher or lower, at any time until it ends |
| `cancel_order`, `cancel_cargo` | End an order, or a cargo with all of its stages |
| `set_valve` | Closes or opens a pipe |
| `advance` | Lets a tick of any length pass |
| `tank`, `pipe` | Return a tank's level, makeup and settling time, and where each grade lies in a pipe |
| `delivery` | Returns an order's status, what it sent, what arrived, and when each grade began to arrive |
| `cargo` | Returns the same for a whole cargo, with its stages' order numbers and the liters left |
| `now_ms`, `next_event_ms` | Return the time, and when an order will next start or end |
| `snapshot` | Copies the terminal, so that you can run ahead for a forecast |

- Volumes are whole liters and rates are liters an hour, each up to 10^12. Times are milliseconds
  from the start, up to 10^15. `next_event_ms` can name a later one, which `advance` won't reach.
- Grades are numbered from 0, and you keep their names. There can be 65,535. A *makeup* is a list
  with the liters of each grade.
- A delivery's arrivals and a pipe's contents are split into *stretches*. A new one begins where some
  grade's share differs by 0.01 percentage points or more from the blend that began the current one.
- Blends are cut into whole liters. The rounding favors the lower-numbered grades and starts again at
  each filling, so it can add up, and a trace can't be followed over many fillings. Take a tank of 50
  million liters with 5,000 of a trace, and draw and replace 5,000 liters a thousand times. 4,524
  should be left, but 4,000 are if it's the first grade, and all 5,000 if it's the last.
- **A transfer into an empty tank can read as another grade if it's less than 10,000 liters for each
  grade in the blend.** From that size on, the oil from one such transfer never does. Move 5,000 liters
  from a tank that holds 20 million of heavy and 10 million of sour, and they're rounded to 3,334 and
  1,666. Load a ship from both tanks, and a change of grade is reported, though it's all one blend.
  With 20,000 liters there's none. With 50 grades, it can happen to 240,000 liters, but not to 500,000.
- That limit compares one transfer with the blend that it came from. Each transfer is rounded by
  itself, as is each piece of oil that it pushes out of the line. So several can add up to a change
  of grade, and two large ones can read as different grades from each other.
- Orders that share a pipe or a tank run in the order they were placed. Others run side by side.
- A cargo is a `parcels_CargoOrder`, with a total and a list of *stages*, each with a tank, a route, a
  rate and an optional cap. Each stage becomes an order, which you can read or cancel. They pump one
  at a time, each until its cap, the total or its tank's limit. At the total the cargo is complete,
  and the remaining stages end as `not_needed`. If the stages run out first, it ends `short`.
- A new total is the figure for the whole cargo, including what it has moved. It takes effect at
  once, and the stages keep their places and caps. A total of just what has moved completes the cargo
  there. A lower one fails as `parcels_BadTotal_below_liters_moved`, and the cargo carries on.
- A settling tank supplies nothing, to a ship or to another tank. Only tanks have a wait, so oil that
  the layout or a discharging ship put in a line goes to the next delivery, settled or not.
- A bad number or route is returned as a failure, and changes nothing. A bad `kind` or a lack of
  memory aborts the process, unless you guard the call. Read [Guarding calls](#guarding-calls) first,
  since a guard with a heap binds later calls too.
- Give your own lists a `capacity` of 0. Free a terminal, and each result that holds a list, with
  its `parcels_drop_` function. Don't use a terminal from another thread while a call changes it.

[NOTES.md](NOTES.md) has the finer rules, and the choices that were made where SPEC.md is silent.

## Guarding calls

`parcels_TRY(heap, call)` gives `parcels_RETURNED` if the call returned, even with a failure. If the
call *stops*, as for a lack of memory, it gives another status, and your program carries on.

**A terminal, a copy or a result belongs to the heap of the call that made it. Every call that
changes or frees it has to be guarded with that same heap.** If it was made with no heap, those calls
have to have none. Nothing checks this, and a mistake corrupts memory or aborts with "free(): invalid
pointer".

| Call | The heap that it needs |
|-|-|
| `new` | Any, or none. The terminal belongs to it |
| `place_order`, `place_cargo`, `change_cargo_total`, `cancel_order`, `cancel_cargo`, `set_valve`, `advance`, `parcels_drop_Terminal` | The terminal's |
| `tank`, `pipe`, `delivery`, `cargo` | Any, or none. The result belongs to it, whatever the terminal's is |
| `parcels_drop_` of a result | The result's |
| `snapshot` | Any, or none. The copy belongs to it, and shares no memory with the original |
| `now_ms`, `next_event_ms` | Any, or none |

- **With a heap,** a call that stops frees all of that heap's memory, even if it was only reading.
  Every terminal, copy and result that belongs to the heap is lost, so don't read or free any of them.
  Later calls with it give `parcels_HEAP_LOST`, until you zero it to start again. To keep a terminal
  if a forecast runs out of memory, give the copy a heap of its own.
- Start a heap zeroed, don't move or copy it, and use it for one call at a time.
- **With no heap,** as in `parcels_TRY(NULL, call)`, memory comes from `malloc`, as it does for a plain
  call. So you can mix those two freely, and guard only some calls, but neither may change or free
  what belongs to a heap. A call that stops loses only the terminal that it was changing, if any.
  Don't use or free that again. Its memory leaks, as does any that the call had taken.

Save this as example.c, and build it as you would rehearse.c. It prints `complete at 00:06 with
1000000 heavy and 0 sour`.

```c
#include <stdio.h>
#include "parcels.h"

// After a stop, the heap has freed everything, so there's nothing to drop.
static int stopped(void) {
  printf("The rehearsal was lost: %s\n", parcels_stopped());
  return 1;
}

int main(void) {
  // Tank 0 holds heavy and no sour, and has one pipe to berth 0.
  int64_t stock[] = {50000000, 0}, route[] = {0};
  parcels_TankSetup tank = {.high_limit = 80000000, .makeup = {stock, 2, 0}};
  parcels_PipeSetup pipe = {
    .first_end = {.kind = parcels_Place_tank, .tank = 0},
    .second_end = {.kind = parcels_Place_berth, .berth = 0},
  };
  parcels_Layout layout = {.grade_count = 2, .tanks = {&tank, 1, 0}, .pipes = {&pipe, 1, 0}};
  parcels_Order order = {
    .source = {.kind = parcels_Source_tank, .tank = 0},
    .destination = {.kind = parcels_Destination_ship, .ship = 0},
    .route = {route, 1, 0},
    .liters = 1000000,
    .liters_per_hour = 10000000,
  };

  parcels_Heap heap = {0};
  parcels_TerminalOrBadLayout made;
  if (parcels_TRY(&heap, made = parcels_Terminal_new(&layout)) != parcels_RETURNED) return stopped();
  if (made.kind != parcels_TerminalOrBadLayout_ok) return 1;

  // This is order 0. A real caller would also see whether it or the tick was refused.
  if (parcels_TRY(&heap, parcels_Terminal_place_order(&made.ok, &order)) != parcels_RETURNED) return stopped();
  if (parcels_TRY(&heap, parcels_Terminal_advance(&made.ok, 3600000)) != parcels_RETURNED) return stopped();

  parcels_DeliveryOrNone found;
  if (parcels_TRY(&heap, found = parcels_Terminal_delivery(&made.ok, 0)) != parcels_RETURNED) return stopped();
  if (found.is_some && found.value.status.kind == parcels_Status_ended &&
      found.value.status.ended.reason == parcels_Ending_complete) {
    long long minutes = found.value.status.ended.at_ms / 60000;
    long long heavy = found.value.received.data[0], sour = found.value.received.data[1];
    printf("complete at %02lld:%02lld with %lld heavy and %lld sour\n", minutes / 60, minutes % 60, heavy, sour);
  }

  // Freeing needs the heap too.
  if (parcels_TRY(&heap, parcels_drop_DeliveryOrNone(&found)) != parcels_RETURNED) return stopped();
  if (parcels_TRY(&heap, parcels_drop_Terminal(&made.ok)) != parcels_RETURNED) return stopped();
  return 0;
}
```

## What's proved

These hold for every layout and every series of calls. The parcels.h that `stet release` writes
lists the claims of the terminal and of each call, all as proved, and slow/header.sh checks that.
`stet build` doesn't run the prover, so a header from it calls the same claims "not proved".

- **A layout is accepted just when it's valid:** its numbers are in range, each makeup has one amount
  for each grade, no tank is above its high limit, and each pipe is full and has different ends.
- **No liter of any grade is made or lost.** What's in the tanks and pipes, plus what ships received,
  less what ships sent, stays what the layout gave. The makeups that C reads are those same amounts,
  and a ship sends only the grade that its order names.
- **Every pipe holds exactly its volume,** and nothing moves in a closed one.
- **A delivery begins with what was in the line** when its pump started, from the far end back, and
  new oil follows behind. That's proved liter by liter, in either direction, up to the arrivals that
  C reads. That `new` lays a pipe's parcels in the caller's order is only tested.
- **A change of grade is reported just where the rule above says,** going by the blends that the oil
  was cut from. A delivery is read in the order of arrival and a pipe from its first end, liter by
  liter, so it doesn't matter where ticks cut the oil. Each stretch is the exact sum of its oil, and
  they add up to what the delivery received or the pipe holds. That a liter's blend is the one that
  the layout or its tank's last filling gave it is only tested.
- **A large enough cut keeps its grade.** One unbroken cut of a blend, of at least 10,000 liters for
  each grade in it, is never rounded into a change of grade from that blend. That a transfer leaves
  just such a cut as an empty tank's blend is only tested.
- **No tank goes above its high limit, or is drawn below its low one.** Unless it's held or
  canceled, an order pumps at its full rate until it's complete or a tank is at its limit, and it
  reports which.
- **No liter leaves a tank that's settling,** wherever it's going. An order from a tank starts only
  after the tank's first wait, and a full settling time after the last liter of every earlier
  filling. The tank isn't filled again until that order has ended. That holds wherever the ticks fall.
- **A pipe or a tank serves one order at a time,** in the order placed. An order is `queued` just
  while an earlier one that shares either, or is a stage of the same cargo, hasn't ended. Oil only
  moves for an order that uses it.
- **`cancel_order` ends the order at once,** and moves no oil. It changes no other order, except that
  one may get its turn, and a canceled stage leaves its liters to the later ones. `cancel_cargo` does
  the same for a cargo and each of its stages that hasn't ended. Nothing more is pumped for an order
  that has ended.
- **An order is accepted just when it can be carried out:** its numbers are in range, its tanks and
  grade exist, its ends differ, and its route leads from the source to the destination, through
  junctions alone, with no pipe twice.
- **A cargo is accepted just when** it has stages, its total and caps are in range, and each stage
  would be accepted as an order. A refusal changes nothing, and any stage that it names is the first
  at fault. Each stage is an order, so all that's proved of orders holds for it.
- **A cargo's figures are exactly the sum of its stages',** grade by grade. It never moves more than
  its total, or a stage more than its cap. Its arrivals are all that its stages delivered, in order,
  split by the rule on changes of grade.
- **A cargo's stages pump one at a time, in the order listed,** wherever the ticks fall. A stage is
  complete only at its cap or the total, and not needed only at the time that its cargo is complete.
  A cargo ends when the last of its stages does, and is complete just if it has moved its total.
- **A new total is accepted just when** the cargo exists and hasn't ended, and the total is in range
  and no less than it has moved. A refusal gives the first of those reasons, and changes nothing.
- **A new total moves no oil,** and changes no other cargo and no order outside this one, except that
  they may get their turns sooner or later. Each stage keeps its number, its cap and any fraction of a
  liter, and one that has ended stays as it was. If nothing is left to move, the cargo is complete at
  once, and each remaining stage is complete if it has moved oil, and not needed if it hasn't.
  Otherwise nothing ends.
- **Changing a total as soon as it's placed** leaves exactly the orders, cargoes and oil that placing
  it with that total would. That the two then run alike is only tested.
- **`next_event_ms` is the very next start or end of an order.** `advance` runs its whole tick, and
  each start or end within it happens at its own time. No fraction of a liter is lost between ticks.
- **`advance` always finishes,** and no index or sum goes out of range. The proofs are about the Stet
  source, and don't say how much time or memory a call takes.

## What's only tested

- That a tank's oil comes out in its true proportions, apart from rounding.
- That an order waits no longer than the settling time.
- The time of each arrival.
- That the length of a tick changes no level, time, makeup or blend.
- Which reason is given for a hold, for any refusal but that of a new total, or when two reasons to
  end coincide.

Besides examples, tests/ generates rehearsals and compares them with two models. One moves a few
dozen liters or cells a millisecond at a time. The other has a real terminal's numbers: tens of
millions of liters in uneven amounts, uneven rates, and ticks from a second to hours. There, levels
and times have to match exactly, and makeups to within 10 liters. That's for three grades and about
30 orders and stages, and rounding can add up to more in a longer run. Rehearsals of both sizes are also run
with different ticks, and have to give exactly the same readings.

The C interface is tested by hosts/c/tests.c. hosts/c/large.c runs 100,000 orders through 200 tanks
with 50 grades, which takes about 9 s and 330 MB. At that size, a tick costs about 4 µs for each
order that's pumping. It also compares days of one-second ticks with a single tick, and runs three
cargoes of 100,000 stages in about 2 s and 630 MB. It gives another such cargo a million new totals,
in about half a second.

hosts/c/routes.c checks that memory grows in step with the pipes and their parcels, and that an order
costs no more for waiting behind others on a long route. Two orders through 100,000 pipes of no volume
take about 0.03 s. A tick's time grows with the parcels that it moves and the pipes that each passes,
so flushing a row of 10,000 full pipes takes about 0.3 s and 10 MB, and 90,000 take 23 s and 70 MB.

hosts/c/guards.c makes random calls by the rules on guards, and stops some of them, under the address
sanitizer. test/hosts.sh builds and runs all the C programs, including the example above.
test/wrong_ends.sh checks that the proofs fail if an order's ends are found wrongly.
