# Oil parcels in the pipes

A library for a tank terminal's rehearsal tool, called from C. You give it tanks, pipes and pumping
orders. It pushes parcels of crude along the routes, blends them in tanks, and reports levels, the
times at which the grade changes, and the makeup of every delivery, including what was in the line.

## Build and run

    stet release parcels.stet --lib c -o dist/c
    cc -iquote dist/c hosts/c/rehearse.c dist/c/parcels_rt.c dist/c/libparcels.a -pthread -o dist/rehearse
    dist/rehearse

[hosts/c/rehearse.c](hosts/c/rehearse.c) is a small caller to start from. Among other things, it prints:

    Order 0, tank 1 to the first ship: complete at 02:00:00
      sent           12000000 heavy
      received       11100000 heavy + 900000 sour
      from 00:00:00  900000 sour
      from 00:09:00  11100000 heavy

## Calling it

dist/c/parcels.h describes each type. Each of these names begins with `parcels_Terminal_`.

| Call | What it does |
|-|-|
| `new` | Builds a terminal from its tanks and pipes, and what each holds |
| `place_order` | Queues an order from a tank or a ship, along a route of pipes, to a tank or a ship |
| `cancel_order`, `set_valve` | End an order, and close or open a pipe |
| `advance` | Lets a tick of any length pass |
| `tank`, `pipe` | Return a tank's level, makeup and settling time, and where each grade lies in a pipe |
| `delivery` | Returns an order's status, what it sent, what arrived, and when each grade began to arrive |
| `now_ms`, `next_event_ms` | Return the time, and when an order will next start or end |
| `snapshot` | Copies the terminal, so that you can run ahead for a forecast |

- Volumes are whole liters and rates are liters an hour, each up to 10^12. Times are milliseconds
  from the start, up to 10^15.
- Grades are numbered from 0, and you keep their names. There can be 65,535. A *makeup* is a list
  with the liters of each grade.
- Orders that share a pipe or a tank run in the order they were placed. Others run side by side.
- A bad number or route is returned as a failure, and changes nothing. A bad `kind` or a lack of
  memory aborts the process, unless you make the call inside `parcels_TRY`.
- Give your own lists a `capacity` of 0. Free a terminal, and each result that holds a list, with
  its `parcels_drop_` function. Don't use a terminal from another thread while a call changes it.

[NOTES.md](NOTES.md) has the finer rules, and the choices that were made where SPEC.md is silent.

## What's proved

The parcels.h that `stet release` writes lists each export's claims, and all of them as proved.
`stet build` doesn't run the prover, so a header from it calls the same claims "not proved".

- **No liter of any grade is made or lost.** What's in the tanks and pipes, plus what ships received,
  less what ships sent, stays what the layout gave. The makeups that C reads are those same amounts,
  and a ship sends only the grade that its order names.
- **Every pipe holds exactly its volume,** and nothing moves in a closed one.
- **No tank goes above its high limit, or is drawn below its low one.** While an order is run, it
  pumps at its full rate until it's complete or a tank is at its limit, and it reports which.
- **An order takes nothing for a ship from a tank that's still settling,** and each filling restarts
  the tank's settling time from its last liter.
- No index or sum goes out of range. Two lookups in the queue of orders are checked at run time.

## What's only tested

These are tested by examples and by generated rehearsals, which are compared with a slow model.

- Which orders are run and when, so that a pipe or a tank serves one at a time, and none is left out.
- That a route is connected, and that oil leaves a pipe in the order that it lies there.
- That a tank's oil comes out in its true proportions, apart from rounding.
- The times of arrivals and endings, and that the length of a tick changes no result.

The C interface is tested by hosts/c/tests.c. hosts/c/large.c runs 100,000 orders through 200 tanks
with 50 grades, which takes about 9 s and 300 MB. At that size, a tick costs about 4 µs for each
order that's pumping. test/hosts.sh builds and runs all three C programs.
