# Reviews

## 2027-01-07, of e0c46e2

**No bug found.** All of this was tried through the C header, by callers that aren't committed.

- 100,000 random rehearsals were compared, after every call, with a new model that moves one liter at
  a time. They had branching routes, reversed flow, many ties, valves, settling, cargoes, canceling,
  snapshots and new totals at or next to the liters moved. Every status, time and makeup matched. The
  model borrows the library's way of rounding a blend, so that was checked separately: cuts of blends
  of up to 50 grades all kept to the bound in NOTES.md.
- 20,000 more had volumes and rates up to 10^12, and times up to 10^15. Splitting a tick changed no
  reading, and nor did placing a cargo with another total and changing it at once.
- Snapshots on four threads, bad `kind`s inside `parcels_TRY`, and the README's sample and its
  example of a trace all did what README.md says.
- Each of these took under 4 s: a week of one-second ticks with a new total at each, canceling 100,000
  stages one by one, a route of 100,000 pipes, a pipe of 100,000 parcels, and 4,000 orders at once.

### For the owner to decide
README.md or NOTES.md allows each of these, but they could hurt a user. The first three use the
terminal in the cases of the ticket "Change a cargo's total". M is a million liters.

1. **A final figure just under what has moved doesn't stop the ship.** Load 60M from tanks 0 and 1,
   and at 02:00 change the total to 19,999,999, one liter under what has moved. That fails as
   `below_liters_moved`. Unless the caller then acts, the ship takes all 60M, until 06:00. The ticket
   lists no such failure, and completes a cargo whose total "leaves nothing to move". But an earlier
   one says that a cargo never moves more than its total. This is the open question in NOTES.md.
2. **Two ships can use one berth at once.** Give tank 1 a second pipe, straight to the berth. Load
   60M from tank 0 by the jetty line, and then from tank 1 by that pipe. Next place a discharge of
   10M at the same berth, by the jetty line into tank 2. It starts at 04:30, with the first ship in
   mid-cargo, and at 05:00 both are pumping. Nothing warns of it.
3. **An order for later blocks one for now.** Place an order from tank 0 to the ship that starts in
   48 hours, and then a cargo from tank 1 with no start time. A day later the cargo is still queued,
   and the jetty line has stood idle. So orders have to be placed in the order that they're to run.
4. **A trace is misreported after many fillings.** In the README's example, 4,000 or 5,000 liters are
   left where 4,524 should be, depending only on the grade's number. An earlier ticket accepted this.
5. **Ticks slow down with the number of grades.** An hour of one-second ticks for one transfer takes
   0.01 s with 50 grades in the tank, 0.15 s with 1,000, and 10 s with the 65,535 that are allowed.

## 2027-01-07, a second review, of 08fb776

**No bug found,** though 6 and 7 below each ended the calling process. This review looked where the
first didn't, through the released library, by callers in C and C++ that aren't committed.

- 50,000 pairs of random terminals were run apart, and then together as one terminal that was
  described another way. Its pipes were cut in pieces, its tanks shuffled, and its berths and
  junctions given extreme numbers. It also got unused grades, empty parcels, refused calls, and valves
  and totals changed back and forth. Every tank, delivery, cargo and next event matched at each step.
  Sanitizers found nothing in 2,000 of the pairs, and nor did valgrind in 150.
- In one rehearsal inside `parcels_TRY`, each allocation was made to fail in turn, and 957 heap limits
  were tried. Nothing leaked or crashed. A snapshot that ran out of memory left its source sound.
- A day in ticks of 1 ms took 10 s and 3 MB, and matched a single tick. A year of cargoes through 20
  tanks, with a full display each minute and a forecast each hour, took 37 s and 26 MB.
- An empty layout, one with no grades, the last millisecond, and 100,000 reversals of one line gave no
  trouble. The sample prints the same as strict C99, with `-O3 -flto`, and linked statically.

### For the owner to decide
Points 1 to 5 still stand. Points 8 to 11 use the same terminal as 1 to 3, and README.md or NOTES.md
allows 8 to 13.

6. **Using `parcels_TRY` as README.md describes it can abort the process.** Make a terminal with a
   plain call, place an order inside `parcels_TRY(&heap, …)`, and then `advance` with a plain call.
   That aborts with "free(): invalid pointer". So does a plain `parcels_drop_Terminal` of a terminal
   that was made with a heap. The caller is at fault, since every call that makes, changes or frees a
   value has to use its heap (`stet doc C-API`). But README.md doesn't say so, and the comment on
   `parcels_TRY` leaves out freeing. The first case works with `parcels_TRY(NULL, …)`.
7. **A route's cost grows with the square of its pipes.** Load 1M through a row of 10-liter pipes, all
   of one grade, in one tick. 1,000 pipes take 38 MB, and 10,000 take 3.4 GB. With 30,000, the process
   was killed on a machine of 23 GB. Through 100,000 pipes of no volume, one order takes 0.05 s, but
   two take 64 s. No real route is that long, but README.md gives no limit.
8. **A stage that clears the line can fall short, and the cargo carries on.** Let tank 2 hold 79M of
   sour. Discharge 20M of heavy, into tank 2 with a cap of 2M, and then into tank 0. The first stage
   meets the high limit with 1M, so the line's other 1M of sour goes into tank 0's pure heavy. The
   cargo reads as complete.
9. **A ship waits for a tank that has nothing to give.** Put tank 0 at its low limit, with 12 hours of
   settling left, and load 10M from tanks 0 and 1. The first stage ends at 12:00 with no oil, so the
   cargo is complete at 13:00, where tank 1 alone would finish at 01:00.
10. **A final figure can come a millisecond too late.** Load 50M from tank 0 alone, and change the
    total to 45M. At 04:29:59.999 that works, and the cargo is complete at 04:30. At 04:30 it fails as
    `already_ended`, and the same oil is recorded as 5M short for good.
11. **Two grades cross one junction without mixing.** Give tank 1 sour and the jetty line heavy. Order
    10M from tank 0 to the ship, and 10M from tank 1 to tank 2. Both pump at once and arrive pure. If
    that junction is really a plain cross and not a manifold, the rehearsal hides a spoiled cargo.
12. **A small transfer can still cause a false change of grade.** Move 5,000 liters from a tank of
    (20M, 10M) to an empty one, by pipes of no volume, with no low limits. Load 10M from the second
    tank and then the first. It's one blend, but there are two arrivals, since the 5,000 were rounded
    to (3,334, 1,666). With 50M of one grade and 100 liters each of 49 others, a transfer of 240,000
    does it too, if the main grade is numbered last. It doesn't if that grade is first.
13. **A rehearsal can't be saved exactly by reading it back,** and a snapshot lasts only as long as
    the process. A pipe given as (100,000, 0), (99,994, 6), (99,988, 12) reads as two stretches. A new
    terminal that's built from that reading has one, and its delivery shows no change of grade.
