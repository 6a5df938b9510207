# Reviews

## 2027-01-07, of e0c46e2

**No bug found.** All of this was tried through the C header, by callers that aren't committed.

- 100,000 random rehearsals were compared, after every call, with a new model that moves one liter at
  a time. They had branching routes, reversed flow, many ties, valves, settling, cargoes, canceling,
  snapshots and new totals at or next to the liters moved. Every status, time and makeup matched. The
  model borrows the library's way of rounding a blend, so that was checked separately: cuts of blends
  of up to 50 grades all kept to the bound in NOTES.md.
- 20,000 more had volumes and rates up to 10^12, and times up to 10^15. Splitting a tick changed no
  reading, and nor did placing a cargo with another total and changing it at once.
- Snapshots on four threads, bad `kind`s inside `parcels_TRY`, and the README's sample and its
  example of a trace all did what README.md says.
- Each of these took under 4 s: a week of one-second ticks with a new total at each, canceling 100,000
  stages one by one, a route of 100,000 pipes, a pipe of 100,000 parcels, and 4,000 orders at once.

### For the owner to decide
README.md or NOTES.md allows each of these, but they could hurt a user. The first three use the
terminal in the cases of the ticket "Change a cargo's total". M is a million liters.

1. **A final figure just under what has moved doesn't stop the ship.** Load 60M from tanks 0 and 1,
   and at 02:00 change the total to 19,999,999, one liter under what has moved. That fails as
   `below_liters_moved`. Unless the caller then acts, the ship takes all 60M, until 06:00. The ticket
   lists no such failure, and completes a cargo whose total "leaves nothing to move". But an earlier
   one says that a cargo never moves more than its total. This is the open question in NOTES.md.
2. **Two ships can use one berth at once.** Give tank 1 a second pipe, straight to the berth. Load
   60M from tank 0 by the jetty line, and then from tank 1 by that pipe. Next place a discharge of
   10M at the same berth, by the jetty line into tank 2. It starts at 04:30, with the first ship in
   mid-cargo, and at 05:00 both are pumping. Nothing warns of it.
3. **An order for later blocks one for now.** Place an order from tank 0 to the ship that starts in
   48 hours, and then a cargo from tank 1 with no start time. A day later the cargo is still queued,
   and the jetty line has stood idle. So orders have to be placed in the order that they're to run.
4. **A trace is misreported after many fillings.** In the README's example, 4,000 or 5,000 liters are
   left where 4,524 should be, depending only on the grade's number. An earlier ticket accepted this.
5. **Ticks slow down with the number of grades.** An hour of one-second ticks for one transfer takes
   0.01 s with 50 grades in the tank, 0.15 s with 1,000, and 10 s with the 65,535 that are allowed.
