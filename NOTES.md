# Notes

## Open questions
None.

## Rules that must always hold
1. No liter of any grade is ever made or lost.
2. Every pipe is always exactly full.
3. Oil leaves a pipe in the order that it lies there, so a delivery begins with what was in the line.
4. Pumping never takes a tank above its high limit or below its low one, and stops right at the
   limit, even partway through a tick.
5. No liter leaves a tank before its settling time has passed, wherever it's going.
6. Oil only moves along an open route, and a pipe or a tank serves one order at a time.
7. The length of the caller's ticks changes no level, time or makeup.
8. A delivery's arrivals and a pipe's contents are lists of stretches. A new one begins just where
   some grade's share differs by 1 part in 10,000 of the whole, or more, from its share in the blend
   with which the current one began, whatever the length of the ticks.
9. A delivery's stretches add up, grade by grade, to what it received, and a pipe's to what it holds.
10. A cargo's figures are exactly the sum of its stages'. It never moves more than its total, or a
    stage more than its cap.
11. A cargo's stages pump one at a time, in the order listed, whatever the length of the ticks.
12. Changing a cargo's total moves no oil, and changes no figure of any other cargo, or of any order
    outside this one.
13. A cargo whose total is changed as soon as it's placed runs exactly as if it had been placed with
    that total.
14. A caller that guards its calls as README.md says never frees memory wrongly.
15. An order or a cargo that can be carried out is never refused.

Each stage of a cargo is an order, so every rule for orders holds for it. All that a cargo's stages
delivered is also read as one delivery, by rules 8 and 9.

## Other rules
- Orders that share a pipe or a tank run in the order they were placed, even while the earlier one is
  held up, since the sequence decides what's in the line. An order from a tank back into itself is
  refused.
- An order that meets a tank's limit ends short, says which limit it met, and frees its route.
- Grades don't mix in a pipe. The boundary between two parcels stays sharp.
- A tank blends at once and completely, with all that's in it, including what's below its low limit.
- A blend is cut into whole liters. A cut's share of a grade is off by under a liter for each grade
  in the blend, and what one cut lacks stays behind for the next. Which grade each liter is stays
  fixed while it's in the pipes, even if it's pumped back.
- Rounding starts again at each filling, so it may add up. README.md has an example.
- A change of grade is judged exactly, by the blends that the oil was cut from, and not by the whole
  liters that are reported. It's timed by the arrival of its first whole liter at the order's
  destination, rounded up to a millisecond.
- A delivery is read in the order of arrival, and a pipe from its first end, whichever way it last
  flowed. So the same slow drift can be split at one place in a pipe, and at another as it arrives.
- A stretch's makeup is the exact sum of the oil in it. It has no least length, so one liter of
  another grade is reported. Stretches are only a report, and the oil in one isn't blended by it.
- Settling runs from the last liter that entered the tank, and a filling never shortens a wait.
- An order from a settling tank is held, keeps its place among the orders, and starts at the very
  millisecond that the wait ends, even partway through a tick. A settling tank can still be filled.
- A tank may begin below its low limit, but not above its high one.
- A junction is a manifold, so routes that share only a junction don't mix or wait for each other. A
  shared header has to be given as a pipe. A berth can also serve several pipes at once.
- A route can't use a pipe twice, or pass through a tank or a berth, but it may come back to a
  junction. A pipe's two ends have to differ.
- A ship has no limits of its own, needs no settling, and discharges one grade in each order.
- An order that's filled just as a tank meets its limit is complete. If both of its tanks meet their
  limits together, it reports the source's.
- An order with nothing to move still waits for its turn and for any hold, and ends in the next
  `advance`, even one of 0 ms.
- If an order is held for several reasons, it reports a closed valve first, then its start time, and
  then settling.
- A cargo is refused if it has no stages, then if its total isn't from 1 to 10^12, and then for its
  first stage whose cap isn't in that range, or that would be refused as an order. A stage's cap is
  checked before the rest of it. A bad start time or grade would refuse every stage, so it's reported
  for stage 0.
- A stage is queued until every earlier stage of its cargo has ended, even if they share nothing, and
  can start at that very millisecond. One that's held or queued is never skipped, even if its tank has
  no oil or room for it.
- A stage is complete when it reaches its cap or the cargo's total, even if the same liter meets a
  tank's limit. No fraction of a liter is carried from one stage to the next.
- At the millisecond that a cargo reaches its total, each stage that hasn't ended ends as not needed,
  whatever it was waiting for, and gives up its place.
- Canceling a stage leaves its liters to the later ones, within their caps. A cargo whose stages have
  all ended before its total ends short, when the last of them to end does, even if that one was
  canceled. Only `cancel_cargo` ends a cargo as canceled.
- A cargo's liters left are its latest total less what it has moved, even after it has ended.
- A new total is refused for a cargo that's unknown or has ended, then if it isn't from 1 to 10^12,
  and then if it's less than the cargo has moved.
- A new total below what a cargo has moved is refused as `below_liters_moved`, and the cargo carries
  on toward its old total. To stop it as complete, give it just the liters that it has moved.
- A new total takes effect at once. The stages keep their numbers, places and caps, even a cap above
  the old total. One that has ended stays ended, and one that's pumping loses no fraction of a liter.
- A new total of just what a cargo has moved completes it at that millisecond, with no tick. A stage
  that hasn't ended is then complete if it has moved a whole liter, even if it's now held, and
  otherwise is not needed. A tank that it was filling still settles from the last liter.
- A cargo doesn't reserve its berth. A later order waits only for the stages with which it shares a
  pipe or a tank.
- A switch of tanks is not in itself a change of grade. So a slow drift can be split at one place in
  a stage's arrivals, and at another in its cargo's.
