# Notes

## Rules that must always hold
1. No liter of any grade is ever made or lost.
2. Every pipe is always exactly full.
3. Oil leaves a pipe in the order that it lies there, so a delivery begins with what was in the line.
4. Pumping never takes a tank above its high limit or below its low one, and stops right at the
   limit, even partway through a tick.
5. No liter leaves a tank before its settling time has passed, wherever it's going.
6. Oil only moves along an open route, and a pipe or a tank serves one order at a time.
7. The length of the caller's ticks changes no level, time or makeup.
8. A delivery's arrivals and a pipe's contents are lists of stretches. A new one begins just where
   some grade's share differs by 1 part in 10,000 of the whole, or more, from its share in the blend
   with which the current one began, whatever the length of the ticks.
9. A delivery's stretches add up, grade by grade, to what it received, and a pipe's to what it holds.
10. A cargo's figures are exactly the sum of its stages'. It never moves more than its total, or a
    stage more than its cap.
11. A cargo's stages pump one at a time, in the order listed, whatever the length of the ticks.
12. Changing a cargo's total moves no oil, and changes no figure of any other cargo, or of any order
    outside this one.
13. A cargo whose total is changed as soon as it's placed runs exactly as if it had been placed with
    that total.
14. A caller that guards its calls as README.md says never frees memory wrongly.
15. An order or a cargo that can be carried out is never refused.

Each stage of a cargo is an order, so every rule for orders holds for it. All that a cargo's stages
delivered is also read as one delivery, by rules 8 and 9.

## Other rules

### Oil
- Grades don't mix in a pipe. The boundary between two parcels stays sharp, even within a stretch,
  and which grade each liter is stays fixed, even if it's pumped back.
- A tank blends at once and completely, with all that's in it, including what's below its low limit.
- A cut's share of a grade is off by under a liter for each grade in the blend, and what one cut
  lacks stays behind for the next.
- A change of grade is judged exactly, and not by the whole liters that are reported. It's timed by
  the arrival of its first whole liter at the order's destination, rounded up to a millisecond.
- A stretch has no least length, so one liter of another grade is reported.
- Each reading is split from its own first liter, whichever way the oil last flowed, and a switch of
  tanks is not in itself a change of grade. So one slow drift can be split at different places in a
  pipe, in a stage's arrivals and in its cargo's.

### Orders
- Settling runs from the last liter that entered the tank, even if its order ended later. A settling
  tank can still be filled, and a filling never shortens a wait.
- If an order is held for several reasons, it reports a closed valve first, then its start time, and
  then settling.
- An order that meets a tank's limit ends short, says which limit it met, and frees its route. If
  both of its tanks meet their limits together, it reports the source's. But it's complete if the
  same liter fills the order, or reaches a stage's cap or its cargo's total.
- An order with nothing to move still waits for its turn and for any hold, and ends in the next
  `advance`, even one of 0 ms. So a held or queued stage is never skipped, even if its tank has no oil
  or room for it.
- A ship has no limits of its own, needs no settling, and discharges one grade in each order.

### Cargoes
- A cargo is refused if it has no stages, then if its total isn't from 1 to 10^12, and then for its
  first stage whose cap isn't in that range, or that would be refused as an order. A stage's cap is
  checked before the rest of it. A bad start time or grade would refuse every stage, so it's reported
  for stage 0.
- A stage is queued until every earlier stage of its cargo has ended, even if they share nothing, and
  can start at that very millisecond. No fraction of a liter is carried from one stage to the next.
- At the millisecond that a cargo reaches its total, by pumping or by a new total, each stage that
  hasn't ended gives up its place, whatever it was waiting for. It ends as complete if it has moved a
  whole liter, and otherwise as not needed.
- Canceling a stage leaves its liters to the later ones, within their caps. A cargo that runs out of
  stages ends short when the last of them to end does, even if that one was canceled. Only
  `cancel_cargo` ends a cargo as canceled.
- A cargo's liters left are its latest total less what it has moved, even after it has ended.
- A new total is refused for a cargo that's unknown or has ended, then if it isn't from 1 to 10^12,
  and then if it's less than the cargo has moved.
- A new total doesn't bring back a stage that has ended. A stage can then use all of its cap, even
  one that was above the old total.
