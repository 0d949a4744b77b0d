# Notes

## Open questions about the spec
None.

## Rules that must always hold
1. Every litre is accounted for: what we started with or bought is liquid, gas, returned or lost.
2. We order, receive and pay for whole flasks, and never get more than a ration allows.
3. In a shortage, a magnet gets helium only if every nearer one is then full, or at least as many whole
   days from its minimum. Experiments wait until every magnet is full.
4. No magnet is left to fall below its minimum while there is liquid in the flasks to give it.
5. Optional experiments never draw on the protected reserve.
6. The same seed gives the same forecast, and every plan meets the same delays and breakdowns.
7. Neither `compare` nor `search` recommends anything that missed a limit, or let a magnet fall below
   its minimum in any run, confirming runs included, however cheap it is.
8. A shortage's fills never cut the days of reserve, and nor does tiding a magnet over.
9. Every plan or candidate that's cheaper than the recommended one failed a run or missed a limit.
10. A candidate, written out as a plan, gets exactly the same figures from `compare`.
11. A fill that's put off isn't forgotten. A vessel that the calendar called for stays due until it's
    full, and isn't due if it was full already. Any other is due only while it's less than `urgent_days`
    from its minimum, so part of a fill can end its wait. Several calls make one fill, and waiting
    doesn't move a vessel's calendar.
12. Leaving out `fill_days` gives the same answers as listing all seven.
13. A top-up never counts another supplier's overdue flasks.
14. With no more helium, the magnets stay cold for all their days of reserve, or `reserve_days` if that's
    fewer.

## Other rules that a user would notice

### Fills
- A day goes: orders, deliveries, magnets' fills, experiments' fills, boil-off and recovery, and then
  spent flasks go back.
- A stagger wraps around each vessel's own interval, and counts the magnets before the experiments.
- The campus's flasks are drawn on first, and then suppliers' flasks, oldest first.
- All that a magnet gets in a day is one transfer. The flasks can make a fill only if they hold its whole
  draw, even where rounding would let a little less fill the vessel.
- On a day off, the magnets that would end it below their minimum are *tided over*: they're brought to
  1 day, nearest first, as far as the liquid goes, shortage or not. They stay due, unless that fills
  them. A run needs a fill on a day off if this happens in it at all.
- Experiments are served in the order listed. What's held back from them is judged by the flasks as the
  magnets left them, and gas doesn't count toward it.
- An idle experiment goes on boiling until it's empty.
- A vessel that has run dry is refilled like any other. Warming up and cooling down aren't priced.

### Shortages
- A shortage is judged every day, by the flasks as the fills that are due would leave them. It's shared
  only on fill days.
- In a shortage the fill calendar and `urgent_days` are set aside for the magnets, which share the
  flasks. "Filled first" means that the nearest is served first, and not that it's filled to the top.
  - To bring a magnet to N days is to raise it to its minimum plus N days' boil-off, or to full if it
    can't hold that much. One that's already there gets nothing.
  - The shared days are the largest N, up to 3,660, for which the flasks can bring every magnet to N
    days and then, as those fills leave them, still hold a reserve for N days. That reserve is nothing
    unless a magnet can't hold N days. `reserve_days` doesn't limit N.
  - Every magnet is brought to the shared days. Then the liquid above that reserve brings magnets to
    one day more, nearest first, as far as it goes. The rest stays in flasks.
  - If not even 0 days can be covered, the liquid brings magnets to 1 day, nearest first, as far as it
    goes.
  - Nearness is in days, to the minute, as it was before the fills. Ties go to the magnet listed first.

### Supply and recovery
- Flasks arrive full, and are paid for in full when they arrive. A heel earns no credit.
- Flasks that a ration refuses are cancelled, cost nothing, and may take an order below `min_flasks`.
  A ration counts only the orders placed within its scenario's dates.
- No delay or scenario changes a delivery in `on_order`, so it's never overdue.
- Orders placed with one supplier on one day are equally late, and each pays a delivery fee.
- The scenario "normal" is always run. It has the suppliers' own delays, and the breakdowns.
- The compressor and the liquefier break independently, even if their `breakdowns` are equal.
- With no `recovery`, any gas that a vessel's `recovered_percent` sends to the bag overflows.

### Choosing and reporting
- The plans or candidates that pass are confirmed in order of their unrounded cost in normal supply,
  and then as listed or numbered. A dropped one is reported with its earliest failed run, and the first
  scenario in which that failed. The CSV marks the one that's recommended after those runs, if any, and
  lists neither drops nor misses.
- `compare`'s verdict speaks of missed limits only if it lists a miss.
- The worst run has the most days below a minimum, and then the lowest reserve.
- A plan with no lists, even one with an empty `vary`, has only candidate 0. Candidate 0's value for
  each list is the one that's written in the plan, whether or not the list has it.
- Counts have thousands commas, as in "10,001 candidates" and "in 2,200 runs", and one is singular, as
  in "in 1 of 1 run". The tables' figures from "Reserve days" on have no commas, and nor do a list's
  values, or the number that names a candidate or a run.

### What's refused
- A site is refused if a vessel's minimum or boil-off is 0, or if a liquefier has no campus flasks to
  fill.
- A site is refused if any plan's `vary` has an empty list, or a list for a field that its order lacks.
- The message for a delivery or an order outside the forecast names its supplier or plan, and for a
  late one the last day.
- One day of overlap with the forecast is enough for a scenario, even if no order falls in it, since a
  plan may really dodge it.
- A limit may be more than any plan could reach.
- Only `search` refuses a plan with over 10,000 combinations. Candidate 0 isn't one of those, and
  repeats are.
