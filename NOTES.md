# Notes

## Open questions about the spec
None.

## Rules that must always hold
1. Every litre is accounted for: what we started with or bought is liquid, gas, returned or lost.
2. We order, receive and pay for whole flasks, and never get more than a ration allows.
3. In a shortage, a magnet gets helium only if every nearer one is then full, or at least as many whole
   days from its minimum. Experiments wait until every magnet is full.
4. No magnet is left to fall below its minimum while there is liquid in the flasks to give it.
5. Optional experiments never draw on the protected reserve.
6. The same seed gives the same forecast, and every plan meets the same delays and breakdowns.
7. Neither `compare` nor `search` recommends anything that missed a limit, or let a magnet fall below
   its minimum in any run, confirming runs included, however cheap it is.
8. A shortage's fills never cut the days of reserve, and nor does tiding a magnet over.
9. Every plan or candidate that's cheaper than the recommended one failed a run or missed a limit.
10. A candidate, written out as a plan, gets exactly the same figures from `compare`.
11. A fill that's put off isn't forgotten: the vessel stays due until it has been filled. Part of a fill
    can end the wait of one that's only urgent, which means less than `urgent_days` from its minimum.
12. Leaving out `fill_days` gives the same answers as listing all seven.
13. A top-up never counts another supplier's overdue flasks.
14. With no more helium, the magnets stay cold for all their days of reserve, or `reserve_days` if that's
    fewer.

## Other rules that a user would notice
- A day goes: orders, deliveries, magnets' fills, experiments' fills, boil-off and recovery, and then
  spent flasks go back. Only the fills wait for a fill day. Levels are judged at the end of every day.
- A vessel comes due on any day, and gets what it needs on the next fill day. Several calls while it
  waits make one fill, and waiting doesn't move its calendar.
- On a day that isn't a fill day, somebody comes in only to *tide magnets over*: those that would end
  the day below their minimum are brought to 1 day, nearest first, as far as the liquid goes, shortage
  or not. They stay due, unless that fills them. `trace` shows it like any fill. An experiment is never
  tided over.
- A run needs a fill on a day off if any magnet is tided over in it, however often. Confirming runs
  aren't counted. With `--runs 1`, the line ends "in 1 of 1 run".
- The protected reserve is the liquid that has to stay in flasks to keep every magnet above its minimum
  for the site's `reserve_days`.
- A shortage is a day on which the flasks can't fill the magnets that are due and still hold the
  protected reserve. It's judged every day, but shared only on fill days.
- In a shortage the fill calendar and `urgent_days` are set aside for the magnets, which share the
  flasks. "Filled first" means that the nearest is served first, and not that it's filled to the top.
  - To bring a magnet to N days is to raise it to its minimum plus N days' boil-off, or to full if it
    can't hold that much. One that's already there gets nothing.
  - The shared days are the largest N, up to 3,660, for which the flasks can bring every magnet to N
    days and then, as those fills leave them, still hold a reserve for N days. That reserve is nothing
    unless a magnet can't hold N days. `reserve_days` doesn't limit N.
  - Every magnet is brought to the shared days. Then the liquid above that reserve brings magnets to
    one day more, nearest first, as far as it goes. The rest stays in flasks.
  - If not even 0 days can be covered, the liquid brings magnets to 1 day, nearest first, as far as it
    goes.
  - Nearness is in days, to the minute, as it was before the fills. Ties go to the magnet listed first.
- All that a magnet gets in a day is one transfer.
- The flasks can make a fill only if they hold its whole draw, even where rounding would let a little
  less fill the vessel.
- The reserve allows for transfer losses, and supposes that every flask evaporates until its last
  day. Gas doesn't count toward it.
- Whether there's a shortage is judged by the flasks as the fills that are due would leave them. What's
  held back from an experiment is judged by the flasks as the magnets left them.
- Days of reserve are 0 while a magnet is below its minimum, and are counted up to 3,660.
- Experiments are served in the order listed.
- A vessel that the calendar called for stays due until it's full, and isn't due if it was full already.
  One that the calendar didn't call is due only while it's urgent, whether or not it had to wait.
- An experiment below its minimum is idle, but goes on boiling until it's empty.
- A vessel that has run dry is refilled like any other. Warming up and cooling down aren't priced.
- A stagger wraps around each vessel's own interval, and counts the magnets before the experiments.
- The campus's flasks are drawn on first, and then suppliers' flasks, oldest first.
- Flasks arrive full, and are paid for in full when they arrive. A heel earns no credit, and rent is
  due for each night on campus.
- Flasks that a ration refuses are cancelled, cost nothing, and may take an order below
  `min_flasks`. A ration counts only the orders placed within its scenario's dates.
- No delay or scenario changes a delivery in `on_order`, so it's never overdue.
- Orders placed with one supplier on one day are equally late, and each pays a delivery fee.
- The compressor and the liquefier break independently, even if their `breakdowns` are equal.
- With no `recovery`, any gas that a vessel's `recovered_percent` sends to the bag overflows.
- The scenario "normal" is always run. It has the suppliers' own delays, and the breakdowns.
- The worst run has the most days below a minimum, and then the lowest reserve.
- A site is refused if a vessel's minimum or boil-off is 0, if a magnet wouldn't last a day from
  full, or if a liquefier has no campus flasks to fill.
- Every command refuses an `on_order` delivery or an order's `first`, also in `vary`, that's before the
  start or after the last day. The message names the supplier or plan, and for a late one the last day.
  An order may still arrive after the last day.
- A site is also refused if any scenario's `until` is before the start, its `from` is after the last
  day, or its `suppliers` is empty. One day of overlap is enough, even if no order falls in it, since
  a plan may really dodge it.
- Limits are judged on unrounded figures over `--runs`, and never on confirming runs. Equalling one
  meets it. The site's are for normal supply alone, and a scenario's for that scenario alone.
- A limit can't be negative, but may be more than any plan could reach. `min_left` is for the whole
  campus, so it may be over 100,000 litres.
- `compare` lists the misses of just the plans with no failed run, and words its verdict differently
  only if it lists one. A dropped plan doesn't change the wording. Its CSV lists neither.
- Every command refuses a site if any plan's `vary` has an empty list, a value that its field couldn't
  have, or a list for a field that its order lacks. Any plan may vary `stagger_days`.
- A plan with no lists, even one with an empty `vary`, has only candidate 0. Candidate 0's value for
  each list is the one that's written in the plan, whether or not the list has it.
- Only `search` refuses a plan with over 10,000 combinations. Candidate 0 isn't one of those, and
  repeats are.
- The plans or candidates that pass are confirmed in order of their unrounded cost in normal supply,
  and then as listed or numbered. A dropped one is reported with its earliest failed run, and the first
  scenario in which that failed.
- A search's counts have thousands commas, as in "10,001 candidates" and "in 2,200 runs". Values, and
  the number that names a candidate or a run, don't. Its tables are written just as `compare`'s are.
- Tables and CSV have the figures over `--runs`, so a dropped plan or candidate shows no failed run
  there. The CSV marks the one that's recommended after the confirming runs, if any.
