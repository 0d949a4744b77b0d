# Reviews

## 2027-01-09, at f500d57: one small bug

This review looked where the one below didn't. Since then, its bug and gaps 1 and 3 have been fixed, and
README.md warns of gap 2.

### Bug: rounding can cost many days of reserve, and not just the last
    {"start": "2027-03-01", "days": 330, "reserve_days": 365,
     "magnets": [{"name": "A", "capacity": 21, "level": 21, "minimum": 20, "boil_off_per_day": 0.01,
       "transfer_loss_percent": 25, "recovered_percent": 0, "fill_every_days": 28}],
     "campus_flasks": [{"capacity": 10, "level": 3, "boil_off_per_day": 0}],
     "suppliers": [], "plans": [{"name": "p", "orders": []}]}

- **Input:** `trace` that site with `--plan p`.
- **The right answer:** 1 March ends with 324 days of reserve, so A should stay cold through 19 January
  2028, or the 18th at worst. README.md says that magnets stay cold for their days of reserve, or
  `reserve_days` if that's fewer, and that rounding "can cost the last of those days".
- **What it did:** A is `BELOW MINIMUM` on 9 January, so 11 days were lost.
- **How far it goes:** it takes a magnet that boils very little. Of 2,000 made-up sites with no supply,
  whose magnets boil 0.3 L a day or less and have little room, 455 lost two days or more. Of 2,000 with
  ordinary magnets, none did. The run is still counted as failed: it's the reserve that's overstated.
  This goes beyond gap 7 below.

### What else was tried, with nothing wrong
- 1,500 made-up sites with random delays, breakdowns, recovery, scenarios and limits, against a new model
  that was given each run's luck from a trace of another plan. Every event, level, account and cost in
  `trace` matched, as did `compare`'s means, worst runs, misses and choice, in text and in CSV.
- The same sites with no `fill_days`, and with all seven, against the program as built at b8ed10a, before
  there were fill days. `trace` and `compare --csv` printed just the same.
- The luck itself, over 200,000 days and ten seeds. Delays and breakdowns come at the stated rates, the
  two machines and two equal suppliers are independent, and no run repeats another.
- Names with commas, quotes, a leading `=`, `+` or `-`, and other scripts. The largest amounts, prices,
  seeds and run numbers. README.md's two sample reports.
- Size, on four cores: 150 vessels over five years take 15 s, and 520 orders over ten years 3 s. A
  search that drops about 300 candidates takes 13 s. One of 9,990 combinations and 30 scenarios, over
  7 days and 16 runs, takes 9 s and 1 GB.

### More gaps, for the owner to decide
None counts as a bug, and the likeliest to hurt is first. Each input is the example, changed as it says.

1. **A late order keeps a backup supplier from being used.** A top-up counts what's on the way, however
   late it is. With National 180 days late, "backup" buys from Spot just once in run 1, through 228 days
   of shortage, and averages 358.8 idle days. If National sends nothing at all, it averages 18.9. Should
   an overdue order still count?
2. **A long `reserve_days` can starve the experiments beside full flasks.** The reserve supposes that
   every flask waits until the last day, so buying more doesn't cover it. Take `"reserve_days": 90`, and a
   plan of four National flasks a week from 1 February. In run 1, all 364 days are shortages and no
   experiment is ever filled, though the flasks hold 6,660 L on 19 August.
3. **A mistyped year in an order or a delivery is accepted,** though in a scenario it's refused. Give
   National two flasks `on_order` for 2028-03-01, after the last day. They count as on the way all year,
   so the three top-up plans buy nothing in normal supply, and "bulk" is recommended. An order's `first`
   or a `first_fill` after the last day is accepted without a word too.
4. **A magnet that starts warm doesn't fail a run,** if it's filled on the first day. With NMR 400's
   `level` at 0, no plan has a failed run in normal supply, and the trace just shows "+60.0 L".
5. **The CSV has no byte-order mark.** `stet doc csv.Writer.for_people` says that Excel then shows names
   with non-ASCII letters wrongly. That wasn't tried here.

## 2027-01-09, at 5887246: no bug found

Since then, gaps 1, 2 and 7 have been fixed, and the owner has accepted gap 6.

### What was tried
- 6,000 made-up sites, against a model written apart from the repository's. They had odd `fill_days`,
  shortages, rations and late orders, and starts from 1969 to 9999, but no random delays or breakdowns.
  Each day's levels, account and days of reserve matched exactly, as did the cost and the idle days.
- 80 searches with delays, breakdowns and limits, against `compare` on the candidates written out. The
  figures and the choices matched, and all 57 dropped candidates fail where `trace` is told to look.
- About 100 odd files and options: numbers, dates, names, `fill_days`, a repeated key, a file cut short
  or doubled, a link, a pipe and a full disk. Each was read rightly, or refused with a message.
- Size, on four cores: the example over ten years takes 3 s, or 22 s if 2,000 flasks pile up. A search
  of 10,000 combinations with one run each takes 18 s and 126 MB.

### Known gaps, for the owner to decide
An owner could fairly have wanted each of these, so none counts as a bug. The likeliest to hurt is
first. The made-up sites have flasks that don't evaporate, and start on Monday 2027-03-01 unless another
date is given.

1. **`compare` can recommend a plan that a few more runs would rule out.** On the example it recommends
   "staggered". With `--runs 2200`, that plan fails 3 runs in "cut off", and "backup" is recommended.
   Should `compare` confirm its choice, as `search` does?
2. **A plan can pass only because somebody fills a magnet on a day off, and the report doesn't say so.**
   Take `"fill_days": ["Monday"]`, 21 days, 1,000 L in flasks, and a full 100 L magnet with a minimum of
   20 L that boils 8 L a day. It's filled on 11, 12, 13 and 14 March, Thursday to Sunday. `compare`
   recommends the plan, with 114 days of reserve at worst. If nobody came, it would fail on the 11th.
   The example with Mondays alone still recommends "staggered", which relies on such a fill in 4 of its
   800 runs. With Monday to Friday it never does. This is the open question in NOTES.md.
3. **One ordinary fill can use up most of the days of reserve.** Magnet A holds 120 L of 500, and B 30 L
   of 40. Each has a minimum of 20 L and boils 1 L a day. The flasks hold 400 L, and `reserve_days` is 7.
   On 1 March there are 254 days of reserve. The calendar fills A on 2 March, which leaves 27, and B is
   below its minimum on 30 March while A holds months of helium. Only `reserve_days` is protected.
4. **Without limits, a plan wins by running the campus down.** Over the example's first 90 days, a plan
   with no orders is recommended. The report does warn of its 16.2 idle days.
5. **A scenario can be milder than it reads.**
   - Three flasks in `on_order` arrive under `"flasks_per_month": 0`.
   - A ration counts orders, and not arrivals. With a ration of 1 and a lead time of 5 days, orders on
     30 March and 2 April both arrive in April.
   - A scenario with neither `late_days` nor `flasks_per_month` is accepted, and just repeats "normal".
     README.md and NOTES.md don't mention this, but an earlier ticket said to accept any scenario
     that passes its checks.
6. **An urgent fill that was put off can end before the vessel is full.** A 100 L experiment starts at 22 L
   on Saturday 6 March, with a minimum of 20 L, and boils 1 L a day. On Monday it gets the 30 L that
   there are. A flask comes on Tuesday, and it gets no more. One that the calendar had called would.
   Is that what the ticket means by "stays due until it has been filled"?
7. **The last day of reserve can be lost to rounding.** With Mondays alone, a start on 2 March and 8 L
   in flasks, take a magnet at 21 L with a minimum of 20 L, that boils 1 L a day and loses 25% in a
   transfer. It shows 6 days on 2 March, and ends 8 March 3 mL short, which fails the run. Of 3,000
   made-up sites with no supply, 24 lost a day like this, and none lost more.
