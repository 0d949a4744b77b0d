# Reviews

## 2027-01-09, at 5887246: no bug found

### What was tried
- 6,000 made-up sites, against a model written apart from the repository's. They had odd `fill_days`,
  shortages, rations and late orders, and starts from 1969 to 9999, but no random delays or breakdowns.
  Each day's levels, account and days of reserve matched exactly, as did the cost and the idle days.
- 80 searches with delays, breakdowns and limits, against `compare` on the candidates written out. The
  figures and the choices matched, and all 57 dropped candidates fail where `trace` is told to look.
- About 100 odd files and options: numbers, dates, names, `fill_days`, a repeated key, a file cut short
  or doubled, a link, a pipe and a full disk. Each was read rightly, or refused with a message.
- Size, on four cores: the example over ten years takes 3 s, or 22 s if 2,000 flasks pile up. A search
  of 10,000 combinations with one run each takes 18 s and 126 MB.

### Known gaps, for the owner to decide
An owner could fairly have wanted each of these, so none counts as a bug. The likeliest to hurt is
first. The made-up sites have flasks that don't evaporate, and start on Monday 2027-03-01 unless another
date is given.

1. **`compare` can recommend a plan that a few more runs would rule out.** On the example it recommends
   "staggered". With `--runs 2200`, that plan fails 3 runs in "cut off", and "backup" is recommended.
   Should `compare` confirm its choice, as `search` does?
2. **A plan can pass only because somebody fills a magnet on a day off, and the report doesn't say so.**
   Take `"fill_days": ["Monday"]`, 21 days, 1,000 L in flasks, and a full 100 L magnet with a minimum of
   20 L that boils 8 L a day. It's filled on 11, 12, 13 and 14 March, Thursday to Sunday. `compare`
   recommends the plan, with 114 days of reserve at worst. If nobody came, it would fail on the 11th.
   The example with Mondays alone still recommends "staggered", which relies on such a fill in 4 of its
   800 runs. With Monday to Friday it never does. This is the open question in NOTES.md.
3. **One ordinary fill can use up most of the days of reserve.** Magnet A holds 120 L of 500, and B 30 L
   of 40. Each has a minimum of 20 L and boils 1 L a day. The flasks hold 400 L, and `reserve_days` is 7.
   On 1 March there are 254 days of reserve. The calendar fills A on 2 March, which leaves 27, and B is
   below its minimum on 30 March while A holds months of helium. Only `reserve_days` is protected.
4. **Without limits, a plan wins by running the campus down.** Over the example's first 90 days, a plan
   with no orders is recommended. The report does warn of its 16.2 idle days.
5. **A scenario can be milder than it reads.**
   - Three flasks in `on_order` arrive under `"flasks_per_month": 0`.
   - A ration counts orders, and not arrivals. With a ration of 1 and a lead time of 5 days, orders on
     30 March and 2 April both arrive in April.
   - A scenario with neither `late_days` nor `flasks_per_month` is accepted, and just repeats "normal".
     README.md and NOTES.md don't mention this, but an earlier ticket said to accept any scenario
     that passes its checks.
6. **An urgent fill that was put off can end before the vessel is full.** A 100 L experiment starts at 22 L
   on Saturday 6 March, with a minimum of 20 L, and boils 1 L a day. On Monday it gets the 30 L that
   there are. A flask comes on Tuesday, and it gets no more. One that the calendar had called would.
   Is that what the ticket means by "stays due until it has been filled"?
7. **The last day of reserve can be lost to rounding.** With Mondays alone, a start on 2 March and 8 L
   in flasks, take a magnet at 21 L with a minimum of 20 L, that boils 1 L a day and loses 25% in a
   transfer. It shows 6 days on 2 March, and ends 8 March 3 mL short, which fails the run. Of 3,000
   made-up sites with no supply, 24 lost a day like this, and none lost more.
