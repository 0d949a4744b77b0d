# Campus Liquid Helium Forecast

`helium` follows a campus's helium as it boils away from magnets, experiments and waiting flasks,
through a recovery bag, cylinders and a liquefier, and back into flasks. It tries each purchasing
plan against seeded delays and breakdowns, and against late or rationed deliveries, and compares the
plans by cost, gas lost and days of reserve.

    stet build -o out/helium

    out/helium compare examples/campus.json
    out/helium search examples/campus.json --plan backup
    out/helium trace examples/campus.json --plan staggered --scenario "cut off" --run 236

- `compare` prints a table for each scenario, over 200 runs or `--runs N`. It recommends the plan
  that's cheapest in normal supply, of those that pass: they never let a magnet fall below its
  minimum, and miss none of the site file's limits. It lists the misses of plans with no failed run.
  More runs find rarer failures, so they can rule more plans out.
- `search` tries every combination of the values that a plan's `vary` lists, and recommends the
  cheapest that passes.
- Both confirm their choice on 2,000 more runs, or `--confirm M`. One that fails a confirming run is
  listed as dropped, with the run and the scenario to `trace`, and the next cheapest is tried. Limits
  aren't judged on those runs, and they're left out of the tables and the CSV's figures.
- `trace` tells the story of one of those runs, such as the one in the "Worst run" column, and ends
  with the account of every litre. With `--candidate N` it follows one of a search's candidates.
- All take `--seed N` and `--csv`. They exit with 0 even if nothing is recommended, with 2 for a wrong
  option or site file, and with 3 if the output couldn't be written, or 141 if its reader went away.

Part of the example's comparison, in which staggering the same fills loses less from the bag:

    Scenario: normal
                        Bought   Lost  Of which   Left  Reserve   Reserve  Idle  Failed  Worst
    Plan          Cost       L      L  overflow      L     days  at worst  days    runs    run
    bulk       190,651   3,739  3,210     1,702  2,084     30.3        12  24.0       0     20
    top-up     152,836   2,756  2,696     1,217  1,635     30.0        18  13.4       0     20
    staggered  145,308   2,545  2,472       988  1,650     25.8        11  10.7       0    191
    backup     154,547   2,603  2,502     1,014  1,675     25.7        11   6.8       0    191

    Dropped: staggered, which failed run 236 in "cut off".
    Recommended: backup, the cheapest in normal supply of those with no failed run.
    Its experiments fare worst in "late", with 17.7 idle days.

Cost is flasks, delivery fees, rent and liquefying. "Left" is the helium on campus at the end, which
isn't taken off the cost. Days of reserve are how long the magnets could stay at their minimum or
above if buying and liquefying stopped, and the flasks were shared among them. They suppose that
every flask evaporates until the last of those days, so emptying the flasks sooner could last longer.

**A `reserve_days` near a flask's own life can starve the experiments, however much is bought.** Only
what would be left in a flask by then counts toward the reserve. The example's flasks from National last
96 days. With `reserve_days` at 90 and four of them a week, run 1 never fills an experiment, though the
flasks come to hold over 7,000 L.

Transfers are rounded in the vessel's favour. What's drawn for an amount to arrive is rounded down to
the millilitre, and what arrives from a draw is rounded up. So a transfer's loss can be understated by
less than a millilitre.

The example's labs fill from Monday to Friday, as its `fill_days` says. Fills that come due at the
weekend bunch up on Monday, so "staggered" loses 988 L from the bag, where filling on any day would lose
844. There's one exception to `fill_days`: somebody comes in for a magnet that would end a day off below
its minimum, and gives it just enough for that day, if the flasks have it.

A plan that relies on that still passes. If it's recommended, `compare` and `search` end with a line
for each scenario in which it does, which counts the runs out of `--runs`. The CSV doesn't show it.

    It needs a fill on a day off in "late", in 5 of 200 runs.

## Searching for a plan
The example's plan "backup" has four lists, which make 54 combinations:

    {"name": "backup", "stagger_days": 3, "vary": {"stagger_days": [2, 3, 5]}, "orders": [
      {"supplier": "National", "first": "2027-02-05", "every_days": 14, "top_up_to": 300,
       "vary": {"every_days": [14, 28], "top_up_to": [100, 200, 300]}},
      {"supplier": "Spot", "first": "2027-02-02", "every_days": 7, "top_up_to": 120,
       "vary": {"top_up_to": [0, 60, 120]}}]}

Candidate 0 is the plan as written, and the combinations are numbered from 1. The lists go: the
stagger, and then each order's `first`, `every_days`, `flasks` and `top_up_to`. The last changes
fastest. Part of what `search examples/campus.json --plan backup` prints:

    Scenario: normal
                         Bought   Lost  Of which   Left  Reserve   Reserve  Idle  Failed  Worst
    Plan           Cost       L      L  overflow      L     days  at worst  days    runs    run
    backup #0   154,547   2,603  2,502     1,014  1,675     25.7        11   6.8       0    191
    backup #38  128,534   1,726  2,002       563  1,318     22.1        10  24.4       0     44

    Tried 55 candidates: 13 had a failed run, 0 more missed a limit, and 42 passed.
    Dropped: backup #4, which failed run 236 in "cut off".
    Dropped: backup #16, which failed run 236 in "cut off".
    Recommended: backup #38, with no failed run in 2,200 runs.
      stagger_days: 5
      order 1 every_days: 14
      order 1 top_up_to: 100
      order 2 top_up_to: 60
    Its experiments fare worst in "cut off", with 35.2 idle days.

The example has no limits, so that saving comes partly from idler experiments and less helium left.
A site that had `"limits": {"max_idle_days": 15}` would rule #38 out.

`--csv` has every candidate's figures and values. A search takes up to 10,000 combinations, and each
takes as long as a plan does in `compare`: on four cores these 55 take 7 seconds, so 10,000 would take
twenty minutes.

## The site file
Start from [examples/campus.json](examples/campus.json). Helium is in litres of liquid, to three
places and up to 100,000. That goes for gas too: divide cubic metres by 0.75. Money is in any one
currency. Fields in brackets may be left out.

| Part | Fields |
|-|-|
| The site | `start` (a date), `days` (up to 3,660), `magnets`, `suppliers`, `plans`, [`experiments`], [`campus_flasks`], [`recovery`], [`scenarios`], [`limits`] for normal supply. `reserve_days` is how long the protected reserve has to keep the magnets cold. A vessel that's less than [`urgent_days`], 3 by default, from its minimum is due whatever the calendar says. A vessel that's due waits for the next of the [`fill_days`], such as `["Monday", "Thursday"]`, which is every day by default. Their names are in English, in full, with a capital, and the list can't be empty. |
| A magnet (protected) or an experiment (optional) | `name`, `capacity`, `level`, `minimum`, `boil_off_per_day`, `fill_every_days`, `transfer_loss_percent` (of what's drawn for a fill) and `recovered_percent` (of its gas, which reaches the bag). |
| Campus flasks, which the liquefier fills | [`count`], `capacity`, [`level`] and `boil_off_per_day`, for each flask. |
| Recovery | What the `bag` and the `cylinders` hold, [`in_cylinders`] at the start, the `fill_hours` in which a day's fills release their gas, `flask_recovered_percent`, a `compressor` and [a `liquefier`]. |
| A compressor or a liquefier | `litres_per_day`, and the liquefier's `cost_per_litre`. With [`breakdowns`] it has one chance in `every_days` of breaking on each day that it isn't being repaired, and is then down for 1 to `up_to_days` days. |
| A supplier | `name`, `flask_litres`, `flask_boil_off_per_day`, `price_per_litre`, `lead_days`, [`delivery_fee`], [`rent_per_flask_day`], the [`heel`] that goes back in each flask, and [`min_flasks`] and [`max_flasks`] (up to 1,000) for an order. With [`delays`], `percent` of orders are 1 to `up_to_days` days late. [`on_hand`] lists the levels of its flasks on campus, and [`on_order`] lists deliveries to come, each with `arrives`, which has to be one of the forecast's days, and `flasks`. |
| A plan | `name` and `orders`. Fills begin on [`first_fill`], or at the start, and each vessel's first fill is [`stagger_days`] after the one listed before it. A `first_fill` after the last day turns the fill calendar off, so vessels are filled only when they're urgent, or in a shortage. [`vary`] may have a list of values for `stagger_days`. |
| An order | `supplier`, the date of the `first`, which has to be one of the forecast's days, and [`every_days`] if it repeats. It has either a number of `flasks`, or `top_up_to`, the litres to have in flasks or on the way. An order is overdue from the day after its date plus `lead_days`. A top-up counts its own supplier's overdue flasks, but not another's, even on the morning that they arrive. [`vary`] may have a list of values for any of `first`, `every_days`, `flasks` and `top_up_to` that the order has, and they obey the same rules. |
| A scenario | `name`. Orders placed from [`from`] until [`until`] with its [`suppliers`] are [`late_days`] later, and each supplier sends no more than [`flasks_per_month`] for one calendar month's orders. By default it covers every date and supplier. It's refused if its dates miss the forecast, or its `suppliers` is empty. Its [`limits`] are for it alone. |
| Limits | [`max_idle_days`] for the mean idle days, [`min_reserve_days`] for the reserve at worst, and [`min_left`] for the mean litres left, which may be over 100,000. Days are whole, and none may be negative. Figures are judged unrounded, and equalling a limit meets it. |

[NOTES.md](NOTES.md) has the finer rules.

## What's proved, and what's tested
The proofs are about forecasts that finish. These limits apply to all the rules below:

- **Input and output are only tested:** reading the site file and the options, drawing the delays and
  breakdowns, and all printing, including that a report names the plan that was chosen.
- **The figures in the tables are only tested,** apart from the failed runs. So it's proved that the
  right plan is chosen by its costs and limits, but not that those figures are added up rightly.
- **"No failed run" is about the runs that were tried.** The example's "staggered" has none in 200 runs,
  and 3 in 2,200. It also supposes that somebody comes in on a day off for a magnet that wouldn't last it.
- **The rules for the reserve and the fills are proved of each day,** whatever state it begins in.
  Holding whole runs to them is only tested.

| Proved | Only tested |
|-|-|
| **The account.** What the campus began with or bought always equals what's liquid, gas, returned or lost. | Which of those a litre ends up in, and the opening stock of flasks and gas. |
| **Boil-off.** Each day, a magnet or experiment loses just one day's boil-off, or all that it holds. No flask boils off more than its own daily rate. | A flask's exact level at the day's end, and how much gas is recovered. |
| **Orders.** Each order that's due is placed, with the supplier that it names. A top-up asks for the fewest flasks that reach its target, within that supplier's limits. It counts flasks on campus and on the way, without their heels, and never another supplier's overdue ones. | Which days an order is due on. |
| **Deliveries.** An order takes its supplier's lead time and delay, plus the scenario's if that covers it. It comes as whole flasks of that supplier's size. Only a ration cuts it, to what that supplier has left for the month in which it's ordered. | The deliveries in `on_order`, and that a flask has its supplier's heel and boil-off. |
| **The bill.** Each supplier is owed, at its own prices, for just the flasks and deliveries that came from it, and for each night that its flasks stayed. | That a spent flask goes back the same day, and the litres that are charged for liquefying. |
| **The reserve** is what the magnets lack for the site's `reserve_days`, plus the loss of one transfer each, plus what the flasks would evaporate meanwhile. It's nothing if they lack nothing. | |
| **Days of reserve** are the most days, up to 3,660, for which the flasks hold such a reserve. They're 0 while a magnet is below its minimum. | |
| **The reserve lasts.** Count the days of reserve up to `reserve_days`. A day that begins with any ends with every magnet cold, and uses up at most one of them. So with no more helium, the magnets stay cold for all of them. | That a site is refused if a magnet wouldn't last a day from full, which this relies on. |
| **Transfers** round what's drawn down to the millilitre, and what arrives up. | |
| **What's due.** A vessel that the calendar called for stays due until it's full. One that's less than `urgent_days` from its minimum is due too, and stays so through days off. Part of a fill can end that second kind of wait. | That the calendar calls on the right days, and on no others. |
| **Fill days** are the days of the week in `fill_days`, so with all seven no fill is put off. On a day off no experiment gets helium, and a magnet gets no more than it needs to last that day. | The runs that are reported to need a fill on a day off, which day of the week each name means, and that leaving out `fill_days` gives the same answers as listing all seven. |
| **Ordinary fills.** On a fill day with no shortage, the magnets that are due are filled to the top, and no others. The flasks then still hold the reserve, though any days of reserve beyond `reserve_days` may be gone. | |
| **A shortage** is a day on which the flasks can't both fill the magnets that are due and still hold the reserve. If it's a fill day, the magnets share the flasks just as NOTES.md says, with one transfer each. | That `trace` marks the right days as shortages. |
| **Nearest first.** In a shortage or on a day off, a magnet gets helium only if every one that was nearer its minimum is then full, or has at least as many whole days left. Those fills never cut the days of reserve. | |
| **No magnet goes without.** On any day, a magnet ends below its minimum only if the fills left the flasks nothing to give, or if it wouldn't last a day even from full. | That a site is refused if a magnet wouldn't last a day from full. |
| **Experiments** never take the flasks below the reserve. A day on which one is filled ends with all but one of the reserve's days still in hand. In a shortage they get nothing until every magnet is full. Otherwise, on a fill day, those that are due are filled as far as the reserve allows, and no others. | The order in which they're served. |
| **The bag** overflows only when it's full and the compressor can take no more. | That this rule is given the site's sizes and rates and the day's breakdowns, and that its answer is what's recorded. |
| **Failed runs.** A run lasts the site's `days`, and fails just if one of them ends with a magnet below its minimum. Failed runs are counted exactly, in every scenario, and every plan meets the same delays and breakdowns. | |
| **The recommendation.** A plan passes if it has no failed run, and its figures meet the site's limits in normal supply and each scenario's in that scenario. What `compare` recommends passes, and has no failed confirming run. Every plan that's cheaper in normal supply, or as cheap and listed earlier, failed a run or missed a limit. If none is recommended, they all did. The run and scenario given for a dropped one are its first failure. | Which misses are listed, and the order of the dropped ones. |
| **The search** gets its figures, and chooses among its candidates, just as `compare` does among plans. A tie goes to the lower number. | Making and numbering the candidates, that one gets the same figures when it's written out as a plan by itself, the counts, and which plans are refused. |

Besides cases worked out by hand, the tests compare every day of a forecast with a separate, plain
model, src/model.tests, on made-up sites with several magnets and suppliers, with and without
`fill_days`. They compare whole searches with a plain one too, in src/search.tests.

Checked as the program runs: that no vessel or flask holds less than nothing or more than its
capacity, and that no total overflows.
