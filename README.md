# Campus Liquid Helium Forecast

`helium` helps a university's purchasing office choose a plan for buying liquid helium. You describe the
campus's magnets, experiments, recovery plant and suppliers in a site file, along with the plans that
you're considering. It tries each plan many times against random delays and breakdowns, and against
late or rationed deliveries. Then it recommends the cheapest plan that kept every magnet cold.

## Comparing plans
Build the program, and run it on the example campus:

    stet build -o out/helium
    out/helium compare examples/campus.json

It prints a table for normal supply, another for each scenario of trouble in the site file, and then its
advice. Here are the first table and the advice:

    Scenario: normal
                        Bought   Lost  Of which   Left  Reserve   Reserve  Idle  Failed  Worst
    Plan          Cost       L      L  overflow      L     days  at worst  days    runs    run
    bulk       190,651   3,739  3,210     1,702  2,084     30.3        12  24.0       0     20
    top-up     152,836   2,756  2,696     1,217  1,635     30.0        18  13.4       0     20
    staggered  145,308   2,545  2,472       988  1,650     25.8        11  10.7       0    191
    backup     154,547   2,603  2,502     1,014  1,675     25.7        11   6.8       0    191

    Dropped: staggered, which failed run 236 in "cut off".
    Recommended: backup, the cheapest in normal supply of those with no failed run.
    Its experiments fare worst in "late", with 17.7 idle days.

A *run* is one forecast from the first day to the last, with its own delays and breakdowns. Each plan is
tried on 200 runs, or as many as `--runs N` says, and most of the figures are means over those runs.

- **Cost** is what's paid for flasks, delivery fees, rent and liquefying.
- **Bought** and **Lost** are in litres. **Of which overflow** is the part of the loss that escaped from a
  full recovery bag. "staggered" spreads the same fills over several days, so it loses less that way.
- **Left** is the helium on campus at the end. Its value isn't taken off the cost.
- **Reserve days** is how long the magnets could last at a run's lowest point, if buying and liquefying
  stopped and the flasks were shared among them. **Reserve at worst** is the lowest in any run.
- **Idle days** adds up the days that each experiment spent below its minimum.
- **Failed runs** counts the runs in which a magnet fell below its minimum.
- **Worst run** is the number of the run that came nearest to disaster, which you can `trace`.

A plan *passes* if it has no failed run in any scenario, and misses none of the site file's limits. The
report lists the limits that were missed by plans with no failed run.

Of the plans that pass, the cheapest in normal supply is then *confirmed* on 2,000 more runs, or as many
as `--confirm N` says, in case it was only lucky. If it fails one, it's listed as dropped, and the next
cheapest is tried. Limits aren't judged on the confirming runs, and those runs are left out of the
figures, which is why "staggered" shows no failed run above.

## Before you rely on a recommendation
- **"No failed run" is only about the runs that were tried.** The example's "staggered" has none in 200
  runs, and 3 in 2,200. More runs find rarer failures, so they can rule more plans out.
- **Without limits, a plan can win by leaving experiments idle, or by running the campus down.** Set
  [limits](#limits) on whatever matters to you besides the magnets.
- **A plan may rely on somebody coming in on a day off.** Labs fill only on the site's `fill_days`, with
  one exception. If a magnet would end a day off below its minimum, somebody gives it just enough for
  that day, if the flasks have it. A plan that needs this still passes. If it's recommended, the report
  ends with a line like this one for each scenario in which it does. The line leaves out the confirming
  runs, and the CSV doesn't have it.

      It needs a fill on a day off in "late", in 5 of 200 runs.

- **Levels are judged at the end of each day.** So a magnet that starts below its minimum needn't fail a
  run, if it's filled on the first day.
- **A top-up counts a delivery in `on_order` however far off it is.** So a distant one holds back orders
  until it comes.
- **A scenario with neither `late_days` nor `flasks_per_month` is accepted.** It just repeats normal
  supply, so passing it says nothing more about a plan.
- **A `reserve_days` near a flask's own life can starve the experiments, however much is bought.** Only
  what would be left in a flask by then counts toward the reserve. The example's flasks from National
  last 96 days. With `reserve_days` at 90 and four of them a week, run 1 never fills an experiment,
  though the flasks come to hold over 7,000 L.

## Searching for a cheaper plan
Give a plan lists of values to try, under `vary`. `search` tries every combination of them, and
recommends the cheapest that passes, which it confirms just as `compare` does. The example's plan
"backup" has four lists, which make 54 combinations:

    {"name": "backup", "stagger_days": 3, "vary": {"stagger_days": [2, 3, 5]}, "orders": [
      {"supplier": "National", "first": "2027-02-05", "every_days": 14, "top_up_to": 300,
       "vary": {"every_days": [14, 28], "top_up_to": [100, 200, 300]}},
      {"supplier": "Spot", "first": "2027-02-02", "every_days": 7, "top_up_to": 120,
       "vary": {"top_up_to": [0, 60, 120]}}]}

This command searches them:

    out/helium search examples/campus.json --plan backup

Here are its first table and its advice:

    Scenario: normal
                         Bought   Lost  Of which   Left  Reserve   Reserve  Idle  Failed  Worst
    Plan           Cost       L      L  overflow      L     days  at worst  days    runs    run
    backup #0   154,547   2,603  2,502     1,014  1,675     25.7        11   6.8       0    191
    backup #38  128,534   1,726  2,002       563  1,318     22.1        10  24.4       0     44

    Tried 55 candidates: 13 had a failed run, 0 more missed a limit, and 42 passed.
    Dropped: backup #4, which failed run 236 in "cut off".
    Dropped: backup #16, which failed run 236 in "cut off".
    Recommended: backup #38, with no failed run in 2,200 runs.
      stagger_days: 5
      order 1 every_days: 14
      order 1 top_up_to: 100
      order 2 top_up_to: 60
    Its experiments fare worst in "cut off", with 35.2 idle days.

The example has no limits, so that saving comes partly from idler experiments and less helium left.
A site that had `"limits": {"max_idle_days": 15}` would rule #38 out.

Candidate 0 is the plan as written, and the combinations are numbered from 1. The stagger's list comes
first, and then each order's `first`, `every_days`, `flasks` and `top_up_to`. The last list changes
fastest. With `--csv`, you get every candidate's figures and values.

A search takes up to 10,000 combinations, and each takes as long as a plan does in `compare`. On four
cores these 55 take about 5 seconds, so 10,000 would take about a quarter of an hour.

## Following one run
`trace` tells the story of one run, day by day, and ends with an account of every litre. This shows why
"staggered" was dropped:

    out/helium trace examples/campus.json --plan staggered --scenario "cut off" --run 236

Add `--candidate N` to follow one of a search's candidates.

All three commands take `--csv`, for a spreadsheet, and `--seed N`, for a different set of runs. They
exit with 0 even if nothing is recommended, and with 2 for a wrong option or site file. They exit with 3
if the output couldn't be written, or with 141 if its reader went away.

## The site file
Start from a copy of [examples/campus.json](examples/campus.json). Helium is in litres of liquid, to
three places and up to 100,000. That goes for gas too, so divide cubic metres by 0.75. Money is in any
one currency. You may leave out a field that's marked *optional*.

### The site
- `start` is the forecast's first date, and `days` is its length, which can be up to 3,660.
- `reserve_days` is how long the *protected reserve* has to keep the magnets cold. That's the liquid in
  flasks that experiments may never draw on.
- `urgent_days` (optional) is 3 by default. A vessel that's fewer days than this from its minimum is due
  for a fill, whatever the plan's calendar says.
- `fill_days` (optional) lists the days on which labs fill, such as `["Monday", "Thursday"]`, and is every
  day by default. A vessel that's due waits for the next of them. Write the names in English, in full and
  with a capital. The list can't be empty.
- `magnets`, `suppliers` and `plans` are lists of the parts below, and so are the optional `experiments`,
  `campus_flasks` and `scenarios`.
- `recovery` (optional) describes the recovery plant.
- `limits` (optional) has the limits for normal supply.

Fill days can change what's lost. The example's labs fill from Monday to Friday, so fills that come due
at the weekend bunch up on Monday. "staggered" then loses 988 L from the bag, where filling on any day
would lose 844 L.

### Magnets and experiments
Both are *vessels*, and they have the same fields. Magnets are protected, and experiments can go idle.
- `name` is what the reports call it.
- `capacity` is what it holds when it's full, and `level` is what it holds at the start.
- `minimum` is the level that it should never fall below.
- `boil_off_per_day` is what it loses each day. A site is refused if a full magnet wouldn't last a day.
- `fill_every_days` is how often the calendar calls for it to be filled.
- `transfer_loss_percent` is the share of what's drawn for a fill that turns to gas.
- `recovered_percent` is the share of its gas that reaches the recovery bag.

### Campus flasks
These are the campus's own flasks, which the liquefier fills.
- `count` (optional) is how many there are of this kind, and is 1 by default.
- `capacity` and `boil_off_per_day` are for each flask.
- `level` (optional) is what each holds at the start.

### Recovery
Gas goes into a bag, through a compressor into cylinders, and through a liquefier back into flasks.
- `bag` and `cylinders` are how much each can hold.
- `in_cylinders` (optional) is what the cylinders hold at the start.
- `fill_hours` is the number of hours in which a day's fills release their gas.
- `flask_recovered_percent` is the share of a waiting flask's gas that reaches the bag.
- `compressor` has a rate, `litres_per_day`.
- `liquefier` (optional) has a `litres_per_day` too, and a `cost_per_litre`.
- Either machine may have `breakdowns`. On each day that it isn't being repaired, it then has one chance
  in `every_days` of breaking, and stays down for 1 to `up_to_days` days.

### Suppliers
- `name` is what orders and scenarios call it.
- `flask_litres` is the size of its flasks, and `flask_boil_off_per_day` is what each loses as it waits.
- `heel` (optional) is the liquid that has to go back in each flask.
- `price_per_litre` is its price. It may also have a `delivery_fee` and a `rent_per_flask_day`.
- `lead_days` is how long an order takes.
- `delays` (optional) makes `percent` of its orders 1 to `up_to_days` days late.
- `min_flasks` and `max_flasks` (both optional) limit the size of an order, which is never over 1,000.
- `on_hand` (optional) lists the levels of its flasks that are on campus at the start.
- `on_order` (optional) lists the deliveries that are already on their way. Each has a number of `flasks`,
  and `arrives`, which has to be one of the forecast's days.

### Plans
- `name` is what the reports and `--plan` call it.
- `orders` lists its orders.
- `first_fill` (optional) is the date on which the fill calendar begins, and is the start by default. A
  date after the last day turns the calendar off, so that vessels are filled only when they're urgent, or
  in a shortage.
- `stagger_days` (optional) puts each vessel's first fill this many days after the one listed before it.
- `vary` (optional) may have a list of values of `stagger_days`, for `search` to try.

### Orders
- `supplier` names the supplier.
- `first` is the date of the first order, which has to be one of the forecast's days.
- `every_days` (optional) makes it repeat.
- It has either `flasks`, a fixed number, or `top_up_to`, the litres to have in flasks or on the way.
- `vary` (optional) may have a list of values for any of `first`, `every_days`, `flasks` and `top_up_to`
  that the order has. They obey the same rules as the field itself.

An order is overdue from the day after its date plus `lead_days`. A top-up counts its own supplier's
overdue flasks. It doesn't count another supplier's, even on the morning that they arrive.

### Scenarios
- `name` is what the reports and `--scenario` call it.
- `from` and `until` (both optional) are the first and last dates of the orders that it covers. It's
  refused if they miss the forecast altogether.
- `suppliers` (optional) names the suppliers that it covers, and is all of them by default. The list can't
  be empty.
- `late_days` (optional) makes those orders this much later.
- `flasks_per_month` (optional) is the most that each supplier sends for one calendar month's orders.
- `limits` (optional) has the limits for this scenario alone.

### Limits
- `max_idle_days` (optional) is the most that the mean idle days may be.
- `min_reserve_days` (optional) is the least that the reserve at worst may be.
- `min_left` (optional) is the least that the mean litres left may be. It can be over 100,000.

Days are whole numbers, and no limit may be negative. Figures are judged before they're rounded, and
equalling a limit meets it.

[NOTES.md](NOTES.md) has the finer rules, such as how the magnets share a shortage.

## What's proved, and what's only tested
A rule that's *proved* has been checked by the compiler for every possible site. One that's *tested* has
been tried on many sites, but not all. The proofs are about forecasts that finish, and these limits apply
to all of them:

- **Input and output are only tested.** That includes reading the site file and the options, drawing the
  delays and breakdowns, and all printing, even that a report names the plan that was chosen.
- **The figures in the tables are only tested,** apart from the failed runs. So it's proved that the
  right plan is chosen by its costs and limits, but not that those figures are added up rightly.
- **The rules for the reserve and the fills are proved of each day,** whatever state it begins in.
  Holding whole runs to them is only tested.

Each rule below is proved, except where it says that a part is only tested.

### The recommendation
- **What's recommended passes,** and has no failed confirming run. Every plan that's cheaper in normal
  supply, or as cheap and listed earlier, failed a run or missed a limit. If none is recommended, they all
  did. The run and scenario that are given for a dropped plan are its first failure. Which misses are
  listed, and the order of the dropped plans, are only tested.
- **Failed runs are counted exactly,** in every scenario. A run lasts the site's `days`, and fails just if
  one of them ends with a magnet below its minimum. Every plan meets the same delays and breakdowns.
- **A search chooses among its candidates just as `compare` does among plans,** and gets its figures in
  the same way. A tie goes to the lower number. Making, numbering and counting the candidates are only
  tested. So are which plans it refuses, and that a candidate gets the same figures when it's written out
  as a plan by itself.

### Buying
- **Each order that's due is placed,** with the supplier that it names. A top-up asks for the fewest
  flasks that reach its target, within that supplier's limits. It counts the flasks on campus and on the
  way, without their heels, and never another supplier's overdue ones. Which days an order is due on is
  only tested.
- **An order comes as whole flasks** of its supplier's size. It takes that supplier's lead time and delay,
  plus the scenario's if that covers it. Only a ration cuts it, to what that supplier has left for the
  month in which it's ordered. The deliveries in `on_order` are only tested, and so is that a flask has
  its supplier's heel and boil-off.
- **Each supplier is owed for just what it sent.** The bill has its flasks and deliveries, at its own
  prices, and rent for each night that its flasks stayed. It's only tested that a spent flask goes back
  the same day, and that the right litres are charged for liquefying.

### The reserve
- **The protected reserve is what the magnets lack** for the site's `reserve_days`, plus the loss of one
  transfer each, plus what the flasks would evaporate meanwhile. It's nothing if they lack nothing.
- **The days of reserve are the most for which the flasks hold such a reserve,** up to 3,660. They're 0
  while a magnet is below its minimum. They suppose that every flask evaporates until the last of those
  days, so emptying the flasks sooner could last longer.
- **The reserve lasts.** Count the days of reserve up to `reserve_days`. A day that begins with any ends
  with every magnet cold, and uses up at most one of them. So with no more helium, the magnets stay cold
  for all of them. This relies on refusing a magnet that wouldn't last a day from full, which is only
  tested.
- **Experiments never take the flasks below the reserve.** A day on which one is filled ends with all but
  one of the reserve's days still in hand.

### Fills
- **No magnet goes without.** It ends a day below its minimum only if the fills left the flasks nothing to
  give, or if it wouldn't last a day even from full.
- **A vessel that the calendar called for stays due until it's full.** One that's less than `urgent_days`
  from its minimum is due too, and stays so through days off, though part of a fill can end its wait. It's
  only tested that the calendar calls on the right days, and on no others.
- **On a day off, no experiment gets helium,** and a magnet gets no more than it needs to last that day.
  With all seven days in `fill_days`, no fill is put off. It's only tested that each name means the right
  day of the week, that leaving out `fill_days` is the same as listing all seven, and that the right runs
  are reported to need a fill on a day off.
- **On a fill day with no shortage, the magnets that are due are filled to the top,** and no others are
  filled. The flasks then still hold the reserve, though any days of reserve beyond `reserve_days` may be
  gone.
- **There's a shortage just when the flasks can't both fill the magnets that are due and hold the
  reserve.** If it's a fill day, the magnets share the flasks as NOTES.md says, with one transfer each.
  It's only tested that `trace` marks the right days as shortages.
- **The nearest magnets come first,** in a shortage or on a day off. A magnet gets helium only if every
  one that was nearer its minimum is then full, or has at least as many whole days left. Those fills never
  cut the days of reserve.
- **In a shortage, experiments get nothing until every magnet is full.** Otherwise, on a fill day, those
  that are due are filled as far as the reserve allows, and no others are. The order in which they're
  served is only tested.
- **Transfers are rounded in the vessel's favour.** What's drawn is rounded down to the millilitre, and
  what arrives is rounded up. So a transfer's loss can be understated by less than a millilitre.

### Where the helium goes
- **Every litre is accounted for.** What the campus began with or bought always equals what's liquid, gas,
  returned or lost. Which of those a litre ends up in is only tested, and so is the opening stock of
  flasks and gas.
- **Each day, a vessel loses just one day's boil-off,** or all that it holds. No flask boils off more than
  its own daily rate. A flask's exact level at the day's end, and how much gas is recovered, are only
  tested.
- **The bag overflows only when it's full** and the compressor can take no more. It's only tested that
  this rule is given the site's sizes and rates and the day's breakdowns, and that its answer is what's
  recorded.

As it runs, the program also checks that no vessel or flask holds less than nothing or more than its
capacity, and that no total overflows.

### The tests
Besides cases that were worked out by hand, the tests compare every day of a forecast with a separate,
plain model in src/model.tests. They use made-up sites with several magnets and suppliers, with and
without `fill_days`. They compare whole searches with a plain one too, in src/search.tests. The tests of
whole commands are in src/commands, by subject.

These commands check the proofs and run all the tests:

    stet prove --thorough
    stet test --thorough --scripts
