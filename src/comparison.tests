import ./plans { Plan }
import ./recovery { Breakdowns }
import ./samples { small_file }
import ./suppliers { Delays }

fn unlucky_site() -> Site {
  var site = sites.read(small_file)
  site.days = 9
  site.suppliers[0].delays = Delays { percent: 40, up_to_days: 4 }
  site.recovery.compressor.breakdowns = Breakdowns { every_days: 5, up_to_days: 2 }
  site
}

test "the totals are those of the runs, taken one by one" {
  site = unlucky_site()
  runs = List.filled_by(37, at => {
    forecast.run(site, site.plans[0], site.scenarios[0], luck.draw(site, 5, at + 1), (_, _) => {})
  })

  totals = compare(site, 5, 37)[0][1]
  expect totals.runs == 37 and totals.cost == runs.sum(run => run.cost(site))
  expect totals.failed_runs == runs.count(run => run.days_below_minimum > 0)
  expect 0 < totals.failed_runs < 37
  expect totals.overflowed == runs.sum(run => run.stock.overflowed.units)
  expect totals.lowest_reserve == runs.sum(run => run.lowest_reserve)
  expect totals.idle_days == runs.sum(run => run.idle_days)
  expect totals.bought + 37 * 63_000
    == totals.left + totals.lost + runs.sum(run => run.stock.returned.units)
  expect totals.worst?.run == runs.find_max_by(run => run.days_below_minimum).map(at => at + 1)
}

test "a plan's results don't depend on the plans beside it, or on its place among them" (
  seed: Int,
) {
  var site = unlucky_site()
  before = compare(site, seed, 3)
  site.plans = [site.plans[1], Plan { ..site.plans[0], name: "twin" }, site.plans[0]]
  expect compare(site, seed, 3) == [before[1], before[0], before[0]]
}

test "the cheapest safe plan is recommended, and one failed run in any scenario rules a plan out" {
  risky: Record = [Totals { cost: 1 }, Totals { failed_runs: 1 }]
  dear: Record = [Totals { cost: 9 }, Totals { cost: 1 }]
  fair: Record = [Totals { cost: 5 }, Totals { cost: 7 }]
  expect recommend([risky, dear, fair, fair]) == 2
  expect recommend([risky]) is none and recommend([]) is none
}
