import ./campuses
import ./recovery { Breakdowns }
import ./samples { small_file }
import ./suppliers { Delays }
import ./totals { Danger }

fn unlucky_site() -> Site {
  var site = sites.read(small_file)
  site.days = 9
  site.suppliers[0].delays = Delays { percent: 40, up_to_days: 4 }
  site.recovery.compressor.breakdowns = Breakdowns { every_days: 5, up_to_days: 2 }
  site
}

test "the totals are those of the runs, taken one by one" {
  site = unlucky_site()
  runs = List.filled_by(37, at => {
    forecast.run(site, site.plans[0], site.scenarios[0], luck.draw(site, 5, at + 1), (_, _) => {})
  })

  totals = run_all(site, 5, 37)[0][1]
  expect totals.runs == 37 and totals.cost == runs.sum(run => run.cost(site))
  expect totals.failed_runs == runs.count(run => run.days_below_minimum > 0)
  expect 0 < totals.failed_runs < 37
  expect totals.overflowed == runs.sum(run => run.stock.overflowed.units)
  expect totals.lowest_reserve == runs.sum(run => run.lowest_reserve)
  expect totals.idle_days == runs.sum(run => run.idle_days)
  expect totals.bought + 37 * 63_000
    == totals.left + totals.lost + runs.sum(run => run.stock.returned.units)
  expect totals.worst?.run == runs.find_max_by(run => run.days_below_minimum).map(at => at + 1)
}

// The runs are shared among 16 parts, so these counts leave parts empty, even and uneven.
test "each plan and scenario has the totals of its own runs, and each run counts once" {
  seed = each(0..4)
  count = each(1, 16, 19)
  site = campuses.made_up(seed)
  records = run_all(site, seed, count)
  for plan_at, plan in site.plans {
    for scenario_at, scenario in [scenarios.normal, site.scenarios[0]] {
      runs = List.filled_by(count, at => {
        forecast.run(site, plan, scenario, luck.draw(site, seed, at + 1), (_, _) => {})
      })

      worst = runs.find_max_by(run => (run.days_below_minimum, -run.lowest_reserve))
        else panic("there's a run")
      expect records[plan_at][scenario_at] == Totals {
        runs: count,
        failed_runs: runs.count(run => run.days_below_minimum > 0),
        cost: runs.sum(run => run.cost(site)),
        bought: runs.sum(run => run.stock.delivered.units),
        lost: runs.sum(run => (run.stock.leaked + run.stock.overflowed).units),
        overflowed: runs.sum(run => run.stock.overflowed.units),
        left: runs.sum(run => (run.stock.liquid() + run.stock.bag + run.stock.stored).units),
        lowest_reserve: runs.sum(run => run.lowest_reserve),
        idle_days: runs.sum(run => run.idle_days),
        worst: Danger {
          run: worst + 1,
          days_below_minimum: runs[worst].days_below_minimum,
          lowest_reserve: runs[worst].lowest_reserve,
        },
      }
    }
  }
}

test "a plan's results don't depend on the plans beside it, or on its place among them" (
  seed: Int,
) {
  var site = unlucky_site()
  before = run_all(site, seed, 3)
  site.plans = [site.plans[1], Plan { ..site.plans[0], name: "twin" }, site.plans[0]]
  expect run_all(site, seed, 3) == [before[1], before[0], before[0]]
}
