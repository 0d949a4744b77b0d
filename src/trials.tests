import ./campuses
import ./recovery { Breakdowns }
import ./samples { finished_run, unlucky_site }
import ./totals { Danger }

// Its first plan fails some runs, and not others.
const shaky_site = unlucky_site(9, 40, Breakdowns { every_days: 5, up_to_days: 2 })

// Takes the runs one by one, and adds them up for each plan and scenario.
fn expect_totals_of_each_run(site: Site, seed: Int, count: RunCount) {
  records = run_all(site, seed, count)
  for plan_at, plan in site.plans {
    for scenario_at, scenario in [scenarios.normal, site.scenarios[0]] {
      runs = List.filled_by(count, at => finished_run(site, plan, scenario, seed, at + 1))
      worst = runs.find_max_by(run => (run.days_below_minimum, -run.lowest_reserve))
        else panic("there's a run")
      expect records[plan_at][scenario_at] == Totals {
        runs: count,
        failed_runs: runs.count(run => run.days_below_minimum > 0),
        cost: runs.sum(run => run.cost(site)),
        bought: runs.sum(run => run.stock.delivered.units),
        lost: runs.sum(run => (run.stock.leaked + run.stock.overflowed).units),
        overflowed: runs.sum(run => run.stock.overflowed.units),
        left: runs.sum(run => (run.stock.liquid() + run.stock.bag + run.stock.stored).units),
        lowest_reserve: runs.sum(run => run.lowest_reserve),
        idle_days: runs.sum(run => run.idle_days),
        worst: Danger {
          run: worst + 1,
          days_below_minimum: runs[worst].days_below_minimum,
          lowest_reserve: runs[worst].lowest_reserve,
        },
      }
    }
  }
}

// The runs are shared among 16 parts, so these counts leave parts empty, even and uneven.
test "each plan and scenario has the totals of its own runs, and each run counts once" {
  seed = each(0..4)
  expect_totals_of_each_run(campuses.made_up(seed), seed, each(1, 16, 19))
  expect_totals_of_each_run(shaky_site, 5, 37)
}

test "the totals account for the site's 63 L and all that was bought, even if some runs fail" {
  totals = run_all(shaky_site, 5, 37)[0][1]
  expect 0 < totals.failed_runs < 37

  runs = List.filled_by(
    37,
    at => finished_run(shaky_site, shaky_site.plans[0], shaky_site.scenarios[0], 5, at + 1),
  )
  expect totals.bought + 37 * 63_000
    == totals.left + totals.lost + runs.sum(run => run.stock.returned.units)
}

test "a plan's results don't depend on the plans beside it, or on its place among them" (
  seed: Int,
) {
  var site = shaky_site
  before = run_all(site, seed, 3)
  site.plans = [site.plans[1], Plan { ..site.plans[0], name: "twin" }, site.plans[0]]
  expect run_all(site, seed, 3) == [before[1], before[0], before[0]]
}
