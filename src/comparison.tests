import ./campuses
import ./recovery { Breakdowns }
import ./samples { small_file }
import ./suppliers { Delays }

fn unlucky_site() -> Site {
  var site = sites.read(small_file)
  site.days = 9
  site.suppliers[0].delays = Delays { percent: 40, up_to_days: 4 }
  site.recovery.compressor.breakdowns = Breakdowns { every_days: 5, up_to_days: 2 }
  site
}

test "the totals are those of the runs, taken one by one" {
  site = unlucky_site()
  runs = List.filled_by(37, at => {
    forecast.run(site, site.plans[0], site.scenarios[0], luck.draw(site, 5, at + 1), (_, _) => {})
  })

  totals = compare(site, 5, 37)[0][1]
  expect totals.runs == 37 and totals.cost == runs.sum(run => run.cost(site))
  expect totals.failed_runs == runs.count(run => run.days_below_minimum > 0)
  expect 0 < totals.failed_runs < 37
  expect totals.overflowed == runs.sum(run => run.stock.overflowed.units)
  expect totals.lowest_reserve == runs.sum(run => run.lowest_reserve)
  expect totals.idle_days == runs.sum(run => run.idle_days)
  expect totals.bought + 37 * 63_000
    == totals.left + totals.lost + runs.sum(run => run.stock.returned.units)
  expect totals.worst?.run == runs.find_max_by(run => run.days_below_minimum).map(at => at + 1)
}

// The runs are shared among 16 parts, so these counts leave parts empty, even and uneven.
test "each plan and scenario has the totals of its own runs, and each run counts once" {
  seed = each(0..4)
  count = each(1, 16, 19)
  site = campuses.made_up(seed)
  records = compare(site, seed, count)
  for plan_at, plan in site.plans {
    for scenario_at, scenario in [scenarios.normal, site.scenarios[0]] {
      runs = List.filled_by(count, at => {
        forecast.run(site, plan, scenario, luck.draw(site, seed, at + 1), (_, _) => {})
      })

      worst = runs.find_max_by(run => (run.days_below_minimum, -run.lowest_reserve))
        else panic("there's a run")
      expect records[plan_at][scenario_at] == Totals {
        runs: count,
        failed_runs: runs.count(run => run.days_below_minimum > 0),
        cost: runs.sum(run => run.cost(site)),
        bought: runs.sum(run => run.stock.delivered.units),
        lost: runs.sum(run => (run.stock.leaked + run.stock.overflowed).units),
        overflowed: runs.sum(run => run.stock.overflowed.units),
        left: runs.sum(run => (run.stock.liquid() + run.stock.bag + run.stock.stored).units),
        lowest_reserve: runs.sum(run => run.lowest_reserve),
        idle_days: runs.sum(run => run.idle_days),
        worst: Danger {
          run: worst + 1,
          days_below_minimum: runs[worst].days_below_minimum,
          lowest_reserve: runs[worst].lowest_reserve,
        },
      }
    }
  }
}

test "a plan's results don't depend on the plans beside it, or on its place among them" (
  seed: Int,
) {
  var site = unlucky_site()
  before = compare(site, seed, 3)
  site.plans = [site.plans[1], Plan { ..site.plans[0], name: "twin" }, site.plans[0]]
  expect compare(site, seed, 3) == [before[1], before[0], before[0]]
}

test "the cheapest safe plan comes first, and one failed run in any scenario rules a plan out" {
  risky: Record = [Totals { cost: 1 }, Totals { failed_runs: 1 }]
  dear: Record = [Totals { cost: 9 }, Totals { cost: 1 }]
  fair: Record = [Totals { cost: 5 }, Totals { cost: 7 }]
  site = sites.read(small_file)
  expect ranking(site, [risky, dear, fair, fair]) == [2, 3, 1]
  expect ranking(site, [risky]).is_empty() and ranking(site, []).is_empty()
}

const modest = Limits { max_idle_days: 5, min_reserve_days: 9, min_left: 200 }

// A thousand runs that equal each of those limits.
const borderline = Totals {
  runs: 1000,
  idle_days: 5000,
  lowest_reserve: 20_000,
  left: 200_000_000,
  worst: Danger { run: 1, days_below_minimum: 0, lowest_reserve: 9 },
}

// These miss each by too little to show in a table, and their mean reserve is ample.
const just_short = Totals {
  ..borderline,
  idle_days: 5001,
  left: 199_999_999,
  worst: Danger { run: 1, days_below_minimum: 0, lowest_reserve: 8 },
}

test "equalling a limit meets it, and figures are judged unrounded" {
  limit = each(Limit.all)
  expect not borderline.misses(limit, modest)
  expect just_short.misses(limit, modest) and not just_short.misses(limit, Limits {})
}

test "the largest limits can be judged" {
  most = Int.max_value()
  huge = Limits { max_idle_days: most, min_reserve_days: most, min_left: Litres.units(most) }
  expect Limit.all.map(limit => borderline.misses(limit, huge)) == [false, true, true]
}

test "the site's limits are for normal supply alone, and a scenario's for it alone" {
  var site = sites.read(small_file)
  site.limits = modest
  expect misses(site, [borderline, just_short]).is_empty()
  expect misses(site, [just_short, borderline])
    == Limit.all.map(limit => Miss { scenario: "normal", limit })

  site.limits = Limits {}
  site.scenarios[0].limits = Limits { min_left: 200 }
  expect misses(site, [just_short, borderline]).is_empty()
  expect misses(site, [borderline, just_short]) == [Miss { scenario: "late", limit: :min_left }]
}

test "the plans that pass are ranked by their cost in normal supply, and then as listed" {
  var site = sites.read(small_file)
  site.scenarios[0].limits = modest
  idle: Record = [Totals { cost: 1 }, just_short]
  dear: Record = [Totals { cost: 9 }, borderline]
  fair: Record = [Totals { cost: 8 }, Totals { ..borderline, cost: 7 }]
  expect ranking(site, [dear, fair, idle, fair]) == [1, 3, 0]
}
