import ./candidates { Setting }
import ./confirmation { Choice, Dropped, Failure }
import ./plans { Plan }
import ./samples { small_file }
import ./spreadsheet
import ./totals { Danger, Record }

// Ten runs, in which no two figures are the same.
fn ten_runs(cost: Int, idle_days: Size, failed_runs: Size = 0) -> Totals {
  Totals {
    runs: 10,
    failed_runs,
    cost: cost * 100 * 10,
    bought: 5_000_000,
    lost: 4_000_000,
    overflowed: 3_000_000,
    left: 2_000_000,
    lowest_reserve: 125,
    idle_days,
    worst: Danger { run: 7, days_below_minimum: failed_runs, lowest_reserve: 9 },
  }
}

// The first plan is the cheaper, but it failed in some of the late runs.
fn records() -> List<Record> {
  [
    [ten_runs(1000, 80), ten_runs(900, 60, failed_runs: 3)],
    [ten_runs(2000, 15), ten_runs(1900, 45)],
  ]
}

// A comparison with these figures, and no confirming runs.
fn comparison_of(site: Site, given: [Record]) -> Comparison {
  choice = confirmation.choose(site, given, 4, 10, 0)
  Comparison { site, seed: 4, runs: 10, confirm: 0, records: given, choice }
}

fn verdict_on(site: Site, given: [Record]) -> Text { verdict(comparison_of(site, given)) }

fn csv_of(site: Site) -> Text { spreadsheet.of_comparison(comparison_of(site, records())) }

test "each figure is in its own cell, and the plan that's named is the one that never failed" {
  site = sites.read(small_file)
  expect of_comparison(comparison_of(site, records())) == """
    2027-01-01 to 2027-01-06, 10 runs, seed 4

    Scenario: normal
                 Bought  Lost  Of which  Left  Reserve   Reserve  Idle  Failed  Worst
    Plan   Cost       L     L  overflow     L     days  at worst  days    runs    run
    one   1,000     500   400       300   200     12.5         9   8.0       0      7
    none  2,000     500   400       300   200     12.5         9   1.5       0      7

    Scenario: late
                 Bought  Lost  Of which  Left  Reserve   Reserve  Idle  Failed  Worst
    Plan   Cost       L     L  overflow     L     days  at worst  days    runs    run
    one     900     500   400       300   200     12.5         9   6.0       3      7
    none  1,900     500   400       300   200     12.5         9   4.5       0      7

    {legend}

    Recommended: none, the cheapest in normal supply of those with no failed run.
    Its experiments fare worst in "late", with 4.5 idle days.

    """
}

test "the CSV has the same figures, and marks the same plan" {
  expect csv_of(sites.read(small_file)).lines()[1..] == [
    "normal,one,1000.00,500.000,400.000,300.000,200.000,12.50,9,8.00,0,7,no",
    "normal,none,2000.00,500.000,400.000,300.000,200.000,12.50,9,1.50,0,7,yes",
    "late,one,900.00,500.000,400.000,300.000,200.000,12.50,9,6.00,3,7,no",
    "late,none,1900.00,500.000,400.000,300.000,200.000,12.50,9,4.50,0,7,yes",
  ]
}

test "misses are listed only for plans with no failed run" {
  var site = sites.read(small_file)
  site.limits.max_idle_days = 1
  site.scenarios[0].limits.min_reserve_days = 10
  expect verdict_on(site, records()) == """
    none misses max_idle_days in "normal".
    none misses min_reserve_days in "late".
    No plan is recommended: each had a failed run or missed a limit.

    """
  expect not csv_of(site).contains("yes")
}

test "the verdict's wording changes only if a miss is listed" {
  var site = sites.read(small_file)
  site.limits.max_idle_days = 2  // Only the plan that failed misses this.
  expect verdict_on(site, records()) == verdict_on(sites.read(small_file), records())
  expect verdict_on(site, [records()[0], records()[0]])
    == "No plan is recommended: each let a magnet fall below its minimum in some run.\n"
}

test "a search's counts have commas, and the numbers of its candidates and runs don't" {
  var site = sites.read(small_file)
  site.plans = List.filled_by(6000, number => Plan { name: "p #{number}", orders: [] })
  dropped = Dropped { plan: 4321, failure: Failure { run: 1234, scenario: 0 } }
  compared = Comparison {
    site,
    seed: 1,
    runs: 10,
    confirm: 2000,
    records: List.filled(1000, records()[0]) + List.filled(5000, records()[1]),
    choice: Choice { passed: 3000, dropped: [dropped], recommended: 5432 },
  }

  found = Search { compared, settings: List.filled(6000, List<Setting>()) }
  expect of_search(found).ends_with("""
    Tried 6,000 candidates: 1,000 had a failed run, 2,000 more missed a limit, and 3,000 passed.
    Dropped: p #4321, which failed run 1234 in "normal".
    Recommended: p #5432, with no failed run in 2,010 runs.
    Its experiments fare worst in "late", with 4.5 idle days.

    """)
}

test "the runs that need a fill on a day off have commas, and one run is singular" {
  site = sites.read(small_file)
  expect day_off_warnings(site, [Totals { runs: 2500 }, Totals { runs: 2500, tided_runs: 1234 }])
    == "It needs a fill on a day off in \"late\", in 1,234 of 2,500 runs.\n"
  expect day_off_warnings(site, [Totals { runs: 1, tided_runs: 1 }, Totals { runs: 1 }])
    == "It needs a fill on a day off in \"normal\", in 1 of 1 run.\n"
}
