// How `compare` and `search` try their choice on further runs.
import server/scenarios as machine { run_command }
import ./labs {
  daily_flask, lucky_lab, march, rent_free_gasco, two_flasks, unpiped_nmr, unpiped_rig,
  unreliable_lab, weekly_top_up,
}
import ../main { expect_output, with_site }
import ../plans { Plan }
import ../sites { Site }
import ../suppliers { Delays, Order, Supplier }

fn marked_plans(sheet: Str) -> List<Text> {
  sheet.lines().filter(row => row.ends_with(",yes")).map(row => "{row.split(',').list()[1]}")
}

test "compare drops the plans that were only lucky" with machine {
  expect_output(
    lucky_lab,
    "compare site.json --runs 2",
    """
      2027-03-01 to 2027-04-29, 2 runs, seed 1

      Scenario: normal
                       Bought   Lost  Of which   Left  Reserve   Reserve  Idle  Failed  Worst
      Plan       Cost       L      L  overflow      L     days  at worst  days    runs    run
      daily   115,500   2,750  1,127         0  1,701     17.0        17   0.0       0      1
      lean     26,900     650    554         0    178     17.0        17   0.0       0      1
      steady   30,900     750    601         0    231     17.0        17   0.0       0      1
      thin     26,800     650    578         0    154     17.0        17   0.0       0      1

      Scenario: late
                       Bought   Lost  Of which   Left  Reserve   Reserve  Idle  Failed  Worst
      Plan       Cost       L      L  overflow      L     days  at worst  days    runs    run
      daily   106,050   2,525  1,003         0  1,601     12.0        12   3.0       0      1
      lean     16,400     400    408         0     80     12.0        12  30.5       0      1
      steady   26,650     650    573         0    159     12.0        12   2.0       0      1
      thin     22,550     550    523         0    111     12.0        12  10.5       0      1

      Figures are means over the runs. Reserve days is a run's lowest point. Idle days are days that
      experiments spent below their minimum. A run fails if a magnet falls below its own.

      lean misses max_idle_days in "late".
      Dropped: thin, which failed run 7 in "late".
      Dropped: steady, which failed run 7 in "late".
      Recommended: daily, the cheapest in normal supply of those with no failed run or missed limit.
      Its experiments fare worst in "late", with 3.0 idle days.

      """,
  )
}

test "compare confirms on just the runs that follow, and its CSV marks the confirmed plan"
    with machine {
  with_site(lucky_lab, () => {
    unconfirmed = run_command("compare site.json --runs 2 --confirm 4 --csv").stdout
    confirmed = run_command("compare site.json --runs 2 --confirm 5 --csv").stdout
    expect marked_plans(unconfirmed) == ["thin", "thin"]
    expect marked_plans(confirmed) == ["daily", "daily"]
    expect confirmed.replace(",yes", ",no") == unconfirmed.replace(",yes", ",no")
    expect run_command("compare site.json --confirm -1").stderr.contains("--confirm")
    expect run_command("compare --help").stdout.contains("(2000 by default)")
  })
}

// With seed 2, "lean" first fails in run 239, which is over 200 runs into the confirming ones.
test "compare confirms with the seed that it's given, on as many runs as it's asked" with machine {
  site = Site {
    start: march(1),
    days: 60,
    reserve_days: 7,
    magnets: [unpiped_nmr],
    experiments: [unpiped_rig],
    suppliers: [Supplier { ..rent_free_gasco, delays: Delays { percent: 2, up_to_days: 25 } }],
    plans: [
      Plan { name: "daily", orders: [daily_flask] },
      Plan { name: "lean", orders: [Order { ..two_flasks, flasks: 1 }, weekly_top_up(100)] },
    ],
  }

  expect_output(
    site,
    "compare site.json --runs 2 --confirm 300 --seed 2",
    """
      2027-03-01 to 2027-04-29, 2 runs, seed 2

      Scenario: normal
                      Bought   Lost  Of which   Left  Reserve   Reserve  Idle  Failed  Worst
      Plan      Cost       L      L  overflow      L     days  at worst  days    runs    run
      daily  118,650   2,825  1,151         0  1,752     17.0        17   0.0       0      1
      lean    25,850     625    573         0    134     17.0        17   0.0       0      1

      Figures are means over the runs. Reserve days is a run's lowest point. Idle days are days that
      experiments spent below their minimum. A run fails if a magnet falls below its own.

      Dropped: lean, which failed run 239 in "normal".
      Recommended: daily, the cheapest in normal supply of those with no failed run.

      """,
  )
  expect_output(
    site,
    "compare site.json --runs 2 --confirm 300 --seed 2 --csv",
    """
      scenario,plan,cost,bought,lost,overflowed,left,reserve_days,reserve_at_worst,idle_days,failed_runs,worst_run,recommended
      normal,daily,118650.00,2825.000,1151.000,0.000,1751.500,17.00,17,0.00,0,1,yes
      normal,lean,25850.00,625.000,572.900,0.000,133.850,17.00,17,0.00,0,1,no

      """,
  )
}

test "compare recommends nothing if every plan that passed is dropped" with machine {
  var site = lucky_lab
  site.plans = [site.plan("lean"), site.plan("thin")]
  with_site(site, () => {
    expect marked_plans(run_command("compare site.json --runs 2 --csv").stdout).is_empty()
    expect run_command("compare site.json --runs 2").stdout.ends_with("""

      lean misses max_idle_days in "late".
      Dropped: thin, which failed run 7 in "late".
      No plan is recommended: each had a failed run or missed a limit.

      """)
  })

  site.plans = [site.plan("thin")]
  with_site(site, () => {
    expect run_command("compare site.json --runs 2").stdout.ends_with("""

      Dropped: thin, which failed run 7 in "late".
      No plan is recommended: each let a magnet fall below its minimum in some run.

      """)
  })
}

test "search drops the candidates that were only lucky" with machine {
  expect_output(
    unreliable_lab,
    "search site.json --plan lean --runs 2 --confirm 30",
    """
      2027-03-01 to 2027-04-29, 2 runs, seed 1

      Scenario: normal
                       Bought  Lost  Of which  Left  Reserve   Reserve  Idle  Failed  Worst
      Plan       Cost       L     L  overflow     L     days  at worst  days    runs    run
      lean #0  41,477   1,000   684       533   395     17.0        17   0.0       0      1
      lean #4  35,271     850   632       533   298     17.0        17   0.0       0      1

      Scenario: late
                       Bought  Lost  Of which  Left  Reserve   Reserve  Idle  Failed  Worst
      Plan       Cost       L     L  overflow     L     days  at worst  days    runs    run
      lean #0  33,097     800   626       533   254     12.0        12   2.0       0      1
      lean #4  28,967     700   593       533   189     12.0        12   2.0       0      1

      Figures are means over the runs. Reserve days is a run's lowest point. Idle days are days that
      experiments spent below their minimum. A run fails if a magnet falls below its own.

      Tried 5 candidates: 1 had a failed run, 0 more missed a limit, and 4 passed.
      Dropped: lean #3, which failed run 7 in "late".
      Dropped: lean #2, which failed run 7 in "late".
      Recommended: lean #4, with no failed run in 32 runs.
        order 1 top_up_to: 200
      Its experiments fare worst in "late", with 2.0 idle days.

      """,
  )
}

test "a search's CSV marks the candidate that was confirmed, and not a cheaper one that was dropped"
    with machine {
  with_site(unreliable_lab, () => {
    sheet = run_command("search site.json --plan lean --runs 2 --confirm 30 --csv").stdout
    marked = sheet.lines().filter(row => row.contains(",yes,"))
    expect marked.size == 2
    expect marked[0].starts_with("normal,lean #4,") and marked[1].starts_with("late,lean #4,")
  })
}

test "search recommends nothing if every candidate that passed is dropped" with machine {
  var site = unreliable_lab
  site.plans[0].orders[0].top_up_to = 100
  site.plans[0].orders[0].vary.top_up_to = [100]
  with_site(site, () => {
    confirm = each(5, Int.max_value())
    expect run_command("search site.json --plan lean --runs 2 --confirm {confirm}").stdout
      .ends_with("""
        Tried 2 candidates: 0 had a failed run, 0 more missed a limit, and 2 passed.
        Dropped: lean #0, which failed run 7 in "late".
        Dropped: lean #1, which failed run 7 in "late".
        No candidate is recommended.

        """)
  })
}
