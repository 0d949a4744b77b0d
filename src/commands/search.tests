// What `search` prints.
import time { Date }
import server/scenarios as machine { run_command }
import ./labs { lab_with, march, two_flasks, unreliable_lab, weekly_lab }
import ../limits { Limits }
import ../main { expect_output, with_file }
import ../plans { Plan }
import ../samples { small_file }
import ../sites { Site }
import ../suppliers { Order, OrderLists }

test "search recommends the cheapest candidate that passes, with its values" with machine {
  expect_output(
    weekly_lab,
    "search site.json --plan weekly --runs 1 --confirm 0",
    """
      2027-03-01 to 2027-04-11, 1 run, seed 1

      Scenario: normal
                         Bought  Lost  Of which  Left  Reserve   Reserve  Idle  Failed  Worst
      Plan         Cost       L     L  overflow     L     days  at worst  days    runs    run
      weekly #0  18,946     450   204       204   369     31.0        31   0.0       0      1
      weekly #6  12,618     300   171       171   252     30.0        30   0.0       0      1

      Scenario: late
                         Bought  Lost  Of which  Left  Reserve   Reserve  Idle  Failed  Worst
      Plan         Cost       L     L  overflow     L     days  at worst  days    runs    run
      weekly #0  12,660     300   149       149   275     31.0        31   7.0       0      1
      weekly #6  12,574     300   133       133   291     27.0        27   7.0       0      1

      Figures are means over the runs. Reserve days is a run's lowest point. Idle days are days that
      experiments spent below their minimum. A run fails if a magnet falls below its own.

      Tried 13 candidates: 0 had a failed run, 6 more missed a limit, and 7 passed.
      Recommended: weekly #6, with no failed run in 1 run.
        stagger_days: 0
        order 1 every_days: 14
        order 1 top_up_to: 100
      Its experiments fare worst in "late", with 7.0 idle days.

      """,
  )
}

test "search exits with 0 even if no candidate passes" with machine {
  site = Site { ..unreliable_lab, limits: Limits { min_reserve_days: 90 } }
  expect_output(
    site,
    "search site.json --plan lean --runs 2",
    """
      2027-03-01 to 2027-04-29, 2 runs, seed 1

      Scenario: normal
                       Bought  Lost  Of which  Left  Reserve   Reserve  Idle  Failed  Worst
      Plan       Cost       L     L  overflow     L     days  at worst  days    runs    run
      lean #0  41,477   1,000   684       533   395     17.0        17   0.0       0      1

      Scenario: late
                       Bought  Lost  Of which  Left  Reserve   Reserve  Idle  Failed  Worst
      Plan       Cost       L     L  overflow     L     days  at worst  days    runs    run
      lean #0  33,097     800   626       533   254     12.0        12   2.0       0      1

      Figures are means over the runs. Reserve days is a run's lowest point. Idle days are days that
      experiments spent below their minimum. A run fails if a magnet falls below its own.

      Tried 5 candidates: 1 had a failed run, 4 more missed a limit, and 0 passed.
      No candidate is recommended.

      """,
  )
}

test "search confirms on 2,000 runs after 200, and shows candidate 0 once if it wins" with machine {
  with_file(small_file.replace(`"flasks": 1`, `"flasks": 1, "vary": {"flasks": [2, 1]}`), () => {
    page = run_command("search site.json --plan one --seed 4").stdout
    expect page.starts_with("2027-01-01 to 2027-01-06, 200 runs, seed 4\n")
    expect page.count("\none #0 ") == 2 and page.count("\none #") == 2
    expect page.ends_with(
      "Recommended: one #0, with no failed run in 2,200 runs.\n  order 1 flasks: 1\n"
    )
  })
}

test "search prints every candidate as CSV, with a column for each list" with machine {
  dates: List<Date> = [march(20), march(1)]
  orders: List<Order> = [
    Order { ..two_flasks, flasks: 1 },
    Order { ..two_flasks, vary: OrderLists { flasks: [2, 1], first: dates } },
  ]
  site = Site { ..lab_with(Plan { name: "twice", orders }), limits: Limits { max_idle_days: 13 } }
  expect_output(
    site,
    "search site.json --plan twice --runs 1 --confirm 1 --csv",
    """
      scenario,plan,cost,bought,lost,overflowed,left,reserve_days,reserve_at_worst,idle_days,failed_runs,worst_run,recommended,order 2 first,order 2 flasks
      normal,twice #0,6500.00,150.000,92.750,92.750,182.625,26.00,26,13.00,0,1,yes,2027-03-01,2
      normal,twice #1,6452.00,150.000,76.475,76.475,199.025,29.00,29,17.00,0,1,no,2027-03-20,2
      normal,twice #2,4452.00,100.000,28.775,28.775,198.225,29.00,29,26.00,0,1,no,2027-03-20,1
      normal,twice #3,6500.00,150.000,92.750,92.750,182.625,26.00,26,13.00,0,1,no,2027-03-01,2
      normal,twice #4,4474.00,100.000,44.775,44.775,182.225,26.00,26,23.00,0,1,no,2027-03-01,1

      """,
  )
}
