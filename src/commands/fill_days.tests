// Fills that wait for a fill day, and magnets that can't.
import json
import time { Date }
import server/scenarios as machine { run_command }
import ./labs {
  bare_lab, gasco, march, monday_to_friday, nmr, rig, two_flasks, unpiped_nmr, weekday_lab,
  weekly_top_up,
}
import ../campuses
import ../candidates { Candidates }
import ../forecast
import ../luck
import ../main { expect_output, with_file }
import ../plans { Plan }
import ../scenarios { Scenario }
import ../sites { CampusFlasks, Site }
import ../suppliers { Delays, Expected, Order, OrderLists, Supplier }
import ../vessels { Vessel }

// Watches each run's days for a magnet that gets helium on a day off.
fn day_off_lines(site: Site, plan: Plan, runs: Int) -> List<Text> {
  var lines = List<Text>()
  for scenario in site.all_scenarios() {
    var tided_runs = Set<Int>()
    for number in 1..=runs {
      _ = forecast.run(site, plan, scenario, luck.draw(site, 1, number), (today, _) => {
        if not site.is_fill_day(today.date) and today.filled[..site.magnets.size].sum() > 0 {
          tided_runs.add(number)
        }
      })
    }

    if tided_runs.size > 0 {
      lines.push(
        "It needs a fill on a day off in \"{scenario.name}\", in {tided_runs.size} of {runs} runs."
      )
    }
  }

  lines
}

test "a Saturday's fill waits for Monday, and the calendar doesn't move" with machine {
  orders = [march(4), march(13)].map(first => Order { supplier: "Gasco", first, flasks: 1 })
  site = Site {
    start: Date { year: 2027, month: 2, day: 27 },
    days: 22,
    reserve_days: 7,
    fill_days: monday_to_friday,
    magnets: [Vessel { ..nmr, fill_every_days: 10 }],
    experiments: [Vessel { ..rig, boil_off_per_day: 2 }],
    suppliers: [Supplier { ..gasco, on_hand: [50, 50, 50] }],
    plans: [Plan { name: "p", orders }],
  }

  expect_output(
    site,
    "trace site.json --plan p",
    """
      Date        In flasks L  Gas L  Reserve days  Events
      2027-02-27        142.5    0.0            47  bag overflowed 4.0 L
      2027-02-28        141.0    0.0            46  bag overflowed 4.0 L
      2027-03-01         55.0    0.0            48  NMR +44.0 L; Rig +24.0 L; bag overflowed 21.0 L
      2027-03-02         54.0    0.0            47  bag overflowed 4.0 L
      2027-03-03         53.0    0.0            46  bag overflowed 4.0 L
      2027-03-04         52.0    0.0            45  ordered 1 flask from Gasco; bag overflowed 4.0 L
      2027-03-05         51.0    0.0            44  bag overflowed 4.0 L
      2027-03-06         50.0    0.0            43  bag overflowed 4.0 L
      2027-03-07         96.5    0.0            49  received 1 flask from Gasco; bag overflowed 4.0 L
      2027-03-08         78.0    0.0            45  Rig +14.0 L; bag overflowed 7.5 L
      2027-03-09         57.0    0.0            48  NMR +16.0 L; bag overflowed 8.0 L
      2027-03-10         56.0    0.0            47  bag overflowed 4.0 L
      2027-03-11         55.0    0.0            46  bag overflowed 4.0 L
      2027-03-12         54.0    0.0            45  bag overflowed 4.0 L
      2027-03-13         53.0    0.0            44  ordered 1 flask from Gasco; bag overflowed 4.0 L
      2027-03-14         52.0    0.0            43  bag overflowed 4.0 L
      2027-03-15         34.0    0.0            38  Rig +14.0 L; bag overflowed 7.5 L
      2027-03-16         81.0    0.0            46  received 1 flask from Gasco; bag overflowed 4.0 L
      2027-03-17         80.0    0.0            45  bag overflowed 4.0 L
      2027-03-18         79.0    0.0            44  bag overflowed 4.0 L
      2027-03-19         53.0    0.0            47  NMR +20.0 L; bag overflowed 9.0 L
      2027-03-20         52.0    0.0            46  bag overflowed 4.0 L

      Account                      Litres
      At the start                250.000
      Bought                      100.000
      Total in                    350.000
      Liquid                      200.000
      Gas                           0.000
      Returned to suppliers         4.500
      Lost before the bag          24.500
      Lost as the bag overflowed  121.000
      Total accounted for         350.000

      Cost: 4,292.00
      Lowest reserve: 38 days
      Days with a magnet below its minimum: 0

      """,
  )
}

test "a shortage shows every day, and is shared on fill days" with machine {
  mri = Vessel { ..nmr, name: "MRI", capacity: 200, level: 80, minimum: 50, boil_off_per_day: 3 }
  site = Site {
    start: march(5),
    days: 5,
    reserve_days: 7,
    fill_days: monday_to_friday,
    magnets: [Vessel { ..nmr, level: 27 }, mri],
    experiments: [rig],
    suppliers: [Supplier { ..gasco, on_hand: [42] }],
    plans: [Plan { name: "p", orders: [], first_fill: march(6) }],
  }

  expect_output(
    site,
    "trace site.json --plan p",
    """
      Date        In flasks L  Gas L  Reserve days  Events
      2027-03-05         39.5    0.0            11  bag overflowed 10.0 L
      2027-03-06         39.0    0.0            10  shortage; bag overflowed 10.0 L
      2027-03-07         38.5    0.0             9  shortage; bag overflowed 10.0 L
      2027-03-08          0.0    0.0             9  shortage; NMR +21.0 L; MRI +9.8 L; bag overflowed 17.7 L
      2027-03-09          0.0    0.0             8  shortage; bag overflowed 10.0 L

      Account                      Litres
      At the start                189.000
      Bought                        0.000
      Total in                    189.000
      Liquid                      127.800
      Gas                           0.000
      Returned to suppliers         1.500
      Lost before the bag           2.000
      Lost as the bag overflowed   57.700
      Total accounted for         189.000

      Cost: 6.00
      Lowest reserve: 8 days
      Days with a magnet below its minimum: 0

      """,
  )
}

test "several calls make one fill, and an experiment goes idle while it waits" with machine {
  var site = weekday_lab(Plan { name: "p", orders: [] })
  site.days = 12
  site.fill_days = [:friday, :tuesday, :friday]
  site.magnets[0] = Vessel { ..site.magnets[0], level: 80, fill_every_days: 2 }
  site.experiments[0] = Vessel {
    ..site.experiments[0],
    capacity: 30,
    level: 30,
    boil_off_per_day: 6,
    fill_every_days: 30,
  }

  expect_output(
    site,
    "trace site.json --plan p --csv",
    """
      date,reserve_days,bought,returned,leaked,overflowed,bag,cylinders,flasks,level of NMR,level of Rig
      2027-03-01,75,0.000,0.000,0.000,0.000,0.000,5.500,152.500,78.000,24.000
      2027-03-02,72,0.000,0.000,0.000,0.000,0.000,18.000,120.000,98.000,24.000
      2027-03-03,72,0.000,0.000,0.000,0.000,0.000,23.500,122.500,96.000,18.000
      2027-03-04,72,0.000,0.000,0.000,0.000,0.000,29.000,125.000,94.000,12.000
      2027-03-05,65,0.000,0.000,0.000,0.000,0.000,40.500,97.500,98.000,24.000
      2027-03-06,65,0.000,0.000,0.000,0.000,0.000,46.000,100.000,96.000,18.000
      2027-03-07,65,0.000,0.000,0.000,0.000,0.000,51.500,102.500,94.000,12.000
      2027-03-08,65,0.000,0.000,0.000,0.000,0.000,57.000,105.000,92.000,6.000
      2027-03-09,55,0.000,0.000,0.000,0.000,0.000,70.500,67.500,98.000,24.000
      2027-03-10,55,0.000,0.000,0.000,0.000,0.000,76.000,70.000,96.000,18.000
      2027-03-11,55,0.000,0.000,0.000,0.000,0.000,81.500,72.500,94.000,12.000
      2027-03-12,47,0.000,0.000,0.000,0.000,0.000,93.000,45.000,98.000,24.000

      """,
  )
}

test "compare keeps to the fill days in every plan and scenario" with machine {
  weekend = Plan {
    name: "weekend",
    orders: [weekly_top_up(150)],
    first_fill: march(6),
    stagger_days: 1,
  }

  var site = weekday_lab(weekend)
  site.plans.push(Plan { ..weekend, name: "midweek", first_fill: march(2) })
  site.scenarios = [Scenario { name: "late", late_days: 5 }]
  expect_output(
    site,
    "compare site.json --runs 2",
    """
      2027-03-01 to 2027-04-11, 2 runs, seed 1

      Scenario: normal
                       Bought  Lost  Of which  Left  Reserve   Reserve  Idle  Failed  Worst
      Plan       Cost       L     L  overflow     L     days  at worst  days    runs    run
      weekend  12,794     300   194       194   352     38.0        38   0.0       0      1
      midweek  12,924     300   201       201   345     39.0        39   0.0       0      1

      Scenario: late
                       Bought  Lost  Of which  Left  Reserve   Reserve  Idle  Failed  Worst
      Plan       Cost       L     L  overflow     L     days  at worst  days    runs    run
      weekend  10,640     250   181       181   314     32.0        32   0.0       0      1
      midweek  10,766     250   186       186   309     39.0        39   0.0       0      1

      Figures are means over the runs. Reserve days is a run's lowest point. Idle days are days that
      experiments spent below their minimum. A run fails if a magnet falls below its own.

      Recommended: weekend, the cheapest in normal supply of those with no failed run.

      """,
  )
}

test "staggers that land on a weekend are no better than none" with machine {
  var site = weekday_lab(Plan { name: "weekly", orders: [weekly_top_up(150)] })
  site.plans[0].vary.stagger_days = [6, 5, 4]
  expect_output(
    site,
    "search site.json --plan weekly --runs 1 --confirm 1 --csv",
    """
      scenario,plan,cost,bought,lost,overflowed,left,reserve_days,reserve_at_worst,idle_days,failed_runs,worst_run,recommended,stagger_days
      normal,weekly #0,12812.00,300.000,194.750,194.750,350.750,38.00,38,0.00,0,1,yes,0
      normal,weekly #1,12812.00,300.000,194.750,194.750,350.750,38.00,38,0.00,0,1,no,6
      normal,weekly #2,12812.00,300.000,194.750,194.750,350.750,38.00,38,0.00,0,1,no,5
      normal,weekly #3,14936.00,350.000,205.625,205.625,389.875,44.00,44,0.00,0,1,no,4

      """,
  )
}

test "a search with all seven fill days puts no fill off" with machine {
  top_up = Order { ..weekly_top_up(100), vary: OrderLists { every_days: [7, 14, 21] } }
  site = Site {
    start: march(1),
    days: 60,
    reserve_days: 7,
    fill_days: [:sunday, :saturday, :friday, :thursday, :wednesday, :tuesday, :monday],
    magnets: [nmr],
    experiments: [rig],
    suppliers: [Supplier { ..gasco, delays: Delays { percent: 2, up_to_days: 25 } }],
    plans: [Plan { name: "lean", orders: [Order { ..two_flasks, flasks: 1 }, top_up] }],
  }

  expect_output(
    site,
    "search site.json --plan lean --runs 2 --confirm 500 --seed 2",
    """
      2027-03-01 to 2027-04-29, 2 runs, seed 2

      Scenario: normal
                       Bought  Lost  Of which  Left  Reserve   Reserve  Idle  Failed  Worst
      Plan       Cost       L     L  overflow     L     days  at worst  days    runs    run
      lean #0  25,987     625   573       533   134     17.0        17   0.0       0      1

      Figures are means over the runs. Reserve days is a run's lowest point. Idle days are days that
      experiments spent below their minimum. A run fails if a magnet falls below its own.

      Tried 4 candidates: 0 had a failed run, 0 more missed a limit, and 4 passed.
      Dropped: lean #3, which failed run 195 in "normal".
      Dropped: lean #0, which failed run 239 in "normal".
      Dropped: lean #1, which failed run 239 in "normal".
      Dropped: lean #2, which failed run 239 in "normal".
      No candidate is recommended.

      """,
  )
}

test "on a day off, the last of the liquid tides the nearest magnet over first" with machine {
  site = Site {
    start: march(6),
    days: 3,
    reserve_days: 7,
    fill_days: [:monday],
    magnets: [
      Vessel { ..unpiped_nmr, name: "A", level: 23 },
      Vessel { ..unpiped_nmr, name: "B", level: 22, boil_off_per_day: 4 },
    ],
    campus_flasks: [CampusFlasks { capacity: 10, level: 8, boil_off_per_day: 0 }],
    suppliers: [],
    plans: [Plan { name: "p", orders: [] }],
  }

  expect_output(
    site,
    "trace site.json --plan p",
    """
      Date        In flasks L  Gas L  Reserve days  Events
      2027-03-06          5.5    0.0             0  shortage; B +2.0 L
      2027-03-07          0.0    0.0             0  shortage; A +0.4 L; B +4.0 L; A BELOW MINIMUM
      2027-03-08          0.0    0.0             0  shortage; A BELOW MINIMUM; B BELOW MINIMUM

      Account                     Litres
      At the start                53.000
      Bought                       0.000
      Total in                    53.000
      Liquid                      33.400
      Gas                          0.000
      Returned to suppliers        0.000
      Lost before the bag         19.600
      Lost as the bag overflowed   0.000
      Total accounted for         53.000

      Cost: 0.00
      Lowest reserve: 0 days
      Days with a magnet below its minimum: 2

      """,
  )
}

// Its dates are as late as they may be, and the magnet is tided over from Thursday to Sunday.
test "compare says that its plan needs fills on days off" with machine {
  order = Order { supplier: "Gasco", first: march(21), flasks: 1 }
  first_fill = Date { year: 2028, month: 3, day: 1 }
  var site = bare_lab(21, Plan { name: "p", orders: [order], first_fill })
  site.fill_days = [:monday]
  site.magnets[0] = Vessel {
    ..site.magnets[0],
    level: 100,
    boil_off_per_day: 8,
    fill_every_days: 28,
  }

  site.campus_flasks = [CampusFlasks { capacity: 1000, level: 1000, boil_off_per_day: 0 }]
  site.suppliers[0].on_order = [Expected { arrives: march(21), flasks: 2 }]
  expect_output(
    site,
    "compare site.json",
    """
      2027-03-01 to 2027-03-21, 200 runs, seed 1

      Scenario: normal
                   Bought  Lost  Of which   Left  Reserve   Reserve  Idle  Failed  Worst
      Plan   Cost       L     L  overflow      L     days  at worst  days    runs    run
      p     4,100     100   197         0  1,003     89.0        89   0.0       0      1

      Figures are means over the runs. Reserve days is a run's lowest point. Idle days are days that
      experiments spent below their minimum. A run fails if a magnet falls below its own.

      Recommended: p, the cheapest in normal supply of those with no failed run.
      It needs a fill on a day off in "normal", in 200 of 200 runs.

      """,
  )
}

test "search says in which scenarios its candidate needs fills on days off, and how often"
    with machine {
  order = Order {
    ..two_flasks,
    first: march(4),
    every_days: 7,
    vary: OrderLists { flasks: [1, 3] },
  }

  var site = bare_lab(28, Plan { name: "p", orders: [order] })
  site.fill_days = [:monday]
  site.magnets[0] = Vessel { ..site.magnets[0], level: 80, boil_off_per_day: 7, fill_every_days: 7 }
  site.experiments = [
    Vessel {
      ..site.magnets[0],
      name: "Rig",
      capacity: 30,
      level: 30,
      minimum: 10,
      boil_off_per_day: 2,
    },
  ]
  site.suppliers[0] = Supplier {
    ..site.suppliers[0],
    flask_litres: 70,
    lead_days: 1,
    on_hand: [40],
    delays: Delays { percent: 30, up_to_days: 3 },
  }

  site.scenarios = [
    Scenario { name: "late", late_days: 2 },
    Scenario { name: "later", late_days: 4 },
  ]
  expect_output(
    site,
    "search site.json --plan p --runs 10 --confirm 20",
    """
      2027-03-01 to 2027-03-28, 10 runs, seed 1

      Scenario: normal
                    Bought  Lost  Of which  Left  Reserve   Reserve  Idle  Failed  Worst
      Plan    Cost       L     L  overflow     L     days  at worst  days    runs    run
      p #0  21,660     532   341         0   335      7.9         7   0.0       0      7
      p #1  11,020     266   304         0   106      5.3         4  10.0       0      1

      Scenario: late
                    Bought  Lost  Of which  Left  Reserve   Reserve  Idle  Failed  Worst
      Plan    Cost       L     L  overflow     L     days  at worst  days    runs    run
      p #0  21,660     532   333         0   343      5.9         5   0.4       0      7
      p #1  11,020     266   299         0   112      3.6         2   9.9       0      3

      Scenario: later
                    Bought  Lost  Of which  Left  Reserve   Reserve  Idle  Failed  Worst
      Plan    Cost       L     L  overflow     L     days  at worst  days    runs    run
      p #0  17,100     420   330         0   234      3.9         3   8.9       0      7
      p #1   8,700     210   273         0    82      3.1         2  18.0       0      1

      Figures are means over the runs. Reserve days is a run's lowest point. Idle days are days that
      experiments spent below their minimum. A run fails if a magnet falls below its own.

      Tried 3 candidates: 0 had a failed run, 0 more missed a limit, and 3 passed.
      Recommended: p #1, with no failed run in 30 runs.
        order 1 flasks: 1
      Its experiments fare worst in "later", with 18.0 idle days.
      It needs a fill on a day off in "late", in 5 of 10 runs.
      It needs a fill on a day off in "later", in 10 of 10 runs.

      """,
  )
}

test "whatever is recommended, the report ends with just the fills on days off that it needs"
    with machine {
  command = each("compare site.json", `search site.json --plan "plan 1"`)
  var line_counts = Set<Int>()
  with_file([], () => {
    for seed in 0..200 {
      var site = campuses.with_days_off(seed)
      site.plans[0].vary.stagger_days = [0, 4]
      machine.write_file("site.json", json.encode(site))
      ended = run_command("{command} --runs 5 --confirm 3")
      expect ended.exit_code == 0

      searched = Candidates(site.plans[0])
      tried = site.plans + List.filled_by(3, number => searched.get(number).plan)
      chosen = tried.first_where(plan => ended.stdout.contains("Recommended: {plan.name},"))
      expected = if chosen is some(plan) { day_off_lines(site, plan, 5) } else { [] }
      expect ended.stdout.count("day off") == expected.size
      expect ended.stdout.trim_end().ends_with(expected.join("\n"))
      if chosen is not none { line_counts.add(expected.size) }
    }
  })

  expect line_counts == Set.of([0, 1, 2])
}
