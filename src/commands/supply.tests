// Late orders, rations and breakdowns.
import server/scenarios as machine
import ./labs {
  bare_lab, campus_flask, magnet, march, rent_free_gasco, two_flasks, unpiped_nmr, unpiped_rig,
  waiting_site, weekly_top_up,
}
import ../main { expect_output }
import ../plans { Plan }
import ../recovery { Breakdowns, Compressor, Liquefier, Recovery }
import ../scenarios { Scenario }
import ../sites { Site }
import ../suppliers { Order, Supplier }
import ../vessels { Vessel }

// Gasco's first order is overdue from 5 March, and Spot doesn't count it even on the 9th.
test "a late order doesn't stop the backup supplier, and isn't placed again" with machine {
  daily = Order { ..weekly_top_up(90), every_days: 1 }
  orders: List<Order> = [daily, Order { ..daily, supplier: "Spot", top_up_to: 20 }]
  var site = bare_lab(10, Plan { name: "backup", orders, first_fill: march(8) })
  site.suppliers.push(Supplier {
    ..site.suppliers[0],
    name: "Spot",
    flask_litres: 30,
    price_per_litre: 60,
    lead_days: 1,
  })

  site.scenarios = [Scenario { name: "late", suppliers: ["Gasco"], late_days: 5 }]
  expect_output(
    site,
    "trace site.json --plan backup --scenario late",
    """
      Date        In flasks L  Gas L  Reserve days  Events
      2027-03-01          0.0    0.0            19  ordered 2 flasks from Gasco
      2027-03-05          0.0    0.0            15  ordered 1 flask from Spot
      2027-03-06         27.5    0.0            20  received 1 flask from Spot
      2027-03-08          0.0    0.0            22  shortage; NMR +21.6 L
      2027-03-09         52.0    0.0            48  ordered 1 flask from Spot; received 2 flasks from Gasco, 5 days late; NMR +34.4 L
      2027-03-10         78.5    0.0            48  ordered 1 flask from Gasco; received 1 flask from Spot

      Account                      Litres
      At the start                 60.000
      Bought                      160.000
      Total in                    220.000
      Liquid                      180.500
      Gas                           0.000
      Returned to suppliers         1.500
      Lost before the bag          38.000
      Lost as the bag overflowed    0.000
      Total accounted for         220.000

      Cost: 7,900.00
      Lowest reserve: 15 days
      Days with a magnet below its minimum: 0

      """,
  )
}

test "a scenario with no delay and no ration repeats normal supply" with machine {
  var site = bare_lab(42, Plan { name: "nothing", orders: [] })
  site.plans.push(Plan { name: "steady", orders: [weekly_top_up(90)] })
  site.scenarios = [Scenario { name: "same" }, Scenario { name: "cut off", flasks_per_month: 0 }]
  expect_output(
    site,
    "compare site.json --runs 1",
    """
      2027-03-01 to 2027-04-11, 1 run, seed 1

      Scenario: normal
                       Bought  Lost  Of which  Left  Reserve   Reserve  Idle  Failed  Worst
      Plan       Cost       L     L  overflow     L     days  at worst  days    runs    run
      nothing       0       0    60         0     0      0.0         0   0.0       1      1
      steady   12,400     300   160         0   195     17.0        17   0.0       0      1

      Scenario: same
                       Bought  Lost  Of which  Left  Reserve   Reserve  Idle  Failed  Worst
      Plan       Cost       L     L  overflow     L     days  at worst  days    runs    run
      nothing       0       0    60         0     0      0.0         0   0.0       1      1
      steady   12,400     300   160         0   195     17.0        17   0.0       0      1

      Scenario: cut off
                     Bought  Lost  Of which  Left  Reserve   Reserve  Idle  Failed  Worst
      Plan     Cost       L     L  overflow     L     days  at worst  days    runs    run
      nothing     0       0    60         0     0      0.0         0   0.0       1      1
      steady      0       0    60         0     0      0.0         0   0.0       1      1

      Figures are means over the runs. Reserve days is a run's lowest point. Idle days are days that
      experiments spent below their minimum. A run fails if a magnet falls below its own.

      No plan is recommended: each let a magnet fall below its minimum in some run.

      """,
  )
}

test "a ration cuts orders, and starts again with the next month" with machine {
  site = Site {
    start: march(20),
    days: 17,
    reserve_days: 7,
    magnets: [Vessel { ..unpiped_nmr, level: 50, boil_off_per_day: 5 }],
    experiments: [Vessel { ..unpiped_rig, boil_off_per_day: 2.5 }],
    suppliers: [rent_free_gasco],
    plans: [Plan { name: "p", orders: [Order { ..two_flasks, first: march(20), every_days: 6 }] }],
    scenarios: [Scenario { name: "rationed", flasks_per_month: 1 }],
  }

  expect_output(
    site,
    "trace site.json --plan p --scenario rationed",
    """
      Date        In flasks L  Gas L  Reserve days  Events
      2027-03-20          0.0    0.0             5  ordered 2 flasks from Gasco, rationed to 1; shortage
      2027-03-21          0.0    0.0             4  shortage
      2027-03-22          0.0    0.0             3  shortage
      2027-03-23          0.0    0.0             9  received 1 flask from Gasco; shortage; NMR +38.4 L
      2027-03-24          0.0    0.0             8  shortage
      2027-03-25          0.0    0.0             7  shortage
      2027-03-26          0.0    0.0             6  ordered 2 flasks from Gasco, rationed to 0; shortage
      2027-03-27          0.0    0.0             5  shortage
      2027-03-28          0.0    0.0             4  shortage
      2027-03-29          0.0    0.0             3  shortage
      2027-03-30          0.0    0.0             2  shortage
      2027-03-31          0.0    0.0             1  shortage
      2027-04-01          0.0    0.0             0  ordered 2 flasks from Gasco, rationed to 1; shortage; Rig idle
      2027-04-02          0.0    0.0             0  shortage; NMR BELOW MINIMUM; Rig idle
      2027-04-03          0.0    0.0             0  shortage; NMR BELOW MINIMUM; Rig idle
      2027-04-04          0.0    0.0             5  received 1 flask from Gasco; shortage; NMR +38.4 L; Rig idle
      2027-04-05          0.0    0.0             4  shortage; Rig idle

      Account                      Litres
      At the start                 90.000
      Bought                      100.000
      Total in                    190.000
      Liquid                       41.800
      Gas                           0.000
      Returned to suppliers         3.000
      Lost before the bag         145.200
      Lost as the bag overflowed    0.000
      Total accounted for         190.000

      Cost: 4,200.00
      Lowest reserve: 0 days
      Days with a magnet below its minimum: 2

      """,
  )
}

// On 1 March only the compressor is down, and on 10 March only the liquefier is.
test "two machines with equal breakdowns aren't always down together" with machine {
  var site =
    waiting_site(14, [Vessel { ..magnet("A", 400), recovered_percent: 100 }], [campus_flask(0)])
  breakdowns = Breakdowns { every_days: 3, up_to_days: 2 }
  site.recovery = Recovery {
    bag: 50,
    cylinders: 100,
    in_cylinders: 50,
    fill_hours: 24,
    flask_recovered_percent: 0,
    compressor: Compressor { litres_per_day: 10, breakdowns },
    liquefier: Liquefier { litres_per_day: 3, cost_per_litre: 1, breakdowns },
  }

  expect_output(
    site,
    "trace site.json --plan wait --csv",
    """
      date,reserve_days,bought,returned,leaked,overflowed,bag,cylinders,flasks,level of A
      2027-03-01,150,0.000,0.000,0.000,0.000,2.000,47.000,3.000,398.000
      2027-03-02,151,0.000,0.000,0.000,0.000,4.000,44.000,6.000,396.000
      2027-03-03,151,0.000,0.000,0.000,0.000,6.000,41.000,9.000,394.000
      2027-03-04,150,0.000,0.000,0.000,0.000,8.000,41.000,9.000,392.000
      2027-03-05,151,0.000,0.000,0.000,0.000,0.000,48.000,12.000,390.000
      2027-03-06,151,0.000,0.000,0.000,0.000,0.000,47.000,15.000,388.000
      2027-03-07,150,0.000,0.000,0.000,0.000,2.000,47.000,15.000,386.000
      2027-03-08,151,0.000,0.000,0.000,0.000,4.000,44.000,18.000,384.000
      2027-03-09,151,0.000,0.000,0.000,0.000,0.000,47.000,21.000,382.000
      2027-03-10,150,0.000,0.000,0.000,0.000,0.000,49.000,21.000,380.000
      2027-03-11,149,0.000,0.000,0.000,0.000,0.000,51.000,21.000,378.000
      2027-03-12,150,0.000,0.000,0.000,0.000,0.000,50.000,24.000,376.000
      2027-03-13,149,0.000,0.000,0.000,0.000,2.000,50.000,24.000,374.000
      2027-03-14,149,0.000,0.000,0.000,0.000,0.000,51.000,27.000,372.000

      """,
  )
}
