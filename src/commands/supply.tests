// Late orders and breakdowns.
import server/scenarios as machine
import ./labs { bare_lab, campus_flask, magnet, march, waiting_site, weekly_top_up }
import ../main { expect_output }
import ../plans { Plan }
import ../recovery { Breakdowns, Compressor, Liquefier, Recovery }
import ../scenarios { Scenario }
import ../suppliers { Order, Supplier }
import ../vessels { Vessel }

// Gasco's first order is overdue from 5 March, and Spot doesn't count it even on the 9th.
test "a late order doesn't stop the backup supplier, and isn't placed again" with machine {
  daily = Order { ..weekly_top_up(90), every_days: 1 }
  orders: List<Order> = [daily, Order { ..daily, supplier: "Spot", top_up_to: 20 }]
  var site = bare_lab(10, Plan { name: "backup", orders, first_fill: march(8) })
  site.suppliers.push(Supplier {
    ..site.suppliers[0],
    name: "Spot",
    flask_litres: 30,
    price_per_litre: 60,
    lead_days: 1,
  })

  site.scenarios = [Scenario { name: "late", suppliers: ["Gasco"], late_days: 5 }]
  expect_output(
    site,
    "trace site.json --plan backup --scenario late",
    """
      Date        In flasks L  Gas L  Reserve days  Events
      2027-03-01          0.0    0.0            19  ordered 2 flasks from Gasco
      2027-03-05          0.0    0.0            15  ordered 1 flask from Spot
      2027-03-06         27.5    0.0            20  received 1 flask from Spot
      2027-03-08          0.0    0.0            22  shortage; NMR +21.6 L
      2027-03-09         52.0    0.0            48  ordered 1 flask from Spot; received 2 flasks from Gasco, 5 days late; NMR +34.4 L
      2027-03-10         78.5    0.0            48  ordered 1 flask from Gasco; received 1 flask from Spot

      Account                      Litres
      At the start                 60.000
      Bought                      160.000
      Total in                    220.000
      Liquid                      180.500
      Gas                           0.000
      Returned to suppliers         1.500
      Lost before the bag          38.000
      Lost as the bag overflowed    0.000
      Total accounted for         220.000

      Cost: 7,900.00
      Lowest reserve: 15 days
      Days with a magnet below its minimum: 0

      """,
  )
}

// On 1 March only the compressor is down, and on 10 March only the liquefier is.
test "two machines with equal breakdowns aren't always down together" with machine {
  var site =
    waiting_site(14, [Vessel { ..magnet("A", 400), recovered_percent: 100 }], [campus_flask(0)])
  breakdowns = Breakdowns { every_days: 3, up_to_days: 2 }
  site.recovery = Recovery {
    bag: 50,
    cylinders: 100,
    in_cylinders: 50,
    fill_hours: 24,
    flask_recovered_percent: 0,
    compressor: Compressor { litres_per_day: 10, breakdowns },
    liquefier: Liquefier { litres_per_day: 3, cost_per_litre: 1, breakdowns },
  }

  expect_output(
    site,
    "trace site.json --plan wait --csv",
    """
      date,reserve_days,bought,returned,leaked,overflowed,bag,cylinders,flasks,level of A
      2027-03-01,150,0.000,0.000,0.000,0.000,2.000,47.000,3.000,398.000
      2027-03-02,151,0.000,0.000,0.000,0.000,4.000,44.000,6.000,396.000
      2027-03-03,151,0.000,0.000,0.000,0.000,6.000,41.000,9.000,394.000
      2027-03-04,150,0.000,0.000,0.000,0.000,8.000,41.000,9.000,392.000
      2027-03-05,151,0.000,0.000,0.000,0.000,0.000,48.000,12.000,390.000
      2027-03-06,151,0.000,0.000,0.000,0.000,0.000,47.000,15.000,388.000
      2027-03-07,150,0.000,0.000,0.000,0.000,2.000,47.000,15.000,386.000
      2027-03-08,151,0.000,0.000,0.000,0.000,4.000,44.000,18.000,384.000
      2027-03-09,151,0.000,0.000,0.000,0.000,0.000,47.000,21.000,382.000
      2027-03-10,150,0.000,0.000,0.000,0.000,0.000,49.000,21.000,380.000
      2027-03-11,149,0.000,0.000,0.000,0.000,0.000,51.000,21.000,378.000
      2027-03-12,150,0.000,0.000,0.000,0.000,0.000,50.000,24.000,376.000
      2027-03-13,149,0.000,0.000,0.000,0.000,2.000,50.000,24.000,374.000
      2027-03-14,149,0.000,0.000,0.000,0.000,0.000,51.000,27.000,372.000

      """,
  )
}
