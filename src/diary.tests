import ./recovery { Breakdowns }
import ./samples { day, order, small_file, supplier }
import ./suppliers { Order, Supplier }
import ./vessels { Vessel }

// The figures were worked out by hand. No gas is recovered, and the first order never arrives.
test "the story names the right supplier, machine and magnet, and counts a returned heel" {
  var site = sites.read(small_file)
  site.days = 4
  site.reserve_days = 1
  site.magnets = [
    Vessel { ..samples.vessel(100), name: "slow", recovered_percent: 0 },
    Vessel { ..samples.vessel(25, 10), name: "fast", capacity: 40, recovered_percent: 0 },
  ]
  site.experiments = []
  site.recovery.liquefier.breakdowns = Breakdowns { every_days: 1, up_to_days: 1 }
  site.suppliers = [
    Supplier { ..supplier, lead_days: 9 },
    Supplier { ..supplier, name: "spot", flask_litres: 30, heel: 2, lead_days: 1 },
  ]
  plan = Plan {
    name: "both",
    orders: [order(day(0), 2), Order { ..order(day(0), 1), supplier: "spot" }],
  }

  expect text(site, plan, scenarios.normal, luck.draw(site, 1, 1)) == """
    Date        In flasks L  Gas L  Reserve days  Events
    2027-01-01          0.0    0.0             0  ordered 2 flasks from gasco; ordered 1 flask from spot; liquefier down; shortage; fast BELOW MINIMUM
    2027-01-02          3.0    0.0             1  received 1 flask from spot; liquefier down; fast +25.0 L
    2027-01-03          3.0    0.0             0  liquefier down
    2027-01-04          0.0    0.0             0  liquefier down; shortage; fast +3.0 L; fast BELOW MINIMUM

    Account                      Litres
    At the start                125.000
    Bought                       30.000
    Total in                    155.000
    Liquid                      109.000
    Gas                           0.000
    Returned to suppliers         2.000
    Lost before the bag          44.000
    Lost as the bag overflowed    0.000
    Total accounted for         155.000

    Cost: 1,108.00
    Lowest reserve: 0 days
    Days with a magnet below its minimum: 2

    """
}
