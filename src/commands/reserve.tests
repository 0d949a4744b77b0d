// How the magnets share a shortage, and how long the reserve keeps them cold.
import server/scenarios as machine
import ./labs { campus_flask, lossy_site, magnet, march, waiting_site }
import ../main { expect_output }
import ../samples
import ../sites { Site }
import ../vessels { Vessel }

test "two magnets that are near their minimum share the last flask" with machine {
  var site = waiting_site(7, [magnet("A", 108), magnet("B", 110)], [campus_flask(250)])
  site.plans[0].first_fill = march(3)
  expect_output(
    site,
    "trace site.json --plan wait --csv",
    """
      date,reserve_days,bought,returned,leaked,overflowed,bag,cylinders,flasks,level of A,level of B
      2027-03-01,66,0.000,0.000,4.000,0.000,0.000,0.000,250.000,106.000,108.000
      2027-03-02,65,0.000,0.000,8.000,0.000,0.000,0.000,250.000,104.000,106.000
      2027-03-03,64,0.000,0.000,12.000,0.000,0.000,0.000,0.000,228.000,228.000
      2027-03-04,63,0.000,0.000,16.000,0.000,0.000,0.000,0.000,226.000,226.000
      2027-03-05,62,0.000,0.000,20.000,0.000,0.000,0.000,0.000,224.000,224.000
      2027-03-06,61,0.000,0.000,24.000,0.000,0.000,0.000,0.000,222.000,222.000
      2027-03-07,60,0.000,0.000,28.000,0.000,0.000,0.000,0.000,220.000,220.000

      """,
  )
}

// The shared days are 12. Near is brought to 13, and the liquid runs out on Next's turn.
test "what's left over goes to the nearest magnets, and a tie to the one listed first"
    with machine {
  magnets = [
    magnet("Far", 300),
    Vessel { ..magnet("Next", 112), transfer_loss_percent: 20 },
    Vessel { ..magnet("Near", 110, 5), transfer_loss_percent: 50 },
    magnet("Tied", 112),
  ]
  site = waiting_site(2, magnets, [campus_flask(138.5, 3)])
  expect_output(
    site,
    "trace site.json --plan wait --csv",
    """
      date,reserve_days,bought,returned,leaked,overflowed,bag,cylinders,flasks,level of Far,level of Next,level of Near,level of Tied
      2027-03-01,11,0.000,0.000,69.300,0.000,0.000,0.000,0.000,298.000,123.200,160.000,122.000
      2027-03-02,10,0.000,0.000,80.300,0.000,0.000,0.000,0.000,296.000,121.200,155.000,120.000

      """,
  )
}

test "what a fast magnet can't hold of the shared days stays in flasks for it" with machine {
  fast = Vessel { ..magnet("Fast", 130, 10), capacity: 200, transfer_loss_percent: 20 }
  site =
    waiting_site(3, [magnet("Slow", 102, 1), fast], [campus_flask(60, 2), campus_flask(180, 1)])
  expect_output(
    site,
    "trace site.json --plan wait --csv",
    """
      date,reserve_days,bought,returned,leaked,overflowed,bag,cylinders,flasks,level of Slow,level of Fast
      2027-03-01,18,0.000,0.000,29.500,0.000,0.000,0.000,133.500,119.000,190.000
      2027-03-02,17,0.000,0.000,44.000,0.000,0.000,0.000,120.000,118.000,190.000
      2027-03-03,16,0.000,0.000,58.500,0.000,0.000,0.000,106.500,117.000,190.000

      """,
  )
}

test "with too little to reach every minimum, the nearest magnet is brought to one day"
    with machine {
  site = waiting_site(2, [magnet("A", 94), magnet("B", 90)], [campus_flask(15)])
  expect_output(
    site,
    "trace site.json --plan wait --csv",
    """
      date,reserve_days,bought,returned,leaked,overflowed,bag,cylinders,flasks,level of A,level of B
      2027-03-01,0,0.000,0.000,4.000,0.000,0.000,0.000,0.000,95.000,100.000
      2027-03-02,0,0.000,0.000,8.000,0.000,0.000,0.000,0.000,93.000,98.000

      """,
  )
}

test "the reserve that an experiment leaves keeps both magnets cold" with machine {
  small = Vessel { ..samples.vessel(25), name: "A", recovered_percent: 0, fill_every_days: 60 }
  var site = waiting_site(8, [small, Vessel { ..small, name: "B", level: 26 }], [campus_flask(300)])
  site.experiments = [Vessel { ..small, name: "Rig", capacity: 1000, level: 0 }]
  expect_output(
    site,
    "trace site.json --plan wait --csv",
    """
      date,reserve_days,bought,returned,leaked,overflowed,bag,cylinders,flasks,level of A,level of B,level of Rig
      2027-03-01,20,0.000,0.000,3.000,0.000,0.000,0.000,31.000,24.000,25.000,268.000
      2027-03-02,19,0.000,0.000,6.000,0.000,0.000,0.000,0.000,39.000,39.000,267.000
      2027-03-03,18,0.000,0.000,9.000,0.000,0.000,0.000,0.000,38.000,38.000,266.000
      2027-03-04,17,0.000,0.000,12.000,0.000,0.000,0.000,0.000,37.000,37.000,265.000
      2027-03-05,16,0.000,0.000,15.000,0.000,0.000,0.000,0.000,36.000,36.000,264.000
      2027-03-06,15,0.000,0.000,18.000,0.000,0.000,0.000,0.000,35.000,35.000,263.000
      2027-03-07,14,0.000,0.000,21.000,0.000,0.000,0.000,0.000,34.000,34.000,262.000
      2027-03-08,13,0.000,0.000,24.000,0.000,0.000,0.000,0.000,33.000,33.000,261.000

      """,
  )
}

// The first day ends with 324 days of reserve, and the magnet is topped up on most of them.
test "a slow magnet stays cold for all its days of reserve" with machine {
  site = Site { ..lossy_site(325, 21, 0.01, 3), reserve_days: 365 }
  expect_output(
    site,
    "compare site.json --runs 1 --confirm 0",
    """
      2027-03-01 to 2028-01-19, 1 run, seed 1

      Scenario: normal
                  Bought  Lost  Of which  Left  Reserve   Reserve  Idle  Failed  Worst
      Plan  Cost       L     L  overflow     L     days  at worst  days    runs    run
      p        0       0     4         0    20      5.0         5   0.0       0      1

      Figures are means over the runs. Reserve days is a run's lowest point. Idle days are days that
      experiments spent below their minimum. A run fails if a magnet falls below its own.

      Recommended: p, the cheapest in normal supply of those with no failed run.

      """,
  )
}

test "a magnet that's tided over day after day gets its last day of reserve" with machine {
  site = Site { ..lossy_site(8, 100, 1, 8), start: march(2), reserve_days: 7, fill_days: [:monday] }
  expect_output(
    site,
    "trace site.json --plan p --csv",
    """
      date,reserve_days,bought,returned,leaked,overflowed,bag,cylinders,flasks,level of A
      2027-03-02,6,0.000,0.000,1.000,0.000,0.000,0.000,8.000,20.000
      2027-03-03,5,0.000,0.000,2.333,0.000,0.000,0.000,6.667,20.000
      2027-03-04,4,0.000,0.000,3.666,0.000,0.000,0.000,5.334,20.000
      2027-03-05,3,0.000,0.000,4.999,0.000,0.000,0.000,4.001,20.000
      2027-03-06,2,0.000,0.000,6.332,0.000,0.000,0.000,2.668,20.000
      2027-03-07,1,0.000,0.000,7.665,0.000,0.000,0.000,1.335,20.000
      2027-03-08,0,0.000,0.000,8.998,0.000,0.000,0.000,0.000,20.002
      2027-03-09,0,0.000,0.000,9.998,0.000,0.000,0.000,0.000,19.002

      """,
  )
}
