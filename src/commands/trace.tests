// What `trace` prints.
import server/scenarios as machine { CommandResult, run_command }
import ./labs { march, nmr, rent_free_gasco, weekly_lab, weekly_top_up }
import ../main { expect_output, refused, with_file }
import ../plans { Plan }
import ../recovery { Breakdowns, Compressor, Liquefier, Recovery }
import ../samples { small_file }
import ../sites { CampusFlasks, Site }
import ../suppliers { Delays, Supplier }
import ../vessels { Vessel }

const traced: [u8] = embed "../../test/small.trace.txt"

test "trace tells one run's story, and accounts for all its helium" with machine {
  with_file(small_file, () => {
    expect run_command("trace site.json --plan one --scenario late")
      == CommandResult { stdout: traced.utf8_lossy() }
    expect run_command("trace site.json --plan none").stdout
      .contains("shortage; nmr +4.8 L; nmr BELOW MINIMUM\n")
    expect run_command("trace site.json --plan x")
      == refused(`no plan is named "x". The site has: one, none`)
    expect run_command("trace site.json --plan one --scenario x")
      == refused(`no scenario is named "x". The site has: normal, late`)
  })
}

test "trace tells of rations, breakdowns and idle experiments" with machine {
  troubled = small_file
    .replace(`"late_days": 1`, `"flasks_per_month": 0`)
    .replace(`"level": 3,`, `"level": 0,`)
    .replace(
      `"litres_per_day"`,
      `"breakdowns": {"every_days": 1, "up_to_days": 1}, "litres_per_day"`,
    )
  with_file(troubled, () => {
    expect run_command("trace site.json --plan one --scenario late").stdout.contains(
      "ordered 1 flask from gasco, rationed to 0; compressor down; liquefier down; bag overflowed 2.0 L; rig idle\n"
    )
  })
}

test "trace follows the run and the seed that it's given" with machine {
  breakdowns = Breakdowns { every_days: 4, up_to_days: 2 }
  site = Site {
    start: march(1),
    days: 12,
    reserve_days: 7,
    magnets: [Vessel { ..nmr, recovered_percent: 95 }],
    campus_flasks: [CampusFlasks { capacity: 50, level: 10, boil_off_per_day: 0.5 }],
    recovery: Recovery {
      bag: 8,
      cylinders: 40,
      fill_hours: 3,
      flask_recovered_percent: 90,
      compressor: Compressor { litres_per_day: 24, breakdowns },
      liquefier: Liquefier { litres_per_day: 3, cost_per_litre: 2, breakdowns },
    },
    suppliers: [Supplier { ..rent_free_gasco, delays: Delays { percent: 50, up_to_days: 4 } }],
    plans: [Plan { name: "p", orders: [weekly_top_up(90)], first_fill: march(6) }],
  }

  expect_output(
    site,
    "trace site.json --plan p --run 3 --seed 5",
    """
      Date        In flasks L  Gas L  Reserve days  Events
      2027-03-01          9.5    2.3            19  ordered 2 flasks from Gasco; compressor down
      2027-03-02          9.0    4.7            18  compressor down
      2027-03-04        106.0    7.3            38  received 2 flasks from Gasco; compressor down; liquefier down
      2027-03-05        107.5    7.5            37  compressor down
      2027-03-06         47.1   11.8            47  NMR +50.0 L; bag overflowed 7.7 L
      2027-03-07         46.1   14.6            46  liquefier down
      2027-03-08         48.1   14.4            45  ordered 1 flask from Gasco; compressor down
      2027-03-09         50.1   14.2            44  compressor down
      2027-03-10         52.1   13.6            43  compressor down; bag overflowed 0.4 L
      2027-03-11         54.1   10.6            42  compressor down; bag overflowed 2.8 L
      2027-03-12         53.1   13.4            41  liquefier down

      Account                      Litres
      At the start                 70.000
      Bought                      100.000
      Total in                    170.000
      Liquid                      141.125
      Gas                          13.425
      Returned to suppliers         1.500
      Lost before the bag           3.048
      Lost as the bag overflowed   10.902
      Total accounted for         170.000

      Cost: 4,142.00
      Lowest reserve: 18 days
      Days with a magnet below its minimum: 0

      """,
  )
}

test "trace prints every day's levels as CSV" with machine {
  with_file(small_file.replace(`"days": 6`, `"days": 3`), () => {
    expect run_command("trace site.json --plan one --csv").stdout == """
      date,reserve_days,bought,returned,leaked,overflowed,bag,cylinders,flasks,level of nmr,level of rig
      2027-01-01,2,0.000,0.000,1.000,0.000,0.000,6.000,6.000,48.000,2.000
      2027-01-02,1,0.000,0.000,2.000,0.000,0.000,12.000,6.000,36.000,7.000
      2027-01-03,7,100.000,0.000,3.000,5.000,0.000,29.000,29.000,88.000,9.000

      """
  })
}

test "trace follows a candidate" with machine {
  expect_output(
    weekly_lab,
    "trace site.json --plan weekly --candidate 11 --csv",
    """
      date,reserve_days,bought,returned,leaked,overflowed,bag,cylinders,flasks,level of NMR,level of Rig
      2027-03-01,31,0.000,0.000,0.000,0.000,0.000,10.375,2.625,82.000,35.000
      2027-03-02,31,0.000,0.000,0.000,0.000,0.000,15.275,2.625,82.100,30.000
      2027-03-03,31,0.000,0.000,0.000,0.000,0.000,20.175,2.625,82.200,25.000
      2027-03-04,39,50.000,1.500,0.000,0.062,0.000,35.113,2.625,98.000,42.700
      2027-03-05,38,50.000,1.500,0.000,0.062,0.000,40.013,2.625,96.000,39.800
      2027-03-06,37,50.000,1.500,0.000,0.062,0.000,44.913,2.625,94.000,36.900
      2027-03-07,36,50.000,1.500,0.000,0.062,0.000,49.813,2.625,92.000,34.000
      2027-03-08,35,50.000,1.500,0.000,0.062,0.000,54.713,2.625,90.000,31.100
      2027-03-09,34,50.000,1.500,0.000,0.062,0.000,59.613,2.625,88.000,28.200
      2027-03-10,33,50.000,1.500,0.000,0.062,0.000,64.513,2.625,86.000,25.300
      2027-03-11,32,50.000,1.500,0.000,0.062,0.000,69.413,2.625,84.000,22.400
      2027-03-12,31,50.000,1.500,0.000,0.062,0.000,74.313,2.625,82.000,19.500
      2027-03-13,30,50.000,1.500,0.000,0.062,0.000,79.213,2.625,80.000,16.600
      2027-03-14,29,50.000,1.500,0.000,0.062,0.000,84.113,2.625,78.000,13.700
      2027-03-15,29,50.000,1.500,0.000,0.062,0.000,89.013,2.625,78.100,8.700
      2027-03-16,29,50.000,1.500,0.000,0.062,0.000,93.913,2.625,78.200,3.700
      2027-03-17,29,50.000,1.500,0.000,0.062,0.000,97.513,2.625,78.300,0.000
      2027-03-18,39,150.000,4.500,0.000,14.675,8.000,100.000,2.625,98.000,52.200
      2027-03-19,38,150.000,4.500,0.000,19.575,8.000,100.000,2.625,96.000,49.300
      2027-03-20,37,150.000,4.500,0.000,24.475,8.000,100.000,2.625,94.000,46.400
      2027-03-21,36,150.000,4.500,0.000,29.375,8.000,100.000,2.625,92.000,43.500
      2027-03-22,35,150.000,4.500,0.000,34.275,8.000,100.000,2.625,90.000,40.600
      2027-03-23,34,150.000,4.500,0.000,39.175,8.000,100.000,2.625,88.000,37.700
      2027-03-24,33,150.000,4.500,0.000,44.075,8.000,100.000,2.625,86.000,34.800
      2027-03-25,32,150.000,4.500,0.000,48.975,8.000,100.000,2.625,84.000,31.900
      2027-03-26,31,150.000,4.500,0.000,53.875,8.000,100.000,2.625,82.000,29.000
      2027-03-27,30,150.000,4.500,0.000,58.775,8.000,100.000,2.625,80.000,26.100
      2027-03-28,29,150.000,4.500,0.000,63.675,8.000,100.000,2.625,78.000,23.200
      2027-03-29,29,150.000,4.500,0.000,68.575,8.000,100.000,2.625,78.100,18.200
      2027-03-30,29,150.000,4.500,0.000,73.475,8.000,100.000,2.625,78.200,13.200
      2027-03-31,29,150.000,4.500,0.000,78.375,8.000,100.000,2.625,78.300,8.200
      2027-04-01,39,250.000,6.000,0.000,102.125,8.000,100.000,10.875,98.000,55.000
      2027-04-02,38,250.000,6.000,0.000,107.125,8.000,100.000,12.875,96.000,50.000
      2027-04-03,37,250.000,6.000,0.000,112.125,8.000,100.000,14.875,94.000,45.000
      2027-04-04,36,250.000,6.000,0.000,117.125,8.000,100.000,16.875,92.000,40.000
      2027-04-05,35,250.000,6.000,0.000,122.125,8.000,100.000,18.875,90.000,35.000
      2027-04-06,34,250.000,6.000,0.000,127.125,8.000,100.000,20.875,88.000,30.000
      2027-04-07,33,250.000,6.000,0.000,132.125,8.000,100.000,22.875,86.000,25.000
      2027-04-08,32,250.000,7.500,0.000,141.175,8.000,100.000,2.625,84.000,36.700
      2027-04-09,31,250.000,7.500,0.000,146.075,8.000,100.000,2.625,82.000,33.800
      2027-04-10,30,250.000,7.500,0.000,150.975,8.000,100.000,2.625,80.000,30.900
      2027-04-11,29,250.000,7.500,0.000,155.875,8.000,100.000,2.625,78.000,28.000

      """,
  )
}
