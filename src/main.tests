// These tests run the real main on a simulated machine.
import json
import time { Date }
import server/scenarios as machine { CommandResult, run_command, start_command }
import ./campuses
import ./forecast
import ./labs {
  bare_lab, campus_flask, gasco, lab_with, lossy_site, lucky_lab, magnet, march, nmr, rig,
  two_flasks, unreliable_lab, waiting_site, weekday_lab, monday_to_friday, weekly, weekly_lab,
  weekly_top_up,
}
import ./limits { Limits }
import ./plans { Plan }
import ./recovery { Breakdowns, Compressor, Liquefier, Recovery }
import ./samples { lab_file, small_file }
import ./scenarios { Scenario }
import ./sites { CampusFlasks, Site }
import ./suppliers { Delays, Expected, Order, OrderLists, Supplier }
import ./units { Interval, Litres, Name, Volume }
import ./vessels { PositiveVolume, Vessel }

// Runs the scene on a machine whose site.json holds these bytes.
fn with_file(file: [u8], scene: fn()) {
  machine.run(main, autostart: false, () => {
    machine.write_file("site.json", file)
    scene()
  })
}

fn with_site(site: Site, scene: fn()) { with_file(json.encode(site), scene) }

fn expect_output(site: Site, command: Str, stdout: Str) {
  with_site(site, () => { expect run_command(command) == CommandResult { stdout } })
}

// `search` and `trace` are given the site's first plan, which needn't be the one at fault.
fn expect_every_command_refuses(site: Site, message: Str) {
  plan = site.plans[0].name
  with_site(site, () => {
    expect run_command("compare site.json") == refused(message)
    expect run_command("search site.json --plan {plan}") == refused(message)
    expect run_command("trace site.json --plan {plan}") == refused(message)
  })
}

fn refused(message: Str) -> CommandResult {
  CommandResult { exit_code: 2, stderr: "helium: {message}\n" }
}

const compared: [u8] = embed "../test/small.compare.txt"

test "compare prints a table for each scenario, and recommends a plan" with machine {
  with_file(small_file, () => {
    expect run_command("compare site.json --runs 3")
      == CommandResult { stdout: compared.utf8_lossy() }
  })
}

test "compare recommends nothing if every plan fails in some scenario" with machine {
  with_file(small_file.replace(`"late_days": 1`, `"late_days": 9`), () => {
    expect run_command("compare site.json --runs 1").stdout.ends_with(
      "\nNo plan is recommended: each let a magnet fall below its minimum in some run.\n"
    )
  })
}

test "a recommendation says if it leaves experiments idle" with machine {
  with_file(small_file.replace(`"level": 3,`, `"level": 0,`), () => {
    expect run_command("compare site.json --runs 2").stdout
      .ends_with("\nIts experiments fare worst in \"normal\", with 1.0 idle days.\n")
  })
}

const traced: [u8] = embed "../test/small.trace.txt"

test "trace tells one run's story, and accounts for all its helium" with machine {
  with_file(small_file, () => {
    expect run_command("trace site.json --plan one --scenario late")
      == CommandResult { stdout: traced.utf8_lossy() }
    expect run_command("trace site.json --plan none").stdout
      .contains("shortage; nmr +4.8 L; nmr BELOW MINIMUM\n")
    expect run_command("trace site.json --plan x")
      == refused(`no plan is named "x". The site has: one, none`)
    expect run_command("trace site.json --plan one --scenario x")
      == refused(`no scenario is named "x". The site has: normal, late`)
  })
}

test "trace tells of rations, breakdowns and idle experiments" with machine {
  troubled = small_file
    .replace(`"late_days": 1`, `"flasks_per_month": 0`)
    .replace(`"level": 3,`, `"level": 0,`)
    .replace(
      `"litres_per_day"`,
      `"breakdowns": {"every_days": 1, "up_to_days": 1}, "litres_per_day"`,
    )
  with_file(troubled, () => {
    expect run_command("trace site.json --plan one --scenario late").stdout.contains(
      "ordered 1 flask from gasco, rationed to 0; compressor down; liquefier down; bag overflowed 2.0 L; rig idle\n"
    )
  })
}

test "compare prints CSV, in which a name can't be a formula" with machine {
  with_file(small_file.replace(`"none"`, `"=1,2"`), () => {
    expect run_command("compare site.json --runs 2 --csv").stdout == """
      scenario,plan,cost,bought,lost,overflowed,left,reserve_days,reserve_at_worst,idle_days,failed_runs,worst_run,recommended
      normal,one,3288.00,100.000,11.000,5.000,152.000,1.00,1,0.00,0,1,yes
      "normal","'=1,2","72.00","0.000","6.000","0.000","57.000","0.00","0","0.00","2","1","no"
      late,one,3284.00,100.000,12.800,6.800,150.200,1.00,1,0.00,0,1,yes
      "late","'=1,2","72.00","0.000","6.000","0.000","57.000","0.00","0","0.00","2","1","no"

      """
  })
}

test "trace prints every day's levels as CSV" with machine {
  with_file(small_file.replace(`"days": 6`, `"days": 3`), () => {
    expect run_command("trace site.json --plan one --csv").stdout == """
      date,reserve_days,bought,returned,leaked,overflowed,bag,cylinders,flasks,level of nmr,level of rig
      2027-01-01,2,0.000,0.000,1.000,0.000,0.000,6.000,6.000,48.000,2.000
      2027-01-02,1,0.000,0.000,2.000,0.000,0.000,12.000,6.000,36.000,7.000
      2027-01-03,7,100.000,0.000,3.000,5.000,0.000,29.000,29.000,88.000,9.000

      """
  })
}

test "a missing file, a wrong site or a wrong option exits with 2" with machine {
  with_file(small_file.replace(`"rig"`, `"nmr"`), () => {
    expect run_command("compare x") == refused(`"x": no such file or folder`)
    expect run_command("compare site.json") == refused(`two vessels are named "nmr"`)
    expect run_command("compare site.json --runs 0").exit_code == 2
    expect run_command("--help").stdout.contains("usage")
  })
}

test "a damaged site file is refused or forecast, and never crashes" (
  position: u16,
  new_byte: u8?,
) {
  var file = copy small_file
  index = Int(position) % file.size
  if new_byte is some(byte) { file[index] = byte } else { file.truncate(index) }
  site = sites.read(file) catch _ { return }
  records = comparison.compare(site, 1, 1)
  _ = report.text(site, 1, 1, records, confirmation.choose(site, records, 1, 1, 1))
}

test "a reader that goes away ends the tool with 141" with machine {
  with_file(small_file, () => {
    process = start_command("compare site.json --runs 1")
    process.close_output()
    expect process.wait_for_exit(1m) == 141
  })
}

test "two magnets that are near their minimum share the last flask" with machine {
  var site = waiting_site(7, [magnet("A", 108), magnet("B", 110)], [campus_flask(250)])
  site.plans[0].first_fill = march(3)
  expect_output(
    site,
    "trace site.json --plan wait --csv",
    """
      date,reserve_days,bought,returned,leaked,overflowed,bag,cylinders,flasks,level of A,level of B
      2027-03-01,66,0.000,0.000,4.000,0.000,0.000,0.000,250.000,106.000,108.000
      2027-03-02,65,0.000,0.000,8.000,0.000,0.000,0.000,250.000,104.000,106.000
      2027-03-03,64,0.000,0.000,12.000,0.000,0.000,0.000,0.000,228.000,228.000
      2027-03-04,63,0.000,0.000,16.000,0.000,0.000,0.000,0.000,226.000,226.000
      2027-03-05,62,0.000,0.000,20.000,0.000,0.000,0.000,0.000,224.000,224.000
      2027-03-06,61,0.000,0.000,24.000,0.000,0.000,0.000,0.000,222.000,222.000
      2027-03-07,60,0.000,0.000,28.000,0.000,0.000,0.000,0.000,220.000,220.000

      """,
  )
}

test "the reserve that an experiment leaves keeps both magnets cold" with machine {
  small = Vessel { ..samples.vessel(25), name: "A", recovered_percent: 0, fill_every_days: 60 }
  var site = waiting_site(8, [small, Vessel { ..small, name: "B", level: 26 }], [campus_flask(300)])
  site.experiments = [Vessel { ..small, name: "Rig", capacity: 1000, level: 0 }]
  expect_output(
    site,
    "trace site.json --plan wait --csv",
    """
      date,reserve_days,bought,returned,leaked,overflowed,bag,cylinders,flasks,level of A,level of B,level of Rig
      2027-03-01,20,0.000,0.000,3.000,0.000,0.000,0.000,31.000,24.000,25.000,268.000
      2027-03-02,19,0.000,0.000,6.000,0.000,0.000,0.000,0.000,39.000,39.000,267.000
      2027-03-03,18,0.000,0.000,9.000,0.000,0.000,0.000,0.000,38.000,38.000,266.000
      2027-03-04,17,0.000,0.000,12.000,0.000,0.000,0.000,0.000,37.000,37.000,265.000
      2027-03-05,16,0.000,0.000,15.000,0.000,0.000,0.000,0.000,36.000,36.000,264.000
      2027-03-06,15,0.000,0.000,18.000,0.000,0.000,0.000,0.000,35.000,35.000,263.000
      2027-03-07,14,0.000,0.000,21.000,0.000,0.000,0.000,0.000,34.000,34.000,262.000
      2027-03-08,13,0.000,0.000,24.000,0.000,0.000,0.000,0.000,33.000,33.000,261.000

      """,
  )
}

// The shared days are 12. Near is brought to 13, and the liquid runs out on Next's turn.
test "what's left over goes to the nearest magnets, and a tie to the one listed first"
    with machine {
  magnets = [
    magnet("Far", 300),
    Vessel { ..magnet("Next", 112), transfer_loss_percent: 20 },
    Vessel { ..magnet("Near", 110, 5), transfer_loss_percent: 50 },
    magnet("Tied", 112),
  ]
  site = waiting_site(2, magnets, [campus_flask(138.5, 3)])
  expect_output(
    site,
    "trace site.json --plan wait --csv",
    """
      date,reserve_days,bought,returned,leaked,overflowed,bag,cylinders,flasks,level of Far,level of Next,level of Near,level of Tied
      2027-03-01,11,0.000,0.000,69.300,0.000,0.000,0.000,0.000,298.000,123.200,160.000,122.000
      2027-03-02,10,0.000,0.000,80.300,0.000,0.000,0.000,0.000,296.000,121.200,155.000,120.000

      """,
  )
}

test "what a fast magnet can't hold of the shared days stays in flasks for it" with machine {
  fast = Vessel { ..magnet("Fast", 130, 10), capacity: 200, transfer_loss_percent: 20 }
  site =
    waiting_site(3, [magnet("Slow", 102, 1), fast], [campus_flask(60, 2), campus_flask(180, 1)])
  expect_output(
    site,
    "trace site.json --plan wait --csv",
    """
      date,reserve_days,bought,returned,leaked,overflowed,bag,cylinders,flasks,level of Slow,level of Fast
      2027-03-01,18,0.000,0.000,29.500,0.000,0.000,0.000,133.500,119.000,190.000
      2027-03-02,17,0.000,0.000,44.000,0.000,0.000,0.000,120.000,118.000,190.000
      2027-03-03,16,0.000,0.000,58.500,0.000,0.000,0.000,106.500,117.000,190.000

      """,
  )
}

test "with too little to reach every minimum, the nearest magnet is brought to one day"
    with machine {
  site = waiting_site(2, [magnet("A", 94), magnet("B", 90)], [campus_flask(15)])
  expect_output(
    site,
    "trace site.json --plan wait --csv",
    """
      date,reserve_days,bought,returned,leaked,overflowed,bag,cylinders,flasks,level of A,level of B
      2027-03-01,0,0.000,0.000,4.000,0.000,0.000,0.000,0.000,95.000,100.000
      2027-03-02,0,0.000,0.000,8.000,0.000,0.000,0.000,0.000,93.000,98.000

      """,
  )
}

fn site_with_scenario(take scenario: Scenario) -> Site {
  Site { ..waiting_site(7, [magnet("A", 300)], [campus_flask(250)]), scenarios: [scenario] }
}

test "last year's outage is refused" with machine {
  outage = Scenario {
    name: "outage",
    from: Date { year: 2026, month: 4, day: 1 },
    until: Date { year: 2027, month: 2, day: 28 },
    flasks_per_month: 0,
  }

  expect_every_command_refuses(
    site_with_scenario(outage),
    `scenario "outage": until is before the start, 2027-03-01`,
  )
}

test "a scenario that begins after the last day is refused" with machine {
  later = Scenario { name: "later", from: march(8), flasks_per_month: 0 }
  expect_every_command_refuses(
    site_with_scenario(later),
    `scenario "later": from is after the last day, 2027-03-07`,
  )
}

test "a scenario with no suppliers is refused" with machine {
  strike = Scenario { name: "strike", suppliers: [], flasks_per_month: 0 }
  expect_every_command_refuses(site_with_scenario(strike), `scenario "strike": suppliers is empty`)
}

test "one day of overlap is enough for a scenario, even if no order falls in it" with machine {
  var site = waiting_site(2, [magnet("A", 94), magnet("B", 90)], [campus_flask(15)])
  site.scenarios = [
    Scenario { name: "ending", until: site.start, flasks_per_month: 0 },
    Scenario { name: "beginning", from: site.date(1), flasks_per_month: 0 },
  ]
  expect_output(
    site,
    "trace site.json --plan wait --csv",
    """
      date,reserve_days,bought,returned,leaked,overflowed,bag,cylinders,flasks,level of A,level of B
      2027-03-01,0,0.000,0.000,4.000,0.000,0.000,0.000,0.000,95.000,100.000
      2027-03-02,0,0.000,0.000,8.000,0.000,0.000,0.000,0.000,93.000,98.000

      """,
  )
}

// On 1 March only the compressor is down, and on 10 March only the liquefier is.
test "two machines with equal breakdowns aren't always down together" with machine {
  var site =
    waiting_site(14, [Vessel { ..magnet("A", 400), recovered_percent: 100 }], [campus_flask(0)])
  breakdowns = Breakdowns { every_days: 3, up_to_days: 2 }
  site.recovery = Recovery {
    bag: 50,
    cylinders: 100,
    in_cylinders: 50,
    fill_hours: 24,
    flask_recovered_percent: 0,
    compressor: Compressor { litres_per_day: 10, breakdowns },
    liquefier: Liquefier { litres_per_day: 3, cost_per_litre: 1, breakdowns },
  }

  expect_output(
    site,
    "trace site.json --plan wait --csv",
    """
      date,reserve_days,bought,returned,leaked,overflowed,bag,cylinders,flasks,level of A
      2027-03-01,150,0.000,0.000,0.000,0.000,2.000,47.000,3.000,398.000
      2027-03-02,151,0.000,0.000,0.000,0.000,4.000,44.000,6.000,396.000
      2027-03-03,151,0.000,0.000,0.000,0.000,6.000,41.000,9.000,394.000
      2027-03-04,150,0.000,0.000,0.000,0.000,8.000,41.000,9.000,392.000
      2027-03-05,151,0.000,0.000,0.000,0.000,0.000,48.000,12.000,390.000
      2027-03-06,151,0.000,0.000,0.000,0.000,0.000,47.000,15.000,388.000
      2027-03-07,150,0.000,0.000,0.000,0.000,2.000,47.000,15.000,386.000
      2027-03-08,151,0.000,0.000,0.000,0.000,4.000,44.000,18.000,384.000
      2027-03-09,151,0.000,0.000,0.000,0.000,0.000,47.000,21.000,382.000
      2027-03-10,150,0.000,0.000,0.000,0.000,0.000,49.000,21.000,380.000
      2027-03-11,149,0.000,0.000,0.000,0.000,0.000,51.000,21.000,378.000
      2027-03-12,150,0.000,0.000,0.000,0.000,0.000,50.000,24.000,376.000
      2027-03-13,149,0.000,0.000,0.000,0.000,2.000,50.000,24.000,374.000
      2027-03-14,149,0.000,0.000,0.000,0.000,0.000,51.000,27.000,372.000

      """,
  )
}

test "compare lists each miss, and recommends the cheapest plan that passes" with machine {
  with_file(lab_file, () => {
    page = """
      2027-03-01 to 2027-04-11, 2 runs, seed 1

      Scenario: normal
                       Bought  Lost  Of which  Left  Reserve   Reserve  Idle  Failed  Worst
      Plan       Cost       L     L  overflow     L     days  at worst  days    runs    run
      nothing     252       0     0         0   130     31.0        31  36.0       0      1
      lean      6,552     150    87        87   189     29.0        29  24.0       0      1
      steady   16,878     400   186       186   336     30.0        30   0.0       0      1
      weekly   18,946     450   204       204   369     31.0        31   0.0       0      1

      Scenario: late
                       Bought  Lost  Of which  Left  Reserve   Reserve  Idle  Failed  Worst
      Plan       Cost       L     L  overflow     L     days  at worst  days    runs    run
      nothing     252       0     0         0   130     31.0        31  36.0       0      1
      lean      6,552     150    58        58   217     26.0        26  27.0       0      1
      steady   10,690     250   131       131   243     27.0        27   7.0       0      1
      weekly   12,660     300   149       149   275     31.0        31   7.0       0      1

      Figures are means over the runs. Reserve days is a run's lowest point. Idle days are days that
      experiments spent below their minimum. A run fails if a magnet falls below its own.

      nothing misses max_idle_days in "normal".
      nothing misses min_left in "normal".
      nothing misses max_idle_days in "late".
      lean misses max_idle_days in "normal".
      lean misses min_reserve_days in "normal".
      lean misses min_left in "normal".
      lean misses max_idle_days in "late".
      Recommended: steady, the cheapest in normal supply of those with no failed run or missed limit.
      Its experiments fare worst in "late", with 7.0 idle days.

      """
    expect run_command("compare site.json --runs 2") == CommandResult { stdout: page }
  })
}

test "every command refuses a wrong value in any plan's list" with machine {
  order = Order { ..two_flasks, vary: OrderLists { flasks: [1, 5] } }
  var site = lab_with(Plan { name: "bulk", orders: [order] })
  message = `plan "bulk", vary.flasks: "Gasco" takes orders for 1 to 4 flasks`
  expect_every_command_refuses(site, message)

  site.plans.insert(0, weekly)
  expect_every_command_refuses(site, message)
}

test "trace follows a candidate" with machine {
  expect_output(
    weekly_lab,
    "trace site.json --plan weekly --candidate 11 --csv",
    """
      date,reserve_days,bought,returned,leaked,overflowed,bag,cylinders,flasks,level of NMR,level of Rig
      2027-03-01,31,0.000,0.000,0.000,0.000,0.000,10.375,2.625,82.000,35.000
      2027-03-02,31,0.000,0.000,0.000,0.000,0.000,15.275,2.625,82.100,30.000
      2027-03-03,31,0.000,0.000,0.000,0.000,0.000,20.175,2.625,82.200,25.000
      2027-03-04,39,50.000,1.500,0.000,0.062,0.000,35.113,2.625,98.000,42.700
      2027-03-05,38,50.000,1.500,0.000,0.062,0.000,40.013,2.625,96.000,39.800
      2027-03-06,37,50.000,1.500,0.000,0.062,0.000,44.913,2.625,94.000,36.900
      2027-03-07,36,50.000,1.500,0.000,0.062,0.000,49.813,2.625,92.000,34.000
      2027-03-08,35,50.000,1.500,0.000,0.062,0.000,54.713,2.625,90.000,31.100
      2027-03-09,34,50.000,1.500,0.000,0.062,0.000,59.613,2.625,88.000,28.200
      2027-03-10,33,50.000,1.500,0.000,0.062,0.000,64.513,2.625,86.000,25.300
      2027-03-11,32,50.000,1.500,0.000,0.062,0.000,69.413,2.625,84.000,22.400
      2027-03-12,31,50.000,1.500,0.000,0.062,0.000,74.313,2.625,82.000,19.500
      2027-03-13,30,50.000,1.500,0.000,0.062,0.000,79.213,2.625,80.000,16.600
      2027-03-14,29,50.000,1.500,0.000,0.062,0.000,84.113,2.625,78.000,13.700
      2027-03-15,29,50.000,1.500,0.000,0.062,0.000,89.013,2.625,78.100,8.700
      2027-03-16,29,50.000,1.500,0.000,0.062,0.000,93.913,2.625,78.200,3.700
      2027-03-17,29,50.000,1.500,0.000,0.062,0.000,97.513,2.625,78.300,0.000
      2027-03-18,39,150.000,4.500,0.000,14.675,8.000,100.000,2.625,98.000,52.200
      2027-03-19,38,150.000,4.500,0.000,19.575,8.000,100.000,2.625,96.000,49.300
      2027-03-20,37,150.000,4.500,0.000,24.475,8.000,100.000,2.625,94.000,46.400
      2027-03-21,36,150.000,4.500,0.000,29.375,8.000,100.000,2.625,92.000,43.500
      2027-03-22,35,150.000,4.500,0.000,34.275,8.000,100.000,2.625,90.000,40.600
      2027-03-23,34,150.000,4.500,0.000,39.175,8.000,100.000,2.625,88.000,37.700
      2027-03-24,33,150.000,4.500,0.000,44.075,8.000,100.000,2.625,86.000,34.800
      2027-03-25,32,150.000,4.500,0.000,48.975,8.000,100.000,2.625,84.000,31.900
      2027-03-26,31,150.000,4.500,0.000,53.875,8.000,100.000,2.625,82.000,29.000
      2027-03-27,30,150.000,4.500,0.000,58.775,8.000,100.000,2.625,80.000,26.100
      2027-03-28,29,150.000,4.500,0.000,63.675,8.000,100.000,2.625,78.000,23.200
      2027-03-29,29,150.000,4.500,0.000,68.575,8.000,100.000,2.625,78.100,18.200
      2027-03-30,29,150.000,4.500,0.000,73.475,8.000,100.000,2.625,78.200,13.200
      2027-03-31,29,150.000,4.500,0.000,78.375,8.000,100.000,2.625,78.300,8.200
      2027-04-01,39,250.000,6.000,0.000,102.125,8.000,100.000,10.875,98.000,55.000
      2027-04-02,38,250.000,6.000,0.000,107.125,8.000,100.000,12.875,96.000,50.000
      2027-04-03,37,250.000,6.000,0.000,112.125,8.000,100.000,14.875,94.000,45.000
      2027-04-04,36,250.000,6.000,0.000,117.125,8.000,100.000,16.875,92.000,40.000
      2027-04-05,35,250.000,6.000,0.000,122.125,8.000,100.000,18.875,90.000,35.000
      2027-04-06,34,250.000,6.000,0.000,127.125,8.000,100.000,20.875,88.000,30.000
      2027-04-07,33,250.000,6.000,0.000,132.125,8.000,100.000,22.875,86.000,25.000
      2027-04-08,32,250.000,7.500,0.000,141.175,8.000,100.000,2.625,84.000,36.700
      2027-04-09,31,250.000,7.500,0.000,146.075,8.000,100.000,2.625,82.000,33.800
      2027-04-10,30,250.000,7.500,0.000,150.975,8.000,100.000,2.625,80.000,30.900
      2027-04-11,29,250.000,7.500,0.000,155.875,8.000,100.000,2.625,78.000,28.000

      """,
  )
}

test "trace refuses a candidate that the plan doesn't have" with machine {
  with_file(lab_file, () => {
    expect run_command("trace site.json --plan weekly --candidate 12").exit_code == 0
    expect run_command("trace site.json --plan weekly --candidate 13")
      == refused(`plan "weekly" has no candidate 13. Its last is 12`)
    expect run_command("trace site.json --plan lean --candidate 1")
      == refused(`plan "lean" has no candidate 1. Its last is 0`)
    expect run_command("trace site.json --plan weekly --candidate -1").exit_code == 2
  })
}

test "search recommends the cheapest candidate that passes, with its values" with machine {
  expect_output(
    weekly_lab,
    "search site.json --plan weekly --runs 1 --confirm 0",
    """
      2027-03-01 to 2027-04-11, 1 run, seed 1

      Scenario: normal
                         Bought  Lost  Of which  Left  Reserve   Reserve  Idle  Failed  Worst
      Plan         Cost       L     L  overflow     L     days  at worst  days    runs    run
      weekly #0  18,946     450   204       204   369     31.0        31   0.0       0      1
      weekly #6  12,618     300   171       171   252     30.0        30   0.0       0      1

      Scenario: late
                         Bought  Lost  Of which  Left  Reserve   Reserve  Idle  Failed  Worst
      Plan         Cost       L     L  overflow     L     days  at worst  days    runs    run
      weekly #0  12,660     300   149       149   275     31.0        31   7.0       0      1
      weekly #6  12,574     300   133       133   291     27.0        27   7.0       0      1

      Figures are means over the runs. Reserve days is a run's lowest point. Idle days are days that
      experiments spent below their minimum. A run fails if a magnet falls below its own.

      Tried 13 candidates: 0 had a failed run, 6 more missed a limit, and 7 passed.
      Recommended: weekly #6, with no failed run in 1 run.
        stagger_days: 0
        order 1 every_days: 14
        order 1 top_up_to: 100
      Its experiments fare worst in "late", with 7.0 idle days.

      """,
  )
}

test "search drops the candidates that were only lucky" with machine {
  expect_output(
    unreliable_lab,
    "search site.json --plan lean --runs 2 --confirm 30",
    """
      2027-03-01 to 2027-04-29, 2 runs, seed 1

      Scenario: normal
                       Bought  Lost  Of which  Left  Reserve   Reserve  Idle  Failed  Worst
      Plan       Cost       L     L  overflow     L     days  at worst  days    runs    run
      lean #0  41,477   1,000   684       533   395     17.0        17   0.0       0      1
      lean #4  35,271     850   632       533   298     17.0        17   0.0       0      1

      Scenario: late
                       Bought  Lost  Of which  Left  Reserve   Reserve  Idle  Failed  Worst
      Plan       Cost       L     L  overflow     L     days  at worst  days    runs    run
      lean #0  33,097     800   626       533   254     12.0        12   2.0       0      1
      lean #4  28,967     700   593       533   189     12.0        12   2.0       0      1

      Figures are means over the runs. Reserve days is a run's lowest point. Idle days are days that
      experiments spent below their minimum. A run fails if a magnet falls below its own.

      Tried 5 candidates: 1 had a failed run, 0 more missed a limit, and 4 passed.
      Dropped: lean #3, which failed run 7 in "late".
      Dropped: lean #2, which failed run 7 in "late".
      Recommended: lean #4, with no failed run in 32 runs.
        order 1 top_up_to: 200
      Its experiments fare worst in "late", with 2.0 idle days.

      """,
  )
}

test "search exits with 0 even if no candidate passes" with machine {
  site = Site { ..unreliable_lab, limits: Limits { min_reserve_days: 90 } }
  expect_output(
    site,
    "search site.json --plan lean --runs 2",
    """
      2027-03-01 to 2027-04-29, 2 runs, seed 1

      Scenario: normal
                       Bought  Lost  Of which  Left  Reserve   Reserve  Idle  Failed  Worst
      Plan       Cost       L     L  overflow     L     days  at worst  days    runs    run
      lean #0  41,477   1,000   684       533   395     17.0        17   0.0       0      1

      Scenario: late
                       Bought  Lost  Of which  Left  Reserve   Reserve  Idle  Failed  Worst
      Plan       Cost       L     L  overflow     L     days  at worst  days    runs    run
      lean #0  33,097     800   626       533   254     12.0        12   2.0       0      1

      Figures are means over the runs. Reserve days is a run's lowest point. Idle days are days that
      experiments spent below their minimum. A run fails if a magnet falls below its own.

      Tried 5 candidates: 1 had a failed run, 4 more missed a limit, and 0 passed.
      No candidate is recommended.

      """,
  )
}

test "search recommends nothing if every candidate that passed is dropped" with machine {
  var site = unreliable_lab
  site.plans[0].orders[0].top_up_to = 100
  site.plans[0].orders[0].vary.top_up_to = [100]
  with_site(site, () => {
    confirm = each(5, Int.max_value())
    expect run_command("search site.json --plan lean --runs 2 --confirm {confirm}").stdout
      .ends_with("""
        Tried 2 candidates: 0 had a failed run, 0 more missed a limit, and 2 passed.
        Dropped: lean #0, which failed run 7 in "late".
        Dropped: lean #1, which failed run 7 in "late".
        No candidate is recommended.

        """)
  })
}

test "search confirms on 2,000 runs after 200, and shows candidate 0 once if it wins" with machine {
  with_file(small_file.replace(`"flasks": 1`, `"flasks": 1, "vary": {"flasks": [2, 1]}`), () => {
    page = run_command("search site.json --plan one --seed 4").stdout
    expect page.starts_with("2027-01-01 to 2027-01-06, 200 runs, seed 4\n")
    expect page.count("\none #0 ") == 2 and page.count("\none #") == 2
    expect page.ends_with(
      "Recommended: one #0, with no failed run in 2,200 runs.\n  order 1 flasks: 1\n"
    )
  })
}

test "search refuses a plan with no lists or 10,001 combinations, and a wrong option" with machine {
  order = Order {
    ..weekly_top_up(100),
    vary: OrderLists {
      every_days: List.filled_by(73, at => at + 1),
      top_up_to: List.filled_by(137, at => Litres.units(at * 1000)),
    },
  }

  var site = lab_with(Plan { name: "wide", orders: [order] })
  site.plans.push(Plan { name: "plain", orders: [] })
  with_site(site, () => {
    expect run_command("search site.json --plan wide")
      == refused(`plan "wide" has over 10,000 combinations`)
    expect run_command("search site.json --plan plain")
      == refused(`plan "plain" has no lists to vary`)
    expect run_command("search site.json --plan x")
      == refused(`no plan is named "x". The site has: wide, plain`)
    expect run_command("search site.json --plan wide --confirm -1").stderr.contains("--confirm")

    // The other commands have no such limit.
    expect run_command("compare site.json --runs 1").exit_code == 0
    expect run_command("trace site.json --plan wide --candidate 10001").exit_code == 0
  })
}

test "search prints every candidate as CSV, with a column for each list" with machine {
  dates: List<Date> = [march(20), march(1)]
  orders: List<Order> = [
    Order { ..two_flasks, flasks: 1 },
    Order { ..two_flasks, vary: OrderLists { flasks: [2, 1], first: dates } },
  ]
  site = Site { ..lab_with(Plan { name: "twice", orders }), limits: Limits { max_idle_days: 13 } }
  expect_output(
    site,
    "search site.json --plan twice --runs 1 --confirm 1 --csv",
    """
      scenario,plan,cost,bought,lost,overflowed,left,reserve_days,reserve_at_worst,idle_days,failed_runs,worst_run,recommended,order 2 first,order 2 flasks
      normal,twice #0,6500.00,150.000,92.750,92.750,182.625,26.00,26,13.00,0,1,yes,2027-03-01,2
      normal,twice #1,6452.00,150.000,76.475,76.475,199.025,29.00,29,17.00,0,1,no,2027-03-20,2
      normal,twice #2,4452.00,100.000,28.775,28.775,198.225,29.00,29,26.00,0,1,no,2027-03-20,1
      normal,twice #3,6500.00,150.000,92.750,92.750,182.625,26.00,26,13.00,0,1,no,2027-03-01,2
      normal,twice #4,4474.00,100.000,44.775,44.775,182.225,26.00,26,23.00,0,1,no,2027-03-01,1

      """,
  )
}

test "a search's CSV marks the candidate that was confirmed, and not a cheaper one that was dropped"
    with machine {
  with_site(unreliable_lab, () => {
    sheet = run_command("search site.json --plan lean --runs 2 --confirm 30 --csv").stdout
    marked = sheet.lines().filter(row => row.contains(",yes,"))
    expect marked.size == 2
    expect marked[0].starts_with("normal,lean #4,") and marked[1].starts_with("late,lean #4,")
  })
}

test "every command refuses an empty fill_days, or a wrong name in it" with machine {
  command =
    each("compare site.json", "trace site.json --plan weekly", "search site.json --plan weekly")
  with_file(
    lab_file.replace(
      `"days"`,
      each(`"fill_days": [], "days"`, `"fill_days": ["Monday", "Sat"], "days"`),
    ),
    () => {
      ended = run_command(command)
      expect ended.exit_code == 2 and ended.stdout == "" and ended.stderr.contains("fill_days")
    },
  )
}

test "a Saturday's fill waits for Monday, and the calendar doesn't move" with machine {
  orders = [march(4), march(13)].map(first => Order { supplier: "Gasco", first, flasks: 1 })
  site = Site {
    start: Date { year: 2027, month: 2, day: 27 },
    days: 22,
    reserve_days: 7,
    fill_days: monday_to_friday,
    magnets: [Vessel { ..nmr, fill_every_days: 10 }],
    experiments: [Vessel { ..rig, boil_off_per_day: 2 }],
    suppliers: [Supplier { ..gasco, on_hand: [50, 50, 50] }],
    plans: [Plan { name: "p", orders }],
  }

  expect_output(
    site,
    "trace site.json --plan p",
    """
      Date        In flasks L  Gas L  Reserve days  Events
      2027-02-27        142.5    0.0            47  bag overflowed 4.0 L
      2027-02-28        141.0    0.0            46  bag overflowed 4.0 L
      2027-03-01         55.0    0.0            48  NMR +44.0 L; Rig +24.0 L; bag overflowed 21.0 L
      2027-03-02         54.0    0.0            47  bag overflowed 4.0 L
      2027-03-03         53.0    0.0            46  bag overflowed 4.0 L
      2027-03-04         52.0    0.0            45  ordered 1 flask from Gasco; bag overflowed 4.0 L
      2027-03-05         51.0    0.0            44  bag overflowed 4.0 L
      2027-03-06         50.0    0.0            43  bag overflowed 4.0 L
      2027-03-07         96.5    0.0            49  received 1 flask from Gasco; bag overflowed 4.0 L
      2027-03-08         78.0    0.0            45  Rig +14.0 L; bag overflowed 7.5 L
      2027-03-09         57.0    0.0            48  NMR +16.0 L; bag overflowed 8.0 L
      2027-03-10         56.0    0.0            47  bag overflowed 4.0 L
      2027-03-11         55.0    0.0            46  bag overflowed 4.0 L
      2027-03-12         54.0    0.0            45  bag overflowed 4.0 L
      2027-03-13         53.0    0.0            44  ordered 1 flask from Gasco; bag overflowed 4.0 L
      2027-03-14         52.0    0.0            43  bag overflowed 4.0 L
      2027-03-15         34.0    0.0            38  Rig +14.0 L; bag overflowed 7.5 L
      2027-03-16         81.0    0.0            46  received 1 flask from Gasco; bag overflowed 4.0 L
      2027-03-17         80.0    0.0            45  bag overflowed 4.0 L
      2027-03-18         79.0    0.0            44  bag overflowed 4.0 L
      2027-03-19         53.0    0.0            47  NMR +20.0 L; bag overflowed 9.0 L
      2027-03-20         52.0    0.0            46  bag overflowed 4.0 L

      Account                      Litres
      At the start                250.000
      Bought                      100.000
      Total in                    350.000
      Liquid                      200.000
      Gas                           0.000
      Returned to suppliers         4.500
      Lost before the bag          24.500
      Lost as the bag overflowed  121.000
      Total accounted for         350.000

      Cost: 4,292.00
      Lowest reserve: 38 days
      Days with a magnet below its minimum: 0

      """,
  )
}

test "a shortage shows every day, and is shared on fill days" with machine {
  mri = Vessel { ..nmr, name: "MRI", capacity: 200, level: 80, minimum: 50, boil_off_per_day: 3 }
  site = Site {
    start: march(5),
    days: 5,
    reserve_days: 7,
    fill_days: monday_to_friday,
    magnets: [Vessel { ..nmr, level: 27 }, mri],
    experiments: [rig],
    suppliers: [Supplier { ..gasco, on_hand: [42] }],
    plans: [Plan { name: "p", orders: [], first_fill: march(6) }],
  }

  expect_output(
    site,
    "trace site.json --plan p",
    """
      Date        In flasks L  Gas L  Reserve days  Events
      2027-03-05         39.5    0.0            11  bag overflowed 10.0 L
      2027-03-06         39.0    0.0            10  shortage; bag overflowed 10.0 L
      2027-03-07         38.5    0.0             9  shortage; bag overflowed 10.0 L
      2027-03-08          0.0    0.0             9  shortage; NMR +21.0 L; MRI +9.8 L; bag overflowed 17.7 L
      2027-03-09          0.0    0.0             8  shortage; bag overflowed 10.0 L

      Account                      Litres
      At the start                189.000
      Bought                        0.000
      Total in                    189.000
      Liquid                      127.800
      Gas                           0.000
      Returned to suppliers         1.500
      Lost before the bag           2.000
      Lost as the bag overflowed   57.700
      Total accounted for         189.000

      Cost: 6.00
      Lowest reserve: 8 days
      Days with a magnet below its minimum: 0

      """,
  )
}

test "several calls make one fill, and an experiment goes idle while it waits" with machine {
  var site = weekday_lab(Plan { name: "p", orders: [] })
  site.days = 12
  site.fill_days = [:friday, :tuesday, :friday]
  site.magnets[0] = Vessel { ..site.magnets[0], level: 80, fill_every_days: 2 }
  site.experiments[0] = Vessel {
    ..site.experiments[0],
    capacity: 30,
    level: 30,
    boil_off_per_day: 6,
    fill_every_days: 30,
  }

  expect_output(
    site,
    "trace site.json --plan p --csv",
    """
      date,reserve_days,bought,returned,leaked,overflowed,bag,cylinders,flasks,level of NMR,level of Rig
      2027-03-01,75,0.000,0.000,0.000,0.000,0.000,5.500,152.500,78.000,24.000
      2027-03-02,72,0.000,0.000,0.000,0.000,0.000,18.000,120.000,98.000,24.000
      2027-03-03,72,0.000,0.000,0.000,0.000,0.000,23.500,122.500,96.000,18.000
      2027-03-04,72,0.000,0.000,0.000,0.000,0.000,29.000,125.000,94.000,12.000
      2027-03-05,65,0.000,0.000,0.000,0.000,0.000,40.500,97.500,98.000,24.000
      2027-03-06,65,0.000,0.000,0.000,0.000,0.000,46.000,100.000,96.000,18.000
      2027-03-07,65,0.000,0.000,0.000,0.000,0.000,51.500,102.500,94.000,12.000
      2027-03-08,65,0.000,0.000,0.000,0.000,0.000,57.000,105.000,92.000,6.000
      2027-03-09,55,0.000,0.000,0.000,0.000,0.000,70.500,67.500,98.000,24.000
      2027-03-10,55,0.000,0.000,0.000,0.000,0.000,76.000,70.000,96.000,18.000
      2027-03-11,55,0.000,0.000,0.000,0.000,0.000,81.500,72.500,94.000,12.000
      2027-03-12,47,0.000,0.000,0.000,0.000,0.000,93.000,45.000,98.000,24.000

      """,
  )
}

test "compare keeps to the fill days in every plan and scenario" with machine {
  weekend = Plan {
    name: "weekend",
    orders: [weekly_top_up(150)],
    first_fill: march(6),
    stagger_days: 1,
  }

  var site = weekday_lab(weekend)
  site.plans.push(Plan { ..weekend, name: "midweek", first_fill: march(2) })
  site.scenarios = [Scenario { name: "late", late_days: 5 }]
  expect_output(
    site,
    "compare site.json --runs 2",
    """
      2027-03-01 to 2027-04-11, 2 runs, seed 1

      Scenario: normal
                       Bought  Lost  Of which  Left  Reserve   Reserve  Idle  Failed  Worst
      Plan       Cost       L     L  overflow     L     days  at worst  days    runs    run
      weekend  12,794     300   194       194   352     38.0        38   0.0       0      1
      midweek  12,924     300   201       201   345     39.0        39   0.0       0      1

      Scenario: late
                       Bought  Lost  Of which  Left  Reserve   Reserve  Idle  Failed  Worst
      Plan       Cost       L     L  overflow     L     days  at worst  days    runs    run
      weekend  10,640     250   181       181   314     32.0        32   0.0       0      1
      midweek  10,766     250   186       186   309     39.0        39   0.0       0      1

      Figures are means over the runs. Reserve days is a run's lowest point. Idle days are days that
      experiments spent below their minimum. A run fails if a magnet falls below its own.

      Recommended: weekend, the cheapest in normal supply of those with no failed run.

      """,
  )
}

test "staggers that land on a weekend are no better than none" with machine {
  var site = weekday_lab(Plan { name: "weekly", orders: [weekly_top_up(150)] })
  site.plans[0].vary.stagger_days = [6, 5, 4]
  expect_output(
    site,
    "search site.json --plan weekly --runs 1 --confirm 1 --csv",
    """
      scenario,plan,cost,bought,lost,overflowed,left,reserve_days,reserve_at_worst,idle_days,failed_runs,worst_run,recommended,stagger_days
      normal,weekly #0,12812.00,300.000,194.750,194.750,350.750,38.00,38,0.00,0,1,yes,0
      normal,weekly #1,12812.00,300.000,194.750,194.750,350.750,38.00,38,0.00,0,1,no,6
      normal,weekly #2,12812.00,300.000,194.750,194.750,350.750,38.00,38,0.00,0,1,no,5
      normal,weekly #3,14936.00,350.000,205.625,205.625,389.875,44.00,44,0.00,0,1,no,4

      """,
  )
}

test "a search with all seven fill days puts no fill off" with machine {
  top_up = Order { ..weekly_top_up(100), vary: OrderLists { every_days: [7, 14, 21] } }
  site = Site {
    start: march(1),
    days: 60,
    reserve_days: 7,
    fill_days: [:sunday, :saturday, :friday, :thursday, :wednesday, :tuesday, :monday],
    magnets: [nmr],
    experiments: [rig],
    suppliers: [Supplier { ..gasco, delays: Delays { percent: 2, up_to_days: 25 } }],
    plans: [Plan { name: "lean", orders: [Order { ..two_flasks, flasks: 1 }, top_up] }],
  }

  expect_output(
    site,
    "search site.json --plan lean --runs 2 --confirm 500 --seed 2",
    """
      2027-03-01 to 2027-04-29, 2 runs, seed 2

      Scenario: normal
                       Bought  Lost  Of which  Left  Reserve   Reserve  Idle  Failed  Worst
      Plan       Cost       L     L  overflow     L     days  at worst  days    runs    run
      lean #0  25,987     625   573       533   134     17.0        17   0.0       0      1

      Figures are means over the runs. Reserve days is a run's lowest point. Idle days are days that
      experiments spent below their minimum. A run fails if a magnet falls below its own.

      Tried 4 candidates: 0 had a failed run, 0 more missed a limit, and 4 passed.
      Dropped: lean #3, which failed run 195 in "normal".
      Dropped: lean #0, which failed run 239 in "normal".
      Dropped: lean #1, which failed run 239 in "normal".
      Dropped: lean #2, which failed run 239 in "normal".
      No candidate is recommended.

      """,
  )
}

// Gasco's first order is overdue from 5 March, and Spot doesn't count it even on the 9th.
test "a late order doesn't stop the backup supplier, and isn't placed again" with machine {
  daily = Order { ..weekly_top_up(90), every_days: 1 }
  orders: List<Order> = [daily, Order { ..daily, supplier: "Spot", top_up_to: 20 }]
  var site = bare_lab(10, Plan { name: "backup", orders, first_fill: march(8) })
  site.suppliers.push(Supplier {
    ..site.suppliers[0],
    name: "Spot",
    flask_litres: 30,
    price_per_litre: 60,
    lead_days: 1,
  })

  site.scenarios = [Scenario { name: "late", suppliers: ["Gasco"], late_days: 5 }]
  expect_output(
    site,
    "trace site.json --plan backup --scenario late",
    """
      Date        In flasks L  Gas L  Reserve days  Events
      2027-03-01          0.0    0.0            19  ordered 2 flasks from Gasco
      2027-03-05          0.0    0.0            15  ordered 1 flask from Spot
      2027-03-06         27.5    0.0            20  received 1 flask from Spot
      2027-03-08          0.0    0.0            22  shortage; NMR +21.6 L
      2027-03-09         52.0    0.0            48  ordered 1 flask from Spot; received 2 flasks from Gasco, 5 days late; NMR +34.4 L
      2027-03-10         78.5    0.0            48  ordered 1 flask from Gasco; received 1 flask from Spot

      Account                      Litres
      At the start                 60.000
      Bought                      160.000
      Total in                    220.000
      Liquid                      180.500
      Gas                           0.000
      Returned to suppliers         1.500
      Lost before the bag          38.000
      Lost as the bag overflowed    0.000
      Total accounted for         220.000

      Cost: 7,900.00
      Lowest reserve: 15 days
      Days with a magnet below its minimum: 0

      """,
  )
}

test "compare drops the plans that were only lucky" with machine {
  expect_output(
    lucky_lab,
    "compare site.json --runs 2",
    """
      2027-03-01 to 2027-04-29, 2 runs, seed 1

      Scenario: normal
                       Bought   Lost  Of which   Left  Reserve   Reserve  Idle  Failed  Worst
      Plan       Cost       L      L  overflow      L     days  at worst  days    runs    run
      daily   115,500   2,750  1,127         0  1,701     17.0        17   0.0       0      1
      lean     26,900     650    554         0    178     17.0        17   0.0       0      1
      steady   30,900     750    601         0    231     17.0        17   0.0       0      1
      thin     26,800     650    578         0    154     17.0        17   0.0       0      1

      Scenario: late
                       Bought   Lost  Of which   Left  Reserve   Reserve  Idle  Failed  Worst
      Plan       Cost       L      L  overflow      L     days  at worst  days    runs    run
      daily   106,050   2,525  1,003         0  1,601     12.0        12   3.0       0      1
      lean     16,400     400    408         0     80     12.0        12  30.5       0      1
      steady   26,650     650    573         0    159     12.0        12   2.0       0      1
      thin     22,550     550    523         0    111     12.0        12  10.5       0      1

      Figures are means over the runs. Reserve days is a run's lowest point. Idle days are days that
      experiments spent below their minimum. A run fails if a magnet falls below its own.

      lean misses max_idle_days in "late".
      Dropped: thin, which failed run 7 in "late".
      Dropped: steady, which failed run 7 in "late".
      Recommended: daily, the cheapest in normal supply of those with no failed run or missed limit.
      Its experiments fare worst in "late", with 3.0 idle days.

      """,
  )
}

test "compare confirms on just the runs that follow, and its CSV marks the confirmed plan"
    with machine {
  with_site(lucky_lab, () => {
    unconfirmed = run_command("compare site.json --runs 2 --confirm 4 --csv").stdout
    confirmed = run_command("compare site.json --runs 2 --confirm 5 --csv").stdout
    expect marked_plans(unconfirmed) == ["thin", "thin"]
    expect marked_plans(confirmed) == ["daily", "daily"]
    expect confirmed.replace(",yes", ",no") == unconfirmed.replace(",yes", ",no")
    expect run_command("compare site.json --confirm -1").stderr.contains("--confirm")
    expect run_command("compare --help").stdout.contains("(2000 by default)")
  })
}

fn marked_plans(sheet: Str) -> List<Text> {
  sheet.lines().filter(row => row.ends_with(",yes")).map(row => "{row.split(',').list()[1]}")
}

test "compare recommends nothing if every plan that passed is dropped" with machine {
  var site = lucky_lab
  site.plans = [site.plan("lean"), site.plan("thin")]
  with_site(site, () => {
    expect marked_plans(run_command("compare site.json --runs 2 --csv").stdout).is_empty()
    expect run_command("compare site.json --runs 2").stdout.ends_with("""

      lean misses max_idle_days in "late".
      Dropped: thin, which failed run 7 in "late".
      No plan is recommended: each had a failed run or missed a limit.

      """)
  })

  site.plans = [site.plan("thin")]
  with_site(site, () => {
    expect run_command("compare site.json --runs 2").stdout.ends_with("""

      Dropped: thin, which failed run 7 in "late".
      No plan is recommended: each let a magnet fall below its minimum in some run.

      """)
  })
}

const steady = Plan { name: "steady", orders: [weekly_top_up(90)] }

test "every command refuses a delivery on order after the last day" with machine {
  var site = bare_lab(42, steady)
  site.suppliers[0].on_order = [Expected { arrives: site.date(42), flasks: 2 }]
  expect_every_command_refuses(
    site,
    `supplier "Gasco": a delivery on order arrives after the last day, 2027-04-11`,
  )
}

test "every command refuses a mistyped year in any plan's order, or in its list" with machine {
  mistyped = Date { year: 2028, month: 3, day: 1 }
  order = Order { ..two_flasks, flasks: 1, vary: OrderLists { first: [march(1), mistyped] } }
  var site = bare_lab(42, steady)
  site.plans.push(Plan { name: "extra", orders: [order] })
  expect_every_command_refuses(
    site,
    `plan "extra", vary.first: an order on 2028-03-01 is after the last day, 2027-04-11`,
  )

  site.plans[1].orders = [Order { ..two_flasks, first: mistyped }]
  expect_every_command_refuses(
    site,
    `plan "extra": an order on 2028-03-01 is after the last day, 2027-04-11`,
  )
}

// Its dates are as late as they may be, and the magnet is tided over from Thursday to Sunday.
test "compare says that its plan needs fills on days off" with machine {
  order = Order { supplier: "Gasco", first: march(21), flasks: 1 }
  first_fill = Date { year: 2028, month: 3, day: 1 }
  var site = bare_lab(21, Plan { name: "p", orders: [order], first_fill })
  site.fill_days = [:monday]
  site.magnets[0] = Vessel {
    ..site.magnets[0],
    level: 100,
    boil_off_per_day: 8,
    fill_every_days: 28,
  }

  site.campus_flasks = [CampusFlasks { capacity: 1000, level: 1000, boil_off_per_day: 0 }]
  site.suppliers[0].on_order = [Expected { arrives: march(21), flasks: 2 }]
  expect_output(
    site,
    "compare site.json",
    """
      2027-03-01 to 2027-03-21, 200 runs, seed 1

      Scenario: normal
                   Bought  Lost  Of which   Left  Reserve   Reserve  Idle  Failed  Worst
      Plan   Cost       L     L  overflow      L     days  at worst  days    runs    run
      p     4,100     100   197         0  1,003     89.0        89   0.0       0      1

      Figures are means over the runs. Reserve days is a run's lowest point. Idle days are days that
      experiments spent below their minimum. A run fails if a magnet falls below its own.

      Recommended: p, the cheapest in normal supply of those with no failed run.
      It needs a fill on a day off in "normal", in 200 of 200 runs.

      """,
  )
}

test "search says in which scenarios its candidate needs fills on days off, and how often"
    with machine {
  order = Order {
    ..two_flasks,
    first: march(4),
    every_days: 7,
    vary: OrderLists { flasks: [1, 3] },
  }

  var site = bare_lab(28, Plan { name: "p", orders: [order] })
  site.fill_days = [:monday]
  site.magnets[0] = Vessel { ..site.magnets[0], level: 80, boil_off_per_day: 7, fill_every_days: 7 }
  site.experiments = [
    Vessel {
      ..site.magnets[0],
      name: "Rig",
      capacity: 30,
      level: 30,
      minimum: 10,
      boil_off_per_day: 2,
    },
  ]
  site.suppliers[0] = Supplier {
    ..site.suppliers[0],
    flask_litres: 70,
    lead_days: 1,
    on_hand: [40],
    delays: Delays { percent: 30, up_to_days: 3 },
  }

  site.scenarios = [
    Scenario { name: "late", late_days: 2 },
    Scenario { name: "later", late_days: 4 },
  ]
  expect_output(
    site,
    "search site.json --plan p --runs 10 --confirm 20",
    """
      2027-03-01 to 2027-03-28, 10 runs, seed 1

      Scenario: normal
                    Bought  Lost  Of which  Left  Reserve   Reserve  Idle  Failed  Worst
      Plan    Cost       L     L  overflow     L     days  at worst  days    runs    run
      p #0  21,660     532   341         0   335      7.9         7   0.0       0      7
      p #1  11,020     266   304         0   106      5.3         4  10.0       0      1

      Scenario: late
                    Bought  Lost  Of which  Left  Reserve   Reserve  Idle  Failed  Worst
      Plan    Cost       L     L  overflow     L     days  at worst  days    runs    run
      p #0  21,660     532   333         0   343      5.9         5   0.4       0      7
      p #1  11,020     266   299         0   112      3.6         2   9.9       0      3

      Scenario: later
                    Bought  Lost  Of which  Left  Reserve   Reserve  Idle  Failed  Worst
      Plan    Cost       L     L  overflow     L     days  at worst  days    runs    run
      p #0  17,100     420   330         0   234      3.9         3   8.9       0      7
      p #1   8,700     210   273         0    82      3.1         2  18.0       0      1

      Figures are means over the runs. Reserve days is a run's lowest point. Idle days are days that
      experiments spent below their minimum. A run fails if a magnet falls below its own.

      Tried 3 candidates: 0 had a failed run, 0 more missed a limit, and 3 passed.
      Recommended: p #1, with no failed run in 30 runs.
        order 1 flasks: 1
      Its experiments fare worst in "later", with 18.0 idle days.
      It needs a fill on a day off in "late", in 5 of 10 runs.
      It needs a fill on a day off in "later", in 10 of 10 runs.

      """,
  )
}

// Watches each run's days for a magnet that gets helium on a day off.
fn day_off_lines(site: Site, plan: Plan, runs: Int) -> List<Text> {
  var lines = List<Text>()
  for scenario in site.all_scenarios() {
    var tided_runs = Set<Int>()
    for number in 1..=runs {
      _ = forecast.run(site, plan, scenario, luck.draw(site, 1, number), (today, _) => {
        if not site.is_fill_day(today.date) and today.filled[..site.magnets.size].sum() > 0 {
          tided_runs.add(number)
        }
      })
    }

    if tided_runs.size > 0 {
      lines.push(
        "It needs a fill on a day off in \"{scenario.name}\", in {tided_runs.size} of {runs} runs."
      )
    }
  }

  lines
}

test "whatever is recommended, the report ends with just the fills on days off that it needs"
    with machine {
  command = each("compare site.json", `search site.json --plan "plan 1"`)
  var line_counts = Set<Int>()
  with_file([], () => {
    for seed in 0..200 {
      var site = campuses.with_days_off(seed)
      site.plans[0].vary.stagger_days = [0, 4]
      machine.write_file("site.json", json.encode(site))
      ended = run_command("{command} --runs 5 --confirm 3")
      expect ended.exit_code == 0

      searched = Candidates(site.plans[0])
      tried = site.plans + List.filled_by(3, number => searched.get(number).plan)
      chosen = tried.first_where(plan => ended.stdout.contains("Recommended: {plan.name},"))
      expected = if chosen is some(plan) { day_off_lines(site, plan, 5) } else { [] }
      expect ended.stdout.count("day off") == expected.size
      expect ended.stdout.trim_end().ends_with(expected.join("\n"))
      if chosen is not none { line_counts.add(expected.size) }
    }
  })

  expect line_counts == Set.of([0, 1, 2])
}

// The first day ends with 324 days of reserve, and the magnet is topped up on most of them.
test "a slow magnet stays cold for all its days of reserve" with machine {
  site = Site { ..lossy_site(325, 21, 0.01, 3), reserve_days: 365 }
  expect_output(
    site,
    "compare site.json --runs 1 --confirm 0",
    """
      2027-03-01 to 2028-01-19, 1 run, seed 1

      Scenario: normal
                  Bought  Lost  Of which  Left  Reserve   Reserve  Idle  Failed  Worst
      Plan  Cost       L     L  overflow     L     days  at worst  days    runs    run
      p        0       0     4         0    20      5.0         5   0.0       0      1

      Figures are means over the runs. Reserve days is a run's lowest point. Idle days are days that
      experiments spent below their minimum. A run fails if a magnet falls below its own.

      Recommended: p, the cheapest in normal supply of those with no failed run.

      """,
  )
}

test "a magnet that's tided over day after day gets its last day of reserve" with machine {
  site = Site { ..lossy_site(8, 100, 1, 8), start: march(2), reserve_days: 7, fill_days: [:monday] }
  expect_output(
    site,
    "trace site.json --plan p --csv",
    """
      date,reserve_days,bought,returned,leaked,overflowed,bag,cylinders,flasks,level of A
      2027-03-02,6,0.000,0.000,1.000,0.000,0.000,0.000,8.000,20.000
      2027-03-03,5,0.000,0.000,2.333,0.000,0.000,0.000,6.667,20.000
      2027-03-04,4,0.000,0.000,3.666,0.000,0.000,0.000,5.334,20.000
      2027-03-05,3,0.000,0.000,4.999,0.000,0.000,0.000,4.001,20.000
      2027-03-06,2,0.000,0.000,6.332,0.000,0.000,0.000,2.668,20.000
      2027-03-07,1,0.000,0.000,7.665,0.000,0.000,0.000,1.335,20.000
      2027-03-08,0,0.000,0.000,8.998,0.000,0.000,0.000,0.000,20.002
      2027-03-09,0,0.000,0.000,9.998,0.000,0.000,0.000,0.000,19.002

      """,
  )
}
