// The files and options that are refused, and those that only just aren't.
import time { Date }
import server/scenarios as machine { run_command }
import ./labs {
  bare_lab, campus_flask, lab_with, magnet, march, two_flasks, unpiped_nmr, waiting_site, weekly,
  weekly_top_up,
}
import ../comparison
import ../main { expect_output, refused, with_file, with_site }
import ../plans { Plan, PlanLists }
import ../report
import ../samples { lab_file, small_file }
import ../scenarios { Scenario }
import ../sites { Site }
import ../suppliers { Expected, Order, OrderLists }
import ../units { Litres }
import ../vessels { Vessel }

// `search` and `trace` are given the site's first plan, which needn't be the one at fault.
fn expect_every_command_refuses(site: Site, message: Str) {
  plan = site.plans[0].name
  with_site(site, () => {
    expect run_command("compare site.json") == refused(message)
    expect run_command("search site.json --plan {plan}") == refused(message)
    expect run_command("trace site.json --plan {plan}") == refused(message)
  })
}

fn site_with_scenario(take scenario: Scenario) -> Site {
  Site { ..waiting_site(7, [magnet("A", 300)], [campus_flask(250)]), scenarios: [scenario] }
}

const steady = Plan { name: "steady", orders: [weekly_top_up(90)] }

test "a missing file, a wrong site or a wrong option exits with 2" with machine {
  with_file(small_file.replace(`"rig"`, `"nmr"`), () => {
    expect run_command("compare x") == refused(`"x": no such file or folder`)
    expect run_command("compare site.json") == refused(`two vessels are named "nmr"`)
    expect run_command("compare site.json --runs 0").exit_code == 2
    expect run_command("--help").stdout.contains("usage")
  })
}

test "a damaged site file is refused or forecast, and never crashes" (
  position: u16,
  new_byte: u8?,
) {
  var file = copy small_file
  index = Int(position) % file.size
  if new_byte is some(byte) { file[index] = byte } else { file.truncate(index) }
  site = sites.read(file) catch _ { return }
  _ = report.of_comparison(comparison.run(site, 1, 1, 1))
}

test "every command refuses an empty fill_days, or a wrong name in it" with machine {
  command =
    each("compare site.json", "trace site.json --plan weekly", "search site.json --plan weekly")
  with_file(
    lab_file.replace(
      `"days"`,
      each(`"fill_days": [], "days"`, `"fill_days": ["Monday", "Sat"], "days"`),
    ),
    () => {
      ended = run_command(command)
      expect ended.exit_code == 2 and ended.stdout == "" and ended.stderr.contains("fill_days")
    },
  )
}

test "every command refuses a magnet that wouldn't last a day from full" with machine {
  var site = bare_lab(42, Plan { name: "p", orders: [] })
  site.magnets.push(Vessel {
    ..unpiped_nmr,
    name: "Thirsty",
    capacity: 30,
    level: 30,
    boil_off_per_day: 10.001,
  })

  expect_every_command_refuses(
    site,
    `magnet "Thirsty" would fall below its minimum within a day of being filled`,
  )
}

test "last year's outage is refused" with machine {
  outage = Scenario {
    name: "outage",
    from: Date { year: 2026, month: 4, day: 1 },
    until: Date { year: 2027, month: 2, day: 28 },
    flasks_per_month: 0,
  }

  expect_every_command_refuses(
    site_with_scenario(outage),
    `scenario "outage": until is before the start, 2027-03-01`,
  )
}

test "a scenario that begins after the last day is refused" with machine {
  later = Scenario { name: "later", from: march(8), flasks_per_month: 0 }
  expect_every_command_refuses(
    site_with_scenario(later),
    `scenario "later": from is after the last day, 2027-03-07`,
  )
}

test "a scenario with no suppliers is refused" with machine {
  strike = Scenario { name: "strike", suppliers: [], flasks_per_month: 0 }
  expect_every_command_refuses(site_with_scenario(strike), `scenario "strike": suppliers is empty`)
}

test "one day of overlap is enough for a scenario, even if no order falls in it" with machine {
  var site = waiting_site(2, [magnet("A", 94), magnet("B", 90)], [campus_flask(15)])
  site.scenarios = [
    Scenario { name: "ending", until: site.start, flasks_per_month: 0 },
    Scenario { name: "beginning", from: site.date(1), flasks_per_month: 0 },
  ]
  expect_output(
    site,
    "trace site.json --plan wait --csv",
    """
      date,reserve_days,bought,returned,leaked,overflowed,bag,cylinders,flasks,level of A,level of B
      2027-03-01,0,0.000,0.000,4.000,0.000,0.000,0.000,0.000,95.000,100.000
      2027-03-02,0,0.000,0.000,8.000,0.000,0.000,0.000,0.000,93.000,98.000

      """,
  )
}

test "every command refuses a delivery on order after the last day" with machine {
  var site = bare_lab(42, steady)
  site.suppliers[0].on_order = [Expected { arrives: site.date(42), flasks: 2 }]
  expect_every_command_refuses(
    site,
    `supplier "Gasco": a delivery on order arrives after the last day, 2027-04-11`,
  )
}

test "every command refuses a mistyped year in any plan's order, or in its list" with machine {
  mistyped = Date { year: 2028, month: 3, day: 1 }
  order = Order { ..two_flasks, flasks: 1, vary: OrderLists { first: [march(1), mistyped] } }
  var site = bare_lab(42, steady)
  site.plans.push(Plan { name: "extra", orders: [order] })
  expect_every_command_refuses(
    site,
    `plan "extra", vary.first: an order on 2028-03-01 is after the last day, 2027-04-11`,
  )

  site.plans[1].orders = [Order { ..two_flasks, first: mistyped }]
  expect_every_command_refuses(
    site,
    `plan "extra": an order on 2028-03-01 is after the last day, 2027-04-11`,
  )
}

test "every command refuses a wrong value in any plan's list" with machine {
  order = Order { ..two_flasks, vary: OrderLists { flasks: [1, 5] } }
  var site = lab_with(Plan { name: "bulk", orders: [order] })
  message = `plan "bulk", vary.flasks: "Gasco" takes orders for 1 to 4 flasks`
  expect_every_command_refuses(site, message)

  site.plans.insert(0, weekly)
  expect_every_command_refuses(site, message)
}

test "search refuses a plan with no lists or 10,001 combinations, and a wrong option" with machine {
  order = Order {
    ..weekly_top_up(100),
    vary: OrderLists {
      every_days: List.filled_by(73, at => at + 1),
      top_up_to: List.filled_by(137, at => Litres.units(at * 1000)),
    },
  }

  var site = lab_with(Plan { name: "wide", orders: [order] })
  site.plans.push(Plan { name: "plain", orders: [] })
  with_site(site, () => {
    expect run_command("search site.json --plan wide")
      == refused(`plan "wide" has over 10,000 combinations`)
    expect run_command("search site.json --plan plain")
      == refused(`plan "plain" has no lists to vary`)
    expect run_command("search site.json --plan x")
      == refused(`no plan is named "x". The site has: wide, plain`)
    expect run_command("search site.json --plan wide --confirm -1").stderr.contains("--confirm")

    // The other commands have no such limit.
    expect run_command("compare site.json --runs 1").exit_code == 0
    expect run_command("trace site.json --plan wide --candidate 10001").exit_code == 0
  })
}

test "trace refuses a candidate that the plan doesn't have" with machine {
  with_file(lab_file, () => {
    expect run_command("trace site.json --plan weekly --candidate 12").exit_code == 0
    expect run_command("trace site.json --plan weekly --candidate 13")
      == refused(`plan "weekly" has no candidate 13. Its last is 12`)
    expect run_command("trace site.json --plan lean --candidate 1")
      == refused(`plan "lean" has no candidate 1. Its last is 0`)
    expect run_command("trace site.json --plan weekly --candidate -1").exit_code == 2
  })
}

test "a plan that varies only its stagger has a candidate for each value, and no more"
    with machine {
  plan = Plan { name: "p", orders: [weekly_top_up(90)], vary: PlanLists { stagger_days: [0, 3] } }
  with_site(bare_lab(42, plan), () => {
    expect run_command("trace site.json --plan p --candidate 3")
      == refused(`plan "p" has no candidate 3. Its last is 2`)
  })
}
