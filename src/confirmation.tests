import ./samples { finished_run, small_file }
import ./scenarios { Scenario }
import ./suppliers { Delays }

// Its first plan fails about one run in fifty, and sometimes only in the later scenarios.
fn risky_site() -> Site {
  var site = sites.read(small_file)
  site.suppliers[0].delays = Delays { percent: 3, up_to_days: 3 }
  site.scenarios.push(Scenario { ..site.scenarios[0], name: "late again" })
  site
}

fn failures(site: Site, last_run: Int) -> List<Failure> {
  var found = List<Failure>()
  for run in 1..=last_run {
    for at, scenario in site.all_scenarios() {
      ended = finished_run(site, site.plans[0], scenario, 3, run)
      if ended.days_below_minimum > 0 { found.push(Failure { run, scenario: at }) }
    }
  }

  found
}

// Starting from each run puts a failure at each end of a batch, and just outside the runs asked
// for.
test "the earliest failure in just the runs that follow is found, with its first scenario" {
  site = risky_site()
  known = failures(site, 500)
  var seen = Set<(Int, Int)>()  // How far each failure was into the runs, and its scenario.
  for runs in 1..=300 {
    next = known.first_where(failure => failure.run > runs) else panic("a later run fails")
    distance = next.run - runs
    expect first_failure(site, site.plans[0], 3, runs, distance - 1) is none
    expect first_failure(site, site.plans[0], 3, runs, distance) == next
    expect first_failure(site, site.plans[0], 3, runs, Int.max_value()) == next
    seen.add((distance, next.scenario))
  }

  expect seen.any(pair => pair.0 == batch_size + 1)
  expect seen.has((1, 0)) and seen.has((1, 1))
}
