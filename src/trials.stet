// Tries every plan against every scenario, many times over.
import parallel
import ./forecast { Run }
import ./luck { Luck }
import ./plans { Plan }
import ./scenarios { Scenario }
import ./sites { Site, every_scenario }
import ./totals { Record, Totals }

pub type RunCount = Int where it >= 1

// One run of one plan in one scenario, with nobody watching its days.
pub fn outcome(site: Site, plan: Plan, scenario: Scenario, lucks: [Luck]) -> Run {
  claim forecast.run(site, plan, scenario, lucks) returned result

  forecast.run(site, plan, scenario, lucks, (_, _) => {})
}

// Whether a plan keeps every magnet at its minimum or above in this run. The run's luck comes from
// the site, the seed and the number alone, so it's the same for every plan and scenario.
pub spec fn stays_cold(
  site: Site,
  plan: Plan,
  scenario: Scenario,
  seed: Int,
  number: RunCount,
) -> Bool {
  if luck.draw(site, seed, number) returns lucks {
    if outcome(site, plan, scenario, lucks) returns run { run.days_below_minimum == 0 }
  }
}

spec fn has_shape(records: [Record], site: Site) -> Bool {
  records.size == site.plans.size
    and every record in records { record.size == site.scenarios.size + 1 }
}

// How many of the runs after number `from`, up to number `to`, let a magnet fall below its minimum.
spec fn failures(site: Site, plan: Plan, scenario: Scenario, seed: Int, from: Int, to: Int) -> Int {
  range_list(from, to).count(index => {
    0 <= index < Int.max_value() and not stays_cold(site, plan, scenario, seed, index + 1)
  })
}

// Whether each plan's record counts just those failures, in normal supply and in each scenario.
spec fn counts_failures(records: [Record], site: Site, seed: Int, from: Int, to: Int) -> Bool {
  has_shape(records, site) and every plan_at, plan in site.plans {
    every at, scenario in every_scenario(site) {
      records[plan_at][at].failed_runs == failures(site, plan, scenario, seed, from, to)
    }
  }
}

fn no_runs(site: Site) -> List<Record> {
  List.filled(site.plans.size, List.filled(site.scenarios.size + 1, Totals {}))
}

fn one_run(site: Site, seed: Int, number: RunCount) -> List<Record> {
  claim counts_failures(result, site, seed, number - 1, number)

  lucks = luck.draw(site, seed, number)
  choices = site.all_scenarios()
  site.plans.map(plan => {
    choices.map(scenario => Totals.of(site, number, outcome(site, plan, scenario, lucks)))
  })
}

fn add_records(edit records: [Record], more: [Record]) {
  proved require records.size == more.size,
    every at, record in records { record.size == more[at].size }
  claim every plan_at, record in records {
    record.size == more[plan_at].size and every at, totals in record {
      totals.failed_runs == (old records)[plan_at][at].failed_runs + more[plan_at][at].failed_runs
    }
  }

  for plan_at, edit record in records {
    for at, edit totals in record { totals.add(more[plan_at][at]) }
  }
}

// Adds up the runs after number `from`, up to number `to`.
fn some_runs(site: Site, seed: Int, from: Int, to: Int) -> List<Record> {
  proved require 0 <= from <= to
  claim counts_failures(result, site, seed, from, to)

  var records = no_runs(site)
  for done in from..to {
    invariant counts_failures(records, site, seed, from, done)

    add_records(edit records, one_run(site, seed, done + 1))
  }

  records
}

const part_count = 16

// How many of the runs come before this part's.
fn runs_before(part: Int, runs: RunCount) -> Int {
  proved require 0 <= part <= part_count

  Int(i128(runs) * part / part_count)
}

// Returns a record for each plan. Runs are numbered from 1.
pub fn run_all(site: Site, seed: Int, runs: RunCount) -> List<Record> {
  claim counts_failures(result, site, seed, 0, runs)

  parts = parallel.filled_by(part_count, at => {
    some_runs(site, seed, runs_before(at, runs), runs_before(at + 1, runs))
  })

  var records = no_runs(site)
  for at, more in parts {
    invariant counts_failures(records, site, seed, 0, runs_before(at, runs))

    add_records(edit records, more)
  }

  records
}

// The records only count failures, while the claims on a recommendation are about each run. This
// joins the two: if none was counted, then every run stayed cold. Nothing calls it, since `about`
// has the prover use it wherever both of those terms come up.
proof fn a_failure_is_counted(
  site: Site,
  plan: Plan,
  scenario: Scenario,
  seed: Int,
  runs: Int,
  number: RunCount,
) {
  about failures(site, plan, scenario, seed, 0, runs),
    stays_cold(site, plan, scenario, seed, number)
  claim if number <= runs and failures(site, plan, scenario, seed, 0, runs) == 0 {
    stays_cold(site, plan, scenario, seed, number)
  }
}
