// Tries every plan against every scenario, many times over.
import parallel
import ./forecast { Run }
import ./limits { Limit, Limits }
import ./luck { Luck }
import ./plans { Plan }
import ./scenarios { Scenario }
import ./sites { Site }
import ./units { Cents, Days, Litres, Name }

pub type RunCount = Int where it >= 1

// How near one run came to disaster.
pub data Danger { run: Int, days_below_minimum: Size, lowest_reserve: Days }

// Of two equally bad runs, the earlier one counts as the worse, so that the order in which the
// cores finish doesn't matter.
fn Danger.rank(self) -> (Int, Int, Int) { (-@days_below_minimum, @lowest_reserve, @run) }

// Some runs of one plan in one scenario, added up. Helium is in millilitres.
pub data Totals {
  runs: Size = 0,
  failed_runs: Size = 0,  // Those in which a magnet fell below its minimum.
  tided_runs: Size = 0,   // Those in which a magnet was tided over on a day off.
  cost: Cents = 0,
  bought: i128 = 0,
  lost: i128 = 0,
  overflowed: i128 = 0,  // This is part of what's lost.
  left: i128 = 0,        // Liquid and gas on campus at the end.
  lowest_reserve: Size = 0,
  idle_days: Size = 0,
  worst: Danger? = none,
}

fn Totals.of(site: Site, number: Int, run: Run) -> Totals {
  claim (result.failed_runs > 0) == (run.days_below_minimum > 0)

  Totals {
    runs: 1,
    failed_runs: if run.days_below_minimum > 0 { 1 } else { 0 },
    tided_runs: if run.days_tided_over > 0 { 1 } else { 0 },
    cost: run.cost(site),
    bought: run.stock.delivered.units,
    lost: run.stock.lost().units,
    overflowed: run.stock.overflowed.units,
    left: (run.stock.liquid() + run.stock.gas()).units,
    lowest_reserve: run.lowest_reserve,
    idle_days: run.idle_days,
    worst: Danger {
      run: number,
      days_below_minimum: run.days_below_minimum,
      lowest_reserve: run.lowest_reserve,
    },
  }
}

fn Totals.add(edit self, other: Totals) {
  claim @failed_runs == old @failed_runs + other.failed_runs

  @runs += other.runs
  @failed_runs += other.failed_runs
  @tided_runs += other.tided_runs
  @cost += other.cost
  @bought += other.bought
  @lost += other.lost
  @overflowed += other.overflowed
  @left += other.left
  @lowest_reserve += other.lowest_reserve
  @idle_days += other.idle_days
  if other.worst is some(rival) and (@worst.map(held => rival.rank() < held.rank()) else true) {
    @worst = rival
  }
}

// One plan's totals in each of the site's scenarios, of which the first is the normal one.
pub type Record = List<Totals>

// One run of one plan in one scenario, with nobody watching its days.
pub fn outcome(site: Site, plan: Plan, scenario: Scenario, lucks: [Luck]) -> Run {
  claim forecast.run(site, plan, scenario, lucks) returned result

  forecast.run(site, plan, scenario, lucks, (_, _) => {})
}

// Whether a plan keeps every magnet at its minimum or above in this run. The run's luck comes from
// the site, the seed and the number alone, so it's the same for every plan and scenario.
pub spec fn stays_cold(
  site: Site,
  plan: Plan,
  scenario: Scenario,
  seed: Int,
  number: RunCount,
) -> Bool {
  if luck.draw(site, seed, number) returns lucks {
    if outcome(site, plan, scenario, lucks) returns run { run.days_below_minimum == 0 }
  }
}

// Normal supply, and then the site's own scenarios.
pub spec fn every_scenario(site: Site) -> [Scenario] {
  [Scenario { ..scenarios.normal, limits: site.limits }] + site.scenarios
}

spec fn has_shape(records: [Record], site: Site) -> Bool {
  records.size == site.plans.size
    and every record in records { record.size == site.scenarios.size + 1 }
}

// How many of the runs after number `from`, up to number `to`, let a magnet fall below its minimum.
spec fn failures(site: Site, plan: Plan, scenario: Scenario, seed: Int, from: Int, to: Int) -> Int {
  range_list(from, to).count(index => {
    0 <= index < Int.max_value() and not stays_cold(site, plan, scenario, seed, index + 1)
  })
}

// Whether each plan's record counts just those failures, in normal supply and in each scenario.
spec fn counts_failures(records: [Record], site: Site, seed: Int, from: Int, to: Int) -> Bool {
  has_shape(records, site) and every plan_at, plan in site.plans {
    every at, scenario in every_scenario(site) {
      records[plan_at][at].failed_runs == failures(site, plan, scenario, seed, from, to)
    }
  }
}

fn no_runs(site: Site) -> List<Record> {
  List.filled(site.plans.size, List.filled(site.scenarios.size + 1, Totals {}))
}

fn one_run(site: Site, seed: Int, number: RunCount) -> List<Record> {
  claim counts_failures(result, site, seed, number - 1, number)

  lucks = luck.draw(site, seed, number)
  choices = site.all_scenarios()
  site.plans.map(plan => {
    choices.map(scenario => Totals.of(site, number, outcome(site, plan, scenario, lucks)))
  })
}

fn add_records(edit records: [Record], more: [Record]) {
  proved require records.size == more.size,
    every at, record in records { record.size == more[at].size }
  claim every plan_at, record in records {
    record.size == more[plan_at].size and every at, totals in record {
      totals.failed_runs == (old records)[plan_at][at].failed_runs + more[plan_at][at].failed_runs
    }
  }

  for plan_at, edit record in records {
    for at, edit totals in record { totals.add(more[plan_at][at]) }
  }
}

// Adds up the runs after number `from`, up to number `to`.
fn some_runs(site: Site, seed: Int, from: Int, to: Int) -> List<Record> {
  proved require 0 <= from <= to
  claim counts_failures(result, site, seed, from, to)

  var records = no_runs(site)
  for done in from..to {
    invariant counts_failures(records, site, seed, from, done)

    add_records(edit records, one_run(site, seed, done + 1))
  }

  records
}

const part_count = 16

// How many of the runs come before this part's.
fn runs_before(part: Int, runs: RunCount) -> Int {
  proved require 0 <= part <= part_count

  Int(i128(runs) * part / part_count)
}

// Returns a record for each plan. Runs are numbered from 1.
pub fn compare(site: Site, seed: Int, runs: RunCount) -> List<Record> {
  claim counts_failures(result, site, seed, 0, runs)

  parts = parallel.filled_by(part_count, at => {
    some_runs(site, seed, runs_before(at, runs), runs_before(at + 1, runs))
  })

  var records = no_runs(site)
  for at, more in parts {
    invariant counts_failures(records, site, seed, 0, runs_before(at, runs))

    add_records(edit records, more)
  }

  records
}

spec fn never_failed(record: [Totals]) -> Bool {
  every totals in record { totals.failed_runs == 0 }
}

pub fn has_failed_run(record: [Totals]) -> Bool { record.any(totals => totals.failed_runs > 0) }

spec fn meets(totals: Totals, given: Limits) -> Bool {
  not (given.max_idle_days is some(most) and totals.idle_days > most * totals.runs)
    and not (given.min_reserve_days is some(days)
      and totals.worst is some(worst)
      and worst.lowest_reserve < days)
    and not (given.min_left is some(least) and totals.left < least.units * totals.runs)
}

// The site's limits are for normal supply, and each scenario's are for it alone.
spec fn meets_all(site: Site, record: [Totals]) -> Bool {
  record.size > site.scenarios.size
    and meets(record[0], site.limits)
    and every at, scenario in site.scenarios { meets(record[at + 1], scenario.limits) }
}

pub spec fn passes(site: Site, record: [Totals]) -> Bool {
  never_failed(record) and meets_all(site, record)
}

// A mean is judged by its total, so that nothing is rounded.
fn Totals.misses(self, limit: Limit, given: Limits) -> Bool {
  runs = i128(@runs)
  match limit {
    :max_idle_days => given.max_idle_days is some(most) and @idle_days > runs * most
    :min_reserve_days => {
      least = given.min_reserve_days else return false
      worst = @worst else panic("there's at least one run")
      worst.lowest_reserve < least
    }
    :min_left => given.min_left is some(least) and @left < runs * least.units
  }
}

pub data Miss { scenario: Name, limit: Limit }

// Lists the limits that a plan missed, by scenario and then by limit.
pub fn misses(site: Site, record: [Totals]) -> List<Miss> {
  claim result.is_empty() == meets_all(site, record)

  var found = List<Miss>()
  for at, scenario in site.all_scenarios() {
    invariant at <= record.size
    invariant found.is_empty()
      == every done in 0..at { meets(record[done], every_scenario(site)[done].limits) }

    for limit in Limit.all {
      if record[at].misses(limit, scenario.limits) {
        found.push(Miss { scenario: scenario.name, limit })
      }
    }
  }

  found
}

// Whether one plan is cheaper in normal supply than another, or costs the same and is listed first.
pub spec fn is_ahead(records: [Record], one: Int, other: Int) -> Bool {
  records[one][0].cost < records[other][0].cost
    or (records[one][0].cost == records[other][0].cost and one < other)
}

// Returns the positions of the plans that pass: those with no failed run and no missed limit. The
// cheapest in the normal scenario comes first. A ration lowers the bill, so the others' costs would
// mislead.
pub fn ranking(site: Site, records: [Record]) -> List<Size> {
  claim every at in result { at < records.size and passes(site, records[at]) }
  claim every at, record in records {
    if passes(site, record) { result.has(at) }
  }

  claim every later in 0..result.size {
    every earlier in 0..later { not is_ahead(records, result[later], result[earlier]) }
  }

  var passing = List<Size>()
  for at, record in records {
    if not has_failed_run(record) and misses(site, record).is_empty() { passing.push(at) }
  }

  passing.sorted_by(at => (records[at][0].cost, at))
}

proof fn a_failure_is_counted(
  site: Site,
  plan: Plan,
  scenario: Scenario,
  seed: Int,
  runs: Int,
  number: RunCount,
) {
  about failures(site, plan, scenario, seed, 0, runs),
    stays_cold(site, plan, scenario, seed, number)
  claim if number <= runs and failures(site, plan, scenario, seed, 0, runs) == 0 {
    stays_cold(site, plan, scenario, seed, number)
  }
}
