// Tries every plan against every scenario, many times over.
import parallel
import ./forecast { Run }
import ./luck
import ./sites { Site }
import ./units { Cents, Days, Litres }

pub type RunCount = Int where it >= 1

// How near one run came to disaster.
pub data Danger { run: Int, days_below_minimum: Size, lowest_reserve: Days }

// Of two equally bad runs, the earlier one counts as the worse, so that the order in which the
// cores finish doesn't matter.
fn Danger.rank(self) -> (Int, Int, Int) { (-@days_below_minimum, @lowest_reserve, @run) }

// Some runs of one plan in one scenario, added up. Helium is in millilitres.
pub data Totals {
  runs: Size = 0,
  failed_runs: Size = 0,  // Those in which a magnet fell below its minimum.
  cost: Cents = 0,
  bought: i128 = 0,
  lost: i128 = 0,
  overflowed: i128 = 0,  // This is part of what's lost.
  left: i128 = 0,        // Liquid and gas on campus at the end.
  lowest_reserve: Size = 0,
  idle_days: Size = 0,
  worst: Danger? = none,
}

fn Totals.of(site: Site, number: Int, run: Run) -> Totals {
  claim (result.failed_runs > 0) == (run.days_below_minimum > 0)

  Totals {
    runs: 1,
    failed_runs: if run.days_below_minimum > 0 { 1 } else { 0 },
    cost: run.cost(site),
    bought: run.stock.delivered.units,
    lost: run.stock.lost().units,
    overflowed: run.stock.overflowed.units,
    left: (run.stock.liquid() + run.stock.gas()).units,
    lowest_reserve: run.lowest_reserve,
    idle_days: run.idle_days,
    worst: Danger {
      run: number,
      days_below_minimum: run.days_below_minimum,
      lowest_reserve: run.lowest_reserve,
    },
  }
}

fn Totals.add(edit self, other: Totals) {
  claim @failed_runs == old @failed_runs + other.failed_runs

  @runs += other.runs
  @failed_runs += other.failed_runs
  @cost += other.cost
  @bought += other.bought
  @lost += other.lost
  @overflowed += other.overflowed
  @left += other.left
  @lowest_reserve += other.lowest_reserve
  @idle_days += other.idle_days
  if other.worst is some(rival) and (@worst.map(held => rival.rank() < held.rank()) else true) {
    @worst = rival
  }
}

// One plan's totals in each of the site's scenarios, of which the first is the normal one.
pub type Record = List<Totals>

// Returns a record for each plan. Runs are numbered from 1.
pub fn compare(site: Site, seed: Int, runs: RunCount) -> List<Record> {
  scenarios = site.all_scenarios()
  parallel.fold(
    runs,
    16,
    List.filled(site.plans.size, List.filled(scenarios.size, Totals {})),
    (edit records, index) => {
      lucks = luck.draw(site, seed, index + 1)
      for plan_at, plan in site.plans {
        for scenario_at, scenario in scenarios {
          run = forecast.run(site, plan, scenario, lucks, (_, _) => {})
          records[plan_at][scenario_at].add(Totals.of(site, index + 1, run))
        }
      }
    },
    (edit records, take part) => {
      for plan_at, record in part {
        for scenario_at, totals in record { records[plan_at][scenario_at].add(totals) }
      }
    },
  )
}

spec fn never_failed(record: [Totals]) -> Bool {
  every totals in record { totals.failed_runs == 0 }
}

// Of the plans that never let a magnet fall below its minimum, returns the position of the one
// that's cheapest in the normal scenario. A ration lowers the bill, so the others' costs would
// mislead.
pub fn recommend(records: [Record]) -> Size? {
  require records.all(record => record.size > 0)
  claim if result is some(chosen) { chosen < records.size and never_failed(records[chosen]) }
  claim every record in records {
    if never_failed(record) {
      result is some(chosen) and records[chosen][0].cost <= record[0].cost
    }
  }

  var best: Size? = none
  for at, record in records {
    if record.any(totals => totals.failed_runs > 0) { continue }
    if best is some(held) and records[held][0].cost <= record[0].cost { continue }
    best = at
  }

  best
}
