// The figures of many runs, added up.
import ./forecast { Run }
import ./sites { Site }
import ./units { Cents, Days }

// How near one run came to disaster.
pub data Danger { run: Int, days_below_minimum: Size, lowest_reserve: Days }

// Of two equally bad runs, the earlier one counts as the worse, so that the order in which the
// cores finish doesn't matter.
fn Danger.rank(self) -> (Int, Int, Int) { (-@days_below_minimum, @lowest_reserve, @run) }

// Some runs of one plan in one scenario, added up. Helium is in millilitres.
pub data Totals {
  runs: Size = 0,
  failed_runs: Size = 0,  // Those in which a magnet fell below its minimum.
  tided_runs: Size = 0,   // Those in which a magnet was tided over on a day off.
  cost: Cents = 0,
  bought: i128 = 0,
  lost: i128 = 0,
  overflowed: i128 = 0,  // This is part of what's lost.
  left: i128 = 0,        // Liquid and gas on campus at the end.
  lowest_reserve: Size = 0,
  idle_days: Size = 0,
  worst: Danger? = none,
}

pub fn Totals.of(site: Site, number: Int, run: Run) -> Totals {
  claim (result.failed_runs > 0) == (run.days_below_minimum > 0)

  Totals {
    runs: 1,
    failed_runs: if run.days_below_minimum > 0 { 1 } else { 0 },
    tided_runs: if run.days_tided_over > 0 { 1 } else { 0 },
    cost: run.cost(site),
    bought: run.stock.delivered.units,
    lost: run.stock.lost().units,
    overflowed: run.stock.overflowed.units,
    left: (run.stock.liquid() + run.stock.gas()).units,
    lowest_reserve: run.lowest_reserve,
    idle_days: run.idle_days,
    worst: Danger {
      run: number,
      days_below_minimum: run.days_below_minimum,
      lowest_reserve: run.lowest_reserve,
    },
  }
}

pub fn Totals.add(edit self, other: Totals) {
  claim @failed_runs == old @failed_runs + other.failed_runs

  @runs += other.runs
  @failed_runs += other.failed_runs
  @tided_runs += other.tided_runs
  @cost += other.cost
  @bought += other.bought
  @lost += other.lost
  @overflowed += other.overflowed
  @left += other.left
  @lowest_reserve += other.lowest_reserve
  @idle_days += other.idle_days
  if other.worst is some(rival) and (@worst.map(held => rival.rank() < held.rank()) else true) {
    @worst = rival
  }
}

// One plan's totals in each of the site's scenarios, of which the first is the normal one.
pub type Record = List<Totals>
