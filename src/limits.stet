// What the campus asks of a plan, beyond keeping its magnets cold, and whether it gets it.
import ./sites { Site, every_scenario }
import ./totals { Totals }
import ./units { Amount, Name }

// This has no upper bound, since idle days are added up over all the experiments.
type DayCount = Int where it >= 0

// The limits for one scenario.
pub data Limits {
  max_idle_days: DayCount? = none,     // For the mean idle days.
  min_reserve_days: DayCount? = none,  // For the reserve at worst.
  min_left: Amount? = none,            // For the mean that's left.
}

// Misses are listed in this order, and by these names.
pub type Limit = max_idle_days | min_reserve_days | min_left

spec fn meets(totals: Totals, given: Limits) -> Bool {
  not (given.max_idle_days is some(most) and totals.idle_days > most * totals.runs)
    and not (given.min_reserve_days is some(days)
      and totals.worst is some(worst)
      and worst.lowest_reserve < days)
    and not (given.min_left is some(least) and totals.left < least.units * totals.runs)
}

// The site's limits are for normal supply, and each scenario's are for it alone.
pub spec fn meets_all(site: Site, record: [Totals]) -> Bool {
  record.size > site.scenarios.size
    and meets(record[0], site.limits)
    and every at, scenario in site.scenarios { meets(record[at + 1], scenario.limits) }
}

// A mean is judged by its total, so that nothing is rounded.
fn is_missed(limit: Limit, given: Limits, totals: Totals) -> Bool {
  runs = i128(totals.runs)
  match limit {
    :max_idle_days => given.max_idle_days is some(most) and totals.idle_days > runs * most
    :min_reserve_days => {
      least = given.min_reserve_days else return false
      worst = totals.worst else panic("there's at least one run")
      worst.lowest_reserve < least
    }
    :min_left => given.min_left is some(least) and totals.left < runs * least.units
  }
}

pub data Miss { scenario: Name, limit: Limit }

// Lists the limits that a plan missed, by scenario and then by limit.
pub fn misses(site: Site, record: [Totals]) -> List<Miss> {
  claim result.is_empty() == meets_all(site, record)

  var found = List<Miss>()
  for at, scenario in site.all_scenarios() {
    invariant at <= record.size
    invariant found.is_empty()
      == every done in 0..at { meets(record[done], every_scenario(site)[done].limits) }

    for limit in Limit.all {
      if is_missed(limit, scenario.limits, record[at]) {
        found.push(Miss { scenario: scenario.name, limit })
      }
    }
  }

  found
}
