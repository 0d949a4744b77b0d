// Tries the plans that pass on further runs, in case they were only lucky in the first ones.
import parallel
import ./luck
import ./plans { Plan }
import ./ranking { is_ahead, passes }
import ./sites { Site, every_scenario }
import ./totals { Record }
import ./trials { RunCount, stays_cold }

pub type ConfirmCount = Int where it >= 0

// `scenario` is a position among all the site's scenarios, of which the first is the normal one.
pub data Failure { run: RunCount, scenario: Size }

// Whether this run keeps every magnet at its minimum or above, in every scenario.
pub spec fn survives(site: Site, plan: Plan, seed: Int, number: RunCount) -> Bool {
  every scenario in every_scenario(site) { stays_cold(site, plan, scenario, seed, number) }
}

// The same, for each run after number `from`, up to number `to`.
pub spec fn survives_all(site: Site, plan: Plan, seed: Int, from: Int, to: Int) -> Bool {
  every number: RunCount {
    if from < number <= to { survives(site, plan, seed, number) }
  }
}

spec fn fails_first_in(site: Site, plan: Plan, seed: Int, number: RunCount, at: Size) -> Bool {
  at < every_scenario(site).size
    and not stays_cold(site, plan, every_scenario(site)[at], seed, number)
    and every earlier in 0..at {
      stays_cold(site, plan, every_scenario(site)[earlier], seed, number)
    }
}

// Whether this is the first thing that goes wrong after run number `from`, up to number `to`.
pub spec fn is_earliest(
  failure: Failure,
  site: Site,
  plan: Plan,
  seed: Int,
  from: Int,
  to: Int,
) -> Bool {
  from < failure.run <= to
    and fails_first_in(site, plan, seed, failure.run, failure.scenario)
    and survives_all(site, plan, seed, from, failure.run - 1)
}

// Returns the position of the first scenario in which this run fails.
fn failing_scenario(site: Site, plan: Plan, seed: Int, number: RunCount) -> Size? {
  claim if result is some(at) {
    fails_first_in(site, plan, seed, number, at)
  } else {
    survives(site, plan, seed, number)
  }

  lucks = luck.draw(site, seed, number)
  site.all_scenarios().find_where(scenario => {
    trials.outcome(site, plan, scenario, lucks).days_below_minimum > 0
  })
}

// The cores share this many runs at a time, so few are wasted after a failure.
const batch_size = 64

// Returns the earliest failure in the `count` runs that follow the first `runs`.
pub fn first_failure(
  site: Site,
  plan: Plan,
  seed: Int,
  runs: RunCount,
  count: ConfirmCount,
) -> Failure? {
  claim if result is some(failure) {
    is_earliest(failure, site, plan, seed, runs, runs + count)
  } else {
    survives_all(site, plan, seed, runs, runs + count)
  }

  var done = 0
  while done < count {
    // The batches leave no gaps, so the first failure in this one is the earliest of all.
    invariant 0 <= done <= count and survives_all(site, plan, seed, runs, runs + done)

    first = runs + done + 1
    batch = parallel.filled_by(min(batch_size, count - done), at => {
      failing_scenario(site, plan, seed, first + at)
    })

    for at, failed in batch {
      if failed is some(scenario) { return Failure { run: first + at, scenario } }
    }

    done += batch.size
  }

  none
}

// A plan that passed, and then failed a confirming run. `plan` is its position in the site.
pub data Dropped { plan: Size, failure: Failure }

pub data Choice { passed: Size, dropped: List<Dropped>, recommended: Size? }

// If none is recommended, every plan comes before the choice.
pub spec fn is_before_choice(records: [Record], number: Int, recommended: Size?) -> Bool {
  if recommended is some(chosen) { is_ahead(records, number, chosen) }
}

// Takes the site's plans that pass, cheapest first, until one survives the confirming runs.
pub fn choose(
  site: Site,
  records: [Record],
  seed: Int,
  runs: RunCount,
  confirm: ConfirmCount,
) -> Choice {
  proved require records.size == site.plans.size
  claim if result.recommended is some(chosen) {
    chosen < records.size
      and passes(site, records[chosen])
      and survives_all(site, site.plans[chosen], seed, runs, runs + confirm)
  }

  // One that passes is passed over only if it's dropped, and it's dropped only for a real failure.
  claim every number, record in records {
    if passes(site, record) and is_before_choice(records, number, result.recommended) {
      any dropped in result.dropped { dropped.plan == number }
    }
  }

  claim every dropped in result.dropped {
    dropped.plan < records.size
      and is_earliest(dropped.failure, site, site.plans[dropped.plan], seed, runs, runs + confirm)
  }

  passing = ranking.cheapest_first(site, records)
  var dropped = List<Dropped>()
  for plan in passing {
    failure = first_failure(site, site.plans[plan], seed, runs, confirm)
      else return Choice { passed: passing.size, dropped, recommended: plan }
    dropped.push(Dropped { plan, failure })
  }

  Choice { passed: passing.size, dropped, recommended: none }
}
