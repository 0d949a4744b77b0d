// Tries one plan on further runs, in case it was only lucky in the first ones.
import parallel
import ./comparison { RunCount }
import ./luck
import ./plans { Plan }
import ./sites { Site }

pub type ConfirmCount = Int where it >= 0

// `scenario` is a position among all the site's scenarios, of which the first is the normal one.
pub data Failure { run: RunCount, scenario: Size }

// Returns the position of the first scenario in which this run fails.
fn failing_scenario(site: Site, plan: Plan, seed: Int, number: RunCount) -> Size? {
  lucks = luck.draw(site, seed, number)
  site.all_scenarios().find_where(scenario => {
    comparison.outcome(site, plan, scenario, lucks).days_below_minimum > 0
  })
}

// The cores share this many runs at a time, so few are wasted after a failure.
const batch_size = 64

// Returns the earliest failure in the `count` runs that follow the first `runs`.
pub fn first_failure(
  site: Site,
  plan: Plan,
  seed: Int,
  runs: RunCount,
  count: ConfirmCount,
) -> Failure? {
  var done = 0
  while done < count {
    first = runs + done + 1
    batch = parallel.filled_by(min(batch_size, count - done), at => {
      failing_scenario(site, plan, seed, first + at)
    })

    for at, failed in batch {
      if failed is some(scenario) { return Failure { run: first + at, scenario } }
    }

    done += batch.size
  }

  none
}
