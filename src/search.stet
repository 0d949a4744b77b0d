// Finds the cheapest of a plan's candidates that serves the campus, and wasn't just lucky.
import ./candidates { Candidates, Setting }
import ./comparison { Record, RunCount }
import ./confirmation { ConfirmCount, Failure }
import ./plans { Plan }
import ./sites { Invalid, Site }

const max_combinations = 10_000

// A candidate that passed, and then failed a confirming run.
pub data Dropped { candidate: Size, failure: Failure }

pub data Choice { passed: Size, dropped: List<Dropped>, recommended: Size? }

// A candidate's number is its position in `site.plans`, `settings` and `records`.
pub data Search {
  site: Site,  // Its plans are the candidates.
  settings: List<List<Setting>>,
  records: List<Record>,
  choice: Choice,
}

pub fn run(site: Site, plan: Plan, seed: Int, runs: RunCount, confirm: ConfirmCount) -> Search {
  listed = Candidates(plan)
  last = last_candidate(plan.name, listed)
  tried = List.filled_by(last + 1, number => listed.get(number))
  trial = Site { ..site, plans: tried.map(candidate => candidate.plan) }
  records = comparison.compare(trial, seed, runs)
  choice = choose(trial, records, seed, runs, confirm)
  Search { site: trial, settings: tried.map(candidate => candidate.settings), records, choice }
}

fn last_candidate(name: Str, listed: Candidates) -> Size {
  match listed.combinations() {
    some(0) => fail Invalid { message: "plan \"{name}\" has no lists to vary" }
    some(count) if count <= max_combinations => count
    else => fail Invalid {
      message: "plan \"{name}\" has over {max_combinations.with_commas()} combinations",
    }
  }
}

// Takes the site's plans that pass, cheapest first, until one survives the confirming runs.
fn choose(
  site: Site,
  records: [Record],
  seed: Int,
  runs: RunCount,
  confirm: ConfirmCount,
) -> Choice {
  passing = comparison.ranking(site, records)
  var dropped = List<Dropped>()
  for candidate in passing {
    failure = confirmation.first_failure(site, site.plans[candidate], seed, runs, confirm)
      else return Choice { passed: passing.size, dropped, recommended: candidate }
    dropped.push(Dropped { candidate, failure })
  }

  Choice { passed: passing.size, dropped, recommended: none }
}
