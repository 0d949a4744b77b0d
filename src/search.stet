// Finds the cheapest of a plan's candidates that serves the campus, and wasn't just lucky.
import ./candidates { Candidates, Setting }
import ./comparison { Record, RunCount, is_ahead, passes }
import ./confirmation { ConfirmCount, Failure, is_earliest, survives_all }
import ./plans { Plan }
import ./sites { Invalid, Site }

const max_combinations = 10_000

// A candidate that passed, and then failed a confirming run.
pub data Dropped { candidate: Size, failure: Failure }

pub data Choice { passed: Size, dropped: List<Dropped>, recommended: Size? }

// A candidate's number is its position in `site.plans`, `settings` and `records`.
pub data Search {
  site: Site,  // Its plans are the candidates.
  settings: List<List<Setting>>,
  records: List<Record>,
  choice: Choice,
}

// If none is recommended, every candidate comes before the choice.
spec fn is_before_choice(records: [Record], number: Int, recommended: Size?) -> Bool {
  if recommended is some(chosen) { is_ahead(records, number, chosen) }
}

pub fn run(site: Site, plan: Plan, seed: Int, runs: RunCount, confirm: ConfirmCount) -> Search {
  // The candidates are tried on the site as it is, and as `compare` would try them.
  claim if succeeds {
    identical(result.site, Site { ..site, plans: result.site.plans })
      and comparison.compare(result.site, seed, runs) returned result.records
      and choose(result.site, result.records, seed, runs, confirm) returned result.choice
  }

  // What's recommended missed no limit, and kept every magnet cold in every run.
  claim if succeeds and result.choice.recommended is some(chosen) {
    chosen < result.site.plans.size
      and passes(site, result.records[chosen])
      and survives_all(result.site, result.site.plans[chosen], seed, 0, runs + confirm)
  }

  // Every candidate that's cheaper missed a limit or failed a run, as all did if none is
  // recommended.
  claim if succeeds {
    every number, record in result.records {
      if passes(site, record)
          and is_before_choice(result.records, number, result.choice.recommended) {
        not survives_all(result.site, result.site.plans[number], seed, runs, runs + confirm)
      }
    }
  }

  listed = Candidates(plan)
  last = last_candidate(plan.name, listed)
  tried = List.filled_by(last + 1, number => listed.get(number))
  trial = Site { ..site, plans: tried.map(candidate => candidate.plan) }
  records = comparison.compare(trial, seed, runs)
  choice = choose(trial, records, seed, runs, confirm)
  Search { site: trial, settings: tried.map(candidate => candidate.settings), records, choice }
}

fn last_candidate(name: Str, listed: Candidates) -> Size {
  match listed.combinations() {
    some(0) => fail Invalid { message: "plan \"{name}\" has no lists to vary" }
    some(count) if count <= max_combinations => count
    else => fail Invalid {
      message: "plan \"{name}\" has over {max_combinations.with_commas()} combinations",
    }
  }
}

// Takes the site's plans that pass, cheapest first, until one survives the confirming runs.
fn choose(
  site: Site,
  records: [Record],
  seed: Int,
  runs: RunCount,
  confirm: ConfirmCount,
) -> Choice {
  proved require records.size == site.plans.size
  claim if result.recommended is some(chosen) {
    chosen < records.size
      and passes(site, records[chosen])
      and survives_all(site, site.plans[chosen], seed, runs, runs + confirm)
  }

  // One that passes is passed over only if it's dropped, and it's dropped only for a real failure.
  claim every number, record in records {
    if passes(site, record) and is_before_choice(records, number, result.recommended) {
      any dropped in result.dropped { dropped.candidate == number }
    }
  }

  claim every dropped in result.dropped {
    dropped.candidate < records.size
      and is_earliest(
        dropped.failure,
        site,
        site.plans[dropped.candidate],
        seed,
        runs,
        runs + confirm,
      )
  }

  passing = comparison.ranking(site, records)
  var dropped = List<Dropped>()
  for candidate in passing {
    failure = confirmation.first_failure(site, site.plans[candidate], seed, runs, confirm)
      else return Choice { passed: passing.size, dropped, recommended: candidate }
    dropped.push(Dropped { candidate, failure })
  }

  Choice { passed: passing.size, dropped, recommended: none }
}
