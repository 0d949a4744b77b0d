// Finds the cheapest of a plan's candidates that serves the campus, and wasn't just lucky.
import ./candidates { Candidates, Setting }
import ./confirmation { Choice, ConfirmCount, choose, is_before_choice, survives_all }
import ./plans { Plan }
import ./ranking { passes }
import ./sites { Invalid, Site }
import ./totals { Record }
import ./trials { RunCount }

const max_combinations = 10_000

// A candidate's number is its position in `site.plans`, `settings` and `records`.
pub data Search {
  site: Site,  // Its plans are the candidates.
  settings: List<List<Setting>>,
  records: List<Record>,
  choice: Choice,
}

pub fn run(site: Site, plan: Plan, seed: Int, runs: RunCount, confirm: ConfirmCount) -> Search {
  // The candidates are tried on the site as it is, and as `compare` would try them.
  claim if succeeds {
    identical(result.site, Site { ..site, plans: result.site.plans })
      and trials.run_all(result.site, seed, runs) returned result.records
      and choose(result.site, result.records, seed, runs, confirm) returned result.choice
  }

  // What's recommended missed no limit, and kept every magnet cold in every run.
  claim if succeeds and result.choice.recommended is some(chosen) {
    chosen < result.site.plans.size
      and passes(site, result.records[chosen])
      and survives_all(result.site, result.site.plans[chosen], seed, 0, runs + confirm)
  }

  // Every candidate that's cheaper missed a limit or failed a run, as all did if none is
  // recommended.
  claim if succeeds {
    every number, record in result.records {
      if passes(site, record)
          and is_before_choice(result.records, number, result.choice.recommended) {
        not survives_all(result.site, result.site.plans[number], seed, runs, runs + confirm)
      }
    }
  }

  listed = Candidates(plan)
  last = last_candidate(plan.name, listed)
  tried = List.filled_by(last + 1, number => listed.get(number))
  trial = Site { ..site, plans: tried.map(candidate => candidate.plan) }
  records = trials.run_all(trial, seed, runs)
  choice = choose(trial, records, seed, runs, confirm)
  Search { site: trial, settings: tried.map(candidate => candidate.settings), records, choice }
}

fn last_candidate(name: Str, listed: Candidates) -> Size {
  match listed.combinations() {
    some(0) => fail Invalid { message: "plan \"{name}\" has no lists to vary" }
    some(count) if count <= max_combinations => count
    else => fail Invalid {
      message: "plan \"{name}\" has over {max_combinations.with_commas()} combinations",
    }
  }
}
