// Finds the cheapest of a plan's candidates that serves the campus, and wasn't just lucky.
import ./candidates { Candidates, Setting }
import ./comparison { Comparison }
import ./confirmation { ConfirmCount }
import ./plans { Plan }
import ./sites { Invalid, Site }
import ./trials { RunCount }

const max_combinations = 10_000

// A candidate's number is its position in `settings`, and among the comparison's plans.
pub data Search { compared: Comparison, settings: List<List<Setting>> }

pub fn run(site: Site, plan: Plan, seed: Int, runs: RunCount, confirm: ConfirmCount) -> Search {
  // The candidates are tried on the site as it is, and as `compare` would try them.
  claim if succeeds {
    compared = result.compared
    identical(compared.site, Site { ..site, plans: compared.site.plans })
      and (compared.seed, compared.runs, compared.confirm) == (seed, runs, confirm)
      and comparison.run(compared.site, seed, runs, confirm) returned compared
  }

  claim if succeeds { comparison.recommends_a_safe_plan(result.compared) }
  claim if succeeds { comparison.has_no_cheaper_safe_plan(result.compared) }

  listed = Candidates(plan)
  last = last_candidate(plan.name, listed)
  tried = List.filled_by(last + 1, number => listed.get(number))
  plans = tried.map(candidate => candidate.plan)
  compared = comparison.run(Site { ..site, plans }, seed, runs, confirm)
  Search { compared, settings: tried.map(candidate => candidate.settings) }
}

fn last_candidate(name: Str, listed: Candidates) -> Size {
  match listed.combinations() {
    some(0) => fail Invalid { message: "plan \"{name}\" has no lists to vary" }
    some(count) if count <= max_combinations => count
    else => fail Invalid {
      message: "plan \"{name}\" has over {max_combinations.with_commas()} combinations",
    }
  }
}
