// Compares a site's plans, from their first runs to a recommendation.
import ./confirmation { Choice, ConfirmCount, choose, is_before_choice, survives_all }
import ./ranking { passes }
import ./sites { Site }
import ./totals { Record }
import ./trials { RunCount }

pub data Comparison {
  site: Site,
  seed: Int,
  runs: RunCount,
  confirm: ConfirmCount,
  records: List<Record>,  // One for each of the site's plans.
  choice: Choice,
}

// What's recommended missed no limit, and kept every magnet cold in every run, confirming runs
// included, in normal supply and in each of the site's scenarios.
pub spec fn recommends_a_safe_plan(compared: Comparison) -> Bool {
  site = compared.site
  if compared.choice.recommended is some(chosen) {
    chosen < site.plans.size
      and passes(site, compared.records[chosen])
      and survives_all(site, site.plans[chosen], compared.seed, 0, compared.runs + compared.confirm)
  }
}

// Every plan that's cheaper missed a limit or failed a run, as all did if none is recommended.
pub spec fn has_no_cheaper_safe_plan(compared: Comparison) -> Bool {
  site = compared.site
  last_run = compared.runs + compared.confirm
  every at, record in compared.records {
    if passes(site, record)
        and is_before_choice(compared.records, at, compared.choice.recommended) {
      not survives_all(site, site.plans[at], compared.seed, compared.runs, last_run)
    }
  }
}

pub fn run(take site: Site, seed: Int, runs: RunCount, confirm: ConfirmCount) -> Comparison {
  claim identical(result.site, site)
    and (result.seed, result.runs, result.confirm) == (seed, runs, confirm)
    and trials.run_all(site, seed, runs) returned result.records
    and choose(site, result.records, seed, runs, confirm) returned result.choice
  claim recommends_a_safe_plan(result)
  claim has_no_cheaper_safe_plan(result)

  records = trials.run_all(site, seed, runs)
  choice = choose(site, records, seed, runs, confirm)
  Comparison { site, seed, runs, confirm, records, choice }
}
