import json
import ./campuses
import ./confirmation { Choice, Dropped, Failure }
import ./limits { Limits }
import ./samples { finished_run, small_file }
import ./scenarios
import ./suppliers { Delays, Order, OrderLists }
import ./units { Days, Interval, Litres, Volume }

const staggers: List<Days> = [0, 4]
const intervals: List<Interval> = [4, 12]
const targets: List<Volume> = [150, 400, 150]  // The repeat makes ties.

// A made-up site whose magnets depend on one order, which is sometimes very late.
fn searched_site(seed: Int) -> Site {
  var site = campuses.made_up(seed)
  site.days = 25
  site.suppliers[0].delays = Delays { percent: 15, up_to_days: 20 }
  site.limits = Limits { min_reserve_days: seed % 3, min_left: Litres.units(seed % 5 * 50_000) }
  site.scenarios[0].limits = Limits { max_idle_days: seed % 7 * 8 }
  order = Order {
    supplier: "supplier 1",
    first: site.start,
    every_days: 7,
    top_up_to: 300,
    vary: OrderLists { every_days: intervals, top_up_to: targets },
  }

  site.plans[0].orders = [order]
  site.plans[0].vary.stagger_days = staggers
  site
}

// The candidates, as the office would write them out.
fn written_out(plan: Plan) -> List<Plan> {
  var plans: List<Plan> = [plan]
  for stagger_days in staggers {
    for every_days in intervals {
      for top_up_to in targets {
        order = Order { supplier: "supplier 1", first: plan.orders[0].first, every_days, top_up_to }
        plans.push(Plan {
          name: "by hand",
          first_fill: plan.first_fill,
          stagger_days,
          orders: [order],
        })
      }
    }
  }

  plans
}

// Returns the total cost in normal supply, if the plan passes.
fn plain_trial(site: Site, plan: Plan, seed: Int, count: Int) -> i128? {
  var costs = List<i128>()
  for at, scenario in [scenarios.normal] + site.scenarios {
    given = if at == 0 { site.limits } else { scenario.limits }
    runs = List.filled_by(count, done => finished_run(site, plan, scenario, seed, done + 1))
    idle = F64(runs.sum(ended => ended.idle_days)) / F64(count)
    left = F64(runs.sum(ended => (ended.stock.liquid() + ended.stock.gas()).units)) / F64(count)
    if runs.any(ended => ended.days_below_minimum > 0) { return none }
    if given.max_idle_days is some(most) and idle > F64(most) { return none }
    if given.min_reserve_days is some(least) and runs.any(ended => ended.lowest_reserve < least) {
      return none
    }

    if given.min_left is some(least) and left < F64(least.units) { return none }
    costs.push(runs.sum(ended => ended.cost(site)))
  }

  costs[0]
}

fn plain_failure(site: Site, plan: Plan, seed: Int, first: Int, last: Int) -> Failure? {
  for number in first..=last {
    for at, scenario in [scenarios.normal] + site.scenarios {
      if finished_run(site, plan, scenario, seed, number).days_below_minimum > 0 {
        return Failure { run: number, scenario: at }
      }
    }
  }

  none
}

// The search, one run at a time and in the words of its four steps.
fn plain_search(site: Site, seed: Int, runs: Int, confirm: Int) -> Choice {
  plans = written_out(site.plans[0])
  var costs = plans.map(plan => plain_trial(site, plan, seed, runs))
  var choice = Choice {
    passed: costs.count(cost => cost is not none),
    dropped: [],
    recommended: none,
  }

  while costs.filter_map(cost => cost).min() is some(least) {
    candidate = costs.find(least) else panic("it's one of them")
    failure = plain_failure(site, plans[candidate], seed, runs + 1, runs + confirm)
      else return Choice { ..choice, recommended: candidate }
    choice.dropped.push(Dropped { plan: candidate, failure })
    costs[candidate] = none
  }

  choice
}

test "a search agrees with a plain one, however it ends" {
  var endings = Set<(Bool, Bool)>()
  for seed in 0..40 {
    site = searched_site(seed)
    choice = run(site, site.plans[0], seed, 2, 12).compared.choice
    expect choice == plain_search(site, seed, 2, 12)
    endings.add((choice.dropped.is_empty(), choice.recommended is none))
  }

  expect endings.size == 4
}

test "a candidate, written out as a plan in a site file, gets the same figures from compare" {
  seed = each(0..5)
  site = searched_site(seed)
  found = run(site, site.plans[0], seed, 3, 0)
  expect found.compared.records == written_out(site.plans[0]).map(plan => {
    trials.run_all(sites.read(json.encode(Site { ..site, plans: [plan] })), seed, 3)[0]
  })
}

test "a plan needs a list, and may have 10,000 combinations but no more" {
  var site = sites.read(small_file)
  site.days = 1
  var plan = site.plan("one")
  expect run(site, plan, 1, 1, 0) fails Invalid { message: `plan "one" has no lists to vary` }

  plan.vary.stagger_days = List.filled(10_000, 0)
  expect run(site, plan, 1, 1, 0).compared.records.size == 10_001

  plan.vary.stagger_days = List.filled(10_001, 0)
  expect run(site, plan, 1, 1, 0) fails Invalid {
    message: `plan "one" has over 10,000 combinations`,
  }

  // These 2^64 would wrap around to 0.
  plan.vary.stagger_days = none
  plan.orders = List.filled(64, Order { ..plan.orders[0], vary: OrderLists { flasks: [1, 2] } })
  expect run(site, plan, 1, 1, 0) fails Invalid {
    message: `plan "one" has over 10,000 combinations`,
  }
}
