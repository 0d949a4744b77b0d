// Words a comparison for the purchasing office.
import unicode { Align }
import ./comparison { Record, RunCount, Totals }
import ./sites { Site }
import ./units { quotient_text }

fn cells(totals: Totals) -> List<Text> {
  runs = i128(totals.runs)
  worst = totals.worst else panic("there's at least one run")
  [
    quotient_text(totals.cost, runs * 100, 0).with_commas(),
    quotient_text(totals.bought, runs * 1000, 0).with_commas(),
    quotient_text(totals.lost, runs * 1000, 0).with_commas(),
    quotient_text(totals.overflowed, runs * 1000, 0).with_commas(),
    quotient_text(totals.left, runs * 1000, 0).with_commas(),
    quotient_text(totals.lowest_reserve, runs, 1),
    "{worst.lowest_reserve}",
    quotient_text(totals.idle_days, runs, 1),
    "{totals.failed_runs}",
    "{worst.run}",
  ]
}

const headings: List<List<Text>> = [
  ["", "", "Bought", "Lost", "Of which", "Left", "Reserve", "Reserve", "Idle", "Failed", "Worst"],
  ["Plan", "Cost", "L", "L", "overflow", "L", "days", "at worst", "days", "runs", "run"],
]

const legend = """
  Figures are means over the runs. Reserve days is a run's lowest point. Idle days are days that
  experiments spent below their minimum. A run fails if a magnet falls below its own.
  """

pub fn text(site: Site, seed: Int, runs: RunCount, records: [Record]) -> Text {
  var page =
    "{site.start} to {site.date(site.days - 1)}, {runs.with_noun("run", "runs")}, seed {seed}\n"
  alignments = [Align.left] + List.filled(headings[0].size - 1, Align.right)
  for scenario_at, scenario in site.all_scenarios() {
    var rows = headings
    for plan_at, plan in site.plans {
      rows.push([plan.name] + cells(records[plan_at][scenario_at]))
    }

    page.add("\nScenario: {scenario.name}\n{unicode.format_table(rows, alignments)}")
  }

  "{page}\n{legend}\n\n{verdict(site, records)}\n"
}

fn verdict(site: Site, records: [Record]) -> Text {
  chosen = comparison.recommend(records)
    else return "No plan is recommended: each let a magnet fall below its minimum in some run."
  choice = "Recommended: {site.plans[chosen].name}, the cheapest in normal supply of those with no failed run."

  // A plan can keep its magnets cold by starving the experiments, so the office is told of that.
  idlest = records[chosen].find_max_by(totals => totals.idle_days) else panic("there's a scenario")
  totals = records[chosen][idlest]
  if totals.idle_days == 0 { return choice }
  days = quotient_text(totals.idle_days, totals.runs, 1)
  "{choice}\nIts experiments fare worst in \"{site.all_scenarios()[idlest].name}\", with {days} idle days."
}
