// Words a comparison or a search for the purchasing office.
import unicode { Align }
import ./comparison { Comparison }
import ./figures { Figure }
import ./limits
import ./ranking
import ./search { Search }
import ./sites { Site }
import ./totals { Totals }

const headings: List<List<Text>> = [
  row("", figure => figure.top),
  row("Plan", figure => figure.bottom),
]

fn row(name: Str, cell: fn(Figure) -> Text) -> List<Text> {
  first: List<Text> = [name]
  first + Figure.all.map(cell)
}

const legend = """
  Figures are means over the runs. Reserve days is a run's lowest point. Idle days are days that
  experiments spent below their minimum. A run fails if a magnet falls below its own.
  """

pub fn of_comparison(compared: Comparison) -> Text {
  every_plan = List.filled_by(compared.records.size, at => at)
  "{tables(compared, every_plan)}\n{verdict(compared)}"
}

// A table for each scenario, with a row for the plan at each of these positions.
fn tables(compared: Comparison, shown: [Int]) -> Text {
  site = compared.site
  runs = compared.runs.with_noun("run", "runs")
  var page = "{site.start} to {site.last_day()}, {runs}, seed {compared.seed}\n"
  alignments = [Align.left] + List.filled(Figure.all.size, Align.right)
  for scenario_at, scenario in site.all_scenarios() {
    var rows = headings
    for plan_at in shown {
      totals = compared.records[plan_at][scenario_at]
      rows.push(row(site.plans[plan_at].name, figure => figure.in_table(totals)))
    }

    page.add("\nScenario: {scenario.name}\n{unicode.format_table(rows, alignments)}")
  }

  "{page}\n{legend}\n"
}

fn verdict(compared: Comparison) -> Text {
  site = compared.site
  missed = miss_lines(compared)
  ruled_out = missed + dropped_lines(compared)
  chosen = compared.choice.recommended else {
    if missed.is_empty() {
      return "{ruled_out}No plan is recommended: each let a magnet fall below its minimum in some run.\n"
    }

    return "{ruled_out}No plan is recommended: each had a failed run or missed a limit.\n"
  }

  faults = if missed.is_empty() { "failed run" } else { "failed run or missed limit" }
  advice = "Recommended: {site.plans[chosen].name}, the cheapest in normal supply of those with no {faults}."
  "{ruled_out}{advice}\n{warnings(site, compared.records[chosen])}"
}

fn miss_lines(compared: Comparison) -> Text {
  site = compared.site
  var lines = ""
  for at, record in compared.records {
    if ranking.has_failed_run(record) { continue }
    for miss in limits.misses(site, record) {
      lines.add("{site.plans[at].name} misses {miss.limit.name} in \"{miss.scenario}\".\n")
    }
  }

  lines
}

fn dropped_lines(compared: Comparison) -> Text {
  all_scenarios = compared.site.all_scenarios()
  var lines = ""
  for dropped in compared.choice.dropped {
    name = compared.site.plans[dropped.plan].name
    scenario = all_scenarios[dropped.failure.scenario].name
    lines.add("Dropped: {name}, which failed run {dropped.failure.run} in \"{scenario}\".\n")
  }

  lines
}

// What the office should know about the plan that's recommended.
fn warnings(site: Site, record: [Totals]) -> Text {
  idle_warning(site, record) + day_off_warnings(site, record)
}

// A plan can keep its magnets cold by starving the experiments, so the office is told of that.
fn idle_warning(site: Site, record: [Totals]) -> Text {
  idlest = record.find_max_by(totals => totals.idle_days) else panic("there's a scenario")
  totals = record[idlest]
  if totals.idle_days == 0 { return "" }
  days = Figure.idle_days.in_table(totals)
  "Its experiments fare worst in \"{site.all_scenarios()[idlest].name}\", with {days} idle days.\n"
}

// It can also rely on somebody coming in on a day off.
fn day_off_warnings(site: Site, record: [Totals]) -> Text {
  var lines = ""
  for at, scenario in site.all_scenarios() {
    totals = record[at]
    if totals.tided_runs == 0 { continue }
    share = "{totals.tided_runs.with_commas()} of {totals.runs.with_noun("run")}"
    lines.add("It needs a fill on a day off in \"{scenario.name}\", in {share}.\n")
  }

  lines
}

pub fn of_search(found: Search) -> Text {
  var shown: List<Int> = [0]
  if found.compared.choice.recommended is some(chosen) { shown.push_unique(chosen) }
  "{tables(found.compared, shown)}\n{eliminations(found.compared)}{search_verdict(found)}"
}

fn eliminations(compared: Comparison) -> Text {
  tried = compared.records.size
  failed = compared.records.count(record => ranking.has_failed_run(record))
  passed = compared.choice.passed
  var lines = "Tried {tried.with_noun("candidate")}: {failed.with_commas()} had a failed run, "
  lines.add(
    "{(tried - failed - passed).with_commas()} more missed a limit, and {passed.with_commas()} passed.\n"
  )

  lines + dropped_lines(compared)
}

fn search_verdict(found: Search) -> Text {
  compared = found.compared
  chosen = compared.choice.recommended else return "No candidate is recommended.\n"
  name = compared.site.plans[chosen].name
  runs = (compared.runs + compared.confirm).with_noun("run")
  var lines = "Recommended: {name}, with no failed run in {runs}.\n"
  for setting in found.settings[chosen] { lines.add("  {setting.label()}: {setting.value()}\n") }
  lines + warnings(compared.site, compared.records[chosen])
}
