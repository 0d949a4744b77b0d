// Words a comparison or a search for the purchasing office.
import unicode { Align }
import ./confirmation { Choice, ConfirmCount }
import ./limits
import ./ranking
import ./search { Search }
import ./sites { Site }
import ./totals { Record, Totals }
import ./trials { RunCount }
import ./units { quotient_text }

fn cells(totals: Totals) -> List<Text> {
  runs = i128(totals.runs)
  worst = totals.worst else panic("there's at least one run")
  [
    quotient_text(totals.cost, runs * 100, 0).with_commas(),
    quotient_text(totals.bought, runs * 1000, 0).with_commas(),
    quotient_text(totals.lost, runs * 1000, 0).with_commas(),
    quotient_text(totals.overflowed, runs * 1000, 0).with_commas(),
    quotient_text(totals.left, runs * 1000, 0).with_commas(),
    quotient_text(totals.lowest_reserve, runs, 1),
    "{worst.lowest_reserve}",
    quotient_text(totals.idle_days, runs, 1),
    "{totals.failed_runs}",
    "{worst.run}",
  ]
}

const headings: List<List<Text>> = [
  ["", "", "Bought", "Lost", "Of which", "Left", "Reserve", "Reserve", "Idle", "Failed", "Worst"],
  ["Plan", "Cost", "L", "L", "overflow", "L", "days", "at worst", "days", "runs", "run"],
]

const legend = """
  Figures are means over the runs. Reserve days is a run's lowest point. Idle days are days that
  experiments spent below their minimum. A run fails if a magnet falls below its own.
  """

pub fn text(site: Site, seed: Int, runs: RunCount, records: [Record], choice: Choice) -> Text {
  "{tables(site, seed, runs, records)}\n{verdict(site, records, choice)}"
}

fn tables(site: Site, seed: Int, runs: RunCount, records: [Record]) -> Text {
  var page = "{site.start} to {site.last_day()}, {runs.with_noun("run", "runs")}, seed {seed}\n"
  alignments = [Align.left] + List.filled(headings[0].size - 1, Align.right)
  for scenario_at, scenario in site.all_scenarios() {
    var rows = headings
    for plan_at, plan in site.plans {
      rows.push([plan.name] + cells(records[plan_at][scenario_at]))
    }

    page.add("\nScenario: {scenario.name}\n{unicode.format_table(rows, alignments)}")
  }

  "{page}\n{legend}\n"
}

fn verdict(site: Site, records: [Record], choice: Choice) -> Text {
  missed = miss_lines(site, records)
  ruled_out = missed + dropped_lines(site, choice)
  chosen = choice.recommended else {
    if missed.is_empty() {
      return "{ruled_out}No plan is recommended: each let a magnet fall below its minimum in some run.\n"
    }

    return "{ruled_out}No plan is recommended: each had a failed run or missed a limit.\n"
  }

  faults = if missed.is_empty() { "failed run" } else { "failed run or missed limit" }
  advice = "Recommended: {site.plans[chosen].name}, the cheapest in normal supply of those with no {faults}."
  "{ruled_out}{advice}\n{warnings(site, records[chosen])}"
}

fn miss_lines(site: Site, records: [Record]) -> Text {
  var lines = ""
  for at, record in records {
    if ranking.has_failed_run(record) { continue }
    for miss in limits.misses(site, record) {
      lines.add("{site.plans[at].name} misses {miss.limit.name} in \"{miss.scenario}\".\n")
    }
  }

  lines
}

fn dropped_lines(site: Site, choice: Choice) -> Text {
  all_scenarios = site.all_scenarios()
  var lines = ""
  for dropped in choice.dropped {
    name = site.plans[dropped.plan].name
    scenario = all_scenarios[dropped.failure.scenario].name
    lines.add("Dropped: {name}, which failed run {dropped.failure.run} in \"{scenario}\".\n")
  }

  lines
}

// What the office should know about the plan that's recommended.
fn warnings(site: Site, record: [Totals]) -> Text {
  idle_warning(site, record) + day_off_warnings(site, record)
}

// A plan can keep its magnets cold by starving the experiments, so the office is told of that.
fn idle_warning(site: Site, record: [Totals]) -> Text {
  idlest = record.find_max_by(totals => totals.idle_days) else panic("there's a scenario")
  totals = record[idlest]
  if totals.idle_days == 0 { return "" }
  days = quotient_text(totals.idle_days, totals.runs, 1)
  "Its experiments fare worst in \"{site.all_scenarios()[idlest].name}\", with {days} idle days.\n"
}

// It can also rely on somebody coming in on a day off.
fn day_off_warnings(site: Site, record: [Totals]) -> Text {
  var lines = ""
  for at, scenario in site.all_scenarios() {
    totals = record[at]
    if totals.tided_runs == 0 { continue }
    share = "{totals.tided_runs.with_commas()} of {totals.runs.with_noun("run")}"
    lines.add("It needs a fill on a day off in \"{scenario.name}\", in {share}.\n")
  }

  lines
}

pub fn of_search(found: Search, seed: Int, runs: RunCount, confirm: ConfirmCount) -> Text {
  var shown: List<Size> = [0]
  if found.choice.recommended is some(chosen) { shown.push_unique(chosen) }
  shortlist = Site { ..found.site, plans: shown.map(number => found.site.plans[number]) }
  figures = tables(shortlist, seed, runs, shown.map(number => found.records[number]))
  "{figures}\n{eliminations(found)}{search_verdict(found, runs, confirm)}"
}

fn eliminations(found: Search) -> Text {
  tried = found.records.size
  failed = found.records.count(record => ranking.has_failed_run(record))
  passed = found.choice.passed
  var lines = "Tried {tried.with_noun("candidate")}: {failed.with_commas()} had a failed run, "
  lines.add(
    "{(tried - failed - passed).with_commas()} more missed a limit, and {passed.with_commas()} passed.\n"
  )

  lines + dropped_lines(found.site, found.choice)
}

fn search_verdict(found: Search, runs: RunCount, confirm: ConfirmCount) -> Text {
  chosen = found.choice.recommended else return "No candidate is recommended.\n"
  name = found.site.plans[chosen].name
  var lines = "Recommended: {name}, with no failed run in {(runs + confirm).with_noun("run")}.\n"
  for setting in found.settings[chosen] { lines.add("  {setting.label()}: {setting.value()}\n") }
  lines + warnings(found.site, found.records[chosen])
}
