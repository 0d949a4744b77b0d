// The same results as CSV, for a spreadsheet.
import csv
import ./comparison { Comparison }
import ./figures { Figure }
import ./forecast
import ./luck { Luck }
import ./plans { Plan }
import ./scenarios { Scenario }
import ./search { Search }
import ./sites { Site }

fn new_sheet() -> csv.Writer { csv.Writer.for_people(',', line_ending: :lf) }

const plan_headings = row("scenario", "plan", figure => figure.name, "recommended")

fn row(scenario: Str, plan: Str, cell: fn(Figure) -> Text, recommended: Str) -> List<Text> {
  var cells = List<Text>()
  cells.reserve(Figure.all.size + 3)
  cells.push(scenario)
  cells.push(plan)
  for figure in Figure.all { cells.push(cell(figure)) }
  cells.push(recommended)
  cells
}

pub fn of_comparison(compared: Comparison) -> Text {
  var sheet = new_sheet()
  sheet.write_row(plan_headings)
  for_each_row(compared, (_, cells) => sheet.write_row(cells))
  sheet.take_text()
}

// The same, but each row ends with its candidate's settings.
pub fn of_search(found: Search) -> Text {
  var sheet = new_sheet()
  sheet.write_row(plan_headings + found.settings[0].map(setting => setting.label()))
  for_each_row(found.compared, (number, cells) => {
    sheet.write_row(cells + found.settings[number].map(setting => setting.value()))
  })

  sheet.take_text()
}

// There's a row for each scenario and plan. `write` is given the plan's position, and the cells.
fn for_each_row(compared: Comparison, write: fn(Size, take List<Text>)) {
  for scenario_at, scenario in compared.site.all_scenarios() {
    for plan_at, plan in compared.site.plans {
      totals = compared.records[plan_at][scenario_at]
      recommended = if compared.choice.recommended == plan_at { "yes" } else { "no" }
      write(plan_at, row(scenario.name, plan.name, figure => figure.in_csv(totals), recommended))
    }
  }
}

// One row for the end of each day of a run. What's bought, returned and lost is a running total.
pub fn of_run(site: Site, plan: Plan, scenario: Scenario, lucks: [Luck]) -> Text {
  var sheet = new_sheet()
  headings: List<Text> = [
    "date", "reserve_days", "bought", "returned", "leaked", "overflowed", "bag", "cylinders",
    "flasks",
  ]
  sheet.write_row(
    headings + (site.magnets + site.experiments).map(vessel => "level of {vessel.name}")
  )
  _ = forecast.run(site, plan, scenario, lucks, (day, stock) => {
    sheet.write_cell("{day.date}")
    sheet.write_cell("{day.days_of_reserve}")
    in_flasks = stock.flasks.sum(flask => flask.level)
    for amount in [
      stock.delivered,
      stock.returned,
      stock.leaked,
      stock.overflowed,
      stock.bag,
      stock.stored,
      in_flasks,
    ] {
      sheet.write_cell(amount.text())
    }

    for level in stock.levels() { sheet.write_cell(level.text()) }
    sheet.end_row()
  })

  sheet.take_text()
}
