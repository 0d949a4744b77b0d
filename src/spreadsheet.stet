// The same results as CSV, for a spreadsheet.
import csv
import ./candidates { Setting }
import ./confirmation { Choice }
import ./forecast
import ./luck { Luck }
import ./plans { Plan }
import ./scenarios { Scenario }
import ./search { Search }
import ./sites { Site }
import ./totals { Record }
import ./units { quotient_text }

fn new_sheet() -> csv.Writer { csv.Writer.for_people(',', line_ending: :lf) }

pub fn of_comparison(site: Site, records: [Record], choice: Choice) -> Text {
  no_settings = List.filled(site.plans.size, List<Setting>())
  of_plans(site, records, choice.recommended, no_settings)
}

pub fn of_search(found: Search) -> Text {
  of_plans(found.site, found.records, found.choice.recommended, found.settings)
}

// One row for each scenario and plan, which ends with that plan's settings.
fn of_plans(site: Site, records: [Record], chosen: Size?, settings: [List<Setting>]) -> Text {
  var sheet = new_sheet()
  headings: List<Text> = [
    "scenario", "plan", "cost", "bought", "lost", "overflowed", "left", "reserve_days",
    "reserve_at_worst", "idle_days", "failed_runs", "worst_run", "recommended",
  ]
  sheet.write_row(headings + settings[0].map(setting => setting.label()))

  for scenario_at, scenario in site.all_scenarios() {
    for plan_at, plan in site.plans {
      totals = records[plan_at][scenario_at]
      runs = i128(totals.runs)
      worst = totals.worst else panic("there's at least one run")
      cells: List<Text> = [
        scenario.name,
        plan.name,
        quotient_text(totals.cost, runs * 100, 2),
        quotient_text(totals.bought, runs * 1000, 3),
        quotient_text(totals.lost, runs * 1000, 3),
        quotient_text(totals.overflowed, runs * 1000, 3),
        quotient_text(totals.left, runs * 1000, 3),
        quotient_text(totals.lowest_reserve, runs, 2),
        "{worst.lowest_reserve}",
        quotient_text(totals.idle_days, runs, 2),
        "{totals.failed_runs}",
        "{worst.run}",
        if chosen == plan_at { "yes" } else { "no" },
      ]
      sheet.write_row(cells + settings[plan_at].map(setting => setting.value()))
    }
  }

  sheet.take_text()
}

// One row for the end of each day of a run. What's bought, returned and lost is a running total.
pub fn of_run(site: Site, plan: Plan, scenario: Scenario, lucks: [Luck]) -> Text {
  var sheet = new_sheet()
  headings: List<Text> = [
    "date", "reserve_days", "bought", "returned", "leaked", "overflowed", "bag", "cylinders",
    "flasks",
  ]
  sheet.write_row(
    headings + (site.magnets + site.experiments).map(vessel => "level of {vessel.name}")
  )
  _ = forecast.run(site, plan, scenario, lucks, (day, stock) => {
    sheet.write_cell("{day.date}")
    sheet.write_cell("{day.days_of_reserve}")
    in_flasks = stock.flasks.sum(flask => flask.level)
    for amount in [
      stock.delivered,
      stock.returned,
      stock.leaked,
      stock.overflowed,
      stock.bag,
      stock.stored,
      in_flasks,
    ] {
      sheet.write_cell(amount.text())
    }

    for level in stock.levels() { sheet.write_cell(level.text()) }
    sheet.end_row()
  })

  sheet.take_text()
}
