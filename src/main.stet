// The helium command: reads a site file, and prints a forecast.
import cli
import io
import system
import ./candidates { CandidateNumber, Candidates }
import ./comparison
import ./confirmation { ConfirmCount }
import ./diary
import ./luck
import ./report
import ./search
import ./sites
import ./spreadsheet
import ./trials { RunCount }

// Forecasts a campus's liquid helium, and compares plans for buying it.
type Command =
  | compare(site: cli.File, Compare)  // try every plan against every scenario
  | search(site: cli.File, Search)    // find the cheapest of a plan's candidates that passes
  | trace(site: cli.File, Trace)      // follow one run of one plan, day by day

data Compare {
  runs: RunCount = 200,          // how many runs of delays and breakdowns to try
  confirm: ConfirmCount = 2000,  // how many more runs the recommended plan has to survive
  seed: Int = 1,                 // the same seed gives the same runs
  csv: Bool,                     // print CSV
}

data Search {
  plan: Text,                    // the name of a plan with lists to vary
  runs: RunCount = 200,          // how many runs to try every candidate on
  confirm: ConfirmCount = 2000,  // how many more runs the recommended one has to survive
  seed: Int = 1,                 // the same seed gives the same runs
  csv: Bool,                     // print every candidate as CSV
}

data Trace {
  plan: Text,  // the plan's name
  // which of its candidates to follow, where 0 is the plan as written
  candidate: CandidateNumber = 0,
  scenario: Text = "normal",  // the scenario's name
  run: RunCount = 1,          // which of compare's runs to follow
  seed: Int = 1,              // the seed that compare was given
  csv: Bool,                  // print every day's levels as CSV
}

Command is cli.Cli

fn output(command: Command) -> Text {
  match command {
    :compare(file, options) => {
      site = sites.read(io.read(file.path()))
      compared = comparison.run(site, options.seed, options.runs, options.confirm)
      if options.csv { return spreadsheet.of_comparison(compared) }
      report.of_comparison(compared)
    }
    :search(file, options) => {
      site = sites.read(io.read(file.path()))
      found = search.run(site, site.plan(options.plan), options.seed, options.runs, options.confirm)
      if options.csv { return spreadsheet.of_search(found) }
      report.of_search(found)
    }
    :trace(file, options) => {
      site = sites.read(io.read(file.path()))
      lucks = luck.draw(site, options.seed, options.run)
      plan = Candidates(site.plan(options.plan)).get(options.candidate).plan
      scenario = site.scenario(options.scenario)
      if options.csv { return spreadsheet.of_run(site, plan, scenario, lucks) }
      diary.text(site, plan, scenario, lucks)
    }
  }
}

fn report_error(exit_code: u8, message: Str) -> u8 {
  io.report(exit_code, "helium: {system.unquoted_line(message)}")
}

fn main() -> u8 {
  command = cli.read<Command>("helium") catch e { return cli.report(e) }
  text = output(command) catch e {
    return match e {
      io.Error(unread) => report_error(2, "{unread}")
      sites.Invalid(invalid) => report_error(2, invalid.message)
    }
  }

  io.with_stdout(add => add(text)) catch e {
    return report_error(3, "the output is incomplete: {e}")
  }

  0
}
