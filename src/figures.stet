// The ten figures that are shown for each plan and scenario, in a report's tables and in CSV.
import ./totals { Totals }
import ./units { cents_per_unit, millilitres_per_litre, quotient_text }

// A figure's name is its heading in CSV. In a table, its heading takes two lines.
pub table Figure | top: Str | bottom: Str | table_places: Size | has_commas: Bool
    | csv_places: Size {
  cost             | ""         | "Cost"     | 0 | true  | 2
  bought           | "Bought"   | "L"        | 0 | true  | 3
  lost             | "Lost"     | "L"        | 0 | true  | 3
  overflowed       | "Of which" | "overflow" | 0 | true  | 3
  left             | "Left"     | "L"        | 0 | true  | 3
  reserve_days     | "Reserve"  | "days"     | 1 | false | 2
  reserve_at_worst | "Reserve"  | "at worst" | 0 | false | 0
  idle_days        | "Idle"     | "days"     | 1 | false | 2
  failed_runs      | "Failed"   | "runs"     | 0 | false | 0
  worst_run        | "Worst"    | "run"      | 0 | false | 0
}

pub fn Figure.in_table(self, totals: Totals) -> Text {
  rounded = @rounded(totals, @table_places)
  if @has_commas { rounded.with_commas() } else { rounded }
}

pub fn Figure.in_csv(self, totals: Totals) -> Text { @rounded(totals, @csv_places) }

// Most are means over the runs. The three that aren't are whole numbers.
fn Figure.rounded(self, totals: Totals, places: Size) -> Text {
  runs = i128(totals.runs)
  worst = totals.worst else panic("there's at least one run")
  match self {
    :cost => quotient_text(totals.cost, runs * cents_per_unit, places)
    :bought => quotient_text(totals.bought, runs * millilitres_per_litre, places)
    :lost => quotient_text(totals.lost, runs * millilitres_per_litre, places)
    :overflowed => quotient_text(totals.overflowed, runs * millilitres_per_litre, places)
    :left => quotient_text(totals.left, runs * millilitres_per_litre, places)
    :reserve_days => quotient_text(totals.lowest_reserve, runs, places)
    :reserve_at_worst => "{worst.lowest_reserve}"
    :idle_days => quotient_text(totals.idle_days, runs, places)
    :failed_runs => "{totals.failed_runs}"
    :worst_run => "{worst.run}"
  }
}
