// Tells the story of one run, day by day.
import unicode
import ./forecast { Day, Run }
import ./inventory { Inventory }
import ./luck { Luck }
import ./plans { Plan }
import ./scenarios { Scenario }
import ./sites { Site }
import ./units { Litres, cents_per_unit, millilitres_per_litre, quotient_text }

// Lists the days on which something happened, and then the account of all the helium.
pub fn text(site: Site, plan: Plan, scenario: Scenario, lucks: [Luck]) -> Text {
  var rows: List<List<Text>> = [["Date", "In flasks L", "Gas L", "Reserve days", "Events"]]
  run = forecast.run(site, plan, scenario, lucks, (day, stock) => {
    happened = events(site, day, stock)
    if happened.is_empty() { return }
    rows.push([
      "{day.date}",
      rounded(stock.usable()),
      rounded(stock.gas()),
      "{day.days_of_reserve}",
      happened.join("; "),
    ])
  })

  days = unicode.format_table(rows, [:left, :right, :right, :right])
  "{days}\n{account(run.stock)}\n{outcome(site, run)}"
}

fn rounded(amount: Litres) -> Text {
  quotient_text(amount.units, millilitres_per_litre, 1).with_commas()
}

fn events(site: Site, day: Day, stock: Inventory) -> List<Text> {
  var events = List<Text>()
  for sent in day.ordered {
    cut = if sent.flasks < sent.wanted { ", rationed to {sent.flasks}" } else { "" }
    events.push(
      "ordered {sent.wanted.with_noun("flask", "flasks")} from {site.suppliers[sent.supplier].name}{cut}"
    )
  }

  for sent in day.arrived {
    late = if sent.days_late > 0 { ", {sent.days_late.with_noun("day", "days")} late" } else { "" }
    events.push(
      "received {sent.flasks.with_noun("flask", "flasks")} from {site.suppliers[sent.supplier].name}{late}"
    )
  }

  if day.luck.is_compressor_down { events.push("compressor down") }
  if day.luck.is_liquefier_down { events.push("liquefier down") }
  if day.is_shortage { events.push("shortage") }
  for at, vessel in stock.magnets + stock.experiments {
    if day.filled[at] > 0 { events.push("{vessel.name} +{rounded(day.filled[at])} L") }
  }

  if day.overflowed > 0 { events.push("bag overflowed {rounded(day.overflowed)} L") }
  for magnet in stock.magnets {
    if magnet.is_below_minimum() { events.push("{magnet.name} BELOW MINIMUM") }
  }

  for experiment in stock.experiments {
    if experiment.is_below_minimum() { events.push("{experiment.name} idle") }
  }

  events
}

// These figures aren't rounded, so they add up as they're printed.
fn account(stock: Inventory) -> Text {
  unicode.format_table(
    [
      ["Account", "Litres"],
      account_row("At the start", stock.opening),
      account_row("Bought", stock.delivered),
      account_row("Total in", stock.opening + stock.delivered),
      account_row("Liquid", stock.liquid()),
      account_row("Gas", stock.gas()),
      account_row("Returned to suppliers", stock.returned),
      account_row("Lost before the bag", stock.leaked),
      account_row("Lost as the bag overflowed", stock.overflowed),
      account_row(
        "Total accounted for",
        stock.liquid() + stock.gas() + stock.returned + stock.lost(),
      ),
    ],
    [:left, :right],
  )
}

fn account_row(label: Str, amount: Litres) -> List<Text> { [label, amount.text().with_commas()] }

fn outcome(site: Site, run: Run) -> Text {
  """
    Cost: {quotient_text(run.cost(site), cents_per_unit, 2).with_commas()}
    Lowest reserve: {run.lowest_reserve.with_noun("day", "days")}
    Days with a magnet below its minimum: {run.days_below_minimum}

    """
}
