import ./samples { small_file }
import ./suppliers { Expected, OrderLists }

// Returns the message for the small site with one edit.
fn refusal(before: Str, after: Str) -> Text {
  _ = read(small_file.replace(before, after)) catch e { return e.message }
  "accepted"
}

test "a site is read exactly, with its defaults" {
  site = read(small_file.replace(`"level": 60`, `"level": 60.125`))
  expect site.magnets[0].level == 60.125 and site.suppliers[0].min_flasks == 1
  expect site.all_scenarios().map(scenario => scenario.name) == ["normal", "late"]
  expect "{site.date(5)}" == "2027-01-06"
}

test "a wrong value is refused, with its place" {
  expect refusal(`"level": 60`, `"level": 101`) == `"magnets[0]": level is above capacity`
  expect refusal(`"level": 60`, `"level": -1`) == `"magnets[0].level": must be 0 to 100000`
  expect refusal(`"level": 60`, `"levle": 60`)
    == `"magnets[0]": line 7: levle isn't allowed here. Did you mean level?`
  expect refusal(`"level": 60`, `"level": 60, "is_waiting": true`)
    == `"magnets[0]": line 7: the name at column 51 isn't allowed here`
  expect refusal(`"minimum": 20`, `"minimum": 0`) == `"magnets[0].minimum": must be 0.001 to 100000`
  expect refusal(`"flasks": 1`, `"flasks": 1.5`)
    == `"plans[0].orders[0].flasks": must be a whole number`
  expect refusal(`"flasks": 1`, `"flasks": 1, "top_up_to": 5`)
    == `"plans[0].orders[0]": needs either flasks or top_up_to`
  expect refusal(`"heel": 5`, `"heel": 100`)
    == `"suppliers[0]": heel must be less than flask_litres`
  expect refusal(`"nmr"`, `"n\u001bmr"`) == `"magnets[0].name": can't have control characters`
  expect refusal(`"bag": 10,`, `"bag": 10`)
    == `must be JSON, but has a syntax error at line 17, column 5`
  expect refusal(`"late_days": 1`, `"from": "2027-01-02", "until": "2027-01-01"`)
    == `"scenarios[0]": until is before from`
}

test "parts that don't fit together are refused" {
  expect refusal(`"rig"`, `"nmr"`) == `two vessels are named "nmr"`
  expect refusal(`"none"`, `"one"`) == `two plans are named "one"`
  expect refusal(`"late"`, `"normal"`) == `two scenarios are named "normal"`
  expect refusal(`"supplier": "gasco"`, `"supplier": "x"`) == `plan "one": no supplier is named "x"`
  expect refusal(`"late_days": 1`, `"suppliers": ["x"]`)
    == `scenario "late": no supplier is named "x"`
  expect refusal(`"flasks": 1`, `"flasks": 0`)
    == `plan "one": "gasco" takes orders for 1 to 1000 flasks`
  expect refusal(`"first": "2027-01-01"`, `"first": "2026-12-31"`)
    == `plan "one": an order on 2026-12-31 is before the start`
  expect refusal(`"2027-01-01"`, `"9999-12-30"`) == "the forecast would end after the year 9999"
  expect refusal(`[{"capacity": 50, "boil_off_per_day": 0}]`, "[]")
    == "the liquefier needs campus_flasks to fill"
  expect refusal(`"minimum": 20`, `"minimum": 88`) == "accepted"
  expect refusal(`"minimum": 20`, `"minimum": 88.001`)
    == `magnet "nmr" would fall below its minimum within a day of being filled`
}

test "opening stock has to fit its flasks, and can't have arrived already" {
  expect refusal(`"heel": 5`, `"on_hand": [100, 101]`)
    == `"suppliers[0]": a flask on hand holds more than flask_litres`
  expect refusal(`"heel": 5`, `"on_order": [{"arrives": "2026-12-31", "flasks": 1}]`)
    == `supplier "gasco": a delivery on order arrives before the start`
}

// Returns the message for the small site after a change.
fn refusal_after(change: fn(edit Site)) -> Text {
  var site = read(small_file) catch _ { panic("the small site is valid") }
  change(edit site)
  site.check() catch e { return e.message }
  "accepted"
}

test "a site needs a magnet and a plan, and suppliers that can be told apart" {
  expect refusal_after((edit site) => site.magnets.clear()) == "there must be at least one magnet"
  expect refusal_after((edit site) => site.plans.clear()) == "there must be at least one plan"
  expect refusal_after((edit site) => site.suppliers.push(samples.supplier))
    == `two suppliers are named "gasco"`
}

test "every magnet, supplier, plan and order is checked, and not only the first" {
  fast = Vessel { ..samples.vessel(100, 80.001), name: "fast" }
  expect refusal_after((edit site) => site.magnets.push(fast))
    == `magnet "fast" would fall below its minimum within a day of being filled`

  arrived = Expected { arrives: samples.day(-1), flasks: 1 }
  spot = Supplier { ..samples.supplier, name: "spot", on_order: [arrived] }
  expect refusal_after((edit site) => site.suppliers.push(spot))
    == `supplier "spot": a delivery on order arrives before the start`

  expect refusal_after((edit site) => {
    site.suppliers[0].max_flasks = 2
    site.plans[1].orders = [samples.order(site.start, 2), samples.order(site.start, 3)]
  }) == `plan "none": "gasco" takes orders for 1 to 2 flasks`
}

// The small site runs from day 0 to day 5. Days -3 and 8 stand for a date that's left out.
test "a scenario is accepted just if it would affect an order on one of the forecast's days" {
  first = each(-3..=7)
  last = each(-2..=8)
  if last < first { return }

  choices: List<List<Text>?> = [none, some([]), some(["gasco"]), some(["spot"])]
  scenario = Scenario {
    name: "tried",
    from: if first == -3 { none } else { samples.day(first) },
    until: if last == 8 { none } else { samples.day(last) },
    suppliers: choices[each(0..4)],
  }

  var site = read(small_file)
  site.suppliers.push(Supplier { ..samples.supplier, name: "spot" })
  site.scenarios.insert(each(0, 1), scenario)
  can_apply = List.filled_by(site.days, number => site.date(number)).any(date => {
    site.suppliers.any(supplier => scenario.affects(supplier.name, date))
  })

  message = refusal_after((edit changed) => changed = copy site)
  expect if can_apply { message == "accepted" } else { message.starts_with(`scenario "tried": `) }
}

// Each date is tried in each place, after a good one, and on a site of one day and of six.
test "a delivery or an order is accepted just if its date is one of the forecast's days" {
  var site = read(small_file)
  site.days = each(1, 6)
  site.suppliers.push(Supplier { ..samples.supplier, name: "spot" })
  date = samples.day(each(-365, -1, 0, 1, 5, 6, 365))
  good = samples.order(site.start, 1)
  culprit = match each(0..4) {
    0 => {
      site.suppliers[1].on_order =
        [site.start, date].map(arrives => Expected { arrives, flasks: 1 })
      `supplier "spot"`
    }
    1 => {
      site.plans[1].orders = [good, Order { ..good, first: date }]
      `plan "none"`
    }
    2 => {
      site.plans[1].orders = [good, Order { ..good, first: date, every_days: 1 }]
      `plan "none"`
    }
    else => {
      site.plans[1].orders = [
        good,
        Order { ..good, vary: OrderLists { first: [site.start, date] } },
      ]
      `plan "none"`
    }
  }

  days = List.filled_by(site.days, number => site.date(number))
  message = refusal_after((edit changed) => changed = copy site)
  expect if days.has(date) { message == "accepted" } else { message.starts_with(culprit) }
  if date > days[site.days - 1] { expect message.ends_with("last day, {days[site.days - 1]}") }
}

// This turns the fill calendar off.
expect refusal(`"first_fill": "2027-01-03"`, `"first_fill": "2028-01-03"`) == "accepted"

expect read(small_file.replace(`"urgent_days": 1,`, "")).urgent_days == 3

// Returns the message for the small site with these limits, which are its own or its scenario's.
fn limits_refusal(before: Str, fields: Str) -> Text {
  refusal(before, "\"limits\": \{{fields}}, {before}")
}

test "a limit can't be negative, and one for days is whole" {
  expect limits_refusal(`"days"`, `"max_idle_days": -1`)
    == `"limits.max_idle_days": must be at least 0`
  expect limits_refusal(`"days"`, `"min_left": -0.001`) == `"limits.min_left": must be at least 0`
  expect limits_refusal(`"late_days"`, `"min_reserve_days": -1`)
    == `"scenarios[0].limits.min_reserve_days": must be at least 0`
  expect limits_refusal(`"days"`, `"max_idle_days": 1.5`)
    == `"limits.max_idle_days": must be a whole number`
}

test "a limit may be left out, or be 0, or be more than any one vessel's figures" {
  expect limits_refusal(
    each(`"days"`, `"late_days"`),
    each(
      "",
      `"max_idle_days": 0, "min_reserve_days": 0, "min_left": 0`,
      `"max_idle_days": 5000, "min_reserve_days": 5000, "min_left": 250000.5`,
    ),
  ) == "accepted"
}

// Returns the message for the small site, after its order is given these fields for its own.
fn order_refusal(fields: Str) -> Text { refusal(`"flasks": 1`, fields) }

test "a list can't be empty" {
  field = each("first", "every_days", "flasks", "top_up_to")
  expect order_refusal("\"flasks\": 1, \"vary\": \{\"{field}\": []}")
    == "\"plans[0].orders[0].vary.{field}\": can't be empty"
  expect refusal(`"orders": []`, `"orders": [], "vary": {"stagger_days": []}`)
    == `"plans[1].vary.stagger_days": can't be empty`
  expect order_refusal(`"flasks": 1, "vary": {}`) == "accepted"
}

test "an order may vary only the fields that it has" {
  expect order_refusal(`"flasks": 1, "vary": {"every_days": [7]}`)
    == `"plans[0].orders[0]": has no every_days to vary`
  expect order_refusal(`"flasks": 1, "vary": {"top_up_to": [7]}`)
    == `"plans[0].orders[0]": has no top_up_to to vary`
  expect order_refusal(`"top_up_to": 1, "vary": {"flasks": [7]}`)
    == `"plans[0].orders[0]": has no flasks to vary`
  expect order_refusal(`"flasks": 1, "vary": {"supplier": ["gasco"]}`)
    .contains("isn't allowed here")
}

test "each value in a list obeys its field's rules" {
  expect order_refusal(`"flasks": 1, "vary": {"first": ["2027-01-01", "2026-12-31"]}`)
    == `plan "one", vary.first: an order on 2026-12-31 is before the start`
  expect order_refusal(`"flasks": 1, "vary": {"flasks": [1, 0]}`)
    == `plan "one", vary.flasks: "gasco" takes orders for 1 to 1000 flasks`
  expect order_refusal(`"flasks": 1, "every_days": 1, "vary": {"every_days": [1, 0]}`)
    == `"plans[0].orders[0].vary.every_days[1]": must be 1 to 3660`
  expect order_refusal(`"top_up_to": 1, "vary": {"top_up_to": [0, -1]}`)
    == `"plans[0].orders[0].vary.top_up_to[1]": must be 0 to 100000`
  expect refusal(`"orders": []`, `"orders": [], "vary": {"stagger_days": [0, 3661]}`)
    == `"plans[1].vary.stagger_days[1]": must be 0 to 3660`
}

// The small site's fill days in two weeks of March 2027, where the 1st is a Monday.
fn fill_dates(fields: Str) -> List<Int> {
  site = read(small_file.replace(`"days"`, "{fields} \"days\""))
  List
    .filled_by(14, at => at + 1)
    .filter(day => site.is_fill_day(Date { year: 2027, month: 3, day }))
}

test "each name in fill_days is its own day of the week" {
  names = ["Monday", "Tuesday", "Wednesday", "Thursday", "Friday", "Saturday", "Sunday"]
  at = each(0..7)
  expect fill_dates("\"fill_days\": [\"{names[at]}\"],") == [at + 1, at + 8]
}

test "the order and repeats of fill days don't matter, and without them every day is one" {
  expect fill_dates(`"fill_days": ["Friday", "Tuesday", "Friday"],`) == [2, 5, 9, 12]
  expect fill_dates("").size == 14
}

fn fill_days_refusal(value: Str) -> Text { refusal(`"days"`, "\"fill_days\": {value}, \"days\"") }

test "fill days are a list of full English names, with a capital" {
  expect fill_days_refusal("[]") == `"fill_days": can't be empty`
  wrong = each(
    `"Sat"`,
    `"monday"`,
    `"MONDAY"`,
    `"Monday "`,
    `"Montag"`,
    `""`,
    "1",
    "null",
    `{"Monday": []}`,
    `{"Monday": null}`,
  )
  expect fill_days_refusal("[\"Monday\", {wrong}]").starts_with(`"fill_days[1]`)
  expect fill_days_refusal(`"Monday"`).starts_with(`"fill_days": `)
  expect fill_days_refusal("null").starts_with(`"fill_days": `)
}
