import ./samples { day, order, supplier }

const backup = Supplier { ..supplier, name: "backup" }

fn Office.flasks_sent(edit self, on: Int, flasks: FlaskCount, from: Str = "gasco") -> Int {
  shipment = @place(Order { ..order(day(on), flasks), supplier: from }, day(on), 0, [0, 0])
  shipment?.flasks else 0
}

test "flasks arrive after the lead time and any delays, and only then cost anything" {
  var office = Office([supplier], Scenario { name: "late", late_days: 4 })
  var stock = Inventory([], [], [])
  _ = office.place(order(day(0), 3), day(0), 0, [1])
  expect office.receive(day(6), edit stock, 100).is_empty() and office.cost() == 0
  expect office.receive(day(7), edit stock, 100).map(each => each.days_late) == [5]
  expect office.receive(day(8), edit stock, 100).is_empty()
  office.charge_rent(stock)
  expect stock.delivered == 300
  expect office.cost() == (300 * 30 + 200 + 3 * 4) * 100
}

test "a top-up counts what's on the way" {
  var office = Office([supplier], scenarios.normal)
  top_up = Order { ..order(day(0), 0), flasks: none, top_up_to: 200 }
  expect office.place(top_up, day(0), 10, [0])?.flasks == 2
  expect office.place(top_up, day(1), 10, [0]) is none
  expect office.place(top_up, day(1), 9, [0])?.flasks == 1
}

test "a top-up stops counting another supplier's flasks the day after they're due, but not its own" {
  var office = Office([supplier, backup], scenarios.normal)
  _ = office.place(order(day(0), 1), day(0), 0, [4, 0])  // It's due on day 2, and comes on day 6.
  top_up = Order { ..order(day(0), 0), flasks: none, top_up_to: 95 }
  today = each(0..=6)
  expect office.place(top_up, day(today), 0, [0, 0]) is none
  from_backup = office.place(Order { ..top_up, supplier: "backup" }, day(today), 0, [0, 0])
  expect (from_backup is not none) == (today > 2)
}

test "a ration is for each supplier and calendar month, so ordering more often doesn't beat it" {
  var office = Office([supplier, backup], Scenario { name: "short", flasks_per_month: 3 })
  expect office.flasks_sent(0, 2) == 2 and office.flasks_sent(7, 2) == 1
  expect office.flasks_sent(30, 2) == 0 and office.flasks_sent(30, 2, from: "backup") == 2
  expect office.flasks_sent(31, 5) == 3
  expect office.flasks_sent(365, 5) == 3
}

test "a scenario affects only its suppliers, and only orders within its dates" {
  scenario = Scenario {
    name: "cut off",
    from: day(5),
    until: day(9),
    suppliers: ["gasco"],
    flasks_per_month: 0,
  }

  var office = Office([supplier, backup], scenario)
  expect office.flasks_sent(4, 1) == 1 and office.flasks_sent(5, 1) == 0
  expect office.flasks_sent(5, 1, from: "backup") == 1
  expect office.flasks_sent(9, 1) == 0 and office.flasks_sent(10, 1) == 1

  // An order that was refused outright brings no delivery, and so no fee.
  var stock = Inventory([], [], [])
  expect office.receive(day(20), edit stock, 100).size == 3
  expect office.cost() == 3 * (100 * 30 + 200) * 100
}

// Each of its terms differs from the first supplier's.
const spot = Supplier {
  name: "spot",
  flask_litres: 30,
  heel: 2,
  flask_boil_off_per_day: 0,
  price_per_litre: 70,
  delivery_fee: 50,
  rent_per_flask_day: 9,
  lead_days: 1,
}

fn spot_order(flasks: FlaskCount) -> Order { Order { ..order(day(0), flasks), supplier: "spot" } }

test "each supplier has its own lead time and its own delay" {
  var office = Office([supplier, spot], scenarios.normal)
  expect office.place(order(day(0), 1), day(0), 0, [3, 7])?.arrives == day(2 + 3).day_number()
  expect office.place(spot_order(1), day(0), 0, [3, 7])?.arrives == day(1 + 7).day_number()
}

test "each flask is paid for and rented on its own supplier's terms, and the campus's are free" {
  var office = Office([supplier, spot], scenarios.normal)
  var stock = Inventory([], [], [samples.flask(10)])
  _ = office.place(order(day(0), 1), day(0), 0, [0, 0])
  _ = office.place(spot_order(2), day(0), 0, [0, 0])
  _ = office.receive(day(2), edit stock, 100)
  on_delivery = (100 * 30 + 200 + 2 * 30 * 70 + 50) * 100
  expect office.cost() == on_delivery
  office.charge_rent(stock)
  expect office.cost() == on_delivery + (4 + 2 * 9) * 100
}

test "a top-up counts each flask on the way at its own supplier's size, less its heel" {
  var office = Office([supplier, spot], scenarios.normal)
  _ = office.place(spot_order(2), day(0), 0, [0, 0])
  top_up = Order { ..order(day(0), 0), flasks: none, top_up_to: 66 }
  expect office.place(top_up, day(0), 10, [0, 0]) is none
  expect office.place(top_up, day(0), 9.999, [0, 0])?.flasks == 1
}
