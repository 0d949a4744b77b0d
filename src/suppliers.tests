import ./samples { day, order, supplier }

test "an order is placed on its first day, and then at its interval if it has one" {
  once = order(day(3), 2)
  weekly = Order { ..once, every_days: 7 }
  days = List.filled_by(30, at => at - 10)
  expect days.filter(at => once.is_placed_on(day(at))) == [3]
  expect days.filter(at => weekly.is_placed_on(day(at))) == [3, 10, 17]
}

test "a top-up is rounded up to whole flasks, less their heels, within the supplier's limits" {
  terms = Supplier { ..supplier, min_flasks: 2, max_flasks: 4 }
  top_up = Order { ..order(day(0), 0), flasks: none, top_up_to: 500 }
  expect top_up.flasks_wanted(terms, 600) == 0 and top_up.flasks_wanted(terms, 500) == 0
  expect top_up.flasks_wanted(terms, 499) == 2
  expect top_up.flasks_wanted(terms, 215) == 3 and top_up.flasks_wanted(terms, 214.999) == 4
  expect top_up.flasks_wanted(terms, 0) == 4
}
