import ./samples { flask, vessel }

test "vessels and waiting flasks boil into the pipes, which leak" {
  leaky = Vessel { ..vessel(50, 10), recovered_percent: 90 }
  var stock = Inventory([leaky], [vessel(30, 2)], [flask(100, 1)])
  stock.boil(units.all_day)
  expect (stock.magnets[0].level, stock.experiments[0].level, stock.flasks[0].level) == (40, 28, 99)
  expect stock.pipes == 12 and stock.leaked == 1
}

test "a vessel can't boil more than it holds" {
  var stock = Inventory([vessel(3, 10)], [], [flask(0.5, 1)])
  stock.boil(units.all_day)
  expect stock.liquid() == 0 and stock.pipes == 3.5
}
