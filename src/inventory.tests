import ./samples { Draft, Level, flask, vessel, waiting }

const all_day = Hours { from: 0, to: 24 }

test "vessels and waiting flasks boil into the pipes, which leak" {
  leaky = Vessel { ..vessel(50, 10), recovered_percent: 90 }
  var stock = Inventory([leaky], [vessel(30, 2)], [flask(100, 1)])
  stock.boil(all_day)
  expect (stock.magnets[0].level, stock.experiments[0].level, stock.flasks[0].level) == (40, 28, 99)
  expect stock.pipes == 12 and stock.leaked == 1
}

test "a vessel can't boil more than it holds" {
  var stock = Inventory([vessel(3, 10)], [], [flask(0.5, 1)])
  stock.boil(all_day)
  expect stock.liquid() == 0 and stock.pipes == 3.5
}

const plant = Plant {
  bag_capacity: 10,
  storage_capacity: 50,
  compress_per_day: 24,
  liquefy_per_day: 12,
}

test "recovered gas goes back into flasks, and the rest waits in cylinders" {
  var stock = Inventory([vessel(100, 20)], [], [flask(995), flask(0)])
  stock.boil(all_day)
  expect stock.recover(plant, all_day) == 12
  expect (stock.flasks[0].level, stock.flasks[1].level) == (1000, 7)
  expect (stock.pipes, stock.bag, stock.stored, stock.overflowed) == (0, 0, 8, 0)
}

test "a burst of gas overflows a bag that copes with the same gas over a day" {
  var stock = Inventory([vessel(100, 20)], [], [flask(0)])
  stock.boil(all_day)
  expect stock.recover(plant, Hours { from: 0, to: 2 }) == 1
  expect (stock.bag, stock.stored, stock.overflowed) == (10, 1, 8)
}

test "full flasks stop the liquefier, and gas backs up through the cylinders to the bag" {
  var stock = Inventory([vessel(100, 20)], [], [flask(1000)], stored: 45)
  stock.boil(all_day)
  expect stock.recover(plant, all_day) == 0
  expect (stock.bag, stock.stored, stock.overflowed) == (10, 50, 5)
}

const rented = Flask { ..flask(0, 2), capacity: 100, supplier: 0, heel: 5 }

test "a supplier's flasks arrive full, and the liquefier doesn't top them up" {
  var stock = Inventory([], [], [])
  stock.receive(rented, 3)
  expect stock.delivered == 300 and stock.usable() == 285
  stock.boil(all_day)
  expect stock.recover(plant, all_day) == 0
}

test "a flask that has boiled down to its heel goes back, but the campus's own stays" {
  var stock =
    Inventory([], [], [flask(0), Flask { ..rented, level: 6 }, Flask { ..rented, level: 8 }])
  stock.boil(all_day)
  stock.return_spent_flasks()
  expect stock.returned == 4 and stock.flasks.map(each => each.level) == [0, 6]
}

const policy = Policy { reserve_days: 10, urgent_days: 2 }

test "a fill draws on flasks in order, and its transfer loss goes into the pipes" {
  lossy = Vessel { ..waiting(vessel(60)), transfer_loss_percent: 20, recovered_percent: 90 }
  var stock = Inventory([lossy], [], [flask(30), Flask { ..rented, level: 100 }])
  stock.fill_magnets(policy)
  expect stock.magnets[0].level == 100 and not stock.magnets[0].is_waiting
  expect stock.flasks.map(each => each.level) == [0, 80]
  expect stock.pipes == 9 and stock.leaked == 1
}

test "a magnet that gets only part of its fill goes on waiting, and the heel is left" {
  var stock = Inventory([waiting(vessel(21))], [], [Flask { ..rented, level: 25 }])
  stock.fill_magnets(policy)
  expect stock.magnets[0].level == 41 and stock.magnets[0].is_waiting
  expect stock.flasks[0].level == 5
}

test "experiments share what's above the reserve, in the order listed" {
  var stock = Inventory([vessel(24)], [vessel(50), waiting(vessel(70)), vessel(0)], [flask(50)])
  stock.fill_experiments(policy)
  expect stock.experiments.map(each => each.level) == [50, 100, 14]
  expect stock.usable() == 6
}

test "tiding over gives a magnet just what it lacks for today, and leaves it waiting" {
  lossy = Vessel { ..waiting(vessel(21, 5)), transfer_loss_percent: 20, recovered_percent: 90 }
  var stock = Inventory([waiting(vessel(21)), lossy], [waiting(vessel(0))], [flask(500)])
  stock.tide_magnets_over()
  expect stock.levels() == [21, 25, 0] and stock.usable() == 495
  expect stock.pipes == 0.9 and stock.leaked == 0.1
  expect (stock.magnets + stock.experiments).all(each => each.is_waiting)
}

test "with too little to tide every magnet over, the nearest is first, and then the first listed" {
  var stock = Inventory([vessel(22, 4), vessel(22, 4), vessel(19, 4)], [], [flask(8)])
  stock.tide_magnets_over()
  expect stock.levels() == [24, 23, 24] and stock.usable() == 0
}

// This doesn't trust the reserve's formula: it cuts off the supply, and watches the magnets.
test "after experiments have drawn, the flasks still keep every magnet cold for the reserve's days" (
  first: Draft,
  second: Draft,
  levels: [Level; 6],
) {
  greedy = Vessel { ..vessel(0), capacity: 5000 }
  flasks = levels.map(level => Flask { ..rented, level: Litres.units(level * 1000) })
  var stock = Inventory([first.vessel(), second.vessel()], [greedy], flasks)
  stock.fill_experiments(policy)
  if stock.experiments[0].level == 0 { return }

  // Each magnet is given just what it lacks each day.
  var magnets = copy stock.magnets, left = copy stock.flasks, gas = Gas {}
  for _ in 0..policy.reserve_days {
    draws =
      magnets.map(each => each.draw_for(max(each.minimum + each.boil_off_per_day - each.level, 0)))
    expect draws.sum() <= vessels.usable(left)
    vessels.draw_from(edit left, draws.sum())
    vessels.transfer(edit magnets, draws, edit gas)
    vessels.boil_vessels(edit magnets, all_day, edit gas)
    vessels.boil_flasks(edit left, all_day, edit gas)
    expect not magnets.any(each => each.is_below_minimum())
  }
}

// This cuts off the supply too, but leaves each day's fills to the real rules.
test "with no more deliveries, the magnets stay cold for the days of reserve that they began with" (
  drafts: [Draft; 3],
  levels: [Level; 4],
  has_losses: Bool,
  is_day_off: [Bool; 7],
) {
  var magnets = drafts.map(draft => draft.vessel())
  for edit magnet in magnets {
    magnet.level = max(magnet.level, magnet.minimum)
    if not has_losses { magnet.transfer_loss_percent = 0 }
  }

  flasks = levels.map(level => Flask { ..rented, level: Litres.units(level * 1000) })
  var stock = Inventory(magnets, [], flasks)

  // Ordinary fills keep only the policy's days.
  promised = min(reserve.days(stock.magnets, stock.flasks), policy.reserve_days)
  has_days_off = each(false, true)
  for day in 0..promised {
    if has_days_off and is_day_off[day % 7] {
      stock.tide_magnets_over()
    } else {
      stock.fill_magnets(policy)
    }

    stock.boil(all_day)
    expect not stock.magnets.any(each => each.is_below_minimum())
  }
}

test "a call for fills adds to the waiting list, and takes nobody off it" {
  var stock = Inventory([waiting(vessel(50)), vessel(50)], [vessel(50), vessel(50)], [])
  stock.call_for_fills((position, _) => position == 2)
  expect (stock.magnets + stock.experiments).map(each => each.is_waiting)
    == [true, false, true, false]
}
