import ./samples { flask, vessel }

test "the reserve covers what each magnet lacks, and one's surplus doesn't help another" {
  expect litres([vessel(100), vessel(25), vessel(10)], [], 10) == 25
}

test "the reserve allows for transfer losses, and for flasks evaporating as they wait" {
  lossy = Vessel { ..vessel(22), transfer_loss_percent: 20 }
  expect litres([lossy], [], 10) == 10
  expect litres([lossy], [flask(100, 2), flask(3, 2)], 10) == 10 + 20 + 3
}

test "magnets that would last by themselves need no reserve" {
  expect litres([vessel(30)], [flask(100, 2)], 10) == 0
  expect litres_after_filling([vessel(20), vessel(20, 10)], [], 10, _ => true) == 20
}

test "days of reserve share the flasks among the magnets that need them" {
  expect days([vessel(30), vessel(100)], []) == 10
  expect days([vessel(30), vessel(100)], [flask(70)]) == 80
  expect days([vessel(30), vessel(100)], [flask(80)]) == 85
  expect days([vessel(30)], [flask(70, 1)]) == 40
  expect days([vessel(19)], [flask(1000)]) == 0
  expect days([vessel(100, 0.001)], []) == units.max_days
}
