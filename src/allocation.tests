import ./samples { flask, vessel, waiting }

const policy = Policy { reserve_days: 10, urgent_days: 2 }

test "with plenty, only magnets that are waiting or urgent are filled" {
  magnets = [waiting(vessel(90)), vessel(22), vessel(21.999)]
  expect not is_shortage(magnets, [flask(500)], policy)
  expect for_magnets(magnets, [flask(500)], policy) == [10, 0, 78.001]
}

test "a shortage begins where the day's fills would eat into the reserve" {
  magnets = [waiting(vessel(60)), vessel(25)]
  expect for_magnets(magnets, [flask(45)], policy) == [40, 0]
  expect for_magnets(magnets, [flask(44.999)], policy) == [4.999, 40]
}

test "no magnets, or no flasks" {
  expect for_magnets([], [flask(100)], policy).is_empty()
  expect for_magnets([vessel(0)], [], policy) == [0]
}
