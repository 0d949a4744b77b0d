import ./samples { flask, vessel, waiting }

const policy = Policy { reserve_days: 10, urgent_days: 2 }

test "with plenty, only magnets that are waiting or urgent are filled" {
  magnets = [waiting(vessel(90)), vessel(22), vessel(21.999)]
  expect not is_shortage(magnets, [flask(500)], policy)
  expect for_magnets(magnets, [flask(500)], policy) == [10, 0, 78.001]
}

test "a shortage begins where the day's fills would eat into the reserve" {
  magnets = [waiting(vessel(60)), vessel(25)]
  expect for_magnets(magnets, [flask(45)], policy) == [40, 0]
  expect for_magnets(magnets, [flask(44.999)], policy) == [0, 44.999]
}

test "nearness is in days, and not in litres" {
  slow = waiting(vessel(30, 1))  // 10 L and 10 days above its minimum.
  fast = waiting(vessel(60, 8))  // 40 L and 5 days above it.
  expect for_magnets([slow, fast], [flask(50)], policy) == [10, 40]
}

test "a magnet below its minimum comes first, and a tie goes to the one listed first" {
  expect for_magnets([vessel(21), vessel(21), vessel(5)], [flask(100)], policy) == [5, 0, 95]
}

test "liquid that a fast magnet will need isn't sunk into one that can wait" {
  fast = vessel(100, 20)  // Full, it lasts 4 days, so 10 days take 120 L more.
  expect for_magnets([fast, waiting(vessel(50))], [flask(130)], policy) == [0, 10]
  expect for_magnets([fast, waiting(vessel(50))], [flask(100)], policy) == [0, 0]
  expect for_magnets([vessel(100, 40), vessel(21)], [flask(100)], policy) == [0, 79]
}

test "nothing is held back from a magnet for itself, or for one that's further from its minimum" {
  expect for_magnets([vessel(60, 10)], [flask(30)], policy) == [30]
  expect for_magnets([vessel(100, 20), vessel(23)], [flask(100)], policy) == [0, 77]

  // The first lasts 4 days from full and the second 8, so 10 days take 120 L and 20 L more.
  expect for_magnets([vessel(100, 20), vessel(70, 10), vessel(50)], [flask(155)], policy)
    == [0, 30, 0]
}

test "no magnets, or no flasks" {
  expect for_magnets([], [flask(100)], policy).is_empty()
  expect for_magnets([vessel(0)], [], policy) == [0]
}
