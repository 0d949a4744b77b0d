import ./samples { flask, vessel }

test "a magnet below its minimum comes first, and a tie goes to the one listed first" {
  magnets = [vessel(21), vessel(21), vessel(5)]
  expect draws(magnets, [flask(100)]) == [28, 28, 44]
  expect draws(magnets, [flask(101.5)]) == [28.5, 28, 45]

  // Nearness is to the minute, and these are only a few seconds apart.
  expect draws([vessel(20.002, 20), vessel(20.001, 20)], [flask(1)]) == [1, 0]
}

test "nearness is in days, and not in litres" {
  slow = vessel(25, 1)  // 5 L and 5 days above its minimum.
  fast = vessel(52, 8)  // 32 L and 4 days above it.
  expect draws([slow, fast], [flask(12)]) == [0, 12]
}

test "every magnet is brought to its minimum before any goes further, if the flasks can do that" {
  magnets = [vessel(18), vessel(17)]
  expect draws(magnets, [flask(5)]) == [2, 3]
  expect draws(magnets, [flask(4.999)]) == [0.999, 4]
}

test "liquid that a fast magnet will need isn't sunk into one that can wait" {
  fast = vessel(100, 20)  // Full, it lasts 4 days, so 10 days take 120 L more.
  expect draws([fast, vessel(50)], [flask(130)]) == [0, 0]

  // The other takes 7 L to reach 10 days, and only what's above the 120 L towards the next.
  expect draws([fast, vessel(23)], [flask(127.5)]) == [0, 7.5]
  expect draws([fast, vessel(23)], [flask(140)]) == [0, 8]

  // A flask that loses 1 L a day needs 10 L more for the same days.
  expect draws([fast, vessel(23)], [flask(137.5, 1)]) == [0, 7.5]
}

test "nothing is held back from a magnet for itself" {
  expect draws([vessel(60, 10)], [flask(30)]) == [30]

  // The first lasts 4 days from full and the second 8, so 9 days take 100 L and 10 L more.
  expect draws([vessel(100, 20), vessel(70, 10), vessel(50)], [flask(155)]) == [0, 30, 0]
}

test "the shared days stop at 3,660, and the day after that is part of the same transfer" {
  expect draws([vessel(20, 0.001)], [flask(50)]) == [3.661]

  // As two transfers, each rounded down, this would take 5.228 L and 0.001 L.
  expect draws([Vessel { ..vessel(20, 0.001), transfer_loss_percent: 30 }], [flask(50)]) == [5.23]
}
