import ./limits { borderline, just_short, modest }
import ./samples { small_file }

test "the cheapest safe plan comes first, and one failed run in any scenario rules a plan out" {
  risky: Record = [Totals { cost: 1 }, Totals { failed_runs: 1 }]
  dear: Record = [Totals { cost: 9 }, Totals { cost: 1 }]
  fair: Record = [Totals { cost: 5 }, Totals { cost: 7 }]
  site = sites.read(small_file)
  expect cheapest_first(site, [risky, dear, fair, fair]) == [2, 3, 1]
  expect cheapest_first(site, [risky]).is_empty() and cheapest_first(site, []).is_empty()
}

test "the plans that pass are ranked by their cost in normal supply, and then as listed" {
  var site = sites.read(small_file)
  site.scenarios[0].limits = modest
  idle: Record = [Totals { cost: 1 }, just_short]
  dear: Record = [Totals { cost: 9 }, borderline]
  fair: Record = [Totals { cost: 8 }, Totals { ..borderline, cost: 7 }]
  expect cheapest_first(site, [dear, fair, idle, fair]) == [1, 3, 0]
}
