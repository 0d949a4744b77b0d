import ./samples { small_file }
import ./totals { Danger }
import ./units { Litres }

pub const modest = Limits { max_idle_days: 5, min_reserve_days: 9, min_left: 200 }

// A thousand runs that equal each of those limits.
pub const borderline = Totals {
  runs: 1000,
  idle_days: 5000,
  lowest_reserve: 20_000,
  left: 200_000_000,
  worst: Danger { run: 1, days_below_minimum: 0, lowest_reserve: 9 },
}

// These miss each by too little to show in a table, and their mean reserve is ample.
pub const just_short = Totals {
  ..borderline,
  idle_days: 5001,
  left: 199_999_999,
  worst: Danger { run: 1, days_below_minimum: 0, lowest_reserve: 8 },
}

test "equalling a limit meets it, and figures are judged unrounded" {
  limit = each(Limit.all)
  expect not is_missed(limit, modest, borderline)
  expect is_missed(limit, modest, just_short) and not is_missed(limit, Limits {}, just_short)
}

test "the largest limits can be judged" {
  most = Int.max_value()
  huge = Limits { max_idle_days: most, min_reserve_days: most, min_left: Litres.units(most) }
  expect Limit.all.map(limit => is_missed(limit, huge, borderline)) == [false, true, true]
}

test "the site's limits are for normal supply alone, and a scenario's for it alone" {
  var site = sites.read(small_file)
  site.limits = modest
  expect misses(site, [borderline, just_short]).is_empty()
  expect misses(site, [just_short, borderline])
    == Limit.all.map(limit => Miss { scenario: "normal", limit })

  site.limits = Limits {}
  site.scenarios[0].limits = Limits { min_left: 200 }
  expect misses(site, [just_short, borderline]).is_empty()
  expect misses(site, [borderline, just_short]) == [Miss { scenario: "late", limit: :min_left }]
}
