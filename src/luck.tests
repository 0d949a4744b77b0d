import ./samples { unlucky_site }
import ./suppliers { Delays }

const long_site = unlucky_site(3000, 25, Breakdowns { every_days: 10, up_to_days: 5 })

test "the same seed and run give the same luck, and others don't" {
  site = long_site
  expect draw(site, 1, 1) == draw(site, 1, 1)
  expect draw(site, 1, 1) != draw(site, 1, 2) and draw(site, 1, 2) != draw(site, 2, 1)
}

test "delays and breakdowns come about as often, and last about as long, as the site says" {
  days = draw(long_site, 1, 1)
  for late in 1..=4 { expect 150 < days.count(day => day.delays[0] == late) < 225 }
  expect days.all(day => day.delays[0] <= 4 and not day.is_liquefier_down)

  // On average it works for 9 days, and is then down for 3.
  expect 650 < days.count(day => day.is_compressor_down) < 850
}

test "another supplier, another machine's breakdowns or a shorter forecast leave the luck alone" {
  var changed = long_site
  changed.days = 100
  changed.suppliers.push(changed.suppliers[0])
  changed.recovery.liquefier.breakdowns = Breakdowns { every_days: 2, up_to_days: 2 }
  before = draw(long_site, 7, 3)
  for at, day in draw(changed, 7, 3) {
    expect day.delays[0] == before[at].delays[0]
    expect day.is_compressor_down == before[at].is_compressor_down
  }
}

test "each supplier is late on its own terms, and not on the same days as another" {
  var site = long_site
  site.suppliers = List.filled(4, site.suppliers[0])
  site.suppliers[2].delays = Delays { percent: 100, up_to_days: 9 }
  site.suppliers[3].delays = none
  days = draw(site, 1, 1)
  expect days.all(day => day.delays[1] <= 4 and 1 <= day.delays[2] <= 9 and day.delays[3] == 0)
  expect days.any(day => day.delays[2] == 9)

  // Each of the first two is late on one day in 4, so both are on one in 16.
  expect 150 < days.count(day => day.delays[0] > 0 and day.delays[1] > 0) < 225
}

test "the compressor and the liquefier break independently, even on equal terms" {
  var site = long_site
  site.recovery.liquefier.breakdowns = site.recovery.compressor.breakdowns
  days = draw(site, 1, each(1..=3))
  expect 650 < days.count(day => day.is_liquefier_down) < 850

  // Each is down on one day in 4, so both are on one in 16.
  expect 125 < days.count(day => day.is_compressor_down and day.is_liquefier_down) < 250
}
