import ./campuses
import ./recovery { Breakdowns }
import ./samples { Draft, Small, day, small_file }
import ./suppliers { Delays, Order }

// Returns the finished run of the site's first plan, and its days.
fn follow(site: Site, scenario: Scenario = scenarios.normal, seed: Int = 1) -> (Run, List<Day>) {
  var days = List<Day>()
  finished =
    run(site, site.plans[0], scenario, luck.draw(site, seed, 1), (today, _) => days.push(today))
  (finished, days)
}

// The figures in the tests of the small site were worked out by hand.
test "the small site, from its first order to its last day" {
  site = sites.read(small_file)
  (finished, days) = follow(site)
  expect days.map(each => each.filled) == [[0, 0], [0, 6], [64, 3], [0, 0], [0, 0], [0, 0]]
  expect days.map(each => each.overflowed) == [0, 0, 5, 0, 0, 0]
  expect days.map(each => each.days_of_reserve) == [2, 1, 7, 6, 6, 5]

  stock = finished.stock
  expect stock.levels() == [52, 6] and stock.flasks.map(flask => flask.level) == [24, 23]
  expect (stock.bag, stock.stored, stock.overflowed, stock.leaked) == (0, 47, 5, 6)
  expect finished.cost(site) == (100 * 30 + 200 + 4 * 4 + 36 * 2) * 100
  expect (finished.lowest_reserve, finished.days_below_minimum, finished.idle_days) == (1, 0, 0)
}

test "with no deliveries, the liquefier only delays the magnet's fall, and experiments go without" {
  var site = sites.read(small_file)
  site.days = 10
  (finished, days) = follow(site, Scenario { name: "cut off", flasks_per_month: 0 })
  expect days.map(each => each.is_shortage) == [false, false] + List.filled(8, true)
  expect days[2..].all(each => each.filled == [4.8, 0])
  expect (finished.lowest_reserve, finished.days_below_minimum, finished.idle_days) == (0, 6, 3)
}

test "a broken compressor lets the bag overflow, and a broken liquefier fills the cylinders" {
  always_down = Breakdowns { every_days: 1, up_to_days: 1 }
  var site = sites.read(small_file)
  site.days = 2
  site.recovery.liquefier.breakdowns = always_down
  (compressing, _) = follow(site)
  expect (compressing.liquefied, compressing.stock.stored, compressing.stock.overflowed)
    == (0, 24, 0)

  site.recovery.compressor.breakdowns = always_down
  (stopped, _) = follow(site)
  expect (stopped.stock.bag, stopped.stock.stored, stopped.stock.overflowed) == (10, 0, 14)
}

test "two fills on one day overflow a bag that takes them on different days" {
  var site = sites.read(small_file)
  site.days = 2
  site.experiments = []
  site.magnets.push(Vessel { ..site.magnets[0], name: "twin" })
  site.recovery.bag = 15
  site.recovery.compressor.litres_per_day = 48
  site.campus_flasks[0] = sites.CampusFlasks { capacity: 200, level: 200, boil_off_per_day: 0 }
  site.plans[0].first_fill = none
  expect follow(site).0.stock.overflowed == 3
  site.plans[0].stagger_days = 1
  expect follow(site).0.stock.overflowed == 0
}

test "flasks on hand cost only rent, and those already on order come whatever the scenario" {
  var site = sites.read(small_file)
  site.days = 2
  site.recovery.liquefier.cost_per_litre = 0
  site.suppliers[0].on_hand = [4, 50]
  site.suppliers[0].on_order = [suppliers.Expected { arrives: day(1), flasks: 2 }]
  (finished, days) = follow(site, Scenario { name: "cut off", late_days: 9, flasks_per_month: 0 })
  expect days.map(each => each.arrived.size) == [0, 1]
  expect (finished.stock.opening, finished.stock.delivered, finished.stock.returned)
    == (117, 200, 4)
  expect finished.cost(site) == (200 * 30 + 200 + (1 + 3) * 4) * 100
}

test "two magnets that wouldn't last the day share the last of the liquid" {
  var site = sites.read(small_file)
  site.days = 1
  site.magnets = [samples.vessel(20.5), samples.vessel(20.6)]
  site.campus_flasks[0].level = 10
  (finished, days) = follow(site)
  expect days[0].filled == [5.5, 4.5, 0] and finished.days_below_minimum == 0
}

// One day with no recovery and no orders, on which the calendar calls for no fills.
fn quiet_site(take magnets: List<Vessel>, in_flask: units.Volume) -> Site {
  var site = sites.read(small_file)
  site.days = 1
  site.magnets = magnets
  site.experiments = []
  site.campus_flasks = [sites.CampusFlasks { capacity: 1000, level: in_flask, boil_off_per_day: 0 }]
  site.recovery = recovery.not_installed
  site.plans[0].orders = []
  site
}

// The experiment leaves the 31 L that the two magnets lack, and the next day's shortage shares it.
test "the reserve keeps both magnets cold for all its days, whatever an experiment takes" {
  var site = quiet_site([samples.vessel(25), samples.vessel(26)], 300)
  site.days = 21
  site.reserve_days = 21
  expect follow(site).0.days_below_minimum == 0

  site.experiments = [Vessel { ..samples.vessel(0), capacity: 1000 }]
  (finished, days) = follow(site)
  expect days[0].filled == [0, 0, 269] and days[0].days_of_reserve == 20
  expect days[1].filled == [16, 15, 0] and finished.days_below_minimum == 0
}

test "a day counts against a run whichever magnet ends it below its minimum, but not at it" {
  position = each(0..3)
  var site = quiet_site(List.filled(3, samples.vessel(100)), 0)
  site.magnets[position].level = 21
  expect follow(site).0.days_below_minimum == 0
  site.magnets[position].level = 20.999
  expect follow(site).0.days_below_minimum == 1
}

test "experiments leave the reserve for as many days as the site asks" {
  var site = quiet_site([samples.vessel(30)], 80)
  site.experiments = [samples.vessel(0)]
  site.reserve_days = 60  // The magnet lasts 10 days by itself, so the flask has to keep 50 L.
  (finished, days) = follow(site)
  expect days[0].filled == [0, 30] and finished.stock.usable() == 50
}

// The fast magnet's fill empties the first flask, which then has nothing left to evaporate. That
// leaves 15 L above the reserve, while the slow magnet still has room.
test "in a shortage, an experiment doesn't get the liquid that a magnet was refused" {
  var site = quiet_site([samples.vessel(80, 20), samples.vessel(80)], 0)
  site.experiments = [samples.vessel(0)]
  site.reserve_days = 10
  site.campus_flasks = [
    sites.CampusFlasks { capacity: 200, level: 20, boil_off_per_day: 2 },
    sites.CampusFlasks { capacity: 200, level: 155, boil_off_per_day: 2 },
  ]
  refused = follow(site).1[0]
  expect refused.is_shortage and refused.filled == [20, 0, 0]
}

// Filled on the first day, the magnet lasts just the 20 days. The flask loses 2 L a day if it
// waits.
test "asking for a longer reserve doesn't leave the only magnet's helium to evaporate" {
  var site = quiet_site([samples.vessel(60, 4)], 40)
  site.days = 20
  site.reserve_days = each(2, 30)
  site.campus_flasks[0].boil_off_per_day = 2
  site.plans[0].first_fill = none
  (finished, days) = follow(site)
  expect finished.days_below_minimum == 0 and days[0].filled == [40]
}

test "in a shortage, an experiment gets what's spare once every magnet is full" {
  var site = quiet_site([samples.vessel(25), samples.vessel(99)], 80)
  site.experiments = [samples.vessel(0)]
  site.reserve_days = 10
  site.campus_flasks[0].boil_off_per_day = 10
  today = follow(site).1[0]
  expect today.is_shortage and today.filled == [75, 1, 4]
}

// The first magnet's fill empties the first flask. For the reserve, the second magnet lacks 5 L and
// the second flask will lose 30 L, which is just what it holds.
test "a flask that the day's fills empty doesn't make a shortage by what it would have evaporated" {
  var site = quiet_site([samples.vessel(50), samples.vessel(45)], 0)
  site.reserve_days = 30
  site.campus_flasks = [
    sites.CampusFlasks { capacity: 100, level: 50, boil_off_per_day: 1 },
    sites.CampusFlasks { capacity: 100, level: 35, boil_off_per_day: 1 },
  ]
  site.plans[0].first_fill = none
  site.plans[0].stagger_days = 5
  today = follow(site).1[0]
  expect (today.is_shortage, today.filled) == (false, [50, 0]) and today.days_of_reserve == 29

  site.campus_flasks[1].level = 34.999
  expect follow(site).1[0].is_shortage
}

test "an experiment that's full when it's called isn't left due by a shortage" {
  var site = quiet_site([samples.vessel(30)], 0)
  site.days = 2
  site.experiments = [samples.vessel(100)]
  site.plans[0].first_fill = none
  site.suppliers[0].on_order = [suppliers.Expected { arrives: day(1), flasks: 2 }]
  expect follow(site).1.map(each => (each.is_shortage, each.filled))
    == [(true, [0, 0]), (false, [71, 0])]
}

test "magnets and experiments are due when they're less than the urgent days from their minimum" {
  var site = quiet_site([samples.vessel(25), samples.vessel(24)], 1000)
  site.experiments = [samples.vessel(25), samples.vessel(24)]
  site.urgent_days = 5
  expect follow(site).1[0].filled == [0, 76, 0, 76]
}

test "a top-up doesn't count the heels of the flasks on campus" {
  var site = quiet_site([samples.vessel(100)], 0)
  site.suppliers[0].on_hand = [50, 50]
  site.plans[0].orders = [Order { supplier: "gasco", first: day(0), top_up_to: 90 }]
  expect follow(site).1[0].ordered.is_empty()
  site.plans[0].orders[0].top_up_to = 90.001
  expect follow(site).1[0].ordered.map(shipment => shipment.flasks) == [1]
}

// A quiet site from Saturday 2 January until the Monday, which is its only fill day.
fn weekend_site(take magnets: List<Vessel>, in_flask: units.Volume) -> Site {
  var site = quiet_site(magnets, in_flask)
  site.start = day(1)
  site.days = 3
  site.fill_days = [:monday]
  site.plans[0].first_fill = day(30)
  site
}

test "a magnet that wouldn't last until a fill day is tided over, and nothing else is filled" {
  var site = weekend_site([samples.vessel(23, 4), samples.vessel(22)], 500)
  site.experiments = [samples.vessel(20)]
  (finished, days) = follow(site)
  expect days.map(each => each.filled) == [[1, 0, 0], [4, 0, 0], [80, 80, 82]]
  expect (finished.days_below_minimum, finished.idle_days) == (0, 2)
}

test "a magnet that begins below its minimum is tided over, even in a shortage" {
  (finished, days) = follow(weekend_site([samples.vessel(15), samples.vessel(22)], 9))
  expect days.map(each => (each.is_shortage, each.filled))
    == [(true, [6, 0]), (true, [1, 0]), (true, [1, 1])]
  expect finished.days_below_minimum == 0
}

test "a delivery on a day off can tide a magnet over" {
  var site = weekend_site([samples.vessel(20)], 0)
  site.suppliers[0].on_order = [suppliers.Expected { arrives: day(2), flasks: 1 }]
  (finished, days) = follow(site)
  expect days.map(each => each.filled) == [[0], [2], [80]] and finished.days_below_minimum == 1
}

test "a fill that's put off stays due through a fill day with no helium" {
  var site = weekend_site([samples.vessel(90)], 0)
  site.days = 10
  site.magnets[0].fill_every_days = 100
  site.plans[0].first_fill = none
  site.suppliers[0].on_order = [suppliers.Expected { arrives: day(4), flasks: 1 }]
  expect follow(site).1.map(each => each.filled[0]) == [0, 0, 0, 0, 0, 0, 0, 0, 0, 19]
}

test "part of a fill ends an experiment's wait if it was only urgent, but not if it was called" {
  var site = weekend_site([samples.vessel(100)], 30)
  site.days = 4
  site.fill_days = [:monday, :tuesday]
  site.experiments = [samples.vessel(22)]
  site.suppliers[0].on_order = [suppliers.Expected { arrives: day(4), flasks: 1 }]
  expect follow(site).1.map(each => each.filled[1]) == [0, 0, 30, 0]
  site.plans[0].first_fill = none
  expect follow(site).1.map(each => each.filled[1]) == [0, 0, 30, 51]
}

test "on a day off, only a magnet in danger gets helium, and none goes without while there's some" {
  seed = each(0..100)
  site = campuses.with_days_off(seed)
  _ = run(site, site.plans[0], site.scenarios[0], luck.draw(site, seed, 1), (today, stock) => {
    if site.is_fill_day(today.date) { return }

    expect today.filled[stock.magnets.size..].all(litres => litres == 0)
    for at, magnet in stock.magnets {
      if today.filled[at] > 0 { expect magnet.level <= magnet.minimum }
      if magnet.level < magnet.minimum {
        // All that's left in the flasks was liquefied after the fills.
        expect stock.usable() <= site.recovery.liquefier.litres_per_day
      }
    }
  })
}

// Each day's figure is a promise, which the rest of the run has to keep.
fn expect_reserve_to_last(site: Site) {
  var number = 0, cold_until = -1
  _ = run(site, site.plans[0], scenarios.normal, luck.draw(site, 1, 1), (today, stock) => {
    if number <= cold_until {
      expect stock.magnets.all(magnet => magnet.level >= magnet.minimum)
    }

    cold_until = max(cold_until, number + min(today.days_of_reserve, site.reserve_days))
    number += 1
  })
}

test "with no more helium, the magnets stay cold for all their days of reserve, on 300 sites" {
  expect_reserve_to_last(campuses.running_down(each(0..300)))
}

test "the magnets stay cold for all their days of reserve, on any site" (seed: Int) {
  expect_reserve_to_last(campuses.running_down(seed))
  expect_reserve_to_last(campuses.with_days_off(seed))
}

test "on any day of any run, the books agree and no magnet goes without while flasks have liquid" (
  drafts: [Draft; 4],
  interval: Small,
  ration: Small,
  seed: u8,
) {
  var site = sites.read(small_file)
  site.days = 45
  site.reserve_days = 7
  site.magnets = drafts[..3].map(draft => draft.vessel())
  site.experiments = [drafts[3].vessel()]
  site.recovery.liquefier.litres_per_day = 0
  site.recovery.compressor.breakdowns = Breakdowns { every_days: 9, up_to_days: 4 }
  site.suppliers[0].delays = Delays { percent: 50, up_to_days: 9 }
  site.suppliers[0].flask_boil_off_per_day = 1.3
  site.plans[0].orders = [
    Order { supplier: "gasco", first: day(0), every_days: interval, top_up_to: 333 },
  ]
  scenario = Scenario { name: "short", flasks_per_month: ration }

  var arrived = 0, sent = Map<time.YearMonth, Int>(), was_safe = false
  _ = run(site, site.plans[0], scenario, luck.draw(site, seed, 1), (today, stock) => {
    arrived += today.arrived.sum(shipment => shipment.flasks)
    sent.get_or_insert(today.date.year_month(), 0) += today.ordered.sum(shipment => shipment.flasks)
    expect sent.all((_, flasks) => flasks <= ration)
    expect stock.opening + Litres.units(arrived * 100_000)
      == stock.liquid()
        + stock.bag
        + stock.stored
        + stock.returned
        + stock.overflowed
        + stock.leaked

    if stock.magnets.any(magnet => magnet.is_below_minimum()) {
      expect stock.usable() == 0 and today.filled[3] == 0

      // A day's reserve can fail a magnet only by going to one that was nearer its minimum.
      expect not was_safe or (today.is_shortage and today.filled.sum() > 0)
    }

    was_safe = today.days_of_reserve > 0
  })
}
