// Equipment and sites for tests to start from, and a plain way to run them.
import time { Date }
import ./forecast { Run }
import ./luck
import ./plans { Plan }
import ./recovery { Breakdowns }
import ./scenarios { Scenario }
import ./sites { Site }
import ./suppliers { Delays, FlaskCount, Order, Supplier }
import ./units { Hundredths, Interval, Litres, Percent, Volume }
import ./vessels { PositiveVolume, Flask, Vessel }

// Holds 100 L, must keep 20 L, loses nothing in a fill, and has all its gas recovered.
pub fn vessel(level: Volume, boil_off_per_day: PositiveVolume = 1) -> Vessel {
  Vessel {
    name: "vessel",
    capacity: 100,
    level,
    minimum: 20,
    boil_off_per_day,
    transfer_loss_percent: 0,
    fill_every_days: 10,
    recovered_percent: 100,
  }
}

pub fn waiting(take idle: Vessel) -> Vessel { Vessel { ..idle, is_waiting: true } }

pub type Level = Int where 0 <= it <= 100
pub type Small = Int where 1 <= it <= 20

// A vessel for a test to generate. Round figures make ties and exact fits, and the others make
// rounding count.
pub data Draft {
  level: Level,
  rate: Small,
  loss: Small,
  interval: Small,
  is_waiting: Bool,
  is_round: Bool,
}

pub fn Draft.vessel(self) -> Vessel {
  level = Litres.units(if @is_round { @level * 1000 } else { @level * 4_999 / 5 })
  rate = Litres.units(@rate * if @is_round { 1000 } else { 777 })
  Vessel {
    ..vessel(level, rate),
    transfer_loss_percent: Hundredths.units(@loss * if @is_round { 100 } else { 133 }),
    recovered_percent: 93.7,
    fill_every_days: @interval,
    is_waiting: @is_waiting,
  }
}

// Holds 1,000 L, and has all its gas recovered.
pub fn flask(level: Volume, boil_off_per_day: Volume = 0) -> Flask {
  Flask { capacity: 1000, level, boil_off_per_day, recovered_percent: 100 }
}

// Day 0 is 1 January 2027.
pub fn day(number: Int) -> Date {
  Date { year: 2027, month: 1, day: 1 }.plus_days(number) else panic("a test's days are near 2027")
}

pub const supplier = Supplier {
  name: "gasco",
  flask_litres: 100,
  heel: 5,
  flask_boil_off_per_day: 0,
  price_per_litre: 30,
  delivery_fee: 200,
  rent_per_flask_day: 4,
  lead_days: 2,
}

pub fn order(on: Date, flasks: FlaskCount) -> Order {
  Order { supplier: "gasco", first: on, flasks }
}

// A site that's small enough to work through by hand.
pub const small_file: [u8] = embed "../test/small.json"

// The same site, in which some orders are 1 to 4 days late, and the compressor breaks down.
pub fn unlucky_site(days: Interval, late_percent: Percent, breakdowns: Breakdowns) -> Site {
  var site = sites.read(small_file)
  site.days = days
  site.suppliers[0].delays = Delays { percent: late_percent, up_to_days: 4 }
  site.recovery.compressor.breakdowns = breakdowns
  site
}

// One magnet and one experiment for six weeks, with limits. The last plan, "weekly", has three
// lists.
pub const lab_file: [u8] = embed "../test/lab.json"

// One numbered run, with nobody watching its days. The tests check `trials` by this, so it mustn't
// call that module.
pub fn finished_run(site: Site, plan: Plan, scenario: Scenario, seed: Int, number: Int) -> Run {
  forecast.run(site, plan, scenario, luck.draw(site, seed, number), (_, _) => {})
}
