// Equipment with round numbers, for tests to start from.
import time { Date }
import ./suppliers { FlaskCount, Order, Supplier }
import ./units { Volume }
import ./vessels { PositiveVolume, Flask, Vessel }

// Holds 100 L, must keep 20 L, loses nothing in a fill, and has all its gas recovered.
pub fn vessel(level: Volume, boil_off_per_day: PositiveVolume = 1) -> Vessel {
  Vessel {
    name: "vessel",
    capacity: 100,
    level,
    minimum: 20,
    boil_off_per_day,
    transfer_loss_percent: 0,
    fill_every_days: 10,
    recovered_percent: 100,
  }
}

pub fn waiting(take idle: Vessel) -> Vessel { Vessel { ..idle, is_waiting: true } }

// Holds 1,000 L, and has all its gas recovered.
pub fn flask(level: Volume, boil_off_per_day: Volume = 0) -> Flask {
  Flask { capacity: 1000, level, boil_off_per_day, recovered_percent: 100 }
}

// Day 0 is 1 January 2027.
pub fn day(number: Int) -> Date {
  Date { year: 2027, month: 1, day: 1 }.plus_days(number) else panic("a test's days are near 2027")
}

pub const supplier = Supplier {
  name: "gasco",
  flask_litres: 100,
  heel: 5,
  flask_boil_off_per_day: 0,
  price_per_litre: 30,
  delivery_fee: 200,
  rent_per_flask_day: 4,
  lead_days: 2,
}

pub fn order(on: Date, flasks: FlaskCount) -> Order {
  Order { supplier: "gasco", first: on, flasks }
}

// A site that's small enough to work through by hand.
pub const small_file: [u8] = embed "../test/small.json"

// One magnet and one experiment for six weeks, with limits. The last plan, "weekly", has three
// lists.
pub const lab_file: [u8] = embed "../test/lab.json"
