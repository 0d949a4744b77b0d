// Equipment with round numbers, for tests to start from.
import ./units { Volume }
import ./vessels { BoilOff, Flask, Vessel }

// Holds 100 L, must keep 20 L, loses nothing in a fill, and has all its gas recovered.
pub fn vessel(level: Volume, boil_off_per_day: BoilOff = 1) -> Vessel {
  Vessel {
    name: "vessel",
    capacity: 100,
    level,
    minimum: 20,
    boil_off_per_day,
    transfer_loss_percent: 0,
    recovered_percent: 100,
  }
}

pub fn waiting(take idle: Vessel) -> Vessel { Vessel { ..idle, is_waiting: true } }

// Holds 1,000 L, and has all its gas recovered.
pub fn flask(level: Volume, boil_off_per_day: Volume = 0) -> Flask {
  Flask { capacity: 1000, level, boil_off_per_day, recovered_percent: 100 }
}
