// What the campus asks of a plan, beyond keeping its magnets cold.
import ./units { Amount }

// This has no upper bound, since idle days are added up over all the experiments.
type DayCount = Int where it >= 0

// The limits for one scenario.
pub data Limits {
  max_idle_days: DayCount? = none,     // For the mean idle days.
  min_reserve_days: DayCount? = none,  // For the reserve at worst.
  min_left: Amount? = none,            // For the mean that's left.
}

// Misses are listed in this order, and by these names.
pub type Limit = max_idle_days | min_reserve_days | min_left
