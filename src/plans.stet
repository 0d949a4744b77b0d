// A purchasing plan: when to order, and when to fill.
import time { Date }
import ./suppliers { Order }
import ./units { Choices, Days, Interval, Name }

// The values that a search tries for a plan's own fields.
pub data PlanLists { stagger_days: Choices<Days>? = none }

pub data Plan {
  name: Name,
  orders: List<Order>,
  first_fill: Date? = none,  // Without this, fills begin on the forecast's first day.
  stagger_days: Days = 0,    // How long after the vessel before it each one has its first fill.
  vary: PlanLists = PlanLists {},
}

// Whether the calendar calls for a vessel to be filled today. `position` counts through the magnets
// and then the experiments. Staggering wraps around, so no vessel waits longer than its interval.
pub fn Plan.calls_for_fill(
  self,
  start: Date,
  today: Date,
  position: Size,
  interval: Interval,
) -> Bool {
  since = time.days_between(@first_fill else start, today)
  since >= 0 and since % interval == position * @stagger_days % interval
}
