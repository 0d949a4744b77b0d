// Suppliers' terms, and the orders on a plan's calendar.
import time { Date }
import ./units { Amount, Choices, Days, Interval, Name, Percent, Price, Volume }
import ./vessels { Flask }

const largest_order = 1000
pub type FlaskCount = Int where 0 <= it <= largest_order

// This share of orders is late, by 1 to `up_to_days` days.
pub data Delays { percent: Percent, up_to_days: Interval }

// An order from before the forecast starts. No scenario or delay changes it.
pub data Expected { arrives: Date, flasks: FlaskCount }
  where flasks >= 1, "flasks must be at least 1"

pub data Supplier {
  name: Name,
  flask_litres: Volume,
  heel: Volume = 0,
  flask_boil_off_per_day: Volume,
  price_per_litre: Price,
  delivery_fee: Price = 0,
  rent_per_flask_day: Price = 0,
  lead_days: Days,
  delays: Delays? = none,
  min_flasks: FlaskCount = 1,
  max_flasks: FlaskCount = largest_order,
  on_hand: List<Volume> = [],  // The level in each of its flasks that's on campus at the start.
  on_order: List<Expected> = [],
}
  where heel < flask_litres, "heel must be less than flask_litres",
    min_flasks <= max_flasks, "min_flasks is above max_flasks",
    on_hand.all(level => level <= flask_litres), "a flask on hand holds more than flask_litres"

// What can be drawn from one of its flasks on the day that it arrives.
pub fn Supplier.usable_per_flask(self) -> Amount { @flask_litres - @heel }

// One of its flasks, full. `position` is its own position among the suppliers.
pub fn Supplier.flask(self, position: Size, recovered_percent: Percent) -> Flask {
  Flask {
    capacity: @flask_litres,
    level: @flask_litres,
    boil_off_per_day: @flask_boil_off_per_day,
    recovered_percent,
    supplier: position,
    heel: @heel,
  }
}

// The fewest whole flasks that make up for what's lacking, within its limits for one order.
pub fn Supplier.flasks_for(self, lacking: Amount) -> FlaskCount {
  spec each_flask = (@flask_litres - @heel).units
  claim if lacking == 0 { result == 0 } else { @min_flasks <= result <= @max_flasks }
  claim result * each_flask >= lacking.units or result == @max_flasks
  claim (result - 1) * each_flask < lacking.units or result == @min_flasks

  if lacking == 0 { return 0 }
  lacking.units.ceil_div(@usable_per_flask().units).clamp(@min_flasks, @max_flasks)
}

// The values that a search tries for an order's fields.
pub data OrderLists {
  first: Choices<Date>? = none,
  every_days: Choices<Interval>? = none,
  flasks: Choices<FlaskCount>? = none,
  top_up_to: Choices<Volume>? = none,
}

// A line of an order calendar.
pub data Order {
  supplier: Text,
  first: Date,
  every_days: Interval? = none,  // Without this, it's placed just once.
  flasks: FlaskCount? = none,
  top_up_to: Volume? = none,  // The usable litres to have in flasks or on the way.
  vary: OrderLists = OrderLists {},
}
  where (flasks is none) != (top_up_to is none), "needs either flasks or top_up_to",
    vary.every_days is none or every_days is not none, "has no every_days to vary",
    vary.flasks is none or flasks is not none, "has no flasks to vary",
    vary.top_up_to is none or top_up_to is not none, "has no top_up_to to vary"

pub fn Order.is_placed_on(self, today: Date) -> Bool {
  since = time.days_between(@first, today)
  if @every_days is some(interval) { since >= 0 and since % interval == 0 } else { since == 0 }
}

// Whether an order comes to `count` flasks, with `expected` usable millilitres in flasks or on the
// way. A top-up is for the fewest that reach its target, within the supplier's limits.
pub spec fn asks_for(order: Order, supplier: Supplier, expected: Int, count: Int) -> Bool {
  target = order.top_up_to else return order.flasks is some(fixed) and count == fixed
  if expected >= target.units { return count == 0 }

  each_flask = supplier.flask_litres.units - supplier.heel.units
  supplier.min_flasks <= count <= supplier.max_flasks
    and (expected + count * each_flask >= target.units or count == supplier.max_flasks)
    and (expected + (count - 1) * each_flask < target.units or count == supplier.min_flasks)
}

// `expected` is the usable liquid that's in flasks, or on the way and counted on.
pub fn Order.flasks_wanted(self, supplier: Supplier, expected: Amount) -> FlaskCount {
  claim asks_for(self, supplier, expected.units, result)

  if @flasks is some(count) { return count }
  target = @top_up_to else panic("an order has either flasks or top_up_to")
  supplier.flasks_for(max(target - expected, 0))
}
