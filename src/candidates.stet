// The candidates that a plan's lists make: the plan as written, and then every combination.
import time { Date }
import ./plans { Plan, PlanLists }
import ./sites { Invalid }
import ./suppliers { FlaskCount, OrderLists }
import ./units { Choices, Days, Interval, Volume }

pub type CandidateNumber = Int where it >= 0

// A value for one of a plan's fields. `order` is a position among the plan's orders.
pub type Setting =
  | stagger_days(Days)
  | first(order: Size, Date)
  | every_days(order: Size, Interval)
  | flasks(order: Size, FlaskCount)
  | top_up_to(order: Size, Volume)

fn Setting.apply_to(self, edit plan: Plan) {
  match self {
    :stagger_days(days) => plan.stagger_days = days
    :first(at, date) => plan.orders[at].first = date
    :every_days(at, days) => plan.orders[at].every_days = days
    :flasks(at, count) => plan.orders[at].flasks = count
    :top_up_to(at, litres) => plan.orders[at].top_up_to = litres
  }
}

pub fn Setting.label(self) -> Text {
  match self {
    :stagger_days(_) => "stagger_days"
    :first(at, _) => "order {at + 1} first"
    :every_days(at, _) => "order {at + 1} every_days"
    :flasks(at, _) => "order {at + 1} flasks"
    :top_up_to(at, _) => "order {at + 1} top_up_to"
  }
}

// The value, as it would be written in a site file.
pub fn Setting.value(self) -> Text {
  match self {
    :stagger_days(days) => "{days}"
    :first(_, date) => "{date}"
    :every_days(_, days) => "{days}"
    :flasks(_, count) => "{count}"
    :top_up_to(_, litres) => litres.text().without_trailing_zeros()
  }
}

// One list, and the value that the plan has written in its field.
type Variation { written: Setting, listed: Choices<Setting> }

fn variation<T: Copy>(written: T?, listed: Choices<T>?, setting: fn(T) -> Setting) -> Variation? {
  values = try listed
  own = written else panic("an order varies only the fields that it has")
  Variation { written: setting(own), listed: values.map(value => setting(value)) }
}

pub data Candidate {
  plan: Plan,               // It has no lists of its own.
  settings: List<Setting>,  // Its value from each list.
}

// The plan is kept apart from its lists, so that thousands of candidates don't each copy them.
pub type Candidates { plan: Plan, variations: List<Variation> }

pub fn Candidates.new(take plan: Plan) -> Candidates {
  var found = List<Variation?>()
  found.push(variation(plan.stagger_days, plan.vary.stagger_days, days => :stagger_days(days)))
  plan.vary = PlanLists {}
  for at, edit order in plan.orders {
    found.push(variation(order.first, order.vary.first, date => :first(at, date)))
    found.push(variation(order.every_days, order.vary.every_days, days => :every_days(at, days)))
    found.push(variation(order.flasks, order.vary.flasks, count => :flasks(at, count)))
    found.push(variation(order.top_up_to, order.vary.top_up_to, litres => :top_up_to(at, litres)))
    order.vary = OrderLists {}
  }

  Candidates { plan, variations: found.filter_map(each_one => each_one) }
}

// Returns how many combinations there are, which is the last candidate's number, or none if that's
// too large for an Int.
pub fn Candidates.combinations(self) -> Int? {
  if @variations.is_empty() { return 0 }
  var count = 1
  for varied in @variations { count = try count.checked_mul(varied.listed.size) }
  count
}

pub fn Candidates.get(self, number: CandidateNumber) -> Candidate {
  if @combinations() is some(last) and number > last {
    fail Invalid { message: "plan \"{@plan.name}\" has no candidate {number}. Its last is {last}" }
  }

  var settings = @variations.map(varied => varied.written)
  if number > 0 {
    // Each list gives one digit of the combination's position, and the last changes fastest.
    var rest = number - 1
    for at, varied in reverse @variations {
      settings[at] = varied.listed[rest % varied.listed.size]
      rest /= varied.listed.size
    }
  }

  var plan = Plan { ..@plan, name: "{@plan.name} #{number}" }
  for setting in settings { setting.apply_to(edit plan) }
  Candidate { plan, settings }
}
