// A site file: the campus's equipment, its suppliers, and the plans and scenarios to compare.
import json { Json }
import time { Date }
import ./limits { Limits }
import ./plans { Plan }
import ./recovery { Recovery }
import ./scenarios { Scenario }
import ./suppliers { FlaskCount, Order, Supplier }
import ./units { Days, Interval, Volume }
import ./vessels { Vessel }
import ./weekdays { Weekday }

// So many flasks of one kind, which the campus owns.
pub data CampusFlasks {
  count: FlaskCount = 1,
  capacity: Volume,
  level: Volume = 0,
  boil_off_per_day: Volume,
} where level <= capacity, "level is above capacity"

pub type FillDays = List<Weekday> where not it.is_empty(), "can't be empty"

pub data Site {
  start: Date,
  days: Interval,
  reserve_days: Days,
  urgent_days: Interval = 3,
  fill_days: FillDays = Weekday.all,
  magnets: List<Vessel>,
  experiments: List<Vessel> = [],
  campus_flasks: List<CampusFlasks> = [],
  recovery: Recovery = recovery.not_installed,
  suppliers: List<Supplier>,
  plans: List<Plan>,
  scenarios: List<Scenario> = [],
  limits: Limits = Limits {},  // These are for normal supply alone.
}

Site is Json

pub data Invalid { message: Text }

pub fn read(file: [u8]) -> Site {
  site = json.decode_strict<Site>(file) catch e { fail Invalid { message: "{e}" } }
  site.check()
  site
}

// Normal supply, and then the site's own scenarios. The claims judge `all_scenarios` by this.
pub spec fn every_scenario(site: Site) -> [Scenario] {
  [Scenario { ..scenarios.normal, limits: site.limits }] + site.scenarios
}

// The site's own scenarios, after the normal one.
pub fn Site.all_scenarios(self) -> List<Scenario> {
  [Scenario { ..scenarios.normal, limits: @limits }] + @scenarios
}

pub fn Site.plan(self, name: Str) -> Plan {
  @plans.first_where(plan => plan.name == name)
    else fail unknown("plan", name, @plans.map(plan => plan.name))
}

pub fn Site.scenario(self, name: Str) -> Scenario {
  choices = @all_scenarios()
  choices.first_where(scenario => scenario.name == name)
    else fail unknown("scenario", name, choices.map(scenario => scenario.name))
}

fn unknown(kind: Str, name: Str, names: [Text]) -> Invalid {
  Invalid { message: "no {kind} is named \"{name}\". The site has: {names.join(", ")}" }
}

pub fn Site.date(self, day: Size) -> Date {
  @start.plus_days(day) else panic("a site's days were checked to be in the calendar")
}

pub fn Site.last_day(self) -> Date { @date(@days - 1) }

pub fn Site.is_fill_day(self, date: Date) -> Bool {
  claim result == any weekday in @fill_days { Int(weekday) + 1 == date.weekday() }

  // A site with all seven never puts a fill off.
  claim if every weekday: Weekday { @fill_days.has(weekday) } { result }

  @fill_days.has(weekdays.of(date))
}

fn refuse_if(is_wrong: Bool, message: Str) {
  if is_wrong { fail Invalid { message } }
}

// Checks the rules that span several parts of the file.
fn Site.check(self) {
  refuse_if(@start.plus_days(@days - 1) is none, "the forecast would end after the year 9999")
  refuse_if(@magnets.is_empty(), "there must be at least one magnet")
  refuse_if(@plans.is_empty(), "there must be at least one plan")
  refuse_if(
    @recovery.liquefier.litres_per_day > 0 and @campus_flasks.all(kind => kind.count == 0),
    "the liquefier needs campus_flasks to fill",
  )

  check_unique("vessels", (@magnets + @experiments).map(vessel => vessel.name))
  check_unique("suppliers", @suppliers.map(supplier => supplier.name))
  check_unique("plans", @plans.map(plan => plan.name))
  check_unique("scenarios", @all_scenarios().map(scenario => scenario.name))

  for magnet in @magnets {
    refuse_if(
      magnet.capacity - magnet.boil_off_per_day < magnet.minimum,
      "magnet \"{magnet.name}\" would fall below its minimum within a day of being filled",
    )
  }

  for supplier in @suppliers {
    for expected in supplier.on_order {
      @check_date("supplier \"{supplier.name}\": a delivery on order arrives", expected.arrives)
    }
  }

  for plan in @plans {
    for order in plan.orders { @check_order("plan \"{plan.name}\"", order) }
  }

  for scenario in @scenarios { @check_scenario(scenario) }
}

fn check_unique(kind: Str, names: [Text]) {
  var seen = Set<Text>()
  for name in names {
    refuse_if(seen.has(name), "two {kind} are named \"{name}\"")
    seen.add(name)
  }
}

// `place` says where in the file the name is used.
fn Site.supplier(self, place: Str, name: Str) -> Supplier {
  @suppliers.first_where(supplier => supplier.name == name)
    else fail Invalid { message: "{place}: no supplier is named \"{name}\"" }
}

// The values in an order's lists obey the same rules as those that are written in it.
fn Site.check_order(self, place: Str, order: Order) {
  supplier = @supplier(place, order.supplier)
  @check_first(place, order.first)
  if order.flasks is some(count) { check_flasks(place, supplier, count) }
  if order.vary.first is some(dates) {
    for date in dates { @check_first("{place}, vary.first", date) }
  }

  if order.vary.flasks is some(counts) {
    for count in counts { check_flasks("{place}, vary.flasks", supplier, count) }
  }
}

fn Site.check_first(self, place: Str, first: Date) {
  @check_date("{place}: an order on {first} is", first)
}

// A date outside the forecast is probably mistyped. `lead_in` begins the message.
fn Site.check_date(self, lead_in: Str, date: Date) {
  refuse_if(date < @start, "{lead_in} before the start")
  refuse_if(date > @last_day(), "{lead_in} after the last day, {@last_day()}")
}

fn check_flasks(place: Str, supplier: Supplier, count: FlaskCount) {
  refuse_if(
    not supplier.min_flasks <= count <= supplier.max_flasks,
    "{place}: \"{supplier.name}\" takes orders for {supplier.min_flasks} to {supplier.max_flasks} flasks",
  )
}

// Every plan would seem to survive a scenario that can't apply to any order.
fn Site.check_scenario(self, scenario: Scenario) {
  place = "scenario \"{scenario.name}\""
  if scenario.suppliers is some(names) {
    refuse_if(names.is_empty(), "{place}: suppliers is empty")
    for name in names { _ = @supplier(place, name) }
  }

  refuse_if(
    scenario.until is some(until) and until < @start,
    "{place}: until is before the start, {@start}",
  )
  refuse_if(
    scenario.from is some(from) and from > @last_day(),
    "{place}: from is after the last day, {@last_day()}",
  )
}
