// A slow, plain forecast, written from README.md and NOTES.md, and compared with the real one. It
// reads the site's fields and its luck, but calls none of the real code, so a slip there can't
// change both. Helium is in millilitres, money in cents and percentages in hundredths.
import time { Date }
import ./campuses
import ./forecast
import ./luck { Luck }
import ./plans { Plan }
import ./scenarios { Scenario }
import ./sites { Site }
import ./suppliers { Order }
import ./vessels { Vessel }

data Dewar { given: Vessel, level: Int, is_magnet: Bool, is_called: Bool = false, filled: Int = 0 }

fn Dewar.room(self) -> Int { @given.capacity.units - @level }

fn Dewar.margin(self) -> Int { @level - @given.minimum.units }

fn Dewar.lacks(self, days: Int) -> Int { max(days * @given.boil_off_per_day.units - @margin(), 0) }

fn Dewar.level_at(self, days: Int) -> Int { @level + min(@lacks(days), @room()) }

fn Dewar.kept_share(self) -> Int { 10_000 - @given.transfer_loss_percent.units }

fn Dewar.with_loss(self, arriving: Int) -> Int { arriving * 10_000 / @kept_share() }

data Can { level: Int, capacity: Int, heel: Int = 0, boil_off: Int, owner: Int? = none }

fn Can.usable(self) -> Int { max(@level - @heel, 0) }

// Every order that was ever sent, including those that have arrived. It's overdue from the day
// after `promised`.
data Sent { supplier: Int, flasks: Int, promised: Int, arrives: Int, rationed_on: Date? = none }

type Model {
  site: Site,
  dewars: List<Dewar>,
  cans: List<Can> = [],
  sent: List<Sent> = [],
  is_shortage: Bool = false,
  bag: Int = 0,
  stored: Int,
  bought: Int = 0,
  returned: Int = 0,
  leaked: Int = 0,
  overflowed: Int = 0,
  liquefied: Int = 0,
  bills: Int = 0,
}

fn Model.new(site: Site) -> Model {
  var model = Model {
    site,
    dewars: site.magnets.map(given => Dewar { given, level: given.level.units, is_magnet: true })
      + site.experiments.map(given => Dewar { given, level: given.level.units, is_magnet: false }),
    stored: site.recovery.in_cylinders.units,
  }

  for kind in site.campus_flasks {
    for _ in 0..kind.count {
      model.cans.push(Can {
        level: kind.level.units,
        capacity: kind.capacity.units,
        boil_off: kind.boil_off_per_day.units,
      })
    }
  }

  for supplier, terms in site.suppliers {
    for level in terms.on_hand { model.add_can(supplier, level.units) }
    for each in terms.on_order {
      arrives = time.days_between(site.start, each.arrives)
      model.sent.push(Sent { supplier, flasks: each.flasks, promised: arrives, arrives })
    }
  }

  model
}

fn Model.add_can(edit self, owner: Int, level: Int) {
  terms = @site.suppliers[owner]
  @cans.push(Can {
    level,
    capacity: terms.flask_litres.units,
    heel: terms.heel.units,
    boil_off: terms.flask_boil_off_per_day.units,
    owner,
  })
}

fn Model.usable(self) -> Int { @cans.sum(can => can.usable()) }

fn Model.usable_when_full(self, supplier: Int) -> Int {
  @site.suppliers[supplier].flask_litres.units - @site.suppliers[supplier].heel.units
}

// Whether counting from `first` in steps of `every` lands on `today`.
fn lands_on(today: Int, first: Int, every_days: Int) -> Bool {
  var next = first
  while next < today { next += every_days }
  next == today
}

fn Model.order(edit self, order: Order, scenario: Scenario, today: Int, chance: Luck) {
  first = time.days_between(@site.start, order.first)
  if not lands_on(today, first, order.every_days else @site.days) { return }

  supplier =
    @site.suppliers.find_where(each => each.name == order.supplier) else panic("it's named")
  terms = @site.suppliers[supplier]
  var flasks: Int = order.flasks else 0
  if order.top_up_to is some(target) {
    coming = @sent.filter(each => {
      today <= if each.supplier == supplier { each.arrives } else { each.promised }
    })

    expected = @usable() + coming.sum(each => each.flasks * @usable_when_full(each.supplier))
    while expected + flasks * @usable_when_full(supplier) < target.units { flasks += 1 }
    if flasks > 0 {
      flasks = min(max(flasks, terms.min_flasks), terms.max_flasks)
    }
  }

  promised = today + terms.lead_days
  var sent = Sent { supplier, flasks, promised, arrives: promised + chance.delays[supplier] }
  date = @site.start.plus_days(today) else panic("it's near 2027")
  is_spared = (scenario.from is some(from) and date < from)
    or (scenario.until is some(until) and date > until)
    or (scenario.suppliers is some(names) and not names.has(terms.name))
  if not is_spared {
    sent.arrives += scenario.late_days
    sent.rationed_on = date
    this_month = @sent.filter(each => {
      each.supplier == supplier
        and each.rationed_on is some(then)
        and (then.year, then.month) == (date.year, date.month)
    })

    if scenario.flasks_per_month is some(ration) {
      sent.flasks = min(flasks, ration - this_month.sum(each => each.flasks))
    }
  }

  if sent.flasks > 0 { @sent.push(sent) }
}

fn Model.deliver(edit self, today: Int) {
  for sent in @sent.filter(each => each.arrives == today) {
    terms = @site.suppliers[sent.supplier]
    @bills += terms.delivery_fee.units
    for _ in 0..sent.flasks {
      @add_can(sent.supplier, terms.flask_litres.units)
      @bought += terms.flask_litres.units
      @bills += (terms.flask_litres.units * terms.price_per_litre.units + 500) / 1000
    }
  }
}

fn Model.reserve(self, days: Int) -> Int {
  var transfers = 0
  for dewar in @dewars {
    if dewar.is_magnet { transfers += dewar.with_loss(dewar.lacks(days)) }
  }

  if transfers == 0 { 0 } else { transfers + @evaporated(days) }
}

fn Model.evaporated(self, days: Int) -> Int {
  @cans.sum(can => min(can.usable(), days * can.boil_off))
}

fn Model.is_urgent(self, dewar: Dewar) -> Bool { dewar.lacks(@site.urgent_days) > 0 }

fn Model.is_due(self, dewar: Dewar) -> Bool { dewar.is_called or @is_urgent(dewar) }

// For now the bag holds all that reaches it. `run_plant` lets out what doesn't fit.
fn Model.release(edit self, gas: Int, recovered: Int) {
  @bag += gas * recovered / 10_000
  @leaked += gas - gas * recovered / 10_000
}

// Raises a vessel towards a level, in one transfer that draws no more than `most`.
fn Model.pour(edit self, at: Int, level: Int, most: Int) {
  dewar = @dewars[at]
  drawn = min(dewar.with_loss(level - dewar.level), most)
  var left = drawn
  for edit can in @cans {
    taken = min(left, can.usable())
    can.level -= taken
    left -= taken
  }

  arriving = (drawn * dewar.kept_share()).ceil_div(10_000)
  @dewars[at].level += arriving
  @dewars[at].filled = arriving
  @release(drawn - arriving, dewar.given.recovered_percent.units)
}

// Fills a vessel as far as it can, without taking the flasks below `floor`.
fn Model.fill_up(edit self, at: Int, floor: Int) {
  @pour(at, @dewars[at].given.capacity.units, max(@usable() - floor, 0))
}

// Whether the flasks hold the whole draw that raises a vessel to a level.
fn Model.can_raise(self, at: Int, level: Int) -> Bool {
  @dewars[at].with_loss(level - @dewars[at].level) <= @usable()
}

// Tries the fills on a copy, to see whether they can be finished and the reserve still be held.
fn Model.can_fill(self, magnets: [Int]) -> Bool {
  var trial = copy self
  for at in magnets {
    if not trial.can_raise(at, @dewars[at].given.capacity.units) { return false }
    trial.fill_up(at, 0)
  }

  trial.reserve(@site.reserve_days) <= trial.usable()
}

// Brings the magnets to so many days on a copy, and returns what's then above their reserve.
fn Model.spare_at(self, magnets: [Int], days: Int) -> Int? {
  var trial = copy self
  for at in magnets {
    if not trial.can_raise(at, @dewars[at].level_at(days)) { return none }
    trial.pour(at, @dewars[at].level_at(days), trial.usable())
  }

  if trial.reserve(days) > trial.usable() { none } else { trial.usable() - trial.reserve(days) }
}

fn Model.nearest_first(self, magnets: [Int]) -> List<Int> {
  magnets.sorted_by(at => {
    (@dewars[at].margin() * 24 * 60).floor_div(@dewars[at].given.boil_off_per_day.units)
  })
}

fn Model.share_shortage(edit self, magnets: [Int]) {
  var shared: Int? = none, spare = @usable()
  for days in 0..=3660 {
    spare = @spare_at(magnets, days) else break
    shared = days
  }

  for at in @nearest_first(magnets) {
    dewar = @dewars[at]
    owed = if shared is some(days) {
      dewar.with_loss(dewar.level_at(days) - dewar.level)
    } else {
      0
    }

    before = @usable()
    @pour(at, dewar.level_at((shared else 0) + 1), owed + spare)
    spare -= before - @usable() - owed
  }
}

fn Model.is_fill_day(self, today: Int) -> Bool {
  since_a_monday = time.days_between(Date { year: 2024, month: 1, day: 1 }, @site.start) + today
  names = ["monday", "tuesday", "wednesday", "thursday", "friday", "saturday", "sunday"]
  @site.fill_days.any(weekday => weekday.name == names[since_a_monday % 7])
}

fn Model.fill(edit self, today: Int) {
  positions = List.filled_by(@dewars.size, at => at)
  magnets = positions.filter(at => @dewars[at].is_magnet)
  due = positions.filter(at => @is_due(@dewars[at]))
  due_magnets = due.filter(at => magnets.has(at))
  @is_shortage = not @can_fill(due_magnets)
  if not @is_fill_day(today) {
    for at in @nearest_first(magnets) { @pour(at, @dewars[at].level_at(1), @usable()) }
  } else if @is_shortage {
    @share_shortage(magnets)
  } else {
    for at in due_magnets { @fill_up(at, 0) }
  }

  protected = @reserve(@site.reserve_days)
  may_experiment =
    @is_fill_day(today) and (not @is_shortage or magnets.all(at => @dewars[at].room() == 0))
  for at in due {
    if may_experiment and not magnets.has(at) { @fill_up(at, protected) }
  }

  for edit dewar in @dewars {
    if dewar.room() == 0 { dewar.is_called = false }
  }
}

fn share(per_day: Int, from: Int, to: Int) -> Int { per_day * to / 24 - per_day * from / 24 }

fn Model.boil(edit self, from: Int, to: Int) {
  for at in 0..@dewars.size {
    gas = min(@dewars[at].level, share(@dewars[at].given.boil_off_per_day.units, from, to))
    @dewars[at].level -= gas
    @release(gas, @dewars[at].given.recovered_percent.units)
  }

  for at in 0..@cans.size {
    gas = min(@cans[at].level, share(@cans[at].boil_off, from, to))
    @cans[at].level -= gas
    @release(gas, @site.recovery.flask_recovered_percent.units)
  }
}

// Runs each machine flat out, and then pushes back whatever has nowhere to go.
fn Model.run_plant(edit self, from: Int, to: Int, chance: Luck) {
  plant = @site.recovery
  if not chance.is_compressor_down {
    compressed = min(@bag, share(plant.compressor.litres_per_day.units, from, to))
    @bag -= compressed
    @stored += compressed
  }

  var can_make = share(plant.liquefier.litres_per_day.units, from, to)
  for edit can in @cans {
    if can.owner is not none or chance.is_liquefier_down { continue }
    made = min(min(can_make, @stored), can.capacity - can.level)
    can.level += made
    can_make -= made
    @stored -= made
    @liquefied += made
  }

  @bag += max(@stored - plant.cylinders.units, 0)
  @stored = min(@stored, plant.cylinders.units)
  @overflowed += max(@bag - plant.bag.units, 0)
  @bag = min(@bag, plant.bag.units)
}

fn Model.step(edit self, plan: Plan, scenario: Scenario, today: Int, chance: Luck) {
  for order in plan.orders { @order(order, scenario, today, chance) }
  @deliver(today)

  first_fill = time.days_between(@site.start, plan.first_fill else @site.start)
  for at, edit dewar in @dewars {
    dewar.filled = 0
    interval = dewar.given.fill_every_days
    if lands_on(today, first_fill + at * plan.stagger_days % interval, interval) {
      dewar.is_called = true
    }
  }

  @fill(today)
  for (from, to) in [(0, Int(@site.recovery.fill_hours)), (Int(@site.recovery.fill_hours), 24)] {
    @boil(from, to)
    @run_plant(from, to, chance)
  }

  for can in replace(edit @cans, []) {
    if can.owner is not none and can.level <= can.heel {
      @returned += can.level
      continue
    }

    if can.owner is some(owner) { @bills += @site.suppliers[owner].rent_per_flask_day.units }
    @cans.push(can)
  }
}

fn Model.has_warm_magnet(self) -> Bool { @dewars.any(each => each.is_magnet and each.margin() < 0) }

fn Model.days_of_reserve(self) -> Int {
  if @has_warm_magnet() { return 0 }

  var days = 0
  while days < 3660 and @reserve(days + 1) <= @usable() { days += 1 }
  days
}

fn expect_agreement(site: Site, plan: Plan, scenario: Scenario, lucks: [Luck]) {
  var model = Model(site), today = 0, reserves = List<Int>(), warm_days = 0, idle_days = 0
  run = forecast.run(site, plan, scenario, lucks, (day, stock) => {
    overflowed_before = model.overflowed
    sent_before = model.sent.size
    model.step(plan, scenario, today, lucks[today])
    expect day.date == site.start.plus_days(today) and day.is_shortage == model.is_shortage
    expect day.filled.map(litres => litres.units) == model.dewars.map(each => each.filled)
    expect day.ordered
        .filter(each => each.flasks > 0)
        .map(each => (Int(each.supplier), Int(each.flasks)))
      == model.sent[sent_before..].map(each => (each.supplier, each.flasks))
    expect day.arrived.map(each => (Int(each.supplier), Int(each.flasks)))
      == model.sent.filter(each => each.arrives == today).map(each => (each.supplier, each.flasks))
    expect stock.levels().map(level => level.units) == model.dewars.map(each => each.level)
    expect stock.flasks.map(each => each.level.units) == model.cans.map(each => each.level)
    expect (stock.bag.units, stock.stored.units) == (model.bag, model.stored)
    expect (stock.delivered.units, stock.returned.units) == (model.bought, model.returned)
    expect (stock.leaked.units, stock.overflowed.units) == (model.leaked, model.overflowed)
    expect day.overflowed.units == model.overflowed - overflowed_before

    reserves.push(model.days_of_reserve())
    expect day.days_of_reserve == reserves[today]
    if model.has_warm_magnet() { warm_days += 1 }
    idle_days += model.dewars.count(each => not each.is_magnet and each.margin() < 0)
    today += 1
  })

  expect today == site.days and reserves.min() == run.lowest_reserve
  expect run.days_below_minimum == warm_days and run.idle_days == idle_days
  liquefying = (model.liquefied * site.recovery.liquefier.cost_per_litre.units + 500) / 1000
  expect run.cost(site) == model.bills + liquefying
}

fn expect_agreement_on(seed: Int) {
  for site in [campuses.made_up(seed), campuses.with_days_off(seed)] {
    lucks = luck.draw(site, seed, 1)
    for plan in site.plans { expect_agreement(site, plan, site.scenarios[0], lucks) }
  }
}

// A quick `stet test` may try only four generated seeds, so these are always tried.
test "every day of a forecast agrees with the plain model, on 100 sites" {
  expect_agreement_on(each(0..100))
}

test "the plain model agrees on sites where every millilitre of a transfer counts" {
  seed = each(0..30)
  site = campuses.running_down(seed)
  expect_agreement(site, site.plans[0], scenarios.normal, luck.draw(site, seed, 1))
}

test "the plain model agrees on a site whose reserve outlasts the longest forecast" {
  expect_agreement_on(8_589_934_628)
}

test "every day of a forecast agrees with the plain model, on any site" (seed: Int) {
  expect_agreement_on(seed)
}
