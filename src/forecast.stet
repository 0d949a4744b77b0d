// One run: steps a site's inventory through its days, under one plan, scenario and stretch of luck.
import time { Date }
import ./allocation { Policy }
import ./inventory { Inventory }
import ./luck { Luck }
import ./plans { Plan }
import ./purchasing { Office, Shipment }
import ./recovery { Plant }
import ./reserve
import ./scenarios { Scenario }
import ./sites { Site }
import ./units { Amount, Cents, Days, Hours, Litres }
import ./vessels { Flask, Vessel }

// What happened on one day.
pub data Day {
  date: Date,
  luck: Luck,
  ordered: List<Shipment>,
  arrived: List<Shipment>,
  is_shortage: Bool,
  filled: List<Litres>,  // The liquid that reached each magnet, and then each experiment.
  overflowed: Litres,
  days_of_reserve: Days,  // At the end of the day.
}

// A run, as far as it has got.
pub type Run {
  pub readonly stock: Inventory,
  office: Office,
  pub readonly liquefied: Amount = 0,
  pub readonly lowest_reserve: Days = units.max_days,
  pub readonly days_below_minimum: Size = 0,  // Days that ended with any magnet below its minimum.
  pub readonly idle_days: Size = 0,  // Days that an experiment ended below its own, added up.
  pub readonly days_tided_over: Size = 0,  // Days off on which a magnet had to be given helium.
}

// Returns the finished run. `observe` sees each day, and the inventory at the end of it.
pub fn run(
  site: Site,
  plan: Plan,
  scenario: Scenario,
  lucks: [Luck],
  observe: fn(Day, Inventory),
) -> Run {
  // It takes a step for each day, with that day's luck.
  claim Run.step.calls.size == lucks.size
  claim before Office.new(terms, given) { terms == site.suppliers and given == scenario }
  claim before Run.step(_, given_site, given_plan, today, luck) {
    number = Run.step.calls.size
    given_site == site
      and given_plan == plan
      and number < lucks.size
      and luck == lucks[number]
      and today == site.start.plus_days(number)
  }

  // The run fails if, and only if, one of those days ends with a warm magnet.
  claim (result.days_below_minimum > 0)
    == any Run.step(state) returned _ { has_warm_magnet(state.stock) }

  var state = Run { stock: opening_stock(site), office: Office(site.suppliers, scenario) }
  for number, luck in lucks {
    day = state.step(site, plan, site.date(number), luck)
    observe(day, state.stock)
  }

  state
}

pub fn Run.cost(self, site: Site) -> Cents {
  spec per_litre = site.recovery.liquefier.cost_per_litre.units
  claim result == @office.cost() + (@liquefied.units * per_litre + 500) / 1000

  @office.cost() + units.cost_of(@liquefied, site.recovery.liquefier.cost_per_litre)
}

// The campus's own flasks come first, so they're drawn on first, which makes room for the
// liquefier.
fn opening_stock(site: Site) -> Inventory {
  claim result.magnets == site.magnets and result.experiments == site.experiments

  var flasks = site.campus_flasks.flat_map(kind => List.filled(kind.count, Flask {
    capacity: kind.capacity,
    level: kind.level,
    boil_off_per_day: kind.boil_off_per_day,
    recovered_percent: site.recovery.flask_recovered_percent,
  }))

  for position, supplier in site.suppliers {
    full = supplier.flask(position, site.recovery.flask_recovered_percent)
    for level in supplier.on_hand { flasks.push(Flask { ..full, level }) }
  }

  Inventory(site.magnets, site.experiments, flasks, site.recovery.in_cylinders)
}

pub spec fn has_warm_magnet(stock: Inventory) -> Bool {
  any magnet in stock.magnets { magnet.level < magnet.minimum }
}

// A site is refused unless this is so.
spec fn can_hold_a_day(magnets: [Vessel]) -> Bool {
  every magnet in magnets { magnet.minimum <= magnet.capacity - magnet.boil_off_per_day }
}

spec fn is_policy_of(site: Site, policy: Policy) -> Bool {
  policy.reserve_days == site.reserve_days and policy.urgent_days == site.urgent_days
}

// Whether each vessel that was waiting, or that the calendar called for today, ends the day waiting
// unless the fills left it full. `first` is the position of the first of them.
spec fn remembers_calls(
  site: Site,
  plan: Plan,
  today: Date,
  first: Size,
  before: [Vessel],
  filled: [Vessel],
  after: [Vessel],
) -> Bool {
  before.size == filled.size == after.size and every at, vessel in before {
    if vessel.is_waiting
        or (vessel.level < vessel.capacity
          and plan.calls_for_fill(site.start, today, first + at, vessel.fill_every_days)) {
      after[at].is_waiting or filled[at].level == filled[at].capacity
    }
  }
}

// Whether each vessel that was less than the site's urgent days from its minimum still is.
spec fn are_still_urgent(site: Site, before: [Vessel], after: [Vessel]) -> Bool {
  after.size == before.size and every at, vessel in before {
    urgent_below = vessel.minimum.units + site.urgent_days * vessel.boil_off_per_day.units
    if vessel.level.units < urgent_below { after[at].level.units < urgent_below }
  }
}

fn Run.step(edit self, site: Site, plan: Plan, today: Date, luck: Luck) -> Day {
  // The day counts against the run if any magnet ends it below its minimum.
  claim @days_below_minimum == old @days_below_minimum + if has_warm_magnet(@stock) { 1 } else { 0 }
  claim @idle_days
    == old @idle_days
      + @stock.experiments.count(experiment => experiment.level < experiment.minimum)
  claim result.days_of_reserve == reserve.days(@stock.magnets, @stock.flasks)
    and @lowest_reserve == min(old @lowest_reserve, result.days_of_reserve)

  // The days of reserve are really there, up to the site's `reserve_days`. A day that begins with
  // some ends with every magnet cold, and uses up just one.
  spec promised = min(reserve.days((old @stock).magnets, (old @stock).flasks), site.reserve_days)
  claim if promised > 0 and can_hold_a_day(@stock.magnets) {
    not has_warm_magnet(@stock) and result.days_of_reserve >= promised - 1
  }

  // A day on which an experiment is filled ends with the rest of the reserve's days still in hand.
  claim if site.reserve_days > 0
      and result.filled[@stock.magnets.size..].any(litres => litres > 0) {
    reserve.is_covered(@stock.magnets, @stock.flasks, site.reserve_days - 1)
  }

  // A magnet that a fill would last for a day ends it warm only if the fills emptied the flasks.
  claim every magnet in @stock.magnets {
    if magnet.level < magnet.minimum <= magnet.capacity - magnet.boil_off_per_day {
      every Run.fill(filled) returned _ { filled.stock.usable() == 0 }
    }
  }

  // Just the plan's orders for today are placed. They meet today's luck, and count no heels.
  claim before Office.place(_, order, on, in_flasks, delays) {
    plan.orders.has(order)
      and order.is_placed_on(today)
      and on == today
      and in_flasks.units == reserve.supply((old @stock).flasks, 0)
      and delays == luck.delays
  }

  claim Office.place.calls.size == plan.orders.count(order => order.is_placed_on(today))
  claim every order in plan.orders {
    if order.is_placed_on(today) { Office.place(order: order) called }
  }

  // Today's deliveries are in before the fills, and rent is charged once, on the flasks that stay.
  claim before Run.fill(_, _, _, _) { Office.receive(today: today) returned _ }
  claim Office.charge_rent.calls.size == 1
  claim every Office.charge_rent(_, stock) returned _ { stock.flasks == @stock.flasks }

  // The fills keep to the site's own policy, and the magnets have their turn on each fill day.
  claim before Inventory.fill_magnets(_, given) { is_policy_of(site, given) }
  claim before Inventory.fill_experiments(_, given) { is_policy_of(site, given) }
  claim before Inventory.boil(_, _) {
    if site.is_fill_day(today) {
      Inventory.fill_magnets returned _
    } else {
      Inventory.tide_magnets_over returned _
    }
  }

  // Magnets are tided over only on the other days, and nothing else is filled on those.
  claim if site.is_fill_day(today) {
    Inventory.tide_magnets_over never called
  } else {
    every Run.fill(filled) returned _ {
      vessels.are_tided_over((old @stock).magnets, filled.stock.magnets)
        and filled.stock.experiments.size == (old @stock).experiments.size
        and every at, experiment in filled.stock.experiments {
          experiment.level == (old @stock).experiments[at].level
        }
    }
  }

  // A fill that's put off isn't forgotten, whether it was called for or urgent.
  claim every Run.fill(filled) returned _ {
    remembers_calls(
      site,
      plan,
      today,
      0,
      (old @stock).magnets,
      filled.stock.magnets,
      @stock.magnets,
    )
      and remembers_calls(
        site,
        plan,
        today,
        @stock.magnets.size,
        (old @stock).experiments,
        filled.stock.experiments,
        @stock.experiments,
      )
  }

  claim if not site.is_fill_day(today) {
    are_still_urgent(site, (old @stock).magnets, @stock.magnets)
      and are_still_urgent(site, (old @stock).experiments, @stock.experiments)
  }

  // The levels that are judged are those that the fills left, less one day's boil-off.
  claim Run.fill.calls.size == 1
  claim every Run.fill(filled) returned _ {
    vessels.have_boiled(filled.stock.magnets, @stock.magnets, 0, 24)
      and vessels.have_boiled(filled.stock.experiments, @stock.experiments, 0, 24)
  }

  var ordered = List<Shipment>()
  for order in plan.orders {
    if not order.is_placed_on(today) { continue }
    if @office.place(order, today, @stock.usable(), luck.delays) is some(sent) {
      ordered.push(sent)
    }
  }

  arrived = @office.receive(today, edit @stock, site.recovery.flask_recovered_percent)

  policy = Policy { reserve_days: site.reserve_days, urgent_days: site.urgent_days }
  @stock.call_for_fills((position, vessel) => {
    plan.calls_for_fill(site.start, today, position, vessel.fill_every_days)
  })

  is_shortage = allocation.is_shortage(@stock.magnets, @stock.flasks, policy)
  is_fill_day = site.is_fill_day(today)
  prove if promised > 0 { reserve.is_covered(@stock.magnets, @stock.flasks, promised) } by {
    opening = old @stock
    reserve.days_reach(
      opening.magnets,
      opening.flasks,
      reserve.days(opening.magnets, opening.flasks),
      promised,
    )
    prove reserve.demand(@stock.magnets, promised) == reserve.demand(opening.magnets, promised)
  }

  filled = @fill(policy, is_shortage, is_fill_day)
  if not is_fill_day and filled.any(litres => litres > 0) { @days_tided_over += 1 }

  prove vessels.no_magnet_goes_without(@stock.magnets, reserve.supply(@stock.flasks, 0))

  overflowed_before = @stock.overflowed
  spec after_fills = @stock
  @boil_and_recover(site, luck)
  prove if site.reserve_days > 0
      and reserve.is_covered(after_fills.magnets, after_fills.flasks, site.reserve_days) {
    reserve.is_covered(@stock.magnets, @stock.flasks, site.reserve_days - 1)
  } by {
    reserve.a_day_passes(
      after_fills.magnets, after_fills.flasks, @stock.magnets, @stock.flasks, site.reserve_days,
    )
  }

  prove if promised > 0 and can_hold_a_day(@stock.magnets) {
    not has_warm_magnet(@stock) and reserve.is_covered(@stock.magnets, @stock.flasks, promised - 1)
  } by {
    reserve.covered_magnets_stay_cold(
      after_fills.magnets, after_fills.flasks, @stock.magnets, promised,
    )
    reserve.a_day_passes(
      after_fills.magnets, after_fills.flasks, @stock.magnets, @stock.flasks, promised,
    )
  }

  @stock.return_spent_flasks()
  @office.charge_rent(@stock)

  days_of_reserve = reserve.days(@stock.magnets, @stock.flasks)
  proof if promised > 1 {
    reserve.days_reach(@stock.magnets, @stock.flasks, days_of_reserve, promised - 1)
  }

  @lowest_reserve = min(@lowest_reserve, days_of_reserve)
  if @stock.magnets.any(magnet => magnet.is_below_minimum()) { @days_below_minimum += 1 }
  @idle_days += @stock.experiments.count(experiment => experiment.is_below_minimum())

  overflowed = @stock.overflowed - overflowed_before
  Day { date: today, luck, ordered, arrived, is_shortage, filled, overflowed, days_of_reserve }
}

// Returns the liquid that reached each vessel.
fn Run.fill(edit self, policy: Policy, is_shortage: Bool, is_fill_day: Bool) -> List<Litres> {
  proved require is_shortage == allocation.is_shortage(@stock.magnets, @stock.flasks, policy)

  claim vessels.are_still_waiting((old @stock).magnets, @stock.magnets)
    and vessels.are_still_waiting((old @stock).experiments, @stock.experiments)
  claim if not is_fill_day { vessels.are_tided_over((old @stock).magnets, @stock.magnets) }

  // On a fill day the experiments have their turn, unless there's a shortage and a magnet still has
  // room.
  claim if not is_fill_day
      or (is_shortage and @stock.magnets.any(magnet => magnet.level < magnet.capacity)) {
    @stock.experiments == (old @stock).experiments
  } else {
    Inventory.fill_experiments returned _
  }

  spec magnet_count = (old @stock).magnets.size
  claim @stock.magnets.size == magnet_count
    and result.size == magnet_count + @stock.experiments.size
  claim if result[magnet_count..].any(litres => litres > 0) {
    reserve.is_covered(@stock.magnets, @stock.flasks, policy.reserve_days)
  }

  claim vessels.no_magnet_goes_without(@stock.magnets, reserve.supply(@stock.flasks, 0))

  // The fills keep whatever part of the protected reserve there was.
  claim reserve.stays_covered(
    (old @stock).magnets,
    (old @stock).flasks,
    @stock.magnets,
    @stock.flasks,
    policy.reserve_days,
  )

  before = @stock.levels()
  if is_fill_day {
    @stock.fill_magnets(policy)

    // Sharing can leave more than the protected reserve in the flasks. So by itself the reserve
    // would let an experiment have liquid that a magnet has just been refused.
    if not is_shortage or @stock.magnets.all(magnet => magnet.is_full()) {
      @stock.fill_experiments(policy)
    }
  } else {
    @stock.tide_magnets_over()
  }

  after = @stock.levels()
  List.filled_by(after.size, at => after[at] - before[at])
}

// The gas from the day's fills is already in the pipes, so the plant has to take all of it during
// the fill hours. That's when a bag overflows, even if the compressor can keep up over a day.
fn Run.boil_and_recover(edit self, site: Site, luck: Luck) {
  // However the day is split, it takes one day's boil-off.
  claim vessels.have_boiled((old @stock).magnets, @stock.magnets, 0, 24)
  claim vessels.have_boiled((old @stock).experiments, @stock.experiments, 0, 24)
  claim vessels.have_waited((old @stock).flasks, @stock.flasks, 0, 24)

  installed = site.recovery
  plant = Plant {
    bag_capacity: installed.bag,
    storage_capacity: installed.cylinders,
    compress_per_day: if luck.is_compressor_down { 0 } else { installed.compressor.litres_per_day },
    liquefy_per_day: if luck.is_liquefier_down { 0 } else { installed.liquefier.litres_per_day },
  }

  for hours in [
    Hours { from: 0, to: installed.fill_hours },
    Hours { from: installed.fill_hours, to: 24 },
  ] {
    @stock.boil(hours)
    @liquefied += @stock.recover(plant, hours)
  }
}
