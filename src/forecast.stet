// One run: steps a site's inventory through its days, under one plan, scenario and stretch of luck.
part day_rules

import time { Date }
import ./allocation { Policy }
import ./inventory { Inventory }
import ./luck { Luck }
import ./plans { Plan }
import ./purchasing { Office, Shipment }
import ./recovery { Plant }
import ./reserve
import ./scenarios { Scenario }
import ./sites { Site }
import ./units { Amount, Cents, Days, Hours, Litres }
import ./vessels { Flask, Vessel }

// What happened on one day.
pub data Day {
  date: Date,
  luck: Luck,
  ordered: List<Shipment>,
  arrived: List<Shipment>,
  is_shortage: Bool,
  filled: List<Litres>,  // The liquid that reached each magnet, and then each experiment.
  overflowed: Litres,
  days_of_reserve: Days,  // At the end of the day.
}

// A run, as far as it has got.
pub type Run {
  pub readonly stock: Inventory,
  office: Office,
  pub readonly liquefied: Amount = 0,
  pub readonly lowest_reserve: Days = units.max_days,
  pub readonly days_below_minimum: Size = 0,  // Days that ended with any magnet below its minimum.
  pub readonly idle_days: Size = 0,  // Days that an experiment ended below its own, added up.
  pub readonly days_tided_over: Size = 0,  // Days off on which a magnet had to be given helium.
}

// Returns the finished run. `observe` sees each day, and the inventory at the end of it.
pub fn run(
  site: Site,
  plan: Plan,
  scenario: Scenario,
  lucks: [Luck],
  observe: fn(Day, Inventory),
) -> Run {
  // It takes a step for each day, with that day's luck.
  claim Run.step.calls.size == lucks.size
  claim before Office.new(terms, given) { terms == site.suppliers and given == scenario }
  claim before Run.step(_, given_site, given_plan, today, luck) {
    number = Run.step.calls.size
    given_site == site
      and given_plan == plan
      and number < lucks.size
      and luck == lucks[number]
      and today == site.start.plus_days(number)
  }

  // The run fails if, and only if, one of those days ends with a warm magnet.
  claim (result.days_below_minimum > 0)
    == any Run.step(state) returned _ { has_warm_magnet(state.stock) }

  var state = Run { stock: opening_stock(site), office: Office(site.suppliers, scenario) }
  for number, luck in lucks {
    day = state.step(site, plan, site.date(number), luck)
    observe(day, state.stock)
  }

  state
}

pub fn Run.cost(self, site: Site) -> Cents {
  spec per_litre = site.recovery.liquefier.cost_per_litre.units
  claim result == @office.cost() + (@liquefied.units * per_litre + 500) / 1000

  @office.cost() + units.cost_of(@liquefied, site.recovery.liquefier.cost_per_litre)
}

// The campus's own flasks come first, so they're drawn on first, which makes room for the
// liquefier.
fn opening_stock(site: Site) -> Inventory {
  claim result.magnets == site.magnets and result.experiments == site.experiments

  var flasks = site.campus_flasks.flat_map(kind => List.filled(kind.count, Flask {
    capacity: kind.capacity,
    level: kind.level,
    boil_off_per_day: kind.boil_off_per_day,
    recovered_percent: site.recovery.flask_recovered_percent,
  }))

  for position, supplier in site.suppliers {
    full = supplier.flask(position, site.recovery.flask_recovered_percent)
    for level in supplier.on_hand { flasks.push(Flask { ..full, level }) }
  }

  Inventory(site.magnets, site.experiments, flasks, site.recovery.in_cylinders)
}

// One day, from its orders to its night's rent. day_rules.stet spells out the rules that it claims.
fn Run.step(edit self, site: Site, plan: Plan, today: Date, luck: Luck) -> Day {
  spec opening = old @stock

  // Buying. Orders meet today's luck and count no heels, and deliveries are in before the fills.
  claim places_todays_orders(plan, today)
  claim before Office.place(_, order, on, in_flasks, delays) {
    plan.orders.has(order)
      and order.is_placed_on(today)
      and on == today
      and in_flasks.units == reserve.supply(opening.flasks, 0)
      and delays == luck.delays
  }

  claim before Run.fill(_, _, _) { Office.receive(today: today) returned _ }
  claim charges_rent(@stock)

  // Filling.
  claim before Inventory.fill_magnets(_, policy) { is_policy_of(site, policy) }
  claim before Inventory.fill_experiments(_, policy) { is_policy_of(site, policy) }
  claim before Inventory.boil(_, _) { magnets_had_their_turn(site, today) }
  claim keeps_to_fill_days(site, today, opening)
  claim remembers_calls(site, plan, today, opening, @stock)
  claim remembers_urgency(site, today, opening, @stock)

  // Keeping the magnets cold.
  spec opening_days = reserve.days(opening.magnets, opening.flasks)
  spec promised = min(opening_days, site.reserve_days)
  claim is_warm_only_if_flasks_ran_out(@stock)
  claim experiments_leave_the_reserve(site, @stock, result)
  claim reserve_lasts(promised, @stock, result) by {
    reserve.days_reach(opening.magnets, opening.flasks, opening_days, promised)
    reserve.days_reach(@stock.magnets, @stock.flasks, result.days_of_reserve, promised - 1)
  }

  // Judging the day.
  claim boils_for_a_day(@stock)
  claim result.days_of_reserve == reserve.days(@stock.magnets, @stock.flasks)
  claim counts_the_day(old self, self, result)

  ordered = @place_orders(plan, today, luck)
  arrived = @office.receive(today, edit @stock, site.recovery.flask_recovered_percent)
  @call_for_fills(site, plan, today)
  Fills { is_shortage, filled } = @fill(site, today)
  overflowed = @boil_and_recover(site, luck)
  @stock.return_spent_flasks()
  @office.charge_rent(@stock)
  days_of_reserve = @judge_levels()
  Day { date: today, luck, ordered, arrived, is_shortage, filled, overflowed, days_of_reserve }
}

fn Run.place_orders(edit self, plan: Plan, today: Date, luck: Luck) -> List<Shipment> {
  claim @stock == old @stock

  var ordered = List<Shipment>()
  for order in plan.orders {
    if not order.is_placed_on(today) { continue }
    if @office.place(order, today, @stock.usable(), luck.delays) is some(sent) {
      ordered.push(sent)
    }
  }

  ordered
}

fn Run.call_for_fills(edit self, site: Site, plan: Plan, today: Date) {
  spec opening = old @stock

  // For `remembers_calls`.
  claim every at, magnet in opening.magnets {
    @stock.magnets[at].is_waiting == is_on_the_list(site, plan, today, at, magnet)
  }

  claim every at, experiment in opening.experiments {
    @stock.experiments[at].is_waiting
      == is_on_the_list(site, plan, today, opening.magnets.size + at, experiment)
  }

  // For `reserve_lasts`: being called doesn't change what a magnet lacks.
  claim every days: Days {
    reserve.demand(@stock.magnets, days) == reserve.demand(opening.magnets, days)
  }

  @stock.call_for_fills((position, vessel) => {
    plan.calls_for_fill(site.start, today, position, vessel.fill_every_days)
  })
}

// `filled` is the liquid that reached each vessel.
data Fills { is_shortage: Bool, filled: List<Litres> }

fn Run.fill(edit self, site: Site, today: Date) -> Fills {
  spec opening = old @stock
  claim result.is_shortage
    == allocation.is_shortage(opening.magnets, opening.flasks, policy_of(site))

  // For `remembers_calls` and `keeps_to_fill_days`.
  claim vessels.are_still_waiting(opening.magnets, @stock.magnets)
    and vessels.are_still_waiting(opening.experiments, @stock.experiments)
  claim if not site.is_fill_day(today) {
    vessels.got_at_most_a_day(opening.magnets, @stock.magnets)
  }

  // On a fill day the experiments have their turn, unless there's a shortage and a magnet still has
  // room.
  claim if not site.is_fill_day(today)
      or (result.is_shortage and @stock.magnets.any(magnet => magnet.level < magnet.capacity)) {
    @stock.experiments == opening.experiments
  } else {
    Inventory.fill_experiments returned _
  }

  // For `experiments_leave_the_reserve`.
  spec magnet_count = opening.magnets.size
  claim @stock.magnets.size == magnet_count
    and result.filled.size == magnet_count + @stock.experiments.size
  claim if result.filled[magnet_count..].any(litres => litres > 0) {
    reserve.is_covered(@stock.magnets, @stock.flasks, site.reserve_days)
  }

  // For `is_warm_only_if_flasks_ran_out` and `reserve_lasts`.
  claim vessels.no_magnet_goes_without(@stock.magnets, reserve.supply(@stock.flasks, 0))
  claim reserve.stays_covered(
    opening.magnets, opening.flasks, @stock.magnets, @stock.flasks, site.reserve_days,
  )

  policy = policy_of(site)
  is_shortage = allocation.is_shortage(@stock.magnets, @stock.flasks, policy)
  is_fill_day = site.is_fill_day(today)
  before = @stock.levels()
  if is_fill_day {
    @stock.fill_magnets(policy)

    // Sharing can leave more than the protected reserve in the flasks. So by itself the reserve
    // would let an experiment have liquid that a magnet has just been refused.
    if not is_shortage or @stock.magnets.all(magnet => magnet.is_full()) {
      @stock.fill_experiments(policy)
    }
  } else {
    @stock.tide_magnets_over()
  }

  after = @stock.levels()
  filled = List.filled_by(after.size, at => after[at] - before[at])
  if not is_fill_day and filled.any(litres => litres > 0) { @days_tided_over += 1 }
  Fills { is_shortage, filled }
}

fn policy_of(site: Site) -> Policy {
  claim is_policy_of(site, result)

  Policy { reserve_days: site.reserve_days, urgent_days: site.urgent_days }
}

// Returns what overflowed. The gas from the day's fills is already in the pipes, so the plant has
// to take all of it during the fill hours. That's when a bag overflows, even if the compressor can
// keep up over a day.
fn Run.boil_and_recover(edit self, site: Site, luck: Luck) -> Litres {
  spec filled = old @stock
  proved require vessels.no_magnet_goes_without(filled.magnets, reserve.supply(filled.flasks, 0))

  // For `boils_for_a_day`: however the day is split, it takes one day's boil-off.
  claim vessels.have_boiled(filled.magnets, @stock.magnets, 0, 24)
  claim vessels.have_boiled(filled.experiments, @stock.experiments, 0, 24)
  claim vessels.have_waited(filled.flasks, @stock.flasks, 0, 24)

  // For `reserve_lasts` and `experiments_leave_the_reserve`: that costs just one day of reserve.
  claim every days in 1..=3660 {
    if reserve.is_covered(filled.magnets, filled.flasks, days) {
      reserve.is_covered(@stock.magnets, @stock.flasks, days - 1)
    }
  } by {
    reserve.a_day_passes(filled.magnets, filled.flasks, @stock.magnets, @stock.flasks, days)
  }

  // For `reserve_lasts`: magnets that had any reserve are still cold.
  claim every days in 1..=3660 {
    if reserve.is_covered(filled.magnets, filled.flasks, days) and can_hold_a_day(@stock.magnets) {
      not has_warm_magnet(@stock)
    }
  } by {
    reserve.covered_magnets_stay_cold(filled.magnets, filled.flasks, @stock.magnets, days)
  }

  overflowed_before = @stock.overflowed
  installed = site.recovery
  plant = Plant {
    bag_capacity: installed.bag,
    storage_capacity: installed.cylinders,
    compress_per_day: if luck.is_compressor_down { 0 } else { installed.compressor.litres_per_day },
    liquefy_per_day: if luck.is_liquefier_down { 0 } else { installed.liquefier.litres_per_day },
  }

  for hours in [
    Hours { from: 0, to: installed.fill_hours },
    Hours { from: installed.fill_hours, to: 24 },
  ] {
    @stock.boil(hours)
    @liquefied += @stock.recover(plant, hours)
  }

  @stock.overflowed - overflowed_before
}

// Adds the levels at the day's end to the run's counts, and returns the days of reserve.
fn Run.judge_levels(edit self) -> Days {
  days_of_reserve = reserve.days(@stock.magnets, @stock.flasks)
  @lowest_reserve = min(@lowest_reserve, days_of_reserve)
  if @stock.magnets.any(magnet => magnet.is_below_minimum()) { @days_below_minimum += 1 }
  @idle_days += @stock.experiments.count(experiment => experiment.is_below_minimum())
  days_of_reserve
}
