// What the claims on `Run.step` mean. They judge the code by these spec functions, so it mustn't
// share them. `opening` and `closing` are the stock as the day begins and as it ends.
part of forecast

spec fn places_todays_orders(plan: Plan, today: Date) -> Bool {
  Office.place.calls.size == plan.orders.count(order => order.is_placed_on(today))
    and every order in plan.orders {
      if order.is_placed_on(today) { Office.place(order: order) called }
    }
}

// Rent is charged once, on the flasks that stay overnight.
spec fn charges_rent(closing: Inventory) -> Bool {
  Office.charge_rent.calls.size == 1
    and every Office.charge_rent(_, stock) returned _ { stock.flasks == closing.flasks }
}

spec fn is_policy_of(site: Site, policy: Policy) -> Bool {
  policy.reserve_days == site.reserve_days and policy.urgent_days == site.urgent_days
}

// The magnets are filled on a fill day, and tided over on any other.
spec fn magnets_had_their_turn(site: Site, today: Date) -> Bool {
  if site.is_fill_day(today) {
    Inventory.fill_magnets returned _
  } else {
    Inventory.tide_magnets_over returned _
  }
}

// Magnets are tided over only on days off, and nothing else is filled on those.
spec fn keeps_to_fill_days(site: Site, today: Date, opening: Inventory) -> Bool {
  if site.is_fill_day(today) {
    Inventory.tide_magnets_over never called
  } else {
    every Run.fill(filled) returned _ {
      vessels.got_at_most_a_day(opening.magnets, filled.stock.magnets)
        and filled.stock.experiments.size == opening.experiments.size
        and every at, experiment in filled.stock.experiments {
          experiment.level == opening.experiments[at].level
        }
    }
  }
}

// A fill that the calendar called for isn't forgotten.
spec fn remembers_calls(
  site: Site,
  plan: Plan,
  today: Date,
  opening: Inventory,
  closing: Inventory,
) -> Bool {
  every Run.fill(filled) returned _ {
    are_waiting_or_full(
      site,
      plan,
      today,
      0,
      opening.magnets,
      filled.stock.magnets,
      closing.magnets,
    )
      and are_waiting_or_full(
        site, plan, today, opening.magnets.size, opening.experiments, filled.stock.experiments,
        closing.experiments,
      )
  }
}

// Whether each vessel that's on the list ends the day waiting, unless the fills left it full.
// `first` is the position of the first of them.
spec fn are_waiting_or_full(
  site: Site,
  plan: Plan,
  today: Date,
  first: Size,
  before: [Vessel],
  filled: [Vessel],
  after: [Vessel],
) -> Bool {
  before.size == filled.size == after.size and every at, vessel in before {
    if is_on_the_list(site, plan, today, first + at, vessel) {
      after[at].is_waiting or filled[at].level == filled[at].capacity
    }
  }
}

// Whether a vessel was waiting already, or has room and is called for today.
spec fn is_on_the_list(
  site: Site,
  plan: Plan,
  today: Date,
  position: Size,
  vessel: Vessel,
) -> Bool {
  vessel.is_waiting
    or (vessel.level < vessel.capacity
      and plan.calls_for_fill(site.start, today, position, vessel.fill_every_days))
}

// Nor is an urgent fill that a day off put off.
spec fn remembers_urgency(site: Site, today: Date, opening: Inventory, closing: Inventory) -> Bool {
  if not site.is_fill_day(today) {
    are_still_urgent(site, opening.magnets, closing.magnets)
      and are_still_urgent(site, opening.experiments, closing.experiments)
  }
}

// Whether each vessel that was less than the site's urgent days from its minimum still is.
spec fn are_still_urgent(site: Site, before: [Vessel], after: [Vessel]) -> Bool {
  after.size == before.size and every at, vessel in before {
    urgent_below = vessel.minimum.units + site.urgent_days * vessel.boil_off_per_day.units
    if vessel.level.units < urgent_below { after[at].level.units < urgent_below }
  }
}

// A magnet that a fill would last for a day ends it warm only if the fills emptied the flasks.
spec fn is_warm_only_if_flasks_ran_out(closing: Inventory) -> Bool {
  every magnet in closing.magnets {
    if magnet.level < magnet.minimum <= magnet.capacity - magnet.boil_off_per_day {
      every Run.fill(filled) returned _ { reserve.supply(filled.stock.flasks, 0) == 0 }
    }
  }
}

// A day on which an experiment is filled ends with the rest of the reserve's days still in hand.
spec fn experiments_leave_the_reserve(site: Site, closing: Inventory, day: Day) -> Bool {
  if site.reserve_days > 0 and day.filled[closing.magnets.size..].any(litres => litres > 0) {
    reserve.is_covered(closing.magnets, closing.flasks, site.reserve_days - 1)
  }
}

// The days of reserve that were promised are really there. A day that begins with some ends with
// every magnet cold, and uses up just one.
spec fn reserve_lasts(promised: Int, closing: Inventory, day: Day) -> Bool {
  if promised > 0 and can_hold_a_day(closing.magnets) {
    not has_warm_magnet(closing) and day.days_of_reserve >= promised - 1
  }
}

// A site is refused unless this is so.
spec fn can_hold_a_day(magnets: [Vessel]) -> Bool {
  every magnet in magnets { magnet.minimum <= magnet.capacity - magnet.boil_off_per_day }
}

// The levels that are judged are those that the fills left, less one day's boil-off.
spec fn boils_for_a_day(closing: Inventory) -> Bool {
  Run.fill.calls.size == 1
    and every Run.fill(filled) returned _ {
      vessels.have_boiled(filled.stock.magnets, closing.magnets, 0, 24)
        and vessels.have_boiled(filled.stock.experiments, closing.experiments, 0, 24)
    }
}

// The day counts against the run if any magnet ends it below its minimum. It adds an idle day for
// each experiment that does, and its days of reserve may be the run's lowest.
spec fn counts_the_day(before: Run, after: Run, day: Day) -> Bool {
  warm_days = if has_warm_magnet(after.stock) { 1 } else { 0 }
  idle_days = after.stock.experiments.count(experiment => experiment.level < experiment.minimum)
  after.days_below_minimum == before.days_below_minimum + warm_days
    and after.idle_days == before.idle_days + idle_days
    and after.lowest_reserve == min(before.lowest_reserve, day.days_of_reserve)
}

spec fn has_warm_magnet(stock: Inventory) -> Bool {
  any magnet in stock.magnets { magnet.level < magnet.minimum }
}
