// Why the rules for sharing a shortage, and for tiding magnets over, keep their promises.
part of sharing

proof fn more_days_take_more(magnet: Vessel, fewer: Int, more: Int) {
  require 0 <= fewer <= more
  claim 0 <= to_bring(magnet, fewer) <= to_bring(magnet, more)
  claim reserve.must_draw(magnet, magnet.capacity.units, fewer)
    <= reserve.must_draw(magnet, magnet.capacity.units, more)
}

proof fn less_is_left(flasks: [Flask], drawn: Int, more_drawn: Int, days: Int, more_days: Int) {
  require drawn <= more_drawn and days <= more_days
  claim reserve.supply_after(flasks, more_drawn, more_days)
    <= reserve.supply_after(flasks, drawn, days)

  if flasks.size > 0 {
    less_is_left(flasks[..flasks.size - 1], drawn, more_drawn, days, more_days)
  }
}

proof fn fewer_can_be_shared(magnets: [Vessel], flasks: [Flask], fewer: Int, more: Int) {
  require 0 <= fewer <= more and can_share(magnets, flasks, more)
  claim can_share(magnets, flasks, fewer)

  prove every magnet in magnets {
    to_bring(magnet, fewer) <= to_bring(magnet, more)
      and reserve.must_draw(magnet, magnet.capacity.units, fewer)
        <= reserve.must_draw(magnet, magnet.capacity.units, more)
  }

  less_is_left(flasks, fills(magnets, fewer), fills(magnets, more), fewer, more)
}

// Drawing more takes no more from a later day's supply than the extra that was drawn.
proof fn a_draw_costs_no_more(flasks: [Flask], drawn: Int, more_drawn: Int, days: Int) {
  require 0 <= drawn <= more_drawn and days >= 0

  spec stock = reserve.supply(flasks, 0)
  claim reserve.supply_after(flasks, 0, days) == reserve.supply(flasks, days)
  claim reserve.supply_after(flasks, drawn, days) - reserve.supply_after(flasks, more_drawn, days)
    <= min(more_drawn, stock) - min(drawn, stock)

  if flasks.size > 0 {
    a_draw_costs_no_more(flasks[..flasks.size - 1], drawn, more_drawn, days)
  }
}

// All the days of reserve can be shared.
proof fn covered_days_can_be_shared(magnets: [Vessel], flasks: [Flask], days: Int) {
  require days >= 0 and reserve.is_covered(magnets, flasks, days)
  claim can_share(magnets, flasks, days)

  // Draws are rounded down, so two transfers never take more than one would.
  prove every magnet in magnets {
    to_bring(magnet, days) + reserve.must_draw(magnet, magnet.capacity.units, days)
      <= reserve.must_draw(magnet, magnet.level.units, days)
  }

  prove reserve.supply(flasks, days) <= reserve.supply(flasks, 0)

  a_draw_costs_no_more(flasks, 0, fills(magnets, days), days)
}

proof fn a_draw_leaves_no_more(flasks: [Flask], drawn: Int, days: Int) {
  require drawn >= 0 and days >= 0
  claim 0 <= reserve.supply_after(flasks, drawn, days) <= max(reserve.supply(flasks, 0) - drawn, 0)

  if flasks.size > 0 {
    a_draw_leaves_no_more(flasks[..flasks.size - 1], drawn, days)
  }
}

// What arrives is rounded up by too little to take a magnet past the level that it's meant for.
proof fn a_draw_reaches(before: Vessel, after: Vessel, draw: Amount, days: Int) {
  require vessels.has_received(before, after, draw)
  claim if draw.units >= to_bring(before, days) { after.level.units >= level_at(before, days) }
  claim if draw.units <= to_bring(before, days) { after.level.units <= level_at(before, days) }
}

// Each magnet ends between the shared days and one more.
proof fn levels_are_shared(before: [Vessel], flasks: [Flask], draws: [Amount], after: [Vessel]) {
  require is_shared_out(before, flasks, draws), vessels.have_received(before, after, draws)

  spec shared = shared_days(before, flasks)
  spec next = max(shared, 0) + 1
  claim every at, magnet in after {
    (shared < 0 or magnet.level.units >= level_at(before[at], shared))
      and magnet.level.units <= level_at(before[at], next)
      and (magnet.level.units == level_at(before[at], next)
        or draws[at].units < to_bring(before[at], next))
  } by {
    a_draw_reaches(before[at], magnet, draws[at], shared)
  }
}

proof fn whole_days_at(vessel: Vessel, days: Int) {
  claim (vessels.whole_days(vessel) >= days)
    == (vessel.level.units >= vessel.minimum.units + days * vessel.boil_off_per_day.units)
}

// A magnet gets helium only if each that's ahead of it ends full, or with as many whole days.
pub proof fn sharing_keeps_order(
  before: [Vessel],
  flasks: [Flask],
  draws: [Amount],
  after: [Vessel],
) {
  require is_shared_out(before, flasks, draws), vessels.have_received(before, after, draws)
  claim nearer_magnets_keep_up(before, after)

  prove every near in 0..before.size {
    every far in 0..before.size { keeps_up(before, after, near, far) }
  } by {
    levels_are_shared(before, flasks, draws, after)
    shared = shared_days(before, flasks)
    next = max(shared, 0) + 1
    a_draw_reaches(before[far], after[far], draws[far], shared)
    whole_days_at(after[near], shared)
    whole_days_at(after[far], shared + 1)
    whole_days_at(after[far], next + 1)
  }
}

// A magnet with room is left short of a day only if the flasks are emptied.
pub proof fn sharing_gives_a_day(
  before: [Vessel],
  flasks: [Flask],
  draws: [Amount],
  after: [Vessel],
) {
  require is_shared_out(before, flasks, draws), vessels.have_received(before, after, draws)
  claim vessels.no_magnet_goes_without(after, reserve.supply(flasks, 0) - draws.sum().units)

  levels_are_shared(before, flasks, draws, after)
  prove demand_when_full(before, 0) == 0
}

// The day after the shared ones is paid for out of what's spare, so those stay covered.
proof fn shared_days_stay_covered(
  before: [Vessel],
  flasks: [Flask],
  draws: [Amount],
  after: [Vessel],
  left: [Flask],
) {
  require is_shared_out(before, flasks, draws), vessels.have_received(before, after, draws)
  require vessels.is_drawn_in_order(flasks, left, draws.sum()), shared_days(before, flasks) >= 0
  claim reserve.is_covered(after, left, shared_days(before, flasks))

  shared = shared_days(before, flasks)
  levels_are_shared(before, flasks, draws, after)

  prove reserve.demand(after, shared) == demand_when_full(before, shared)
  reserve.drawing_leaves(flasks, left, draws.sum(), shared)
  a_draw_costs_no_more(flasks, fills(before, shared), draws.sum().units, shared)
}

// The days of reserve can't fall.
pub proof fn sharing_keeps_the_reserve(
  before: [Vessel],
  flasks: [Flask],
  draws: [Amount],
  after: [Vessel],
  left: [Flask],
) {
  require is_shared_out(before, flasks, draws), vessels.have_received(before, after, draws)
  require vessels.is_drawn_in_order(flasks, left, draws.sum())
  claim reserve.stays_covered(before, flasks, after, left, 3660)

  prove every days in 1..=3660 {
    if reserve.is_covered(before, flasks, days) { reserve.is_covered(after, left, days) }
  } by {
    if reserve.is_covered(before, flasks, days) {
      covered_days_can_be_shared(before, flasks, days)
      shared_days_stay_covered(before, flasks, draws, after, left)
      reserve.fewer_are_covered(after, left, days, shared_days(before, flasks))
    }
  }
}

// Tiding over takes no magnet past 1 day, and leaves one short of that only if the flasks are
// emptied.
pub proof fn tiding_over_gives_a_day(
  before: [Vessel],
  flasks: [Flask],
  draws: [Amount],
  after: [Vessel],
) {
  require are_draws_for_today(before, flasks, draws), vessels.have_received(before, after, draws)
  claim every at, magnet in after {
    magnet.level.units <= level_at(before[at], 1)
      and (magnet.level.units == level_at(before[at], 1)
        or draws.sum().units == reserve.supply(flasks, 0))
  }
}

// A magnet is tided over only if each that's ahead of it ends full, or with as many whole days.
pub proof fn tiding_over_keeps_order(
  before: [Vessel],
  flasks: [Flask],
  draws: [Amount],
  after: [Vessel],
) {
  require are_draws_for_today(before, flasks, draws), vessels.have_received(before, after, draws)
  claim nearer_magnets_keep_up(before, after)

  prove every near in 0..before.size {
    every far in 0..before.size { keeps_up(before, after, near, far) }
  } by {
    whole_days_at(after[far], 2)
  }
}

// What a magnet is given for today comes off what it lacks for later.
proof fn today_counts_toward_later(before: Vessel, after: Vessel, draw: Amount, days: Int) {
  require days >= 1
    and vessels.has_received(before, after, draw)
    and draw.units <= to_bring(before, 1)
  claim draw.units + reserve.must_draw(after, after.level.units, days)
    <= reserve.must_draw(before, before.level.units, days)
}

// Tiding over can't cut the days of reserve.
pub proof fn tiding_over_keeps_the_reserve(
  before: [Vessel],
  flasks: [Flask],
  draws: [Amount],
  after: [Vessel],
  left: [Flask],
) {
  require are_draws_for_today(before, flasks, draws), vessels.have_received(before, after, draws)
  require vessels.is_drawn_in_order(flasks, left, draws.sum())
  claim reserve.stays_covered(before, flasks, after, left, 3660)

  prove every days in 1..=3660 {
    if reserve.is_covered(before, flasks, days) { reserve.is_covered(after, left, days) }
  } by {
    prove every at, magnet in after {
      draws[at].units + reserve.must_draw(magnet, magnet.level.units, days)
        <= reserve.must_draw(before[at], before[at].level.units, days)
    } by {
      today_counts_toward_later(before[at], magnet, draws[at], days)
    }

    prove draws.sum().units + reserve.demand(after, days) <= reserve.demand(before, days)
    reserve.drawing_leaves(flasks, left, draws.sum(), days)
    a_draw_costs_no_more(flasks, 0, draws.sum().units, days)
  }
}
