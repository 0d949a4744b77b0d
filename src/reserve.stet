// How long the magnets would last if no more helium were bought or liquefied.
import ./units { Amount, Days, Interval, Volume }
import ./vessels { Flask, Vessel }

// These spec functions say what the reserve is for, in millilitres. The claims judge the code by
// them, so they mustn't call it.

// What has to be drawn for a magnet at this level to be at its minimum or above in so many days.
pub spec fn must_draw(magnet: Vessel, level: Int, days: Int) -> Int {
  claim result >= 0

  short_by = magnet.minimum.units - (level - days * magnet.boil_off_per_day.units)
  if short_by <= 0 { return 0 }
  short_by * 10_000 / (10_000 - magnet.transfer_loss_percent.units)
}

pub spec fn demand(magnets: [Vessel], days: Int) -> Int {
  magnets.sum(magnet => must_draw(magnet, magnet.level.units, days))
}

// The same, once the chosen magnets are full.
spec fn demand_after_filling(magnets: [Vessel], days: Int, is_chosen: fn(Vessel) -> Bool) -> Int {
  magnets.sum(magnet => {
    level = if is_chosen(magnet) { magnet.capacity } else { magnet.level }
    must_draw(magnet, level.units, days)
  })
}

// What could still be drawn from a flask that had waited for so many days.
pub spec fn left_in(flask: Flask, days: Int) -> Int {
  max(flask.level.units - days * flask.boil_off_per_day.units - flask.heel.units, 0)
}

pub spec fn supply(flasks: [Flask], days: Int) -> Int { flasks.sum(flask => left_in(flask, days)) }

// The same, once so much has been drawn from the flasks, one after another.
pub spec fn supply_after(flasks: [Flask], drawn: Int, days: Int) -> Int {
  last = flasks.last() else return 0
  earlier = flasks[..flasks.size - 1]
  from_last = max(drawn - supply(earlier, 0), 0)
  supply_after(earlier, drawn, days) + max(left_in(last, days) - from_last, 0)
}

// Whether the flasks hold enough to keep every magnet cold for so many days.
pub spec fn is_covered(magnets: [Vessel], flasks: [Flask], days: Int) -> Bool {
  demand(magnets, days) <= supply(flasks, days)
}

// Whether the flasks cover so many days and not one more, counting no further than 3,660. It's 0
// while a magnet is below its minimum.
pub spec fn is_days_of_reserve(magnets: [Vessel], flasks: [Flask], days: Int) -> Bool {
  if magnets.any(magnet => magnet.level < magnet.minimum) { return days == 0 }
  is_covered(magnets, flasks, days) and (days == 3660 or not is_covered(magnets, flasks, days + 1))
}

// Whether all the days that were covered, up to `most`, still are after some change.
pub spec fn stays_covered(
  magnets: [Vessel],
  flasks: [Flask],
  later_magnets: [Vessel],
  later_flasks: [Flask],
  most: Int,
) -> Bool {
  every days in 1..=most {
    if is_covered(magnets, flasks, days) { is_covered(later_magnets, later_flasks, days) }
  }
}

// The reserve for a demand: that, and what the flasks would lose meanwhile.
pub spec fn size_for(demanded: Int, flasks: [Flask], days: Int) -> Int {
  if demanded == 0 { 0 } else { demanded + supply(flasks, 0) - supply(flasks, days) }
}

// Drawing on flasks doesn't add to what they would lose by waiting.
pub proof fn drawing_loses_no_more(before: [Flask], after: [Flask], days: Days) {
  require vessels.is_drawn_on(before, after)
  claim supply(after, 0) - supply(after, days) <= supply(before, 0) - supply(before, days)

  if before.size > 0 {
    drawing_loses_no_more(before[..before.size - 1], after[..after.size - 1], days)
  }
}

// A real draw leaves just the supply that `supply_after` says.
pub proof fn drawing_leaves(before: [Flask], after: [Flask], drawn: Amount, days: Days) {
  require vessels.is_drawn_in_order(before, after, drawn)
  claim supply(after, days) == supply_after(before, drawn.units, days)

  if before.size > 0 {
    drawing_leaves(before[..before.size - 1], after[..after.size - 1], drawn, days)
  }
}

pub proof fn fewer_are_covered(magnets: [Vessel], flasks: [Flask], fewer: Int, more: Int) {
  require 0 <= fewer <= more
  claim if is_covered(magnets, flasks, more) { is_covered(magnets, flasks, fewer) }

  prove every magnet in magnets {
    must_draw(magnet, magnet.level.units, fewer) <= must_draw(magnet, magnet.level.units, more)
  }
}

pub proof fn all_fewer_are_covered(magnets: [Vessel], flasks: [Flask], more: Int) {
  claim every fewer in 0..=more {
    if is_covered(magnets, flasks, more) { is_covered(magnets, flasks, fewer) }
  } by {
    fewer_are_covered(magnets, flasks, fewer, more)
  }
}

// The days of reserve reach a number just if no magnet is warm and the flasks cover that many.
pub proof fn days_reach(magnets: [Vessel], flasks: [Flask], counted: Days, days: Int) {
  require is_days_of_reserve(magnets, flasks, counted)
  claim if 1 <= days <= 3660 {
    (counted >= days)
      == (is_covered(magnets, flasks, days)
        and every magnet in magnets { magnet.level >= magnet.minimum })
  }

  if counted >= days >= 1 { fewer_are_covered(magnets, flasks, days, counted) }
}

// If no magnet falls, and what was covered still is, the days of reserve can't fall.
pub proof fn days_are_kept(before: [Vessel], flasks: [Flask], after: [Vessel], left: [Flask]) {
  require stays_covered(before, flasks, after, left, 3660), after.size == before.size
  require every at, magnet in after {
    magnet.level >= before[at].level and magnet.minimum == before[at].minimum
  }

  claim every had in 0..=3660 {
    every has in 0..had {
      not (is_days_of_reserve(before, flasks, had) and is_days_of_reserve(after, left, has))
    }
  } by {
    fewer_are_covered(after, left, has + 1, had)
  }
}

// A reserve that covered so many days covers one fewer after a day's boil-off.
pub proof fn a_day_passes(
  magnets: [Vessel],
  flasks: [Flask],
  later_magnets: [Vessel],
  later_flasks: [Flask],
  days: Interval,
) {
  require vessels.have_boiled(magnets, later_magnets, 0, 24)
  require vessels.have_waited(flasks, later_flasks, 0, 24)
  claim demand(later_magnets, days - 1) <= demand(magnets, days)
  claim supply(later_flasks, days - 1) >= supply(flasks, days)
}

// Fills leave a magnet short of a day only if it's full or the flasks are empty. But empty flasks
// cover no days while any magnet is short.
pub proof fn covered_magnets_stay_cold(
  magnets: [Vessel],
  flasks: [Flask],
  later: [Vessel],
  days: Interval,
) {
  require is_covered(magnets, flasks, days), vessels.have_boiled(magnets, later, 0, 24)
  require vessels.no_magnet_goes_without(magnets, supply(flasks, 0))

  claim every magnet in later {
    if magnet.minimum <= magnet.capacity - magnet.boil_off_per_day {
      magnet.level >= magnet.minimum
    }
  }
}

// Returns what has to be drawn for a magnet at this level to last so many days.
pub fn draw_to_last(magnet: Vessel, level: Volume, days: Days) -> Amount {
  claim result.units == must_draw(magnet, level.units, days)

  magnet.draw_for(max(magnet.minimum + magnet.boil_off_per_day * days - level, 0))
}

// Returns the usable liquid that flasks must hold for this much to be drawn within so many days.
pub fn to_cover(demanded: Amount, flasks: [Flask], days: Days) -> Amount {
  claim result.units == size_for(demanded.units, flasks, days)

  if demanded == 0 { return 0 }

  // To be safe, this supposes that every flask waits, and evaporates, until the last day.
  demanded + flasks.sum(flask => min(flask.usable(), flask.boil_off_per_day * days))
}

// The protected reserve.
pub fn litres(magnets: [Vessel], flasks: [Flask], days: Days) -> Amount {
  claim result.units == size_for(demand(magnets, days), flasks, days)
  claim (result.units <= supply(flasks, 0)) == is_covered(magnets, flasks, days)

  to_cover(magnets.sum(magnet => draw_to_last(magnet, magnet.level, days)), flasks, days)
}

// What the protected reserve would be once the chosen magnets were full.
fn litres_after_filling(
  magnets: [Vessel],
  flasks: [Flask],
  days: Days,
  is_chosen: fn(Vessel) -> Bool,
) -> Amount {
  claim result.units == size_for(demand_after_filling(magnets, days, is_chosen), flasks, days)

  transfers = magnets.sum(magnet => {
    draw_to_last(magnet, if is_chosen(magnet) { magnet.capacity } else { magnet.level }, days)
  })

  to_cover(transfers, flasks, days)
}

// Tries a draw on a copy of the flasks, since one that it empties can't evaporate. Returns the
// liquid that would be left above the reserve, with the chosen magnets full. It's none if the
// flasks can't both give the draw and hold that reserve.
pub fn spare_after_draw(
  magnets: [Vessel],
  flasks: [Flask],
  drawn: Amount,
  days: Days,
  is_chosen: fn(Vessel) -> Bool,
) -> Amount? {
  spec demanded = demand_after_filling(magnets, days, is_chosen)
  claim (result is not none)
    == (drawn.units <= supply(flasks, 0) and demanded <= supply_after(flasks, drawn.units, days))
  claim if result is some(spare) {
    spare.units
      == if demanded == 0 {
        supply(flasks, 0) - drawn.units
      } else {
        supply_after(flasks, drawn.units, days) - demanded
      }
  }

  if drawn > vessels.usable(flasks) { return none }

  var drawn_on = copy flasks
  vessels.draw_from(edit drawn_on, drawn)
  proof drawing_leaves(flasks, drawn_on, drawn, days)
  kept = litres_after_filling(magnets, drawn_on, days, is_chosen)
  Amount.of(vessels.usable(drawn_on) - kept)
}

// Returns the most whole days whose reserve the flasks hold, counting no further than the longest
// forecast. It's 0 while a magnet is below its minimum.
pub fn days(magnets: [Vessel], flasks: [Flask]) -> Days {
  claim is_days_of_reserve(magnets, flasks, result)

  if magnets.any(magnet => magnet.is_below_minimum()) { return 0 }

  usable = vessels.usable(flasks)
  var covered = 0, too_many = units.max_days + 1
  while too_many - covered > 1 {
    invariant 0 <= covered < too_many <= 3661 and is_covered(magnets, flasks, covered)
    invariant too_many == 3661 or not is_covered(magnets, flasks, too_many)

    middle = (covered + too_many) / 2
    if litres(magnets, flasks, middle) <= usable { covered = middle } else { too_many = middle }
  }

  covered
}
