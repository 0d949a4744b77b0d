// How long the magnets would last if no more helium were bought or liquefied.
import ./units { Amount, Days, Litres }
import ./vessels { Flask, Vessel }

// Returns the usable liquid that flasks must hold to keep every magnet at its minimum or above for
// so many days. `level` says how full to suppose each magnet is.
fn needed(magnets: [Vessel], flasks: [Flask], days: Days, level: fn(Vessel) -> Litres) -> Amount {
  transfers = magnets.sum(magnet => {
    magnet.draw_for(max(magnet.minimum + magnet.boil_off_per_day * days - level(magnet), 0))
  })

  if transfers == 0 { return 0 }

  // To be safe, this supposes that every flask waits, and evaporates, until the last day.
  transfers + flasks.sum(flask => min(flask.usable(), flask.boil_off_per_day * days))
}

// The protected reserve.
pub fn litres(magnets: [Vessel], flasks: [Flask], days: Days) -> Amount {
  needed(magnets, flasks, days, magnet => magnet.level)
}

// What the protected reserve would be once the chosen magnets were full.
pub fn litres_after_filling(
  magnets: [Vessel],
  flasks: [Flask],
  days: Days,
  is_chosen: fn(Vessel) -> Bool,
) -> Amount {
  needed(magnets, flasks, days, magnet => {
    if is_chosen(magnet) { magnet.capacity } else { magnet.level }
  })
}

// Returns the most whole days whose reserve the flasks hold, counting no further than the longest
// forecast. It's 0 while a magnet is below its minimum.
pub fn days(magnets: [Vessel], flasks: [Flask]) -> Days {
  if magnets.any(magnet => magnet.is_below_minimum()) { return 0 }

  usable = vessels.usable(flasks)
  var covered = 0, too_many = units.max_days + 1
  while too_many - covered > 1 {
    middle = (covered + too_many) / 2
    if litres(magnets, flasks, middle) <= usable { covered = middle } else { too_many = middle }
  }

  covered
}
