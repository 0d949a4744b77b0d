// Decides how much of the liquid in flasks is drawn for each vessel today.
import ./reserve
import ./sharing
import ./units { Amount, Days, Interval }
import ./vessels { Flask, Vessel }

pub data Policy {
  reserve_days: Days,     // How long the protected reserve has to keep the magnets cold.
  urgent_days: Interval,  // A vessel nearer its minimum is due whatever the calendar says.
}

pub fn Policy.is_urgent(self, vessel: Vessel) -> Bool {
  claim result == (vessel.level < vessel.minimum + vessel.boil_off_per_day * @urgent_days)

  vessel.minutes_to_minimum() < @urgent_days * vessels.minutes_per_day
}

pub spec fn should_fill(vessel: Vessel, policy: Policy) -> Bool {
  vessel.is_waiting
    or vessel.level.units - policy.urgent_days * vessel.boil_off_per_day.units
      < vessel.minimum.units
}

// The millilitres that have to be drawn to fill a vessel.
spec fn to_fill(vessel: Vessel) -> Int {
  room = vessel.capacity.units - vessel.level.units
  room * 10_000 / (10_000 - vessel.transfer_loss_percent.units)
}

pub fn Policy.is_due(self, vessel: Vessel) -> Bool {
  claim result == should_fill(vessel, self)

  vessel.is_waiting or @is_urgent(vessel)
}

// What it takes to fill the vessel, if it's due.
fn Policy.wants(self, vessel: Vessel) -> Amount {
  claim result.units == if should_fill(vessel, self) { to_fill(vessel) } else { 0 }

  if @is_due(vessel) { vessel.need() } else { 0 }
}

pub spec fn due_fills(magnets: [Vessel], policy: Policy) -> Int {
  magnets.sum(magnet => if should_fill(magnet, policy) { to_fill(magnet) } else { 0 })
}

pub spec fn demand_after_due_fills(magnets: [Vessel], policy: Policy) -> Int {
  magnets.sum(magnet => {
    level = if should_fill(magnet, policy) { magnet.capacity } else { magnet.level }
    reserve.must_draw(magnet, level.units, policy.reserve_days)
  })
}

// There's a shortage if the flasks can't fill the magnets that are due and still hold the reserve.
pub fn is_shortage(magnets: [Vessel], flasks: [Flask], policy: Policy) -> Bool {
  spec days = policy.reserve_days
  spec fills = due_fills(magnets, policy)
  spec demand_afterwards = demand_after_due_fills(magnets, policy)
  claim result
    == (fills > reserve.supply(flasks, 0)
      or demand_afterwards > reserve.supply_after(flasks, fills, days))

  wanted = magnets.sum(magnet => policy.wants(magnet))
  prove wanted.units == fills
  spare = reserve.spare_after_draw(
    magnets,
    flasks,
    wanted,
    policy.reserve_days,
    magnet => policy.is_due(magnet),
  )
  spare is none
}

// Returns the draw for each magnet. A shortage sets the calendar aside.
pub fn for_magnets(magnets: [Vessel], flasks: [Flask], policy: Policy) -> List<Amount> {
  claim result.size == magnets.size and result.sum() <= vessels.usable(flasks)
  claim every at, draw in result { draw <= magnets[at].need() }
  claim if is_shortage(magnets, flasks, policy) {
    sharing.is_shared_out(magnets, flasks, result)
  } else {
    result.sum().units == due_fills(magnets, policy) and every at, magnet in magnets {
      result[at] == if policy.is_due(magnet) { magnet.need() } else { 0 }
    }
  }

  if is_shortage(magnets, flasks, policy) { return sharing.draws(magnets, flasks) }

  magnets.map(magnet => policy.wants(magnet))
}

// Returns the draw for each experiment. Those that are due share what's spare, in the order listed.
pub fn for_experiments(experiments: [Vessel], spare: Amount, policy: Policy) -> List<Amount> {
  claim result.size == experiments.size and result.sum() <= spare
  claim every at, draw in result { draw <= experiments[at].need() }
  claim every at, experiment in experiments {
    if policy.is_due(experiment) {
      result[at] == experiment.need() or result.sum() == spare
    } else {
      result[at] == 0
    }
  }

  var draws = List<Amount>(), left = spare
  for experiment in experiments {
    draw = min(policy.wants(experiment), left)
    draws.push(draw)
    left -= draw
  }

  draws
}
