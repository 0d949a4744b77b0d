// Decides how much of the liquid in flasks is drawn for each vessel today.
import ./reserve
import ./units { Amount, Days, Interval }
import ./vessels { Flask, Vessel }

pub data Policy {
  reserve_days: Days,     // How long the protected reserve has to keep the magnets cold.
  urgent_days: Interval,  // A vessel this near its minimum is filled whatever the calendar says.
}

pub fn Policy.is_urgent(self, vessel: Vessel) -> Bool {
  claim result == (vessel.level < vessel.minimum + vessel.boil_off_per_day * @urgent_days)

  vessel.minutes_to_minimum() < @urgent_days * vessels.minutes_per_day
}

pub spec fn should_fill(vessel: Vessel, policy: Policy) -> Bool {
  vessel.is_waiting
    or vessel.level.units - policy.urgent_days * vessel.boil_off_per_day.units
      < vessel.minimum.units
}

// The millilitres that have to be drawn to fill a vessel.
spec fn to_fill(vessel: Vessel) -> Int {
  room = vessel.capacity.units - vessel.level.units
  (room * 10_000).ceil_div(10_000 - vessel.transfer_loss_percent.units)
}

pub fn Policy.is_due(self, vessel: Vessel) -> Bool {
  claim result == should_fill(vessel, self)

  vessel.is_waiting or @is_urgent(vessel)
}

// What it takes to fill the vessel, if it's due.
fn Policy.wants(self, vessel: Vessel) -> Amount {
  claim result.units == if should_fill(vessel, self) { to_fill(vessel) } else { 0 }

  if @is_due(vessel) { vessel.need() } else { 0 }
}

pub spec fn due_fills(magnets: [Vessel], policy: Policy) -> Int {
  magnets.sum(magnet => if should_fill(magnet, policy) { to_fill(magnet) } else { 0 })
}

pub spec fn demand_after_due_fills(magnets: [Vessel], policy: Policy) -> Int {
  magnets.sum(magnet => {
    level = if should_fill(magnet, policy) { magnet.capacity } else { magnet.level }
    reserve.must_draw(magnet, level.units, policy.reserve_days)
  })
}

// There's a shortage if the flasks can't fill the magnets that are due and still hold the reserve.
pub fn is_shortage(magnets: [Vessel], flasks: [Flask], policy: Policy) -> Bool {
  spec days = policy.reserve_days
  spec fills = due_fills(magnets, policy)
  spec demand_afterwards = demand_after_due_fills(magnets, policy)
  claim result
    == (fills > reserve.supply(flasks, 0)
      or demand_afterwards > reserve.supply_after(flasks, fills, days))

  wanted = magnets.sum(magnet => policy.wants(magnet))
  prove wanted.units == fills
  if wanted > vessels.usable(flasks) { return true }

  // The reserve depends on the flasks too, since one that the fills empty can't evaporate.
  var drawn_on = copy flasks
  vessels.draw_from(edit drawn_on, wanted)
  proof reserve.drawing_leaves(flasks, drawn_on, wanted, days)
  reserve_afterwards = reserve.litres_after_filling(
    magnets,
    drawn_on,
    policy.reserve_days,
    magnet => policy.is_due(magnet),
  )
  prove reserve_afterwards.units == reserve.size_for(demand_afterwards, drawn_on, days)
  reserve_afterwards > vessels.usable(drawn_on)
}

// Each magnet is drawn for only once those nearer their minimum have all that they need.
pub spec fn is_nearest_first(magnets: [Vessel], draws: [Amount]) -> Bool {
  draws.size == magnets.size and every near in 0..magnets.size {
    every far in 0..magnets.size {
      if magnets[near].minutes_to_minimum() < magnets[far].minutes_to_minimum() and draws[far] > 0 {
        draws[near] == magnets[near].need()
      }
    }
  }
}

// Whether a magnet is at least as near its minimum as another, and wouldn't last the reserve's days
// even from full.
pub spec fn has_prior_need(magnet: Vessel, other: Vessel, policy: Policy) -> Bool {
  magnet.minutes_to_minimum() <= other.minutes_to_minimum()
    and magnet.capacity.units - policy.reserve_days * magnet.boil_off_per_day.units
      < magnet.minimum.units
}

// Each magnet gets all that it needs, unless one with a prior need has had all of its own.
spec fn gives_way_only_to_prior_needs(magnets: [Vessel], draws: [Amount], policy: Policy) -> Bool {
  draws.size == magnets.size and every at, magnet in magnets {
    draws[at] == magnet.need() or any other in 0..magnets.size {
      has_prior_need(magnets[other], magnet, policy) and draws[other] == magnets[other].need()
    }
  }
}

// Returns the draw for each magnet.
pub fn for_magnets(magnets: [Vessel], flasks: [Flask], policy: Policy) -> List<Amount> {
  claim result.size == magnets.size and result.sum() <= vessels.usable(flasks)
  claim every at, draw in result { draw <= magnets[at].need() }
  claim if is_shortage(magnets, flasks, policy) {
    is_nearest_first(magnets, result)
      and (result.sum() == vessels.usable(flasks)
        or gives_way_only_to_prior_needs(magnets, result, policy))
  } else {
    result.sum().units == due_fills(magnets, policy) and every at, magnet in magnets {
      result[at] == if policy.is_due(magnet) { magnet.need() } else { 0 }
    }
  }

  claim every at, magnet in magnets {
    if policy.is_urgent(magnet) {
      result[at] == magnet.need() or result.sum() == vessels.usable(flasks)
    }
  }

  if not is_shortage(magnets, flasks, policy) { return magnets.map(magnet => policy.wants(magnet)) }

  nearest_first(magnets, flasks, policy)
}

// Sets the calendar aside, and fills magnets in order of how near they are to their minimum.
// Liquid can't be taken back out of a magnet. So if one wouldn't last the reserve's days even from
// full, the rest of its reserve is held back from those after it, unless they're urgent.
fn nearest_first(magnets: [Vessel], flasks: [Flask], policy: Policy) -> List<Amount> {
  spec stock = vessels.usable(flasks)
  claim result.size == magnets.size and result.sum() <= stock
  claim every at, draw in result { draw <= magnets[at].need() }
  claim is_nearest_first(magnets, result)
  claim result.sum() == stock or gives_way_only_to_prior_needs(magnets, result, policy)
  claim every at, magnet in magnets {
    if policy.is_urgent(magnet) { result[at] == magnet.need() or result.sum() == stock }
  }

  queue = by_nearness(magnets)
  var draws = List<Amount>.filled(magnets.size, 0), left = vessels.usable(flasks)
  var nearer_lack: Amount = 0
  spec var first = 0
  for turn, at in queue {
    invariant draws.size == magnets.size and draws.sum() + left == stock
    invariant every later in queue[turn..] { draws[later] == 0 }

    // Once a magnet has gone short, nothing that it could use is left.
    invariant every earlier in queue[..turn] {
      draws[earlier] == magnets[earlier].need()
        or left == 0
        or (not policy.is_urgent(magnets[earlier])
          and left.units <= reserve.size_for(nearer_lack.units, flasks, policy.reserve_days))
    }

    // Anything that's held back is for the first magnet that lacked something, and that one is
    // full.
    invariant left == 0
      or nearer_lack == 0
      or (0 <= first < turn
        and draws[queue[first]] == magnets[queue[first]].need()
        and every later in queue[first..] {
          has_prior_need(magnets[queue[first]], magnets[later], policy)
        })

    invariant left == 0 or every done in 0..turn {
      draws[queue[done]] == magnets[queue[done]].need() or (nearer_lack > 0 and first < done)
    }

    spec first = if nearer_lack == 0 { turn } else { first }
    magnet = magnets[at]
    held_back = reserve.to_cover(nearer_lack, flasks, policy.reserve_days)
    available = if policy.is_urgent(magnet) { left } else { max(left - held_back, 0) }
    draws[at] = min(magnet.need(), available)
    left -= draws[at]
    nearer_lack += reserve.draw_to_last(magnet, magnet.capacity, policy.reserve_days)
  }

  draws
}

// Returns the magnets' positions, starting with the one nearest its minimum.
fn by_nearness(magnets: [Vessel]) -> List<Int> {
  claim result.size == magnets.size and every at in result { 0 <= at < magnets.size }
  claim every at in 0..magnets.size { result.has(at) }
  claim every far in 0..result.size {
    every near in 0..far {
      result[near] != result[far]
        and magnets[result[near]].minutes_to_minimum() <= magnets[result[far]].minutes_to_minimum()
    }
  }

  List.filled_by(magnets.size, at => at).sorted_by(at => magnets[at].minutes_to_minimum())
}

// Returns the draw for each experiment. Those that are due share what's spare, in the order listed.
pub fn for_experiments(experiments: [Vessel], spare: Amount, policy: Policy) -> List<Amount> {
  claim result.size == experiments.size and result.sum() <= spare
  claim every at, draw in result { draw <= experiments[at].need() }
  claim every at, experiment in experiments {
    if policy.is_due(experiment) {
      result[at] == experiment.need() or result.sum() == spare
    } else {
      result[at] == 0
    }
  }

  var draws = List<Amount>(), left = spare
  for experiment in experiments {
    draw = min(policy.wants(experiment), left)
    draws.push(draw)
    left -= draw
  }

  draws
}
