// Shares the flasks among the magnets, nearest first. In a shortage, it brings them all to about as
// many days. On a day off, it tides them over with just what they lack for today.
part sharing_proofs

import ./reserve
import ./units { Amount, Days }
import ./vessels { Flask, Vessel }

// These spec functions state the rule, in millilitres. The claims judge the code by them, so they
// mustn't call it.

// The level of a magnet that has been brought to so many days from its minimum, or else to full.
spec fn level_at(magnet: Vessel, days: Int) -> Int {
  wanted = magnet.minimum.units + days * magnet.boil_off_per_day.units
  max(magnet.level.units, min(wanted, magnet.capacity.units))
}

// What has to be drawn to bring it there in one transfer.
spec fn to_bring(magnet: Vessel, days: Int) -> Int {
  arriving = level_at(magnet, days) - magnet.level.units
  arriving * 10_000 / (10_000 - magnet.transfer_loss_percent.units)
}

spec fn fills(magnets: [Vessel], days: Int) -> Int { magnets.sum(magnet => to_bring(magnet, days)) }

// What the magnets would still lack for those days, because they can't hold it.
spec fn demand_when_full(magnets: [Vessel], days: Int) -> Int {
  magnets.sum(magnet => reserve.must_draw(magnet, magnet.capacity.units, days))
}

// Whether the flasks can bring every magnet to so many days, and then hold a reserve for as many.
spec fn can_share(magnets: [Vessel], flasks: [Flask], days: Int) -> Bool {
  fills(magnets, days) <= reserve.supply(flasks, 0)
    and demand_when_full(magnets, days) <= reserve.supply_after(flasks, fills(magnets, days), days)
}

// The liquid that's above that reserve.
spec fn above_reserve(magnets: [Vessel], flasks: [Flask], days: Int) -> Int {
  demanded = demand_when_full(magnets, days)
  if demanded == 0 { return reserve.supply(flasks, 0) - fills(magnets, days) }
  reserve.supply_after(flasks, fills(magnets, days), days) - demanded
}

// Whether a magnet is served before another.
pub spec fn is_ahead(magnets: [Vessel], near: Int, far: Int) -> Bool {
  magnets[near].minutes_to_minimum() < magnets[far].minutes_to_minimum()
    or (magnets[near].minutes_to_minimum() == magnets[far].minutes_to_minimum() and near < far)
}

// Whether a magnet got helium only if each that was ahead of it is now full, or at least as many
// whole days from its minimum.
pub spec fn nearer_magnets_keep_up(before: [Vessel], after: [Vessel]) -> Bool {
  after.size == before.size and every near in 0..before.size {
    every far in 0..before.size { keeps_up(before, after, near, far) }
  }
}

spec fn keeps_up(before: [Vessel], after: [Vessel], near: Int, far: Int) -> Bool {
  if is_ahead(before, near, far) and after[far].level > before[far].level {
    after[near].level == after[near].capacity
      or vessels.whole_days(after[near]) >= vessels.whole_days(after[far])
  }
}

// The most days that can be shared, up to a limit. It's -1 if not even 0 can.
spec fn most_days(magnets: [Vessel], flasks: [Flask], limit: Int) -> Int {
  claim result == -1 or (0 <= result <= limit and can_share(magnets, flasks, result))
  claim every days in result + 1..=limit { not can_share(magnets, flasks, days) }

  if limit < 0 { return -1 }
  if can_share(magnets, flasks, limit) { limit } else { most_days(magnets, flasks, limit - 1) }
}

spec fn shared_days(magnets: [Vessel], flasks: [Flask]) -> Int { most_days(magnets, flasks, 3660) }

// Whether the draws bring every magnet to the shared days, and then to one more, nearest first, as
// far as the liquid above the reserve goes.
pub spec fn is_shared_out(magnets: [Vessel], flasks: [Flask], draws: [Amount]) -> Bool {
  shared = shared_days(magnets, flasks)
  if shared < 0 {
    are_draws_for_today(magnets, flasks, draws)
  } else {
    first = magnets.map(magnet => to_bring(magnet, shared))
    is_given_nearest_first(
      magnets,
      first,
      above_reserve(magnets, flasks, shared),
      shared + 1,
      draws,
    )
  }
}

// Whether the draws bring the magnets to 1 day, nearest first, as far as the liquid goes.
pub spec fn are_draws_for_today(magnets: [Vessel], flasks: [Flask], draws: [Amount]) -> Bool {
  is_given_nearest_first(magnets, magnets.map(_ => 0), reserve.supply(flasks, 0), 1, draws)
}

// Whether the draws add to the first ones, towards so many days and nearest first, as far as the
// spare liquid goes.
spec fn is_given_nearest_first(
  magnets: [Vessel],
  first: [Int],
  spare: Int,
  days: Int,
  draws: [Amount],
) -> Bool {
  draws.size == magnets.size == first.size
    and draws.sum().units <= first.sum() + spare
    and every at, draw in draws {
      first[at] <= draw.units <= to_bring(magnets[at], days)
        and (draw.units == to_bring(magnets[at], days) or draws.sum().units == first.sum() + spare)
    }
    and every near in 0..magnets.size {
      every far in 0..magnets.size {
        if is_ahead(magnets, near, far) and draws[far].units > first[far] {
          draws[near].units == to_bring(magnets[near], days)
        }
      }
    }
}

// The shared days, or one more.
type Target = Int where 0 <= it <= units.max_days + 1

fn draw_to_bring(magnet: Vessel, days: Target) -> Amount {
  claim result.units == to_bring(magnet, days) and result <= magnet.need()

  wanted = min(magnet.minimum + magnet.boil_off_per_day * days, magnet.capacity)
  magnet.draw_for(max(wanted - magnet.level, 0))
}

// Returns the liquid above the reserve for so many days, once every magnet has been brought to
// them. It's none if the flasks can't do both.
fn spare_after(magnets: [Vessel], flasks: [Flask], days: Days) -> Amount? {
  claim (result is not none) == can_share(magnets, flasks, days)
  claim if result is some(spare) { spare.units == above_reserve(magnets, flasks, days) }

  wanted = magnets.sum(magnet => draw_to_bring(magnet, days))

  // Only a magnet that can't hold so many days still needs a reserve, and that one is full.
  reserve.spare_after_draw(magnets, flasks, wanted, days, _ => true)
}

// The most days that every magnet can be brought to, and the liquid that's spare after that.
data Share { days: Days, spare: Amount }

// Returns none if the flasks can't even bring every magnet to its minimum.
fn largest_share(magnets: [Vessel], flasks: [Flask]) -> Share? {
  claim if result is some(share) {
    share.days == shared_days(magnets, flasks)
      and share.spare.units == above_reserve(magnets, flasks, share.days)
  } else {
    shared_days(magnets, flasks) == -1
  }

  // This is what lets a binary search find the most.
  prove every fewer in 0..=shared_days(magnets, flasks) { can_share(magnets, flasks, fewer) } by {
    fewer_can_be_shared(magnets, flasks, fewer, shared_days(magnets, flasks))
  }

  var share = Share { days: 0, spare: try spare_after(magnets, flasks, 0) }
  var too_many = units.max_days + 1
  while too_many - share.days > 1 {
    invariant share.days <= shared_days(magnets, flasks) < too_many <= 3661

    middle = (share.days + too_many) / 2
    match spare_after(magnets, flasks, middle) {
      some(spare) => share = Share { days: middle, spare }
      none => too_many = middle
    }
  }

  share
}

// Returns the draw for each magnet.
pub fn draws(magnets: [Vessel], flasks: [Flask]) -> List<Amount> {
  claim is_shared_out(magnets, flasks, result)
  claim result.size == magnets.size and result.sum().units <= reserve.supply(flasks, 0)
  claim every at, draw in result { draw <= magnets[at].need() }

  share = largest_share(magnets, flasks) else return draws_for_today(magnets, flasks)
  prove every magnet in magnets {
    to_bring(magnet, share.days) <= to_bring(magnet, share.days + 1)
  } by {
    more_days_take_more(magnet, share.days, share.days + 1)
  }

  prove fills(magnets, share.days) >= 0
  proof a_draw_leaves_no_more(flasks, fills(magnets, share.days), share.days)
  prove fills(magnets, share.days) + share.spare.units <= reserve.supply(flasks, 0)
  first = magnets.map(magnet => draw_to_bring(magnet, share.days))
  prove first.sum().units == fills(magnets, share.days)
  give_nearest_first(magnets, first, share.spare, share.days + 1)
}

// Returns the draws that get the magnets through today, nearest first, as far as the liquid goes.
pub fn draws_for_today(magnets: [Vessel], flasks: [Flask]) -> List<Amount> {
  claim are_draws_for_today(magnets, flasks, result)
  claim result.size == magnets.size and result.sum().units <= reserve.supply(flasks, 0)
  claim every at, draw in result { draw <= magnets[at].need() }

  give_nearest_first(magnets, List.filled(magnets.size, 0), vessels.usable(flasks), 1)
}

// Adds to the draws until they bring each magnet to so many days, nearest first, as far as the
// spare liquid goes.
fn give_nearest_first(
  magnets: [Vessel],
  first: [Amount],
  spare: Amount,
  days: Target,
) -> List<Amount> {
  proved require first.size == magnets.size,
    every at, draw in first { draw.units <= to_bring(magnets[at], days) }
  claim is_given_nearest_first(magnets, first.map(draw => draw.units), spare.units, days, result)

  queue = by_nearness(magnets)
  var draws = copy first, left = spare
  for turn, at in queue {
    invariant draws.size == magnets.size and draws.sum() + left == first.sum() + spare
    invariant every each, draw in draws {
      first[each] <= draw and draw.units <= to_bring(magnets[each], days)
    }

    invariant every later in queue[turn..] { draws[later] == first[later] }
    invariant left == 0
      or every earlier in queue[..turn] { draws[earlier].units == to_bring(magnets[earlier], days) }
    invariant every far in 0..turn {
      every near in 0..far {
        draws[queue[far]] == first[queue[far]]
          or draws[queue[near]].units == to_bring(magnets[queue[near]], days)
      }
    }

    extra = min(draw_to_bring(magnets[at], days) - first[at], left)
    draws[at] += extra
    left -= extra
  }

  draws
}

// Returns the magnets' positions, starting with the one nearest its minimum.
fn by_nearness(magnets: [Vessel]) -> List<Int> {
  claim result.size == magnets.size and every at in result { 0 <= at < magnets.size }
  claim every at in 0..magnets.size { result.has(at) }
  claim every far in 0..result.size {
    every near in 0..far { is_ahead(magnets, result[near], result[far]) }
  }

  List.filled_by(magnets.size, at => at).sorted_by(at => magnets[at].minutes_to_minimum())
}
