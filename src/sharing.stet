// Shares the flasks among the magnets in a shortage, so that they all last about as long.
import ./reserve
import ./units { Amount, Days }
import ./vessels { Flask, Vessel }

// These spec functions state the rule, in millilitres. The claims judge the code by them, so they
// mustn't call it.

// The level of a magnet that has been brought to so many days from its minimum, or else to full.
pub spec fn level_at(magnet: Vessel, days: Int) -> Int {
  wanted = magnet.minimum.units + days * magnet.boil_off_per_day.units
  max(magnet.level.units, min(wanted, magnet.capacity.units))
}

// What has to be drawn to bring it there in one transfer.
pub spec fn to_bring(magnet: Vessel, days: Int) -> Int {
  arriving = level_at(magnet, days) - magnet.level.units
  (arriving * 10_000).ceil_div(10_000 - magnet.transfer_loss_percent.units)
}

pub spec fn fills(magnets: [Vessel], days: Int) -> Int {
  magnets.sum(magnet => to_bring(magnet, days))
}

// What the magnets would still lack for those days, because they can't hold it.
pub spec fn demand_when_full(magnets: [Vessel], days: Int) -> Int {
  magnets.sum(magnet => reserve.must_draw(magnet, magnet.capacity.units, days))
}

// Whether the flasks can bring every magnet to so many days, and then hold a reserve for as many.
pub spec fn can_share(magnets: [Vessel], flasks: [Flask], days: Int) -> Bool {
  fills(magnets, days) <= reserve.supply(flasks, 0)
    and demand_when_full(magnets, days) <= reserve.supply_after(flasks, fills(magnets, days), days)
}

// The shared days, or one more.
type Target = Int where 0 <= it <= units.max_days + 1

fn draw_to_bring(magnet: Vessel, days: Target) -> Amount {
  claim result.units == to_bring(magnet, days) and result <= magnet.need()

  wanted = min(magnet.minimum + magnet.boil_off_per_day * days, magnet.capacity)
  magnet.draw_for(max(wanted - magnet.level, 0))
}

// Returns the liquid above the reserve for so many days, once every magnet has been brought to
// them. It's none if the flasks can't do both.
fn spare_after(magnets: [Vessel], flasks: [Flask], days: Days) -> Amount? {
  wanted = magnets.sum(magnet => draw_to_bring(magnet, days))
  if wanted > vessels.usable(flasks) { return none }

  // Only a magnet that can't hold so many days still needs a reserve, and that one is full.
  var drawn_on = copy flasks
  vessels.draw_from(edit drawn_on, wanted)
  kept = reserve.litres_after_filling(magnets, drawn_on, days, _ => true)
  Amount.of(vessels.usable(drawn_on) - kept)
}

// The most days that every magnet can be brought to, and the liquid that's spare after that.
data Share { days: Days, spare: Amount }

// Returns none if the flasks can't even bring every magnet to its minimum.
fn largest_share(magnets: [Vessel], flasks: [Flask]) -> Share? {
  var share = Share { days: 0, spare: try spare_after(magnets, flasks, 0) }
  var too_many = units.max_days + 1
  while too_many - share.days > 1 {
    middle = (share.days + too_many) / 2
    match spare_after(magnets, flasks, middle) {
      some(spare) => share = Share { days: middle, spare }
      none => too_many = middle
    }
  }

  share
}

// Returns the draw for each magnet.
pub fn draws(magnets: [Vessel], flasks: [Flask]) -> List<Amount> {
  share = largest_share(magnets, flasks)
    else return top_up(magnets, List.filled(magnets.size, 0), vessels.usable(flasks), 1)
  top_up(
    magnets,
    magnets.map(magnet => draw_to_bring(magnet, share.days)),
    share.spare,
    share.days + 1,
  )
}

// Adds to the draws until they bring each magnet to so many days, nearest first, as far as the
// spare liquid goes.
fn top_up(magnets: [Vessel], given: [Amount], spare: Amount, days: Target) -> List<Amount> {
  var draws = copy given, left = spare
  for at in by_nearness(magnets) {
    extra = min(draw_to_bring(magnets[at], days) - given[at], left)
    draws[at] += extra
    left -= extra
  }

  draws
}

// Returns the magnets' positions, starting with the one nearest its minimum.
fn by_nearness(magnets: [Vessel]) -> List<Int> {
  claim result.size == magnets.size and every at in result { 0 <= at < magnets.size }
  claim every at in 0..magnets.size { result.has(at) }
  claim every far in 0..result.size {
    every near in 0..far {
      result[near] != result[far]
        and magnets[result[near]].minutes_to_minimum() <= magnets[result[far]].minutes_to_minimum()
    }
  }

  List.filled_by(magnets.size, at => at).sorted_by(at => magnets[at].minutes_to_minimum())
}
