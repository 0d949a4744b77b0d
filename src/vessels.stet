// The things that hold liquid: magnets and experiments, which are vessels, and flasks.
import json { Json }
import ./units { Amount, Interval, Litres, Name, Percent, Volume }

pub type PositiveVolume = Litres where 0.001 <= it <= 100_000

pub type TransferLoss = units.Hundredths where 0 <= it <= 99

pub data Vessel {
  name: Name,
  capacity: Volume,
  level: Volume,
  minimum: PositiveVolume,  // Never 0, so that an empty vessel is always below it.
  boil_off_per_day: PositiveVolume,
  transfer_loss_percent: TransferLoss,  // The share of what's drawn for a fill that turns to gas.
  recovered_percent: Percent,           // The share of its gas that reaches the recovery bag.
  fill_every_days: Interval,
  is_waiting: Bool = false,  // The calendar has called for a fill, and it hasn't been full since.
}
  where level <= capacity, "level is above capacity",
    minimum <= capacity, "minimum is above capacity"

Vessel is Json { skip is_waiting }

pub fn Vessel.is_below_minimum(self) -> Bool { @level < @minimum }

pub fn Vessel.is_full(self) -> Bool { @level == @capacity }

pub const minutes_per_day = 1440

// The days until it reaches its minimum, in whole minutes. It's negative below the minimum.
pub fn Vessel.minutes_to_minimum(self) -> Int {
  claim result * @boil_off_per_day.units
    <= (@level.units - @minimum.units) * 24 * 60
    < (result + 1) * @boil_off_per_day.units

  ((@level - @minimum).units * minutes_per_day).floor_div(@boil_off_per_day.units)
}

// The whole days until a vessel reaches its minimum.
pub spec fn whole_days(vessel: Vessel) -> Int {
  (vessel.level.units - vessel.minimum.units).floor_div(vessel.boil_off_per_day.units)
}

// Returns what has to be drawn from flasks for this much to arrive in the vessel. Transfers are
// rounded in the vessel's favour, so that many small ones never take more than the single one that
// the reserve allows for.
pub fn Vessel.draw_for(self, arriving: Amount) -> Amount {
  spec kept = 10_000 - @transfer_loss_percent.units
  claim result.units * kept <= arriving.units * 10_000 < (result.units + 1) * kept

  Litres.units(arriving.units * units.whole / (units.whole - @transfer_loss_percent.units))
}

// What has to be drawn from flasks to fill it.
pub fn Vessel.need(self) -> Amount { @draw_for(@capacity - @level) }

pub data Flask {
  capacity: Volume,
  level: Volume = 0,
  boil_off_per_day: Volume,
  recovered_percent: Percent,
  supplier: Size? = none,  // Its owner's position among the suppliers, unless it's the campus's.
  heel: Volume = 0,        // What has to be left in it, so that it goes back cold.
} where level <= capacity, "level is above capacity"

// The liquefier fills only the campus's own flasks.
pub fn Flask.room(self) -> Amount {
  if @supplier is none { @capacity - @level } else { 0 }
}

pub fn Flask.usable(self) -> Amount {
  claim result == max(@level - @heel, 0)

  if @level > @heel { @level - @heel } else { 0 }
}

pub fn Flask.is_spent(self) -> Bool { @supplier is not none and @usable() == 0 }

// The liquid in these flasks that can be drawn.
pub fn usable(flasks: [Flask]) -> Amount {
  claim result.units == flasks.sum(flask => max(flask.level.units - flask.heel.units, 0))

  flasks.sum(flask => flask.usable())
}

// Fills the flasks one after another.
pub fn fill_flasks(edit flasks: [Flask], amount: Amount) {
  proved require amount <= flasks.sum(flask => flask.room())
  claim flasks.sum(flask => flask.level) == (old flasks).sum(flask => flask.level) + amount
  claim is_added_to(old flasks, flasks)

  var left: Litres = amount
  for at, edit flask in flasks {
    invariant 0 <= left <= flasks[at..].sum(each => each.room())
    invariant flasks.sum(each => each.level) + left == (old flasks).sum(each => each.level) + amount

    poured = min(left, flask.room())
    flask.level += poured
    left -= poured
  }
}

// Whether these are the same flasks, with no more in any of them.
pub spec fn is_drawn_on(before: [Flask], after: [Flask]) -> Bool {
  after.size == before.size and every at, flask in after {
    flask.level <= before[at].level
      and flask.heel == before[at].heel
      and flask.boil_off_per_day == before[at].boil_off_per_day
      and flask.supplier == before[at].supplier
  }
}

// Whether these are the same flasks, with no less in any of them. That's a draw run backwards. The
// proof that the reserve lasts needs it, to know that the liquefier never takes from a flask.
pub spec fn is_added_to(before: [Flask], after: [Flask]) -> Bool { is_drawn_on(after, before) }

spec fn above_heel(flask: Flask) -> Int { max(flask.level.units - flask.heel.units, 0) }

// Whether each flask has given what those before it couldn't, as far as its heel.
pub spec fn is_drawn_in_order(before: [Flask], after: [Flask], amount: Amount) -> Bool {
  is_drawn_on(before, after) and every at, flask in before {
    wanted = max(amount.units - before[..at].sum(each => above_heel(each)), 0)
    after[at].level.units == flask.level.units - min(wanted, above_heel(flask))
  }
}

// Empties the flasks one after another, as far as their heels.
pub fn draw_from(edit flasks: [Flask], amount: Amount) {
  proved require amount <= usable(flasks)
  claim flasks.sum(flask => flask.level) == (old flasks).sum(flask => flask.level) - amount
  claim usable(flasks) == usable(old flasks) - amount
  claim is_drawn_in_order(old flasks, flasks, amount)

  var left: Litres = amount
  for at, edit flask in flasks {
    invariant 0 <= left <= flasks[at..].sum(each => each.usable())
    invariant flasks.sum(each => each.level) - left == (old flasks).sum(each => each.level) - amount
    invariant flasks.sum(each => each.usable()) - left
      == (old flasks).sum(each => each.usable()) - amount
    invariant left.units == max(amount.units - (old flasks)[..at].sum(each => above_heel(each)), 0)

    drawn = min(left, flask.usable())
    flask.level -= drawn
    left -= drawn
  }
}

// Gas that has left the liquid, split by where it went.
pub data Gas { piped: Amount = 0, leaked: Amount = 0 }

pub fn Gas.total(self) -> Litres { @piped + @leaked }

pub fn Gas.add(edit self, amount: Amount, recovered: Percent) {
  claim @total() == (old self).total() + amount

  piped = units.percent_of(amount, recovered)
  @piped += piped
  @leaked += amount - piped
}

// Whether each vessel has lost just its boil-off for these hours, or else all that it held.
pub spec fn have_boiled(before: [Vessel], after: [Vessel], from: Int, to: Int) -> Bool {
  after.size == before.size and every at, vessel in after {
    rate = before[at].boil_off_per_day
    vessel.level.units
        == max(before[at].level.units - (units.by_hour(rate, to) - units.by_hour(rate, from)), 0)
      and vessel.capacity == before[at].capacity
      and vessel.minimum == before[at].minimum
      and vessel.boil_off_per_day == rate
      and vessel.transfer_loss_percent == before[at].transfer_loss_percent
      and vessel.is_waiting == before[at].is_waiting
  }
}

// Whether these are the same flasks, and none has lost more than its boil-off for these hours.
pub spec fn have_waited(before: [Flask], after: [Flask], from: Int, to: Int) -> Bool {
  after.size == before.size and every at, flask in after {
    rate = before[at].boil_off_per_day
    flask.level.units
        >= before[at].level.units - (units.by_hour(rate, to) - units.by_hour(rate, from))
      and flask.heel == before[at].heel
      and flask.boil_off_per_day == rate
  }
}

// Whether each flask has lost just its boil-off for these hours, or else all that it held.
pub spec fn have_evaporated(before: [Flask], after: [Flask], from: Int, to: Int) -> Bool {
  have_waited(before, after, from, to) and every at, flask in after {
    rate = before[at].boil_off_per_day
    flask.level.units
      == max(before[at].level.units - (units.by_hour(rate, to) - units.by_hour(rate, from)), 0)
  }
}

pub fn boil_vessels(edit vessels: [Vessel], hours: units.Hours, edit gas: Gas) {
  claim vessels.sum(vessel => vessel.level) + gas.total()
    == (old vessels).sum(vessel => vessel.level) + (old gas).total()
  claim have_boiled(old vessels, vessels, hours.from, hours.to)

  for edit vessel in vessels {
    boiled = min(hours.part_of(vessel.boil_off_per_day), vessel.level)
    vessel.level -= boiled
    gas.add(boiled, vessel.recovered_percent)
  }
}

pub fn boil_flasks(edit flasks: [Flask], hours: units.Hours, edit gas: Gas) {
  claim flasks.sum(flask => flask.level) + gas.total()
    == (old flasks).sum(flask => flask.level) + (old gas).total()
  claim have_evaporated(old flasks, flasks, hours.from, hours.to)

  for edit flask in flasks {
    boiled = min(hours.part_of(flask.boil_off_per_day), flask.level)
    flask.level -= boiled
    gas.add(boiled, flask.recovered_percent)
  }
}

// Whether a draw has changed a vessel as it should.
pub spec fn has_received(before: Vessel, after: Vessel, draw: Amount) -> Bool {
  after.capacity == before.capacity
    and after.minimum == before.minimum
    and after.boil_off_per_day == before.boil_off_per_day
    and after.transfer_loss_percent == before.transfer_loss_percent
    and after.level >= before.level
    and after.level.units
      == before.level.units
        + (draw.units * (10_000 - before.transfer_loss_percent.units)).ceil_div(10_000)
    and (draw > 0 or after.level == before.level)
    and (draw != before.need() or after.level == after.capacity)
    and after.is_waiting == (before.is_waiting and after.level < after.capacity)
}

// Whether each vessel that was waiting for a fill still is, unless it's now full.
pub spec fn are_still_waiting(before: [Vessel], after: [Vessel]) -> Bool {
  after.size == before.size and every at, vessel in after {
    if before[at].is_waiting { vessel.is_waiting or vessel.level == vessel.capacity }
  }
}

pub spec fn have_received(before: [Vessel], after: [Vessel], draws: [Amount]) -> Bool {
  after.size == before.size == draws.size
    and every at, draw in draws { has_received(before[at], after[at], draw) }
}

// Whether these are the same vessels, and none was given more than it needs to last the day.
pub spec fn got_at_most_a_day(before: [Vessel], after: [Vessel]) -> Bool {
  after.size == before.size and every at, vessel in after {
    vessel.minimum == before[at].minimum
      and vessel.boil_off_per_day == before[at].boil_off_per_day
      and before[at].level
        <= vessel.level
        <= max(before[at].level, vessel.minimum + vessel.boil_off_per_day)
  }
}

// Whether each magnet will last the day, unless it's full or the flasks have nothing left to give.
// `in_flasks` is their usable millilitres.
pub spec fn no_magnet_goes_without(magnets: [Vessel], in_flasks: Int) -> Bool {
  every magnet in magnets {
    if magnet.level - magnet.boil_off_per_day < magnet.minimum {
      magnet.level == magnet.capacity or in_flasks == 0
    }
  }
}

// Transfers what was drawn for the vessel. What doesn't arrive as liquid is added to the gas.
fn Vessel.receive(edit self, draw: Amount, edit gas: Gas) {
  proved require draw <= @need()
  claim @level + gas.total() == old @level + (old gas).total() + draw
  claim has_received(old self, self, draw)

  lost = units.percent_of(draw, @transfer_loss_percent)  // So what arrives is rounded up.
  @level += draw - lost
  gas.add(lost, @recovered_percent)
  if @is_full() { @is_waiting = false }
}

pub fn transfer(edit vessels: [Vessel], draws: [Amount], edit gas: Gas) {
  proved require draws.size == vessels.size, every at, draw in draws { draw <= vessels[at].need() }
  claim vessels.sum(vessel => vessel.level) + gas.total()
    == (old vessels).sum(vessel => vessel.level) + (old gas).total() + draws.sum()
  claim have_received(old vessels, vessels, draws)

  for at, edit vessel in vessels { vessel.receive(draws[at], edit gas) }
}
