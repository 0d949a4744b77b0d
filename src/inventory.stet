// All the helium on campus, and the account of what has come and gone. Only this module moves it.
import ./allocation { Policy }
import ./recovery { Plant, Stretch }
import ./reserve
import ./sharing
import ./units { Amount, Hours, Litres }
import ./vessels { Flask, Gas, Vessel }

pub type Inventory {
  pub readonly magnets: List<Vessel>,
  pub readonly experiments: List<Vessel>,
  pub readonly flasks: List<Flask>,
  pub readonly opening: Litres,
  pub readonly delivered: Litres = 0,
  pub readonly returned: Litres = 0,
  pub readonly pipes: Amount = 0,  // Gas on its way to the bag.
  pub readonly bag: Amount = 0,
  pub readonly stored: Amount,          // Gas in cylinders.
  pub readonly overflowed: Amount = 0,  // Gas that a full bag let out.
  pub readonly leaked: Amount = 0,      // Gas that never reached the bag.
}
  // Every litre is accounted for.
  claim @opening + @delivered
    == @magnets.sum(vessel => vessel.level)
      + @experiments.sum(vessel => vessel.level)
      + @flasks.sum(flask => flask.level)
      + @pipes
      + @bag
      + @stored
      + @returned
      + @overflowed
      + @leaked

pub fn Inventory.new(
  take magnets: List<Vessel>,
  take experiments: List<Vessel>,
  take flasks: List<Flask>,
  stored: Amount = 0,
) -> Inventory {
  opening = liquid_in(magnets, experiments, flasks) + stored
  Inventory { magnets, experiments, flasks, stored, opening }
}

fn liquid_in(magnets: [Vessel], experiments: [Vessel], flasks: [Flask]) -> Litres {
  magnets.sum(vessel => vessel.level)
    + experiments.sum(vessel => vessel.level)
    + flasks.sum(flask => flask.level)
}

pub fn Inventory.liquid(self) -> Litres { liquid_in(@magnets, @experiments, @flasks) }

pub fn Inventory.gas(self) -> Litres { @pipes + @bag + @stored }

pub fn Inventory.lost(self) -> Litres { @overflowed + @leaked }

// The figures that a report shows balance too.
pub proof fn balances(stock: Inventory) {
  claim stock.opening + stock.delivered
    == stock.liquid() + stock.gas() + stock.returned + stock.lost()
}

// Each magnet's level, and then each experiment's.
pub fn Inventory.levels(self) -> List<Litres> {
  claim result == @magnets.map(vessel => vessel.level) + @experiments.map(vessel => vessel.level)

  var levels = List<Litres>()
  levels.reserve(@magnets.size + @experiments.size)
  for magnet in @magnets { levels.push(magnet.level) }
  for experiment in @experiments { levels.push(experiment.level) }
  levels
}

// The liquid in flasks that can be drawn.
pub fn Inventory.usable(self) -> Amount {
  claim result.units == reserve.supply(@flasks, 0)

  vessels.usable(@flasks)
}

// How many of one supplier's flasks are on campus.
pub spec fn Inventory.flasks_of(self, supplier: Int) -> Int {
  @flasks.count(flask => flask.supplier is some(owner) and owner == supplier)
}

// Takes in `count` flasks like this one, each of them full.
pub fn Inventory.receive(edit self, flask: Flask, count: Size) {
  claim @flasks.size == old @flasks.size + count
  claim every owner: Size {
    @flasks_of(owner)
      == (old self).flasks_of(owner) + if flask.supplier == owner { count } else { 0 }
  }

  claim @delivered.units == old @delivered.units + count * flask.capacity.units
  claim every days: Size {
    reserve.supply(@flasks, days) >= reserve.supply(old @flasks, days)
  }

  full = Flask { ..flask, level: flask.capacity }
  for _ in 0..count {
    @flasks.push(full)
    @delivered += full.level
  }
}

// Sends back each supplier's flask that's down to its heel, with what's left in it.
pub fn Inventory.return_spent_flasks(edit self) {
  claim @usable() == (old self).usable()
  claim every days: Size {
    reserve.supply(@flasks, days) == reserve.supply(old @flasks, days)
  }

  claim every flask in @flasks { flask.supplier is none or flask.level > flask.heel }

  @returned += @flasks.sum(flask => if flask.is_spent() { flask.level } else { 0 })
  @flasks.retain(flask => not flask.is_spent())
}

// Puts each vessel that the calendar calls for on the waiting list, unless it's full already. A
// vessel's position counts through the magnets and then the experiments.
pub fn Inventory.call_for_fills(edit self, is_called: fn(Size, Vessel) -> Bool) {
  claim @magnets.size == old @magnets.size and @experiments.size == old @experiments.size
  claim every at, magnet in old @magnets {
    @magnets[at] == Vessel {
      ..magnet,
      is_waiting: magnet.is_waiting or (is_called(at, magnet) and magnet.level < magnet.capacity),
    }
  }

  claim every at, experiment in old @experiments {
    @experiments[at] == Vessel {
      ..experiment,
      is_waiting: experiment.is_waiting
        or (is_called(@magnets.size + at, experiment) and experiment.level < experiment.capacity),
    }
  }

  magnet_count = @magnets.size
  for at, edit magnet in @magnets {
    if is_called(at, magnet) and not magnet.is_full() { magnet.is_waiting = true }
  }

  for at, edit experiment in @experiments {
    if is_called(magnet_count + at, experiment) and not experiment.is_full() {
      experiment.is_waiting = true
    }
  }
}

// Every fill is made here: the liquid is drawn from the flasks, each vessel gets its own draw in
// one transfer, and the gas that's given off is booked.
fn fill(
  edit receivers: [Vessel],
  draws: [Amount],
  edit flasks: [Flask],
  edit pipes: Amount,
  edit leaked: Amount,
) {
  proved require draws.size == receivers.size,
    draws.sum() <= vessels.usable(flasks),
    every at, draw in draws { draw <= receivers[at].need() }
  claim vessels.have_received(old receivers, receivers, draws)
  claim vessels.is_drawn_in_order(old flasks, flasks, draws.sum())
  claim reserve.supply(flasks, 0) == reserve.supply(old flasks, 0) - draws.sum().units

  var gas = Gas {}
  vessels.draw_from(edit flasks, draws.sum())
  vessels.transfer(edit receivers, draws, edit gas)
  pipes += gas.piped
  leaked += gas.leaked
}

pub fn Inventory.fill_magnets(edit self, policy: Policy) {
  spec before = old @magnets
  claim @magnets.size == before.size and vessels.are_still_waiting(before, @magnets)

  // A shortage is shared, and each magnet gets its share in one transfer.
  claim if allocation.is_shortage(before, old @flasks, policy) {
    shares = allocation.for_magnets(before, old @flasks, policy)
    sharing.is_shared_out(before, old @flasks, shares)
      and vessels.have_received(before, @magnets, shares)
  }

  // In a shortage the nearest come first. On other days, just those that are due are filled.
  claim if allocation.is_shortage(before, old @flasks, policy) {
    sharing.nearer_magnets_keep_up(before, @magnets)
  } else {
    every at, magnet in @magnets {
      magnet.level == if policy.is_due(before[at]) { magnet.capacity } else { before[at].level }
    }
  }

  // With no shortage, what the fills leave keeps every magnet cold for the reserve's days.
  claim if not allocation.is_shortage(before, old @flasks, policy) {
    reserve.is_covered(@magnets, @flasks, policy.reserve_days)
  }

  // The fills keep whatever part of the protected reserve there was.
  claim reserve.stays_covered(before, old @flasks, @magnets, @flasks, policy.reserve_days)

  // A shortage's fills never cut the days of reserve.
  claim if allocation.is_shortage(before, old @flasks, policy) {
    reserve.days(@magnets, @flasks) >= reserve.days(before, old @flasks)
  }

  claim vessels.no_magnet_goes_without(@magnets, reserve.supply(@flasks, 0))

  draws = allocation.for_magnets(@magnets, @flasks, policy)
  fill(edit @magnets, draws, edit @flasks, edit @pipes, edit @leaked)

  proof reserve.drawing_leaves(old @flasks, @flasks, draws.sum(), policy.reserve_days)
  spec is_short = allocation.is_shortage(before, old @flasks, policy)
  prove if is_short { vessels.have_received(before, @magnets, draws) }
  proof if is_short {
    sharing.sharing_keeps_order(before, old @flasks, draws, @magnets)
    sharing.sharing_gives_a_day(before, old @flasks, draws, @magnets)
    sharing.sharing_keeps_the_reserve(before, old @flasks, draws, @magnets, @flasks)
    reserve.days_are_kept(before, old @flasks, @magnets, @flasks)
  }

  // The magnets and the flasks are now just as the test for a shortage supposed.
  prove if not allocation.is_shortage(before, old @flasks, policy) {
    reserve.demand(@magnets, policy.reserve_days)
      == allocation.demand_after_due_fills(before, policy)
  }

  proof reserve.all_fewer_are_covered(@magnets, @flasks, policy.reserve_days)
}

// Gives a magnet that wouldn't last the day just enough to, since it can't wait for a fill day.
pub fn Inventory.tide_magnets_over(edit self) {
  spec before = old @magnets
  claim vessels.got_at_most_a_day(before, @magnets) and vessels.are_still_waiting(before, @magnets)
  claim vessels.no_magnet_goes_without(@magnets, reserve.supply(@flasks, 0))

  // It keeps a shortage's two promises: nearer magnets keep up, and it costs no days of reserve.
  claim sharing.nearer_magnets_keep_up(before, @magnets)
  claim reserve.days(@magnets, @flasks) >= reserve.days(before, old @flasks)
  claim reserve.stays_covered(before, old @flasks, @magnets, @flasks, units.max_days)

  draws = sharing.draws_for_today(@magnets, @flasks)
  fill(edit @magnets, draws, edit @flasks, edit @pipes, edit @leaked)

  proof sharing.tiding_over_gives_a_day(before, old @flasks, draws, @magnets)
  proof sharing.tiding_over_keeps_order(before, old @flasks, draws, @magnets)
  proof sharing.tiding_over_keeps_the_reserve(before, old @flasks, draws, @magnets, @flasks)
  proof reserve.days_are_kept(before, old @flasks, @magnets, @flasks)
}

pub fn Inventory.fill_experiments(edit self, policy: Policy) {
  spec days = policy.reserve_days
  spec protected = reserve.size_for(reserve.demand(old @magnets, days), old @flasks, days)

  // Experiments never draw on the protected reserve, but one that's due gets whatever is above it.
  claim @usable().units >= min((old self).usable().units, protected) and @magnets == old @magnets
  claim @experiments.size == old @experiments.size
  claim vessels.are_still_waiting(old @experiments, @experiments)
  claim every at, experiment in @experiments {
    if policy.is_due((old @experiments)[at]) {
      experiment.level == experiment.capacity or @usable().units <= protected
    } else {
      experiment.level == (old @experiments)[at].level
    }
  }

  // Whatever the reserve's size, what they leave keeps every magnet cold for the reserve's days.
  claim if any at, experiment in @experiments { experiment.level > (old @experiments)[at].level } {
    reserve.is_covered(@magnets, @flasks, days)
  }

  // Even if the flasks hold only part of the protected reserve, that part is kept.
  claim reserve.stays_covered(old @magnets, old @flasks, @magnets, @flasks, days)

  spare = max(@usable() - reserve.litres(@magnets, @flasks, policy.reserve_days), 0)
  draws = allocation.for_experiments(@experiments, spare, policy)
  fill(edit @experiments, draws, edit @flasks, edit @pipes, edit @leaked)

  // What's left is at least the reserve as it was, and the draw can only have made that smaller.
  proof reserve.drawing_loses_no_more(old @flasks, @flasks, days)
  prove if draws.sum() > 0 { reserve.is_covered(@magnets, @flasks, days) }
  proof reserve.all_fewer_are_covered(@magnets, @flasks, days)
}

pub fn Inventory.boil(edit self, hours: Hours) {
  claim vessels.have_boiled(old @magnets, @magnets, hours.from, hours.to)
  claim vessels.have_boiled(old @experiments, @experiments, hours.from, hours.to)
  claim vessels.have_evaporated(old @flasks, @flasks, hours.from, hours.to)

  var gas = Gas {}
  vessels.boil_vessels(edit @magnets, hours, edit gas)
  vessels.boil_vessels(edit @experiments, hours, edit gas)
  vessels.boil_flasks(edit @flasks, hours, edit gas)
  @pipes += gas.piped
  @leaked += gas.leaked
}

// Empties the pipes into the plant, and runs it for these hours. Returns the liquid that it made.
pub fn Inventory.recover(edit self, plant: Plant, hours: Hours) -> Amount {
  claim @magnets == old @magnets and @experiments == old @experiments
  claim vessels.is_added_to(old @flasks, @flasks)

  routed = recovery.route(Stretch {
    loose: @pipes + @bag,
    bag_capacity: plant.bag_capacity,
    can_compress: hours.part_of(plant.compress_per_day),
    stored: @stored,
    storage_capacity: plant.storage_capacity,
    can_liquefy: min(hours.part_of(plant.liquefy_per_day), @flasks.sum(flask => flask.room())),
  })

  vessels.fill_flasks(edit @flasks, routed.liquefied)
  @pipes = 0
  @bag = routed.bag
  @stored = routed.stored
  @overflowed += routed.overflowed
  routed.liquefied
}
