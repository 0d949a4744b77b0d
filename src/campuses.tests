// Made-up sites, in which no two vessels or suppliers are alike and helium often runs short.
import random { Rng }
import ./plans { Plan }
import ./recovery { Breakdowns, Compressor, Liquefier, Recovery }
import ./samples { day }
import ./scenarios { Scenario }
import ./sites { CampusFlasks, Site }
import ./suppliers { Delays, Expected, Order, Supplier }
import ./units { Hundredths, Litres }
import ./vessels { Vessel }
import ./weekdays { Weekday }

type Dice { rng: Rng }

fn Dice.number(edit self, low: Int, high: Int) -> Int { low + @rng.below(high - low + 1) }

fn Dice.is_one_in(edit self, chances: Int) -> Bool { @number(1, chances) == 1 }

// Half of these are whole litres, so that ties and exact fits come up.
fn Dice.litres(edit self, low: Int, high: Int) -> Litres {
  Litres.units(
    if @is_one_in(2) { @number(low, high) * 1000 } else { @number(low * 1000, high * 1000) }
  )
}

fn Dice.hundredths(edit self, high: Int) -> Hundredths {
  Hundredths.units(if @is_one_in(4) { 0 } else { @number(0, high * 100) })
}

fn Dice.vessel(edit self, name: Str) -> Vessel {
  capacity = @litres(50, 120)
  Vessel {
    name,
    capacity,
    level: min(@litres(15, 130), capacity),
    minimum: @litres(1, 30),
    boil_off_per_day: @litres(1, 9),
    transfer_loss_percent: @hundredths(30),
    recovered_percent: 100 - @hundredths(100),
    fill_every_days: @number(1, 20),
  }
}

fn Dice.breakdowns(edit self) -> Breakdowns {
  Breakdowns { every_days: @number(2, 20), up_to_days: @number(1, 5) }
}

fn Dice.recovery(edit self) -> Recovery {
  Recovery {
    bag: @litres(0, 30),
    cylinders: @litres(20, 90),
    in_cylinders: @litres(0, 20),
    fill_hours: @number(1, 24),
    flask_recovered_percent: @hundredths(100),
    compressor: Compressor { litres_per_day: @litres(0, 60), breakdowns: @breakdowns() },
    liquefier: Liquefier {
      litres_per_day: @litres(0, 20),
      cost_per_litre: @hundredths(5),
      breakdowns: @breakdowns(),
    },
  }
}

fn Dice.supplier(edit self, name: Str) -> Supplier {
  Supplier {
    name,
    flask_litres: @litres(40, 150),
    heel: @litres(0, 9),
    flask_boil_off_per_day: @litres(0, 3),
    price_per_litre: @hundredths(60),
    delivery_fee: @hundredths(300),
    rent_per_flask_day: @hundredths(9),
    lead_days: @number(0, 6),
    delays: Delays { percent: @hundredths(100), up_to_days: @number(1, 9) },
    min_flasks: @number(1, 2),
    max_flasks: @number(3, 5),
    on_hand: List.filled_by(@number(0, 2), _ => @litres(0, 40)),
    on_order: List.filled_by(@number(0, 1), _ => Expected {
      arrives: day(@number(20, 30)),
      flasks: @number(1, 3),
    }),
  }
}

fn Dice.order(edit self, supplier: Str) -> Order {
  is_top_up = @is_one_in(2)
  Order {
    supplier,
    first: day(@number(20, 28)),
    every_days: if @is_one_in(5) { none } else { @number(1, 15) },
    flasks: if is_top_up { none } else { @number(2, 3) },
    top_up_to: if is_top_up { @litres(0, 600) } else { none },
  }
}

fn Dice.plan(edit self, name: Str, supplier_count: Size) -> Plan {
  Plan {
    name,
    orders: List.filled_by(@number(1, 3), _ => @order("supplier {@number(1, supplier_count)}")),
    first_fill: if @is_one_in(2) { none } else { day(@number(15, 30)) },
    stagger_days: @number(0, 9),
  }
}

fn Dice.scenario(edit self, supplier_count: Size) -> Scenario {
  Scenario {
    name: "trouble",
    from: if @is_one_in(2) { none } else { day(@number(20, 35)) },
    until: if @is_one_in(2) { none } else { day(@number(35, 50)) },
    suppliers: if @is_one_in(2) { none } else { ["supplier {@number(1, supplier_count)}"] },
    late_days: @number(0, 6),
    flasks_per_month: if @is_one_in(3) { none } else { @number(0, 6) },
  }
}

// A site with three plans and one scenario of its own. Its days cross the end of a month.
pub fn made_up(seed: Int) -> Site {
  var dice = Dice { rng: random.new(seed) }
  supplier_count = dice.number(1, 3)
  Site {
    start: day(20),
    days: dice.number(25, 45),
    reserve_days: dice.number(0, 25),
    urgent_days: dice.number(1, 5),
    magnets: List.filled_by(dice.number(1, 4), at => dice.vessel("magnet {at + 1}")),
    experiments: List.filled_by(dice.number(0, 3), at => dice.vessel("experiment {at + 1}")),
    campus_flasks: List.filled_by(dice.number(1, 2), _ => CampusFlasks {
      count: dice.number(1, 2),
      capacity: dice.litres(60, 150),
      level: dice.litres(0, 60),
      boil_off_per_day: dice.litres(0, 3),
    }),
    recovery: if dice.is_one_in(5) { recovery.not_installed } else { dice.recovery() },
    suppliers: List.filled_by(supplier_count, at => dice.supplier("supplier {at + 1}")),
    plans: List.filled_by(3, at => dice.plan("plan {at + 1}", supplier_count)),
    scenarios: [dice.scenario(supplier_count)],
  }
}

// The same site, with one to six fill days, in any order and perhaps repeated.
pub fn with_days_off(seed: Int) -> Site {
  var dice = Dice { rng: random.new(~seed) }
  fill_days = List.filled_by(dice.number(1, 6), _ => Weekday.all[dice.number(0, 6)])
  Site { ..made_up(seed), fill_days }
}

// A site with no helium to come. Its magnets boil millilitres a day and have little room, so they
// take many small transfers, in which rounding counts.
pub fn running_down(seed: Int) -> Site {
  var dice = Dice { rng: random.new(seed) }
  var site = if dice.is_one_in(2) { made_up(seed) } else { with_days_off(seed) }
  site.days = 120
  site.reserve_days = dice.number(1, 150)
  site.recovery = recovery.not_installed
  site.suppliers = []
  site.scenarios = []
  site.plans = [Plan { ..site.plans[0], orders: [] }]
  for edit magnet in site.magnets {
    rate = dice.number(1, 30)
    room = dice.number(rate, 20 * rate)
    magnet = Vessel {
      ..magnet,
      capacity: magnet.minimum + Litres.units(room),
      level: magnet.minimum + Litres.units(dice.number(0, room)),
      boil_off_per_day: Litres.units(rate),
      transfer_loss_percent: dice.hundredths(if dice.is_one_in(5) { 99 } else { 40 }),
    }
  }

  for edit kind in site.campus_flasks {
    kind.level = Litres.units(dice.number(0, 3000))
    kind.boil_off_per_day = Litres.units(dice.number(0, 3))
  }

  site
}
