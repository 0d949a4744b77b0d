// The sites that the commands' tests share. Each is written out whole from the parts below, so a
// field that it leaves out has a site file's default: no recovery, no limits and no days off.
import time { Date }
import ../limits { Limits }
import ../plans { Plan }
import ../samples { lab_file }
import ../scenarios { Scenario }
import ../sites { CampusFlasks, Site }
import ../suppliers { Delays, Order, OrderLists, Supplier }
import ../units { Interval, Name, Volume }
import ../vessels { PositiveVolume, Vessel }
import ../weekdays { Weekday }

// 1 March 2027 is a Monday.
pub fn march(day: Int) -> Date { Date { year: 2027, month: 3, day } }

pub const monday_to_friday: List<Weekday> = [:monday, :tuesday, :wednesday, :thursday, :friday]

// These parts have their figures in test/lab.json.
const lab = sites.read(lab_file) catch e { panic("{e.message}") }
pub const nmr = lab.magnets[0]
pub const rig = lab.experiments[0]
pub const gasco = lab.suppliers[0]
pub const weekly = lab.plans[3]

pub const two_flasks = Order { supplier: "Gasco", first: march(1), flasks: 2 }

pub fn weekly_top_up(top_up_to: Volume) -> Order {
  Order { supplier: "Gasco", first: march(1), every_days: 7, top_up_to }
}

// All of the lab's equipment, with just this plan.
pub fn lab_with(take plan: Plan) -> Site {
  Site {
    start: march(1),
    days: 42,
    reserve_days: 7,
    magnets: [nmr],
    experiments: [rig],
    campus_flasks: lab.campus_flasks,
    recovery: lab.recovery,
    suppliers: [gasco],
    plans: [plan],
  }
}

// The plan "weekly", with limits that about half of its candidates miss.
pub const weekly_lab = Site {
  start: march(1),
  days: 42,
  reserve_days: 7,
  magnets: [nmr],
  experiments: [rig],
  campus_flasks: lab.campus_flasks,
  recovery: lab.recovery,
  suppliers: [gasco],
  plans: [weekly],
  scenarios: [Scenario { name: "late", late_days: 10, limits: Limits { max_idle_days: 14 } }],
  limits: Limits { max_idle_days: 5 },
}

// Fills from Monday to Friday, from a larger campus flask.
pub fn weekday_lab(take plan: Plan) -> Site {
  Site {
    start: march(1),
    days: 42,
    reserve_days: 7,
    fill_days: monday_to_friday,
    magnets: [nmr],
    experiments: [rig],
    campus_flasks: [CampusFlasks { capacity: 200, level: 150, boil_off_per_day: 0.5 }],
    recovery: lab.recovery,
    suppliers: [gasco],
    plans: [plan],
  }
}

// The same parts with none of their gas piped to the bag, and no rent.
pub const unpiped_nmr = Vessel { ..nmr, recovered_percent: 0 }
pub const unpiped_rig = Vessel { ..rig, recovered_percent: 0 }
pub const rent_free_gasco = Supplier { ..gasco, rent_per_flask_day: 0 }

// One magnet and one supplier, and nothing else.
pub fn bare_lab(days: Interval, take plan: Plan) -> Site {
  Site {
    start: march(1),
    days,
    reserve_days: 7,
    magnets: [unpiped_nmr],
    suppliers: [rent_free_gasco],
    plans: [plan],
  }
}

const often_late = Delays { percent: 20, up_to_days: 15 }

// Of its plan's five candidates, #1 fails at once, and #2 and #3 first fail in run 7.
pub const unreliable_lab = Site {
  start: march(1),
  days: 60,
  reserve_days: 7,
  magnets: [nmr],
  experiments: [rig],
  suppliers: [Supplier { ..gasco, delays: often_late }],
  plans: [
    Plan {
      name: "lean",
      orders: [Order { ..weekly_top_up(300), vary: OrderLists { top_up_to: [0, 60, 100, 200] } }],
    },
  ],
  scenarios: [Scenario { name: "late", late_days: 5 }],
}

pub const daily_flask = Order { supplier: "Gasco", first: march(1), every_days: 1, flasks: 1 }

// Of its four plans, "lean" misses a limit, and "thin" and "steady" first fail in run 7.
pub const lucky_lab = Site {
  start: march(1),
  days: 60,
  reserve_days: 7,
  magnets: [unpiped_nmr],
  experiments: [unpiped_rig],
  suppliers: [Supplier { ..rent_free_gasco, delays: often_late }],
  plans: [
    Plan { name: "daily", orders: [daily_flask] },
    Plan { name: "lean", orders: [weekly_top_up(60)] },
    Plan { name: "steady", orders: [weekly_top_up(150)] },
    Plan { name: "thin", orders: [weekly_top_up(100)] },
  ],
  scenarios: [Scenario { name: "late", late_days: 5, limits: Limits { max_idle_days: 15 } }],
}

// The sample vessel, with none of its gas recovered. It holds 400 L, and must keep 100 L.
pub fn magnet(take name: Name, level: Volume, boil_off_per_day: PositiveVolume = 2) -> Vessel {
  Vessel {
    ..samples.vessel(0, boil_off_per_day),
    name,
    capacity: 400,
    level,
    minimum: 100,
    recovered_percent: 0,
    fill_every_days: 60,
  }
}

pub fn campus_flask(level: Volume, boil_off_per_day: Volume = 0) -> CampusFlasks {
  CampusFlasks { capacity: 300, level, boil_off_per_day }
}

// Its one plan, "wait", orders nothing, and calls for no fills until June.
pub fn waiting_site(
  days: Interval,
  take magnets: List<Vessel>,
  take campus_flasks: List<CampusFlasks>,
) -> Site {
  Site {
    start: march(1),
    days,
    reserve_days: 21,
    magnets,
    campus_flasks,
    suppliers: [samples.supplier],
    plans: [Plan { name: "wait", orders: [], first_fill: Date { year: 2027, month: 6, day: 1 } }],
  }
}

// One magnet that's a litre above its minimum and loses a quarter of each transfer, and no supply.
pub fn lossy_site(
  days: Interval,
  capacity: Volume,
  boil_off_per_day: PositiveVolume,
  in_flask: Volume,
) -> Site {
  lossy = Vessel {
    ..samples.vessel(21, boil_off_per_day),
    name: "A",
    capacity,
    transfer_loss_percent: 25,
    recovered_percent: 0,
    fill_every_days: 28,
  }

  Site {
    start: march(1),
    days,
    reserve_days: 21,
    magnets: [lossy],
    campus_flasks: [CampusFlasks { capacity: 10, level: in_flask, boil_off_per_day: 0 }],
    suppliers: [],
    plans: [Plan { name: "p", orders: [] }],
  }
}
