// Gas goes from the pipes into a bag, through a compressor into cylinders, and through the
// liquefier back into flasks.
import ./units { Amount, Interval, Percent, Price, Volume }

// On any day that it isn't being repaired, a machine has one chance in `every_days` of breaking.
// It's then down for 1 to `up_to_days` days.
pub data Breakdowns { every_days: Interval, up_to_days: Interval }

pub data Compressor { litres_per_day: Volume, breakdowns: Breakdowns? = none }
pub data Liquefier { litres_per_day: Volume, cost_per_litre: Price, breakdowns: Breakdowns? = none }
pub type FillHours = Int where 1 <= it <= 24

// The recovery plant, as a site file describes it.
pub data Recovery {
  bag: Volume,
  cylinders: Volume,
  in_cylinders: Volume = 0,
  fill_hours: FillHours,             // All of a day's fills release their gas within this time.
  flask_recovered_percent: Percent,  // The share of a waiting flask's gas that reaches the bag.
  compressor: Compressor,
  liquefier: Liquefier = Liquefier { litres_per_day: 0, cost_per_litre: 0 },
} where in_cylinders <= cylinders, "in_cylinders is more than the cylinders hold"

pub const not_installed = Recovery {
  bag: 0,
  cylinders: 0,
  fill_hours: 24,
  flask_recovered_percent: 0,
  compressor: Compressor { litres_per_day: 0 },
}

// What the plant can hold, and what it can do on one day. A broken machine's rate is 0.
pub data Plant {
  bag_capacity: Volume,
  storage_capacity: Volume,
  compress_per_day: Volume,
  liquefy_per_day: Volume,
}

// One stretch of the day, in which everything flows at a steady rate.
pub data Stretch {
  loose: Amount,  // What the bag holds, and what the pipes bring.
  bag_capacity: Amount,
  can_compress: Amount,
  stored: Amount,  // What the cylinders hold.
  storage_capacity: Amount,
  can_liquefy: Amount,
} where stored <= storage_capacity

// Where a stretch's gas ends up.
pub data Routed { bag: Amount, stored: Amount, liquefied: Amount, overflowed: Amount }

pub fn route(stretch: Stretch) -> Routed {
  claim result.bag + result.stored + result.liquefied + result.overflowed
    == stretch.loose + stretch.stored

  // Nothing holds or moves more than it can.
  claim result.bag <= stretch.bag_capacity and result.stored <= stretch.storage_capacity
  claim result.liquefied <= stretch.can_liquefy
  claim 0 <= stretch.loose - result.bag - result.overflowed <= stretch.can_compress

  // Gas overflows only from a full bag, and only if the compressor can't take any more.
  claim if result.overflowed > 0 {
    result.bag == stretch.bag_capacity
      and (stretch.loose - result.bag - result.overflowed == stretch.can_compress
        or (result.stored == stretch.storage_capacity and result.liquefied == stretch.can_liquefy))
  }

  // The machines run together, so the liquefier makes room for what's compressed meanwhile.
  offered = min(stretch.loose, stretch.can_compress)
  liquefied = min(stretch.stored + offered, stretch.can_liquefy)
  compressed = min(offered, stretch.storage_capacity - stretch.stored + liquefied)
  bag = min(stretch.loose - compressed, stretch.bag_capacity)
  Routed {
    bag,
    stored: stretch.stored + compressed - liquefied,
    liquefied,
    overflowed: stretch.loose - compressed - bag,
  }
}
