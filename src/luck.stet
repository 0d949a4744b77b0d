// The delays and breakdowns of one run. They're drawn before any plan is tried, so that no plan's
// choices can change them.
import random { Rng }
import ./recovery { Breakdowns }
import ./sites { Site }
import ./suppliers { Supplier }
import ./units { Days }

// What chance has in store for one day.
pub data Luck {
  is_compressor_down: Bool,
  is_liquefier_down: Bool,
  delays: List<Days>,  // How late each supplier is with what's ordered on this day.
}

// Returns the luck of each of the site's days.
pub fn draw(site: Site, seed: Int, run: Int) -> List<Luck> {
  // A run takes a step for each of these, so one too few would cut every forecast short.
  claim result.size == site.days

  // Each machine and supplier has its own generator, so that editing one leaves the others' luck.
  var seeds = random.stream(seed, run)
  var compressor = Machine { rng: random.new(seeds.next()) }
  var liquefier = Machine { rng: random.new(seeds.next()) }
  var carriers = List<Rng>()
  for _ in site.suppliers { carriers.push(random.new(seeds.next())) }

  var days = List<Luck>()
  for _ in 0..site.days {
    var delays = List<Days>()
    for at, edit rng in carriers { delays.push(draw_delay(edit rng, site.suppliers[at])) }
    days.push(Luck {
      is_compressor_down: compressor.is_down_next_day(site.recovery.compressor.breakdowns),
      is_liquefier_down: liquefier.is_down_next_day(site.recovery.liquefier.breakdowns),
      delays,
    })
  }

  days
}

fn draw_delay(edit rng: Rng, supplier: Supplier) -> Days {
  delays = supplier.delays else return 0
  if rng.below(units.whole) < delays.percent.units { 1 + rng.below(delays.up_to_days) } else { 0 }
}

type Machine { rng: Rng, repair_days_left: Days = 0 }

fn Machine.is_down_next_day(edit self, given: Breakdowns?) -> Bool {
  breakdowns = given else return false
  if @repair_days_left == 0 {
    if @rng.below(breakdowns.every_days) != 0 { return false }
    @repair_days_left = 1 + @rng.below(breakdowns.up_to_days)
  }

  @repair_days_left -= 1
  true
}
