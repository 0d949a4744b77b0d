// A spell of trouble with supply, which plans are tried against.
import time { Date, YearMonth }
import ./limits { Limits }
import ./suppliers { FlaskCount }
import ./units { Days, Name }

pub data Scenario {
  name: Name,
  from: Date? = none,
  until: Date? = none,
  suppliers: List<Text>? = none,  // Without this, it affects them all.
  late_days: Days = 0,
  flasks_per_month: FlaskCount? = none,  // Each supplier's ration for a calendar month.
  limits: Limits = Limits {},
} where not (from is some(first) and until is some(last) and last < first), "until is before from"

// Plans are always tried against this too.
pub const normal = Scenario { name: "normal" }

// A scenario covers an order unless it's too early, too late or with some other supplier.
pub spec fn covers(scenario: Scenario, supplier: Str, ordered_on: Date) -> Bool {
  not (scenario.from is some(first) and ordered_on < first)
    and not (scenario.until is some(last) and ordered_on > last)
    and not (scenario.suppliers is some(names) and not names.has(supplier))
}

pub fn Scenario.affects(self, supplier: Str, ordered_on: Date) -> Bool {
  claim result == covers(self, supplier, ordered_on)

  (@from else ordered_on) <= ordered_on <= (@until else ordered_on)
    and (@suppliers.map(names => names.has(supplier)) else true)
}

// What one supplier has granted under a ration.
pub type Ration { pub readonly per_month: FlaskCount, granted: Map<YearMonth, Size> = Map() }
  claim every _, flasks in @granted { flasks <= @per_month }

pub fn Ration.new(per_month: FlaskCount) -> Ration { Ration { per_month } }

pub fn Ration.granted_in(self, month: YearMonth) -> Size { @granted.get(month) else 0 }

// Returns how many of the flasks the supplier agrees to send.
pub fn Ration.grant(edit self, month: YearMonth, wanted: FlaskCount) -> FlaskCount {
  claim @per_month == old @per_month
  claim every other: YearMonth {
    @granted_in(other) == (old self).granted_in(other) + if other == month { result } else { 0 }
  }

  claim result == wanted or (result < wanted and @granted_in(month) == @per_month)

  so_far = @granted_in(month)
  flasks = min(wanted, @per_month - so_far)
  @granted[month] = so_far + flasks
  flasks
}
