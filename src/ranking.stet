// Which plans pass, and which of those is the cheapest.
import ./limits
import ./sites { Site }
import ./totals { Record, Totals }

spec fn never_failed(record: [Totals]) -> Bool {
  every totals in record { totals.failed_runs == 0 }
}

pub fn has_failed_run(record: [Totals]) -> Bool { record.any(totals => totals.failed_runs > 0) }

pub spec fn passes(site: Site, record: [Totals]) -> Bool {
  never_failed(record) and limits.meets_all(site, record)
}

// Whether one plan is cheaper in normal supply than another, or costs the same and is listed first.
pub spec fn is_ahead(records: [Record], one: Int, other: Int) -> Bool {
  records[one][0].cost < records[other][0].cost
    or (records[one][0].cost == records[other][0].cost and one < other)
}

// Returns the positions of the plans that pass: those with no failed run and no missed limit. The
// cheapest in the normal scenario comes first. A ration lowers the bill, so the others' costs would
// mislead.
pub fn cheapest_first(site: Site, records: [Record]) -> List<Size> {
  claim every at in result { at < records.size and passes(site, records[at]) }
  claim every at, record in records {
    if passes(site, record) { result.has(at) }
  }

  claim every later in 0..result.size {
    every earlier in 0..later { not is_ahead(records, result[later], result[earlier]) }
  }

  var passing = List<Size>()
  for at, record in records {
    if not has_failed_run(record) and limits.misses(site, record).is_empty() { passing.push(at) }
  }

  passing.sorted_by(at => (records[at][0].cost, at))
}
