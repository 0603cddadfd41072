// Small streams for a test to generate, and the truth about them.
import reach { Capacity, Estimate, Summary }
import ./examples { seed }

pub type Reader = Int where 0 <= it < 16
pub type SmallCapacity = Int where 1 <= it <= 12
pub type FewVisits = Int where 1 <= it <= 5
pub type Site = news | sport | food
pub data Event { reader: Reader, site: Site, visits: FewVisits }

pub fn summary_of(capacity: Capacity, events: [Event]) -> Summary {
  var summary = Summary(seed, capacity)
  for event in events {
    summary.add("reader {event.reader}", event.site.name, event.visits)
  }

  summary
}

// The visits of each reader who came to any of these sites.
pub fn true_visits(events: [Event], sites: [Site]) -> List<Int> {
  var visits = Map<Int, Int>()
  for event in events {
    if sites.has(event.site) { visits.get_or_insert(event.reader, 0) += event.visits }
  }

  visits.values()
}

// What has to hold of any estimate, however unlucky the sample.
pub fn expect_honest(found: Estimate, truth: Int, is_all_retained: Bool) {
  expect found.low <= found.value <= found.high
  if is_all_retained { expect found.quality == :exact }
  if found.quality == :exact {
    expect found.low == truth and found.high == truth
  } else {
    expect found.is_thin()  // These streams have fewer than 30 readers.
  }
}
