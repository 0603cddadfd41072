// The visits that a cap would have removed.
import reach { Summary }
import ./examples { find_key, news_and_sport, ordinary_readers, seed }
import ./streams { Event, Site, SmallCapacity, expect_honest, summary_of, true_visits }

test "a cap removes each key's visits beyond it" (capacity: SmallCapacity, events: List<Event>) {
  counts = summary_of(capacity, events).spread()
  truth = true_visits(events, Site.all)
  for cap in 1..20 {
    removed = counts.removed_by_cap(cap)
    expect_honest(removed, truth.sum(visits => max(visits - cap, 0)), truth.size <= capacity)
    expect counts.removed_by_cap(cap + 1).value <= removed.value
    expect removed.high <= truth.sum()
  }
}

test "a cap's estimate has a range" {
  expect "{news_and_sport().spread().removed_by_cap(1)}" == "about 91,023 (87,738 to 92,180)"
}

test "a cap that nobody reaches is estimated to remove nothing" {
  expect ordinary_readers().spread().removed_by_cap(5).value == 0
}

test "keys that just reach a cap lose nothing, so they don't support its estimate" {
  var summary = ordinary_readers()
  for reader in 0..200 { summary.add("regular {reader}", "news", 5000) }
  spread = summary.spread()
  expect spread.exactly(5).support >= 30 and 0 < spread.at_least(6).support < 30

  // The range is narrow, so only the support makes this one thin.
  removed = spread.removed_by_cap(5)
  expect removed.high - removed.low < removed.value
  expect removed.support == spread.at_least(6).support and removed.is_thin()
}

test "a crawler's visits are counted once, whether or not it's sampled" {
  is_sampled = each(false, true)
  var summary = ordinary_readers()
  crawler = find_key(summary, "crawler ", is_sampled)
  summary.add(crawler, "news", 1_000_003)
  expect (summary.counts_of(crawler) is not none) == is_sampled

  removed = summary.spread().removed_by_cap(3)
  expect removed.low <= 1_012_000 <= removed.high and removed.high - removed.low < 10_000
  expect removed.quality == :supported

  // A crawler that wasn't sampled can't be told from many lesser ones, which this cap wouldn't
  // touch.
  high_cap = summary.spread().removed_by_cap(500_000)
  expect high_cap.quality == if is_sampled { :exact } else { :thin }
  expect high_cap.low <= 500_003 <= high_cap.high
}

test "a cap's range allows for a crawler that was missed by a sample of most of the readers" {
  var summary = Summary(seed, 1024)
  for reader in 0..1200 { summary.add("reader {reader}", "news") }
  summary.add(find_key(summary, "crawler ", is_sampled: false), "news", 50_000)

  removed = summary.spread().removed_by_cap(10_000)
  expect removed.low <= 40_000 <= removed.high
}

test "a cap's range holds the truth beside more visits than a float can count" {
  var summary = Summary(0, 100)
  for reader in 0..1000 { summary.add("reader {reader}", "news") }
  visits = (1 << 62) + 300
  summary.add(find_key(summary, "crawler ", is_sampled: false), "news", visits)

  removed = summary.spread().removed_by_cap(1)
  expect removed.low <= visits - 1 <= removed.high
}
