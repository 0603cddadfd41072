// A spread's counts of readers, and their ranges. Its caps are in caps.tests.
import reach { Summary }
import ./examples { news_and_sport, ordinary_readers, seed }
import ./streams { Event, Site, SmallCapacity, expect_honest, summary_of, true_visits }

test "the spread is exact while every key fits, and flagged after" (
  capacity: SmallCapacity,
  events: List<Event>,
) {
  counts = summary_of(capacity, events).spread()
  truth = true_visits(events, Site.all)
  fits = truth.size <= capacity
  expect_honest(counts.reach(), truth.size, fits)
  for n in 1..20 {
    expect_honest(counts.at_least(n), truth.count(visits => visits >= n), fits)
    expect_honest(counts.exactly(n), truth.count(visits => visits == n), fits)
    expect counts.at_least(n + 1).value <= counts.at_least(n).value
    expect counts.at_least(n).high * n <= truth.sum()
  }
}

test "the histogram has each sampled key once" (capacity: SmallCapacity, events: List<Event>) {
  summary = summary_of(capacity, events)
  bins = summary.spread().histogram()
  expect bins.sum(bin => bin.keys.support) == summary.retained()
  expect bins.map(bin => bin.visits).is_sorted()
  for bin in bins { expect bin.keys == summary.spread().exactly(bin.visits) }
}

test "each of a histogram's bins has its own range and support" {
  bins = news_and_sport().spread().histogram()
  expect bins.map(bin => "{bin.visits}: {bin.keys}") == [
    "1: about 79,329 (77,720 to 80,955)",
    "2: about 50,383 (49,101 to 51,682)",
    "3: about 20,320 (19,505 to 21,151)",
  ]
  expect bins.map(bin => bin.keys.support) == [8663, 5502, 2219]
}

test "an empty summary has exactly nobody" {
  expect "{Summary(seed).spread().reach()}" == "0" and Summary(seed).spread().histogram() == []
}

test "a spread within some sources ignores the others" (
  capacity: SmallCapacity,
  events: List<Event>,
  sites: List<Site>,  // It may be empty, or name a site twice.
) {
  counts = summary_of(capacity, events).spread_within(sites.map(site => "{site.name}"))
  truth = true_visits(events, sites)
  fits = true_visits(events, Site.all).size <= capacity
  for n in 1..20 {
    expect_honest(counts.at_least(n), truth.count(visits => visits >= n), fits)
  }

  expect counts.histogram().sum(bin => bin.keys.support) == counts.reach().support
}

test "the largest counts don't overflow an estimate" {
  var summary = Summary(each(u64(0), 1, 2, 3), 1)
  for reader in ["ann", "bob", "cy"] { summary.add(reader, "news", Int.max_value() / 3) }
  n = each(1, 2, Int.max_value() / 3, Int.max_value())
  counts = summary.spread()
  for found in [counts.at_least(n), counts.exactly(n), counts.removed_by_cap(n)] {
    expect 0 <= found.low <= found.value <= found.high <= summary.visits
  }
}

test "a source that had visits has a reader, even if none of them is sampled" {
  var summary = ordinary_readers()
  for reader in ["ann", "bob", "cy"] { summary.add(reader, "recipes", 4) }
  reach = summary.spread_within(["recipes"]).reach()
  expect "{reach}" == "about 1 (1 to 12, thin support)"
}

// The blog has 950 readers and 1,000 visits, and more than its share of them are sampled.
test "a range keeps its margin when the sample scales up to more than the visits allow" {
  var summary = news_and_sport()
  for n in 39_300..39_350 { summary.add("reader-{n}", "blog", visits: 2) }
  for n in 39_350..40_250 { summary.add("reader-{n}", "blog") }
  blog = summary.spread_within(["blog"])
  expect "{blog.reach()}" == "about 992 (791 to 992)"
  expect "{blog.removed_by_cap(1)}" == "about 8 (8 to 209, thin support)"
}

test "a range with no margin is widened by one, upward if the visits allow" {
  var summary = Summary(seed, capacity: 1000)
  for n in 0..=1000 { summary.add("reader-{n}", "news") }
  summary.add("reader-919", "blog", visits: 2)
  expect summary.counts_of("reader-919") is none
  expect "{summary.spread_within(["blog"]).reach()}" == "about 1 (1 to 2, thin support)"
}
