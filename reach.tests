import ./tests/examples { find_key, seed }

type Reader = Int where 0 <= it < 16
type SmallCapacity = Int where 1 <= it <= 12
type FewVisits = Int where 1 <= it <= 5
type Site = news | sport | food
data Event { reader: Reader, site: Site, visits: FewVisits }

fn summary_of(capacity: Capacity, events: [Event]) -> Summary {
  var summary = Summary(seed, capacity)
  for event in events {
    summary.add("reader {event.reader}", event.site.name, event.visits)
  }

  summary
}

fn true_counts(events: [Event], reader: Int) -> Map<Text, Int> {
  var counts = Map<Text, Int>()
  for event in events {
    if event.reader == reader { counts.get_or_insert(event.site.name, 0) += event.visits }
  }

  counts
}

test "a key's visits are counted for each source" {
  var summary = Summary(seed)
  summary.add("ann", "sport")
  summary.add("ann", "news", 2)
  summary.add("", "news")
  expect summary.counts_of("ann") == Map.of_pairs([("news", 2), ("sport", 1)])
  expect summary.counts_of("") == Map.of_pairs([("news", 1)])
  expect summary.counts_of("bob") == Map<Text, Int>()
  expect summary.sources() == ["news", "sport"] and summary.retained() == 2
  expect summary.visits == 4 and summary.visits_to("news") == 3 and summary.visits_to("food") == 0
}

test "a key's counts are exact or unknown" (capacity: SmallCapacity, events: List<Event>) {
  summary = summary_of(capacity, events)
  expect summary.retained() == min(capacity, Set.of(events.map(event => event.reader)).size)

  var found = 0
  for reader in 0..16 {
    counts = summary.counts_of("reader {reader}") else continue
    expect counts == true_counts(events, reader)
    if not counts.is_empty() { found += 1 }
  }

  expect found == summary.retained()
}

test "merging equals reading it all, in any order" (
  capacity: SmallCapacity,
  first: List<Event>,
  second: List<Event>,
) {
  var merged = summary_of(capacity, first)
  merged.merge(summary_of(capacity + each(0, 3), second))
  expect merged == summary_of(capacity, first + second)
  expect merged == summary_of(capacity, (first + second).reversed())
}

test "any capacity merges, unless a key that's needed was discarded" (
  capacity: SmallCapacity,
  first: List<Event>,
  second: List<Event>,
  later: List<Event>,
) {
  together = summary_of(capacity, first + second)
  for other_capacity in 1..=13 {
    other = summary_of(other_capacity, second)
    is_needed_key_lost = second.any(event => {
      key = "reader {event.reader}"
      other.counts_of(key) is none and together.counts_of(key) is not none
    })

    var merged = summary_of(capacity, first)
    if is_needed_key_lost {
      expect merged.merge(other) fails Mismatch.smaller_capacity
      expect merged == summary_of(capacity, first)
    } else {
      merged.merge(other)
      expect merged == together and Summary.from_bytes(merged.to_bytes()) == together
      merged.merge(summary_of(capacity, later))
      expect merged == summary_of(capacity, first + second + later)
    }
  }
}

test "a summary that wouldn't merge correctly is refused" {
  var summary = Summary(seed, 8)
  summary.add("ann", "news")
  before = copy summary
  expect summary.merge(Summary(seed + 1, 8)) fails Mismatch.different_seed

  var overflowed = Summary(seed, 6)
  for reader in 0..8 { overflowed.add("reader {reader}", "sport") }
  expect summary.merge(overflowed) fails Mismatch.smaller_capacity
  expect summary == before
}

test "visits that don't fit are refused, and change nothing" {
  var summary = Summary(seed)
  summary.add("ann", "news", Int.max_value())
  before = copy summary
  expect summary.add("bob", "sport") fails TooManyVisits {}
  expect summary.merge(before) fails TooManyVisits {}
  expect summary == before
}

// The numbers come from another implementation of SipHash-2-4.
test "the choice of keys never changes" {
  expect hash_of("ann", 0) == 0x19637440864a18a9
  expect hash_of("a reader with a longer id", 2027) == 0x74985612f5c436ce
}

// The visits of each reader who came to any of these sites.
fn true_visits(events: [Event], sites: [Site]) -> List<Int> {
  var visits = Map<Int, Int>()
  for event in events {
    if sites.has(event.site) { visits.get_or_insert(event.reader, 0) += event.visits }
  }

  visits.values()
}

// What has to hold of any estimate, however unlucky the sample.
fn expect_honest(found: Estimate, truth: Int, is_all_retained: Bool) {
  expect found.low <= found.value <= found.high
  if is_all_retained { expect found.quality == :exact }
  if found.quality == :exact {
    expect found.low == truth and found.high == truth
  } else {
    expect found.is_thin()  // These streams have fewer than 30 readers.
  }
}

test "the spread is exact while every key fits, and flagged after" (
  capacity: SmallCapacity,
  events: List<Event>,
) {
  counts = summary_of(capacity, events).spread()
  truth = true_visits(events, Site.all)
  fits = truth.size <= capacity
  expect_honest(counts.reach(), truth.size, fits)
  for n in 1..20 {
    expect_honest(counts.at_least(n), truth.count(visits => visits >= n), fits)
    expect_honest(counts.exactly(n), truth.count(visits => visits == n), fits)
    expect counts.at_least(n + 1).value <= counts.at_least(n).value
    expect counts.at_least(n).high * n <= truth.sum()
  }
}

test "the histogram has each sampled key once" (capacity: SmallCapacity, events: List<Event>) {
  summary = summary_of(capacity, events)
  bins = summary.spread().histogram()
  expect bins.sum(bin => bin.keys.support) == summary.retained()
  expect bins.map(bin => bin.visits).is_sorted()
  for bin in bins { expect bin.keys == summary.spread().exactly(bin.visits) }
}

test "an empty summary has exactly nobody" {
  expect "{Summary(seed).spread().reach()}" == "0" and Summary(seed).spread().histogram() == []
}

test "a spread within some sources ignores the others" (
  capacity: SmallCapacity,
  events: List<Event>,
  sites: List<Site>,  // It may be empty, or name a site twice.
) {
  counts = summary_of(capacity, events).spread_within(sites.map(site => "{site.name}"))
  truth = true_visits(events, sites)
  fits = true_visits(events, Site.all).size <= capacity
  for n in 1..20 {
    expect_honest(counts.at_least(n), truth.count(visits => visits >= n), fits)
  }

  expect counts.histogram().sum(bin => bin.keys.support) == counts.reach().support
}

test "an exclusive audience came to no other source" (
  capacity: SmallCapacity,
  events: List<Event>,
) {
  summary = summary_of(capacity, events)
  everyone = true_visits(events, Site.all).size
  for site in Site.all {
    elsewhere = true_visits(events, Site.all.filter(other => other != site)).size
    expect_honest(summary.exclusive_audience(site.name), everyone - elsewhere, everyone <= capacity)
  }
}

test "a reader stops being exclusive when another site's summary has them" {
  var news = Summary(seed), sport = Summary(seed)
  for reader in ["ann", "bob"] { news.add(reader, "news") }
  sport.add("bob", "sport")
  expect news.exclusive_audience("news").value == 2
  news.merge(sport)
  expect news.exclusive_audience("news").value == 1 and news.exclusive_audience("sport").value == 0
}

test "a reader of many sources is exclusive to none" {
  var summary = Summary(seed)
  for site in 0..each(2, 4, 300) { summary.add("ann", "site {site}") }
  expect "{summary.exclusive_audience("site 0")}" == "0"
}

test "a cap removes each key's visits beyond it" (capacity: SmallCapacity, events: List<Event>) {
  counts = summary_of(capacity, events).spread()
  truth = true_visits(events, Site.all)
  for cap in 1..20 {
    removed = counts.removed_by_cap(cap)
    expect_honest(removed, truth.sum(visits => max(visits - cap, 0)), truth.size <= capacity)
    expect counts.removed_by_cap(cap + 1).value <= removed.value
    expect removed.high <= truth.sum()
  }
}

// 20,000 readers come from one to five times each, so a cap of 3 removes 12,000 of their visits.
fn ordinary_readers() -> Summary {
  var summary = Summary(seed, 1024)
  for reader in 0..20_000 { summary.add("reader {reader}", "news", 1 + reader % 5) }
  summary
}

test "a cap that nobody reaches is estimated to remove nothing" {
  expect ordinary_readers().spread().removed_by_cap(5).value == 0
}

test "keys that just reach a cap lose nothing, so they don't support its estimate" {
  var summary = ordinary_readers()
  for reader in 0..200 { summary.add("regular {reader}", "news", 5000) }
  spread = summary.spread()
  expect spread.exactly(5).support >= 30 and 0 < spread.at_least(6).support < 30

  // The range is narrow, so only the support makes this one thin.
  removed = spread.removed_by_cap(5)
  expect removed.high - removed.low < removed.value
  expect removed.support == spread.at_least(6).support and removed.is_thin()
}

test "a crawler's visits are counted once, whether or not it's sampled" {
  is_sampled = each(false, true)
  var summary = ordinary_readers()
  crawler = find_key(summary, "crawler ", is_sampled)
  summary.add(crawler, "news", 1_000_003)
  expect (summary.counts_of(crawler) is not none) == is_sampled

  removed = summary.spread().removed_by_cap(3)
  expect removed.low <= 1_012_000 <= removed.high and removed.high - removed.low < 10_000
  expect removed.quality == :supported

  // A crawler that wasn't sampled can't be told from many lesser ones, which this cap wouldn't
  // touch.
  high_cap = summary.spread().removed_by_cap(500_000)
  expect high_cap.quality == if is_sampled { :exact } else { :thin }
  expect high_cap.low <= 500_003 <= high_cap.high
}

test "the largest counts don't overflow an estimate" {
  var summary = Summary(each(u64(0), 1, 2, 3), 1)
  for reader in ["ann", "bob", "cy"] { summary.add(reader, "news", Int.max_value() / 3) }
  n = each(1, 2, Int.max_value() / 3, Int.max_value())
  counts = summary.spread()
  for found in [counts.at_least(n), counts.exactly(n), counts.removed_by_cap(n)] {
    expect 0 <= found.low <= found.value <= found.high <= summary.visits
  }
}

test "a source that had visits has a reader, even if none of them is sampled" {
  var summary = ordinary_readers()
  for reader in ["ann", "bob", "cy"] { summary.add(reader, "recipes", 4) }
  reach = summary.spread_within(["recipes"]).reach()
  expect "{reach}" == "about 1 (1 to 12, thin support)"
}

test "a cap's range allows for a crawler that was missed by a sample of most of the readers" {
  var summary = Summary(seed, 1024)
  for reader in 0..1200 { summary.add("reader {reader}", "news") }
  summary.add(find_key(summary, "crawler ", is_sampled: false), "news", 50_000)

  removed = summary.spread().removed_by_cap(10_000)
  expect removed.low <= 40_000 <= removed.high
}

test "a cap's range holds the truth beside more visits than a float can count" {
  var summary = Summary(0, 100)
  for reader in 0..1000 { summary.add("reader {reader}", "news") }
  visits = (1 << 62) + 300
  summary.add(find_key(summary, "crawler ", is_sampled: false), "news", visits)

  removed = summary.spread().removed_by_cap(1)
  expect removed.low <= visits - 1 <= removed.high
}

// Each wording of a question has to give the same value, range, support and flag.
fn expect_segments_agree(summary: Summary, names: List<Text>) {
  group: Group = :only(names)
  others: Group = :all_but(summary.sources().filter(name => not names.has(name)))
  within = summary.spread_within(names)
  expect summary.segment_size([]) == summary.spread().reach()
  expect summary.segment_size([Condition(:all_but([]), most: 1)]) == summary.spread().exactly(1)
  for n in 1..=6 {
    expect summary.segment_size([Condition(:all_but([]), n)]) == summary.spread().at_least(n)
    expect summary.segment_size([Condition(:all_but([]), n, n)]) == summary.spread().exactly(n)
    expect summary.segment_size([Condition(group, n)]) == within.at_least(n)
    expect summary.segment_size([Condition(others, n), Condition(group, 1)]) == within.at_least(n)
    expect summary.segment_size([Condition(group, n, n)]) == within.exactly(n)
    expect summary.segment_size([Condition(group, n), Condition(others, 0, n)]) == within.exactly(n)
  }

  for name in summary.sources() + ["nowhere"] {
    here = Condition(:only([name]), fewest: 1)
    nowhere_else = Condition(:all_but([name]), most: 0)
    var one_by_one = List<Condition>()
    for other in summary.sources() {
      if other != name { one_by_one.push(Condition(:only([other]), most: 0)) }
    }

    expect summary.segment_size([here, nowhere_else]) == summary.exclusive_audience(name)
    expect summary.segment_size([nowhere_else]) == summary.exclusive_audience(name)
    expect summary.segment_size(one_by_one) == summary.exclusive_audience(name)
  }
}

test "a segment gets the same answer as a spread or an exclusive audience" (
  capacity: SmallCapacity,
  events: List<Event>,
  sites: List<Site>,
) {
  expect_segments_agree(summary_of(capacity, events), sites.map(site => "{site.name}"))
}

test "a segment gets the same answer when few visits are outside the sample" {
  var summary = ordinary_readers()
  summary.add("ann", "tiny", each(1, 2))
  expect summary.counts_of("ann") is none
  expect_segments_agree(summary, [each("news", "tiny")])
}
