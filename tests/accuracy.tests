// Compares the estimates with the truth over many seeds, each of which draws a different sample.
import random
import reach { Condition, Estimate, Spread, Step, Summary }

const readers = 4000
const capacity = 256
const seeds = 200

type Audience = even | long_tailed

fn visits_of(audience: Audience, reader: Int) -> Int {
  match audience {
    :even => 1 + reader % 5
    :long_tailed => readers / (reader + 1)
  }
}

// Every third reader comes only to sport. The others come to news once, and to sport after that.
fn two_sites(audience: Audience, seed: u64) -> Summary {
  var summary = Summary(seed, capacity)
  for reader in 0..readers {
    key = u64(reader).le_bytes()
    summary.add(key, if reader % 3 == 0 { "sport" } else { "news" })
    visits = visits_of(audience, reader)
    if visits > 1 { summary.add(key, "sport", visits - 1) }
  }

  summary
}

fn expect_held(estimates: [Estimate], truth: Int) {
  expect estimates.count(found => found.low <= truth <= found.high) >= seeds * 92 / 100
}

// The range usually holds the truth, and the errors don't lean one way.
fn expect_calibrated(estimates: [Estimate], truth: Int) {
  expect_held(estimates, truth)
  expect (estimates.sum(found => found.value) / seeds - truth).abs() <= truth * 4 / 100
  expect estimates.count(found => found.is_thin()) <= seeds / 20
}

test "estimates are centered on the truth, and their ranges hold it" {
  set_time_limit(120s)
  audience = each(Audience.all)
  truth = List.filled_by(readers, reader => visits_of(audience, reader))
  summaries = List.filled_by(seeds, seed => two_sites(audience, u64(seed)) catch e { panic("{e}") })
  spreads = summaries.map(summary => summary.spread())

  expect_calibrated(spreads.map(spread => spread.reach()), readers)
  expect_calibrated(spreads.map(spread => spread.exactly(1)), truth.count(n => n == 1))
  expect_calibrated(spreads.map(spread => spread.at_least(3)), truth.count(n => n >= 3))
  expect_calibrated(spreads.map(spread => spread.removed_by_cap(2)), truth.sum(n => max(n - 2, 0)))
  expect_calibrated(
    summaries.map(summary => summary.exclusive_audience("sport")),
    readers.ceil_div(3),
  )

  expect_calibrated(
    summaries.map(summary => summary.spread_within(["news"]).reach()),
    readers - readers.ceil_div(3),
  )
}

// The other site has most of the visits and a crawler, none of which may reach these estimates.
test "estimates within one source are centered on the truth for that source" {
  set_time_limit(120s)
  audience = each(Audience.all)
  truth = List.filled_by(readers, reader => visits_of(audience, reader))
  spreads = List.filled_by(seeds, seed => {
    beside_a_busier_site(truth, u64(seed)).spread_within(["news"]) catch e { panic("{e}") }
  })

  expect_calibrated(spreads.map(spread => spread.reach()), readers)
  expect_calibrated(spreads.map(spread => spread.exactly(1)), truth.count(n => n == 1))
  expect_calibrated(spreads.map(spread => spread.at_least(3)), truth.count(n => n >= 3))
  for cap in [1, 2] {
    removed = truth.sum(n => max(n - cap, 0))
    expect_calibrated(spreads.map(spread => spread.removed_by_cap(cap)), removed)
  }
}

// Half of the news readers also come to sport, and so do some others.
fn beside_a_busier_site(news_visits: [Int], seed: u64) -> Summary {
  var summary = Summary(seed, 2 * capacity)
  for reader, visits in news_visits { summary.add(u64(reader).le_bytes(), "news", visits) }
  for reader in 0..2 * readers by 2 { summary.add(u64(reader).le_bytes(), "sport", 40) }
  summary.add("crawler", "sport", 1_000_000)
  summary
}

// A range has to hold from just past the capacity to far beyond it, and even when it's thin.
test "ranges hold the truth, whatever share of the readers is sampled" {
  set_time_limit(120s)
  crowd = each(101, 103, 106, 112, 120, 135, 160, 200, 1000)
  crawlers = each(0, 1, 3, 10)
  busy = each(50_000, Int.max_value() / 11)  // A float can't hold the second exactly.
  truth = List.filled_by(crowd, reader => if reader < crawlers { busy } else { 1 + reader % 5 })
  spreads = List.filled_by(seeds, seed => spread_of(truth, u64(seed)) catch e { panic("{e}") })

  for n in [1, 3, 1000, busy / 5 * 4] {
    expect_held(spreads.map(spread => spread.at_least(n)), truth.count(visits => visits >= n))
    expect_held(spreads.map(spread => spread.exactly(n)), truth.count(visits => visits == n))
    expect_held(
      spreads.map(spread => spread.removed_by_cap(n)),
      truth.sum(visits => max(visits - n, 0)),
    )
  }
}

// When nearly every reader comes n times, the visits keep an estimate from being much too high. The
// truth is then well within the usual margin of it, however unlucky the sample.
test "an estimate that's a little too high always has the truth in its range" {
  set_time_limit(120s)
  crowd = each(200, 1000)
  n = each(1, 3)
  busier = crowd / each(25, 100)
  truth = List.filled_by(crowd, reader => if reader < busier { 2 * n } else { n })
  spreads = List.filled_by(seeds, seed => spread_of(truth, u64(seed)) catch e { panic("{e}") })
  too_high = spreads.filter(spread => spread.at_least(n).value > crowd)
  expect too_high.size >= seeds / 4

  for spread in too_high {
    expect spread.at_least(n).low <= crowd and spread.exactly(n).low <= crowd - busier
    expect spread.removed_by_cap(n).high >= busier * n
  }
}

fn spread_of(truth: [Int], seed: u64) -> Spread {
  var summary = Summary(seed, capacity: 100)
  for reader, visits in truth { summary.add(u64(reader).le_bytes(), "news", visits) }
  summary.spread()
}

// Reader number n makes n visits to "rank", so that a segment can ask for any number of readers.
fn ranked_readers(crowd: Int, seed: u64) -> Summary {
  var summary = Summary(seed, capacity: 100)
  for n in 1..=crowd { summary.add(u64(n).le_bytes(), "rank", n) }
  summary
}

fn first_readers(count: Int) -> List<Condition> {
  [Condition(:only(["rank"]), most: count) catch e { panic("{e}") }]
}

test "the ranges of segments and shares hold the truth, even near 0% and 100%" {
  set_time_limit(120s)
  crowd = each(101, 103, 106, 112, 135, 200, 1000, 4000)
  summaries =
    List.filled_by(seeds, seed => ranked_readers(crowd, u64(seed)) catch e { panic("{e}") })
  for base in [crowd, crowd / 4] {
    for part in [0, 1, 2, 7, base / 10, base / 2, base - base / 10, base - 7, base - 1, base] {
      expect_held(summaries.map(summary => summary.segment_size(first_readers(part))), part)

      truth = F64(part) / F64(base)
      shares = summaries.filter_map(each => each.share(first_readers(base), first_readers(part)))
      expect shares.count(found => found.low <= truth <= found.high) >= seeds * 92 / 100
    }
  }
}

test "an overlap and its share are centered on the truth, with ranges that aren't too wide" {
  set_time_limit(120s)
  news = [Condition(:only(["news"]), fewest: 1)]
  sport = [Condition(:only(["sport"]), fewest: 1)]
  summaries = List.filled_by(seeds, seed => two_sites(:even, u64(seed)) catch e { panic("{e}") })
  both = List.filled_by(readers, n => n).count(n => n % 3 != 0 and visits_of(:even, n) > 1)
  expect_calibrated(summaries.map(summary => summary.segment_size(news[..] + sport)), both)

  truth = F64(both) / F64(readers - readers.ceil_div(3))
  shares = summaries.filter_map(summary => summary.share(news, sport))
  var total = 0.0
  for found in shares { total += found.value }
  expect (total / F64(seeds) - truth).abs() <= 0.01
  expect shares.all(found => found.quality == :supported and found.high - found.low < 0.15)
}

// Each reader's visits, each of which is to a site that's drawn at random.
fn roaming_readers(sites: Int, visits: Int) -> List<List<Text>> {
  var rng = random.new(1), audience = List.filled(readers, List<Text>())
  for edit reader in audience {
    for _ in 0..visits { reader.push("site {rng.below(sites)}") }
  }

  audience
}

// The number of readers who have n visits to the first step's source, the first two, and so on.
fn true_totals(audience: [List<Text>], steps: [Step], n: Int) -> List<Int> {
  order = Set.of(steps.map(step => step.source))
  var gains = List.filled(steps.size, 0)
  for reader in audience {
    gains[reader.filter_map(site => order.position(site)).sorted()[n - 1]] += 1
  }

  List.filled_by(steps.size, at => gains[..at + 1].sum())
}

// The sites are of like size, so luck decides their order, and each seed has its own truth.
test "the ranges of a plan's totals hold the truth, though the sample chose the order" {
  set_time_limit(120s)
  sites = each(30, 5)
  audience = roaming_readers(sites, visits: 3)
  var held = List.filled(3, List.filled(sites, 0))
  for seed in 0..seeds {
    var summary = Summary(u64(seed), 2 * capacity)
    for reader, visited in audience {
      for site in visited { summary.add(u64(reader).le_bytes(), site) }
    }

    for n in 1..=3 {
      steps = summary.plan(summary.sources(), n)
      for at, truth in true_totals(audience, steps, n) {
        if steps[at].total.low <= truth <= steps[at].total.high { held[n - 1][at] += 1 }
      }
    }
  }

  // The first total is just the first gain, whose range doesn't allow for the choosing.
  for by_step in held {
    for count in by_step[1..] { expect count >= seeds * 92 / 100 }
  }
}
