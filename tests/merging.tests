// Merging summaries, whether their capacities are the same or not.
import reach { Mismatch, Summary, TooManyVisits }
import ./examples { news_and_sport, seed, sport_site, visited }
import ./streams { Event, SmallCapacity, summary_of }

test "merging equals reading it all, in any order" (
  capacity: SmallCapacity,
  first: List<Event>,
  second: List<Event>,
) {
  var merged = summary_of(capacity, first)
  merged.merge(summary_of(capacity + each(0, 3), second))
  expect merged == summary_of(capacity, first + second)
  expect merged == summary_of(capacity, (first + second).reversed())
}

test "any capacity merges, unless a key that's needed was discarded" (
  capacity: SmallCapacity,
  first: List<Event>,
  second: List<Event>,
  later: List<Event>,
) {
  together = summary_of(capacity, first + second)
  for other_capacity in 1..=13 {
    other = summary_of(other_capacity, second)
    is_needed_key_lost = second.any(event => {
      key = "reader {event.reader}"
      other.counts_of(key) is none and together.counts_of(key) is not none
    })

    var merged = summary_of(capacity, first)
    if is_needed_key_lost {
      expect merged.merge(other) fails Mismatch.smaller_capacity
      expect merged == summary_of(capacity, first)
    } else {
      merged.merge(other)
      expect merged == together and Summary.from_bytes(merged.to_bytes()) == together
      merged.merge(summary_of(capacity, later))
      expect merged == summary_of(capacity, first + second + later)
    }
  }
}

test "a summary that wouldn't merge correctly is refused" {
  var summary = Summary(seed, 8)
  summary.add("ann", "news")
  before = copy summary
  expect summary.merge(Summary(seed + 1, 8)) fails Mismatch.different_seed

  var overflowed = Summary(seed, 6)
  for reader in 0..8 { overflowed.add("reader {reader}", "sport") }
  expect summary.merge(overflowed) fails Mismatch.smaller_capacity
  expect summary == before
}

test "a summary that's merged twice has its visits counted twice" {
  var summary = news_and_sport()
  summary.merge(sport_site())
  expect summary.visits == 330_000 and summary.visits_to("sport") == 180_000
  expect summary.reach_text() == "about 150,033 (147,820 to 152,262)"
  expect "{summary.spread().at_least(3)}" == "about 40,091 (38,946 to 41,251)"
}

fn two_local_readers() -> Summary {
  var summary = Summary(seed, 2)
  summary.add("Ann", "local")
  summary.add("Cy", "local", 2)
  summary
}

fn local_site(readers: Int, capacity: Int = 1024) -> Summary {
  var summary = Summary(seed, capacity)
  for n in 149_500..149_500 + readers { summary.add("reader-{n}", "local") }
  summary
}

fn Summary.reach_text(self) -> Text { "{@spread().reach()}" }

// Merges a summary that has to be refused, and returns the message.
fn merge_refusal(edit summary: Summary, other: Summary) -> Text {
  before = summary.to_bytes()
  summary.merge(other) catch e {
    expect summary.to_bytes() == before
    return "{e}"
  }

  panic("the merge was accepted")
}

test "a summary takes in a smaller one, which is left as it was" {
  var summary = Summary(seed, 10)
  summary.add("Ann", "news", 3)
  summary.add("Bob", "news")
  small = two_local_readers()
  before = small.to_bytes()
  summary.merge(small)
  expect summary.capacity() == 10 and summary.retained() == 3
  expect summary.visits == 7 and summary.visits_to("local") == 3
  expect summary.counts_of("Ann") == Map.of_pairs([("news", 3), ("local", 1)])
  expect summary.reach_text() == "3" and "{summary.exclusive_audience("local")}" == "1"
  expect small.to_bytes() == before
}

test "after a smaller summary is loaded and merged, the receiver still has its own room" {
  var summary = Summary(seed)
  summary.merge(Summary.from_bytes(two_local_readers().to_bytes()))
  expect summary.capacity() == 16_384 and summary.reach_text() == "2"
  for n in 0..100 { summary.add("reader-{n}", "news") }
  expect summary.reach_text() == "102"
  expect Summary.from_bytes(summary.to_bytes()).reach_text() == "102"
}

test "a smaller summary's keys can push out the receiver's" {
  var summary = Summary(seed, 3)
  summary.add("Ann", "news", 3)
  summary.add("Bob", "news")
  summary.add("Di", "news", 2)
  summary.merge(two_local_readers())
  expect summary.capacity() == 3 and summary.visits == 9 and summary.retained() == 3
  expect summary.counts_of("Bob") == Map.of_pairs([("news", 1)])
  expect summary.counts_of("Cy") == Map.of_pairs([("local", 2)])
  expect summary.counts_of("Di") == Map.of_pairs([("news", 2)])
  expect summary.counts_of("Ann") is none
  expect summary.reach_text() == "about 4 (4 to 5, thin support)"
}

test "an empty summary of the least capacity changes nothing" {
  var summary = news_and_sport()
  before = summary.to_bytes()
  summary.merge(Summary(seed, 1))
  expect summary.to_bytes() == before
}

test "a network keeps its whole sample when it takes in a small site" {
  var summary = news_and_sport()
  summary.merge(local_site(900))
  expect summary.reach_text() == "about 150,345 (148,127 to 152,579)"
  expect "{summary.exclusive_audience("local")}" == "about 376 (265 to 505)"

  on_both = [visited("sport"), visited("local")]
  expect "{summary.segment_size(on_both)}" == "about 367 (257 to 495)"
}

test "a small site that takes in a network keeps its own capacity" {
  var summary = local_site(900)
  summary.merge(news_and_sport())
  expect summary.capacity() == 1024
  expect summary.reach_text() == "about 151,132 (141,718 to 160,844)"
}

test "a smaller summary is still refused for its seed, or for too many visits" {
  // These reasons come first, even if it has also discarded a key that's needed.
  var small = two_local_readers()
  if each(false, true) { small.add("Di", "local") }

  var other_seed = Summary(1, 10)
  expect merge_refusal(edit other_seed, small) == "summaries with different seeds can't be merged"
  expect other_seed.merge(small) fails Mismatch.different_seed

  var busy = Summary(seed, 10)
  busy.add("Bob", "news", 9_223_372_036_854_775_805)
  expect merge_refusal(edit busy, small)
    == "a summary can't hold more than 9223372036854775807 visits"
  expect busy.merge(small) fails TooManyVisits {}
}

test "a site that has discarded keys is refused until the receiver doesn't need them" {
  site = Summary.from_bytes(local_site(5000).to_bytes())
  var summary = Summary(seed)
  expect merge_refusal(edit summary, site)
    == "the smaller summary has discarded keys that the larger one would have to keep"
  expect summary.merge(site) fails Mismatch.smaller_capacity

  summary.merge(news_and_sport())
  summary.merge(site)

  var together = news_and_sport()
  for n in 149_500..154_500 { together.add("reader-{n}", "local") }
  expect summary.to_bytes() == together.to_bytes()
}

test "a site that samples a smaller share of its readers than the network needs more capacity" {
  var summary = news_and_sport()
  expect summary.merge(local_site(20_000)) fails Mismatch.smaller_capacity
  expect summary == news_and_sport()
  summary.merge(local_site(20_000, capacity: 4096))
  expect summary.retained() == 16_384
}
