// Adding visits to a summary. The other calls' tests are in tests/, a file to each subject.
import ./tests/examples { seed }
import ./tests/streams { Event, SmallCapacity, summary_of }

fn true_counts(events: [Event], reader: Int) -> Map<Text, Int> {
  var counts = Map<Text, Int>()
  for event in events {
    if event.reader == reader { counts.get_or_insert(event.site.name, 0) += event.visits }
  }

  counts
}

test "a key's visits are counted for each source" {
  var summary = Summary(seed)
  summary.add("ann", "sport")
  summary.add("ann", "news", 2)
  summary.add("", "news")
  expect summary.counts_of("ann") == Map.of_pairs([("news", 2), ("sport", 1)])
  expect summary.counts_of("") == Map.of_pairs([("news", 1)])
  expect summary.counts_of("bob") == Map<Text, Int>()
  expect summary.sources() == ["news", "sport"] and summary.retained() == 2
  expect summary.visits == 4 and summary.visits_to("news") == 3 and summary.visits_to("food") == 0
}

test "a key's counts are exact or unknown" (capacity: SmallCapacity, events: List<Event>) {
  summary = summary_of(capacity, events)
  expect summary.retained() == min(capacity, Set.of(events.map(event => event.reader)).size)

  var found = 0
  for reader in 0..16 {
    counts = summary.counts_of("reader {reader}") else continue
    expect counts == true_counts(events, reader)
    if not counts.is_empty() { found += 1 }
  }

  expect found == summary.retained()
}

test "visits that don't fit are refused, and change nothing" {
  var summary = Summary(seed)
  summary.add("ann", "news", Int.max_value())
  before = copy summary
  expect summary.add("bob", "sport") fails TooManyVisits {}
  expect summary.merge(before) fails TooManyVisits {}
  expect summary == before
}

// The numbers come from another implementation of SipHash-2-4.
test "the choice of keys never changes" {
  expect hash_of("ann", 0) == 0x19637440864a18a9
  expect hash_of("a reader with a longer id", 2027) == 0x74985612f5c436ce
}
