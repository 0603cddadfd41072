// With so few hashes and sources, generated streams often repeat one.
type SmallHash = u64 where it < 12
type SmallCapacity = Int where 1 <= it <= 8
type FewVisits = Int where 1 <= it <= 5
type Site = news | sport | food
data Event { hash: SmallHash, site: Site, visits: FewVisits }

fn sample_of(capacity: Capacity, events: [Event]) -> Sample {
  var sample = Sample(capacity)
  for event in events { sample.add(event.hash, event.site.name, event.visits) }
  sample
}

// The model counts everything, and only then keeps the smallest hashes.
fn expect_model(sample: Sample, events: [Event]) {
  hashes = Set.of(events.map(event => u64(event.hash))).keys().sorted()
  expect sample.cutoff == (hashes.get(sample.capacity) else (1 << 63))
  expect sample.keys.keys() == hashes.first_items(sample.capacity)

  for (hash, counts) in sample.keys.pairs() {
    var expected = Map<Text, Int>()
    for event in events {
      if event.hash == hash { expected.get_or_insert(event.site.name, 0) += event.visits }
    }

    expect counts == expected
  }
}

test "it holds the smallest hashes, with exact counts" (
  capacity: SmallCapacity,
  events: List<Event>,
) {
  expect_model(sample_of(capacity, events), events)
}

test "a discarded hash doesn't return" {
  var sample = Sample(2)
  for hash in [30, 10, 20, 30, 30] { sample.add(u64(hash), "news", 1) }
  expect sample.cutoff == 30 and sample.keys.keys() == [10, 20]
}

test "the least and the greatest hash can both be kept" {
  var sample = Sample(2)
  sample.add(hash_space - 1, "news", 1)
  sample.add(0, "news", 1)
  expect sample.cutoff == hash_space and sample.keys.size == 2
}

test "merging gives the sample of all the streams together" (
  capacity: SmallCapacity,
  streams: List<(List<Event>, Bool)>,
) {
  var merged = Sample(capacity), all_events = List<Event>()
  for (events, is_larger) in streams {
    merged.merge(sample_of(if is_larger { capacity + 2 } else { capacity }, events))
    all_events.extend(events)
    expect_model(merged, all_events)
  }
}

test "reading can go on after a merge" (
  capacity: SmallCapacity,
  first: List<Event>,
  second: List<Event>,
  later: List<Event>,
) {
  var sample = sample_of(capacity, first)
  sample.merge(sample_of(capacity, second))
  for event in later { sample.add(event.hash, event.site.name, event.visits) }
  expect_model(sample, first + second + later)
}

test "a key that one side discarded isn't kept with only the other's counts" {
  var full = Sample(2), sparse = Sample(2)
  for hash in [1, 2, 3] { full.add(u64(hash), "news", 1) }
  sparse.add(3, "sport", 1)
  sparse.merge(full)
  expect sparse.cutoff == 3 and sparse.keys.keys() == [1, 2]
}

test "a smaller sample that has discarded a hash needs enough others below it to fill this one" {
  var small = Sample(2), large = Sample(3)
  for hash in [10, 20, 30] { small.add(u64(hash), "local", 1) }
  expect not large.can_merge(small)

  // A hash that both have counts once, and one at the cutoff or above it doesn't count.
  for hash in [10, 30, 40] {
    large.add(u64(hash), "news", 1)
    expect not large.can_merge(small)
  }

  large.add(29, "news", 1)
  expect large.can_merge(small)
  large.merge(small)
  expect large.cutoff == 30 and large.keys.keys() == [10, 20, 29]
}
