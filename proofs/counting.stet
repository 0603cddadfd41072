// The general lemmas, which add up a stream's visits by key or by source.
part of proved

// The list has each key that was seen, once. Every stream has just one such list.
spec fn are_keys_of(keys: [u64], stream: [Event]) -> Bool {
  keys.strictly_sorted((a, b) => a < b)
    and every key: u64 { keys.has(key) == was_seen(stream, key) }
}

spec fn key_visits_where(stream: [Event], key: u64, is_counted: fn(Text) -> Bool) -> Int {
  stream.sum(event => if event.hash == key and is_counted(event.source) { event.visits } else { 0 })
}

// The counts are the visits to each source by the keys that aren't below the cutoff.
spec fn are_unsampled(counts: Counts, stream: [Event], cutoff: u64) -> Bool {
  every source: Text {
    count_of(counts, source)
      == visits_to_source(stream.filter(event => event.hash >= cutoff), source)
  }
}

// Adding up some groups of events, one group at a time, counts each of their events once.
proof fn sum_by_group<K: Equal + Exact>(
  stream: [Event],
  groups: [K],
  group_of: fn(Event) -> K,
  amount: fn(Event) -> Int,
) {
  require groups.all_distinct(group => group)

  claim groups.sum(group => stream.sum(event => if group_of(event) == group {
    amount(event)
  } else {
    0
  })) == stream.sum(event => if groups.has(group_of(event)) { amount(event) } else { 0 })

  if groups.size > 0 {
    sum_by_group(stream, groups[..groups.size - 1], group_of, amount)
  }
}

// Counts that are right for each source are right for any of the sources together.
proof fn counts_add_up_where(counts: Counts, stream: [Event], is_counted: fn(Text) -> Bool) {
  require every source: Text { count_of(counts, source) == visits_to_source(stream, source) }

  claim total_where(counts, is_counted)
    == stream.sum(event => if is_counted(event.source) { event.visits } else { 0 })

  spec names = counts.entry_list().map(entry => entry.key)
  sum_by_group(
    stream,
    names,
    event => event.source,
    event => if is_counted(event.source) { event.visits } else { 0 },
  )
  prove every event in stream { visits_to_source(stream, event.source) > 0 }
  prove every event in stream { names.has(event.source) }
  prove every entry in counts.entry_list() { entry.value == visits_to_source(stream, entry.key) }
  prove every name in names {
    stream.sum(event => if event.source == name and is_counted(event.source) {
      event.visits
    } else {
      0
    }) == if is_counted(name) { visits_to_source(stream, name) } else { 0 }
  } by {
    cases is_counted(name)
  }

  prove total_where(counts, is_counted)
    == names.sum(name => if is_counted(name) { visits_to_source(stream, name) } else { 0 })
}

// The keys' visits add up to those of the stream.
proof fn keys_add_up(stream: [Event], keys: [u64]) {
  require keys.strictly_sorted((a, b) => a < b), every event in stream { keys.has(event.hash) }

  claim keys.sum(key => visits_by_key(stream, key)) == stream.sum(event => event.visits)

  sum_by_group(stream, keys, event => event.hash, event => event.visits)
}

// The sample has the first of the stream's keys.
proof fn sample_has_first_keys(sample: Sample, stream: [Event], keys: [u64]) {
  require is_sample_of(sample, stream), are_keys_of(keys, stream)

  claim identical(
    sample.keys.entries().map(entry => entry.key),
    keys.filter(key => key < sample.cutoff),
  )

  spec held = sample.keys.entries().map(entry => entry.key)
  spec below = keys.filter(key => key < sample.cutoff)
  prove every entry in sample.keys.entries() { sample.keys.has(entry.key) }
  prove every key in held { below.has(key) }
  prove every key in below { sample.keys.has(key) }
  prove every key in below { held.has(key) }
  same_members_sorted(held, below, (a, b) => a < b)
}

// A sampled key's counts are those of its own part of the stream.
proof fn entry_is_exact(sample: Sample, stream: [Event], hash: u64, counts: Counts) {
  require is_sample_of(sample, stream), identical(sample.keys.get(hash), some(counts))

  claim every source: Text {
    count_of(counts, source) == visits_to_source(stream.filter(event => event.hash == hash), source)
  }

  prove every source: Text {
    count_in(sample.keys, hash, source) == true_count(stream, hash, source)
  }
}

// A source's visits are those that the sample holds, and those of the keys outside it.
proof fn source_adds_up(sample: Sample, stream: [Event], keys: [u64], source: Text) {
  require is_sample_of(sample, stream), are_keys_of(keys, stream)

  claim visits_to_source(stream, source) == keys.sum(key => true_count(stream, key, source))
  claim sample.keys.entries().sum(entry => count_of(entry.value, source))
    == keys.sum(key => if key < sample.cutoff { true_count(stream, key, source) } else { 0 })

  spec entries = sample.keys.entries()
  prove every event in stream { was_seen(stream, event.hash) }
  sum_by_group(
    stream,
    keys,
    event => event.hash,
    event => if event.source == source { event.visits } else { 0 },
  )
  sample_has_first_keys(sample, stream, keys)
  prove every entry in entries {
    count_in(sample.keys, entry.key, source) == true_count(stream, entry.key, source)
  }

  prove every entry in entries {
    count_of(entry.value, source) == true_count(stream, entry.key, source)
  }

  prove entries.sum(entry => count_of(entry.value, source))
    == entries.map(entry => entry.key).sum(key => true_count(stream, key, source))
}

// The stream's visits are those that the sample holds, and those of the keys outside it.
proof fn sample_adds_up(sample: Sample, stream: [Event], keys: [u64]) {
  require is_sample_of(sample, stream), are_keys_of(keys, stream)

  spec entries = sample.keys.entries()

  claim stream.sum(event => event.visits) - entries.sum(entry => total_of(entry.value))
    == keys.sum(key => if key < sample.cutoff { 0 } else { visits_by_key(stream, key) })

  keys_add_up(stream, keys)
  sample_has_first_keys(sample, stream, keys)
  prove every entry in entries { total_of(entry.value) == visits_by_key(stream, entry.key) } by {
    entry_is_exact(sample, stream, entry.key, entry.value)
    counts_add_up_where(entry.value, stream.filter(event => event.hash == entry.key), _ => true)
  }

  prove entries.sum(entry => total_of(entry.value))
    == entries.map(entry => entry.key).sum(key => visits_by_key(stream, key))
}

// What a summary works out as the visits outside its sample are the true ones.
proof fn unsampled_by_source_is_true(summary: Summary, stream: [Event], keys: [u64]) {
  require summary.summarizes(stream), are_keys_of(keys, stream)

  spec cutoff = summary.sample.cutoff

  claim if summary.unsampled_by_source() returns outside { are_unsampled(outside, stream, cutoff) }

  prove every source: Text {
    visits_to_source(stream, source)
        - summary.sample.keys.entries().sum(entry => count_of(entry.value, source))
      == visits_to_source(stream.filter(event => event.hash >= cutoff), source)
  } by {
    source_adds_up(summary.sample, stream, keys, source)
    rest_adds_up(stream, keys, cutoff, name => name == source)
    prove keys.sum(key => true_count(stream, key, source))
      == keys.sum(key => if key < cutoff { true_count(stream, key, source) } else { 0 })
        + keys.sum(key => if key < cutoff { 0 } else { true_count(stream, key, source) })
  }
}

// The visits outside the sample are those of the keys outside it, for any of the sources.
proof fn unsampled_by_key(
  outside: Counts,
  stream: [Event],
  keys: [u64],
  cutoff: u64,
  is_counted: fn(Text) -> Bool,
) {
  require are_keys_of(keys, stream), are_unsampled(outside, stream, cutoff)

  claim total_where(outside, is_counted)
    == keys.sum(key => if key < cutoff { 0 } else { key_visits_where(stream, key, is_counted) })

  counts_add_up_where(outside, stream.filter(event => event.hash >= cutoff), is_counted)
  rest_adds_up(stream, keys, cutoff, is_counted)
}

// The same holds of the events themselves.
proof fn rest_adds_up(stream: [Event], keys: [u64], cutoff: u64, is_counted: fn(Text) -> Bool) {
  require are_keys_of(keys, stream)

  spec rest = stream.filter(event => event.hash >= cutoff)

  claim rest.sum(event => if is_counted(event.source) { event.visits } else { 0 })
    == keys.sum(key => if key < cutoff { 0 } else { key_visits_where(stream, key, is_counted) })

  prove every event in stream { was_seen(stream, event.hash) }
  sum_by_group(
    stream,
    keys,
    event => event.hash,
    event => if event.hash >= cutoff and is_counted(event.source) { event.visits } else { 0 },
  )
  prove every key in keys {
    stream.sum(event => if event.hash == key and event.hash >= cutoff and is_counted(event.source) {
      event.visits
    } else {
      0
    }) == if key < cutoff { 0 } else { key_visits_where(stream, key, is_counted) }
  } by {
    cases key < cutoff
  }

  sum_of_rest(stream, cutoff, event => if is_counted(event.source) { event.visits } else { 0 })
  prove keys.all_distinct(key => key) and every event in stream { keys.has(event.hash) }
  prove stream.sum(event => if event.hash >= cutoff and is_counted(event.source) {
    event.visits
  } else {
    0
  })
    == keys.sum(
      key => stream.sum(
        event => if event.hash == key and event.hash >= cutoff and is_counted(event.source) {
          event.visits
        } else {
          0
        }
      )
    )
}

proof fn sum_of_rest(stream: [Event], cutoff: u64, amount: fn(Event) -> Int) {
  claim stream.filter(event => event.hash >= cutoff).sum(amount)
    == stream.sum(event => if event.hash >= cutoff { amount(event) } else { 0 })
}

// If each key that passes has at least so much, they have that many times as much together.
proof fn each_needs(keys: [u64], passes: fn(u64) -> Bool, amount: fn(u64) -> Int, fewest: Int) {
  require every key in keys {
    amount(key) >= if passes(key) { fewest } else { 0 }
  }

  claim keys.count(passes) * fewest <= keys.sum(amount)
}
