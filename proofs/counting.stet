// Lemmas that add up a stream's visits by key or by source.
part of proved

// Adding up some groups of events, one group at a time, counts each of their events once.
proof fn sum_by_group<K: Equal + Exact>(
  stream: [Event],
  groups: [K],
  group_of: fn(Event) -> K,
  amount: fn(Event) -> Int,
) {
  require groups.all_distinct(group => group)

  claim groups.sum(group => stream.sum(event => if group_of(event) == group {
    amount(event)
  } else {
    0
  })) == stream.sum(event => if groups.has(group_of(event)) { amount(event) } else { 0 })

  if groups.size > 0 {
    sum_by_group(stream, groups[..groups.size - 1], group_of, amount)
  }
}

// Counts that are right for each source are right for all of them together.
proof fn counts_add_up(counts: Counts, stream: [Event]) {
  require every source: Text { count_of(counts, source) == visits_to_source(stream, source) }

  claim total_of(counts) == stream.sum(event => event.visits)

  spec names = counts.entry_list().map(entry => entry.key)
  sum_by_group(stream, names, event => event.source, event => event.visits)
  prove every event in stream { visits_to_source(stream, event.source) > 0 }
  prove every event in stream { names.has(event.source) }
  prove every entry in counts.entry_list() { entry.value == visits_to_source(stream, entry.key) }
}

proof fn counts_add_up_within(counts: Counts, stream: [Event], sources: [Text]) {
  require every source: Text { count_of(counts, source) == visits_to_source(stream, source) }

  claim total_within(counts, sources) == visits_to(stream, sources).sum(event => event.visits)

  spec names = counts.entry_list().map(entry => entry.key)
  spec chosen = visits_to(stream, sources)
  sum_by_group(chosen, names, event => event.source, event => event.visits)
  prove every event in stream { visits_to_source(stream, event.source) > 0 }
  prove every event in chosen { names.has(event.source) }
  prove every name: Text {
    visits_to_source(chosen, name)
      == if sources.has(name) { visits_to_source(stream, name) } else { 0 }
  }

  prove every entry in counts.entry_list() { entry.value == visits_to_source(stream, entry.key) }
  prove total_within(counts, sources) == names.sum(name => visits_to_source(chosen, name))
}

// The keys' visits add up to those of the stream.
proof fn keys_add_up(stream: [Event], keys: [u64]) {
  require keys.strictly_sorted((a, b) => a < b), every event in stream { keys.has(event.hash) }

  claim keys.sum(key => visits_by_key(stream, key)) == stream.sum(event => event.visits)

  sum_by_group(stream, keys, event => event.hash, event => event.visits)
}

// The sample has the first of the stream's keys.
proof fn sample_has_first_keys(sample: Sample, stream: [Event], keys: [u64]) {
  require is_sample_of(sample, stream), are_keys_of(keys, stream)

  claim identical(
    sample.keys.entries().map(entry => entry.key),
    keys.filter(key => key < sample.cutoff),
  )

  spec held = sample.keys.entries().map(entry => entry.key)
  spec below = keys.filter(key => key < sample.cutoff)
  prove every entry in sample.keys.entries() { sample.keys.has(entry.key) }
  prove every key in held { below.has(key) }
  prove every key in below { sample.keys.has(key) }
  prove every key in below { held.has(key) }
  same_members_sorted(held, below, (a, b) => a < b)
}

// A sampled key's counts are those of its own part of the stream.
proof fn entry_is_exact(sample: Sample, stream: [Event], hash: u64, counts: Counts) {
  require is_sample_of(sample, stream), identical(sample.keys.get(hash), some(counts))

  claim every source: Text {
    count_of(counts, source) == visits_to_source(stream.filter(event => event.hash == hash), source)
  }

  prove every source: Text {
    count_in(sample.keys, hash, source) == true_count(stream, hash, source)
  }
}

// A source's visits are those that the sample holds, and those of the keys outside it.
proof fn source_adds_up(sample: Sample, stream: [Event], keys: [u64], source: Text) {
  require is_sample_of(sample, stream), are_keys_of(keys, stream)

  claim visits_to_source(stream, source) == keys.sum(key => true_count(stream, key, source))
  claim sample.keys.entries().sum(entry => count_of(entry.value, source))
    == keys.sum(key => if key < sample.cutoff { true_count(stream, key, source) } else { 0 })

  spec entries = sample.keys.entries()
  prove every event in stream { was_seen(stream, event.hash) }
  sum_by_group(
    stream,
    keys,
    event => event.hash,
    event => if event.source == source { event.visits } else { 0 },
  )
  sample_has_first_keys(sample, stream, keys)
  prove every entry in entries {
    count_in(sample.keys, entry.key, source) == true_count(stream, entry.key, source)
  }

  prove every entry in entries {
    count_of(entry.value, source) == true_count(stream, entry.key, source)
  }

  prove entries.sum(entry => count_of(entry.value, source))
    == entries.map(entry => entry.key).sum(key => true_count(stream, key, source))
}

// The stream's visits are those that the sample holds, and those of the keys outside it.
proof fn sample_adds_up(sample: Sample, stream: [Event], keys: [u64]) {
  require is_sample_of(sample, stream), are_keys_of(keys, stream)

  spec entries = sample.keys.entries()

  claim stream.sum(event => event.visits) - entries.sum(entry => total_of(entry.value))
    == keys.sum(key => if key < sample.cutoff { 0 } else { visits_by_key(stream, key) })

  keys_add_up(stream, keys)
  sample_has_first_keys(sample, stream, keys)
  prove every entry in entries { total_of(entry.value) == visits_by_key(stream, entry.key) } by {
    entry_is_exact(sample, stream, entry.key, entry.value)
    counts_add_up(entry.value, stream.filter(event => event.hash == entry.key))
  }

  prove entries.sum(entry => total_of(entry.value))
    == entries.map(entry => entry.key).sum(key => visits_by_key(stream, key))
}
