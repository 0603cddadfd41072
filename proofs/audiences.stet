// Ties an exclusive audience to the truth about the stream that was read.
part of proved

spec fn came_only_to(stream: [Event], key: u64, source: Text) -> Bool {
  every event in stream { event.hash != key or event.source == source }
}

pub proof fn exclusive_audience_is_honest(
  summary: Summary,
  stream: [Event],
  keys: [u64],
  source: Text,
) {
  require summary.summarizes(stream), are_keys_of(keys, stream)

  spec cutoff = summary.sample.cutoff

  claim if summary.exclusive_audience(source) returns found {
    is_honest(found, keys, cutoff, key => if came_only_to(stream, key, source) { 1 } else { 0 })
      and found.high <= visits_to_source(stream, source)
  }

  spec entries = summary.sample.keys.entries()
  spec sampled = keys.count(key => key < cutoff and came_only_to(stream, key, source))
  spec room = keys.sum(key => if key < cutoff { 0 } else { true_count(stream, key, source) })
  sample_has_first_keys(summary.sample, stream, keys)
  prove every entry in entries {
    (entry.value.has(source) and entry.value.size == 1) == came_only_to(stream, entry.key, source)
  } by {
    one_source_means_exclusive(summary.sample, stream, entry.key, entry.value, source)
  }

  prove entries.count(entry => entry.value.has(source) and entry.value.size == 1)
    == entries.map(entry => entry.key).count(key => came_only_to(stream, key, source))
  prove entries.count(entry => entry.value.has(source) and entry.value.size == 1) == sampled

  source_adds_up(summary.sample, stream, keys, source)
  prove every key in keys {
    if came_only_to(stream, key, source) { true_count(stream, key, source) >= 1 }
  }

  prove keys.count(key => came_only_to(stream, key, source)) <= sampled + room
  prove sampled + room <= visits_to_source(stream, source)
  prove if keys.all(key => key < cutoff) { room == 0 }
  prove keys.sum(key => true_count(stream, key, source))
    == room + keys.sum(key => if key < cutoff { true_count(stream, key, source) } else { 0 })
  prove count_of(summary.visits_by_source, source)
      - entries.sum(entry => count_of(entry.value, source))
    == room

  // If this source has all the visits outside the sample, the keys there came to no other.
  spec outside = keys.sum(key => if key < cutoff { 0 } else { visits_by_key(stream, key) })
  spec least = if room > 0 and room == outside { 1 } else { 0 }
  sample_adds_up(summary.sample, stream, keys)
  prove summary.visits - entries.sum(entry => total_of(entry.value)) == outside
  if least == 1 { someone_is_exclusive(stream, keys, cutoff, source) }
  prove keys.count(key => came_only_to(stream, key, source)) >= sampled + least
  if summary.exclusive_audience(source) returns found {
    prove found.support == sampled
    prove scales_up(found, sampled, least, room, cutoff)
  }
}

proof fn someone_is_exclusive(stream: [Event], keys: [u64], cutoff: u64, source: Text) {
  require 0
    < keys.sum(key => if key < cutoff { 0 } else { true_count(stream, key, source) })
    == keys.sum(key => if key < cutoff { 0 } else { visits_by_key(stream, key) })

  claim keys.count(key => came_only_to(stream, key, source))
    > keys.count(key => key < cutoff and came_only_to(stream, key, source))

  prove every key in keys { key < cutoff or came_only_to(stream, key, source) }
}

proof fn one_source_means_exclusive(
  sample: Sample,
  stream: [Event],
  key: u64,
  counts: Counts,
  source: Text,
) {
  require is_sample_of(sample, stream), identical(sample.keys.get(key), some(counts))

  claim (counts.has(source) and counts.size == 1) == came_only_to(stream, key, source)

  prove sample.keys.has(key) and was_seen(stream, key) and are_positive(counts)

  prove every event in stream {
    if event.hash == key { counts.has(event.source) }
  }

  if came_only_to(stream, key, source) { prove counts.has(source) }
}
