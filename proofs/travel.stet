// Carries the rules through saving and loading, which is how a summary travels between sites.
part of proved

// What was saved always loads, and is still the summary of the same stream.
pub fn save_and_load(summary: Summary, stream: [Event]) -> Summary {
  proved require summary.summarizes(stream)

  claim succeeds and result.summarizes(stream) and are_same(result.sample, summary.sample)
  claim succeeds and result.seed == summary.seed and result.capacity() == summary.capacity()

  encoded = summary.to_bytes()
  spec saved = summary.to_saved()
  proof saved_form_is_faithful(saved, summary, stream)
  prove if restore(saved) returns some(restored) { are_same(restored.sample, summary.sample) }

  loaded = Summary.from_bytes(encoded)
  proof sample_is_unique(loaded.sample, summary.sample, events_of(saved.sources, saved.cutoff))
  loaded
}

// The stream that loading replays has the same summary as the one that was read.
proof fn saved_form_is_faithful(saved: Saved, summary: Summary, stream: [Event]) {
  require summary.summarizes(stream), saved.is_form_of(summary)

  spec replayed = events_of(saved.sources, saved.cutoff)

  claim saved.adds_up() and summary.summarizes(replayed)

  spec sources = saved.sources
  spec cutoff = saved.cutoff
  prove every source in sources { is_faithful(source, summary.sample, stream) } by {
    source_is_faithful(source, summary.sample, stream)
  }

  spec names = sources.map(source => source.name)
  prove every event in stream { visits_to_source(stream, event.source) > 0 }
  prove every event in stream { summary.visits_by_source.has(event.source) }
  prove every event in stream { names.has(event.source) }
  sum_by_group(stream, names, event => event.source, event => event.visits)
  prove sources.sum(source => source.visits) == names.sum(name => visits_to_source(stream, name))
  prove sources.sum(source => source.visits) == summary.visits
  prove saved.adds_up()

  replay_adds_up(sources, summary.sample, stream)
  prove every name: Text { names.has(name) or visits_to_source(stream, name) == 0 }
  prove every name: Text {
    visits_to_source(replayed, name) == visits_to_source(stream, name)
  }

  prove every hash: u64 {
    every name: Text {
      if hash < cutoff {
        true_count(replayed, hash, name) == true_count(stream, hash, name)
      }
    }
  }

  prove every hash: u64 {
    if hash < cutoff { was_seen(replayed, hash) == was_seen(stream, hash) }
  } by {
    seen_by_counts(stream, replayed, hash)
    seen_by_counts(replayed, stream, hash)
  }

  // The key at the cutoff came to some source, which then has visits to replay under that hash.
  if cutoff < hash_space {
    if stream.first_where(event => event.hash == cutoff) is some(discarded) {
      prove names.has(discarded.source)
      prove visits_from(stream, cutoff, discarded.source) > 0
      prove was_seen(replayed, cutoff)
    }
  }
}

proof fn seen_by_counts(a: [Event], b: [Event], hash: u64) {
  require every name: Text { true_count(a, hash, name) == true_count(b, hash, name) }

  claim if was_seen(a, hash) { was_seen(b, hash) }

  if a.first_where(event => event.hash == hash) is some(event) {
    prove true_count(a, hash, event.source) > 0
  }
}

// The visits to a source by the keys at or above a cutoff.
spec fn visits_from(stream: [Event], cutoff: u64, source: Text) -> Int {
  stream.sum(event => if event.hash >= cutoff and event.source == source {
    event.visits
  } else {
    0
  })
}

// The saved source has the stream's true counts below the cutoff, and its true total above.
spec fn is_faithful(source: SavedSource, sample: Sample, stream: [Event]) -> Bool {
  source.adds_up(sample.cutoff)
    and source.visits == visits_to_source(stream, source.name)
    and source.unsampled() == visits_from(stream, sample.cutoff, source.name)
    and every hash: u64 {
      if hash < sample.cutoff {
        source.sampled.sum(pair => if pair.0 == hash { Int(pair.1) } else { 0 })
          == true_count(stream, hash, source.name)
      }
    }
}

proof fn source_is_faithful(source: SavedSource, sample: Sample, stream: [Event]) {
  require is_sample_of(sample, stream), source.lists(sample.keys.entries())
  require source.visits == visits_to_source(stream, source.name)

  claim is_faithful(source, sample, stream)

  spec entries = sample.keys.entries()
  spec name = source.name
  spec hashes = entries.map(entry => entry.key)
  spec pairs = source.sampled.map(pair => (u64(pair.0), Int(pair.1)))
  prove every entry in entries { sample.keys.has(entry.key) }
  prove every pair in pairs { pair.0 < sample.cutoff }
  prove every pair in source.sampled { pair.0 < sample.cutoff }

  prove every entry in entries {
    count_in(sample.keys, entry.key, name) == true_count(stream, entry.key, name)
  }

  prove every entry in entries {
    count_of(entry.value, name) == true_count(stream, entry.key, name)
  }

  prove every event in stream { sample.keys.has(event.hash) == (event.hash < sample.cutoff) }
  prove every event in stream { hashes.has(event.hash) == (event.hash < sample.cutoff) }
  sum_by_group(
    stream,
    hashes,
    event => event.hash,
    event => if event.source == name { event.visits } else { 0 },
  )
  listed_sum(source, entries, _ => true)
  prove entries.sum(entry => count_of(entry.value, name))
    == hashes.sum(hash => true_count(stream, hash, name))
  spec below = stream.sum(event => if event.hash < sample.cutoff and event.source == name {
    event.visits
  } else {
    0
  })

  prove source.sampled.sum(pair => pair.1) == entries.sum(entry => count_of(entry.value, name))
  prove hashes.sum(hash => true_count(stream, hash, name)) == below
  prove visits_to_source(stream, name) == below + visits_from(stream, sample.cutoff, name)
  prove source.unsampled() == visits_from(stream, sample.cutoff, name)

  prove every hash: u64 {
    source.sampled.sum(pair => if pair.0 == hash { Int(pair.1) } else { 0 })
      == count_in(sample.keys, hash, name)
  } by {
    listed_sum(source, entries, key => key == hash)
    one_entry_sum(sample, hash, name)
  }
}

proof fn one_entry_sum(sample: Sample, hash: u64, source: Text) {
  spec entries = sample.keys.entries()

  claim entries.sum(entry => if entry.key == hash { count_of(entry.value, source) } else { 0 })
    == count_in(sample.keys, hash, source)
}

proof fn listed_sum(
  source: SavedSource,
  entries: [sorted.Entry<u64, Counts>],
  is_counted: fn(u64) -> Bool,
) {
  require source.lists(entries)

  claim source.sampled.sum(pair => if is_counted(pair.0) { Int(pair.1) } else { 0 })
    == entries.sum(entry => if is_counted(entry.key) {
      count_of(entry.value, source.name)
    } else {
      0
    })

  spec listed = entries.filter(entry => entry.value.has(source.name))
  spec pairs = source.sampled.map(pair => (u64(pair.0), Int(pair.1)))
  prove pairs.sum(pair => if is_counted(pair.0) { pair.1 } else { 0 })
    == listed.sum(entry => if is_counted(entry.key) {
      count_of(entry.value, source.name)
    } else {
      0
    })
}

// Replaying faithful sources gives each of them the counts and the total that the stream did.
proof fn replay_adds_up(sources: [SavedSource], sample: Sample, stream: [Event]) {
  require sources.all_distinct(source => source.name)
  require every source in sources { is_faithful(source, sample, stream) }

  spec replayed = events_of(sources, sample.cutoff)
  spec names = sources.map(source => source.name)

  claim replayed.sum(event => event.visits) == sources.sum(source => source.visits)
  claim every name: Text {
    visits_to_source(replayed, name)
      == if names.has(name) { visits_to_source(stream, name) } else { 0 }
  }

  claim every hash: u64 {
    every name: Text {
      if hash < sample.cutoff {
        true_count(replayed, hash, name)
          == if names.has(name) { true_count(stream, hash, name) } else { 0 }
      }
    }
  }

  claim if sources.any(source => source.unsampled() > 0) { was_seen(replayed, sample.cutoff) }

  if sources.last() is some(last) {
    spec earlier = sources[..sources.size - 1]
    replay_adds_up(earlier, sample, stream)
    events_add_up(last, sample.cutoff)
    prove replayed == events_of(earlier, sample.cutoff) + last.events(sample.cutoff)
    prove every name: Text {
      names.has(name) == (name == last.name or earlier.map(source => source.name).has(name))
    }

    prove not earlier.map(source => source.name).has(last.name)
    prove every hash: u64 {
      every name: Text {
        if hash < sample.cutoff {
          true_count(last.events(sample.cutoff), hash, name)
            == if name == last.name {
              last.sampled.sum(pair => if pair.0 == hash { Int(pair.1) } else { 0 })
            } else {
              0
            }
        }
      }
    }
  }
}
