// Turns a summary into bytes and back, so that it can be kept, or sent to be merged.
part of reach

pub type Unreadable = damaged | unknown_format | inconsistent

Unreadable is Shown {
  fn text(self) -> Text {
    match self {
      :damaged => "the bytes aren't a summary, or were damaged"
      :unknown_format => "the summary is in a format that this version can't read"
      :inconsistent => "the summary's counts contradict each other"
    }
  }
}

internal data Saved is Bytes {
  seed: u64,
  capacity: Capacity,
  cutoff: Cutoff,
  sources: List<SavedSource>,
}

// `visits` is by all keys, and `sampled` has those of each hash in the sample.
internal data SavedSource { name: Text, visits: Visits, sampled: List<(Hash, Visits)> }

const checksum_size = 4

// Equal summaries give the same bytes, in whatever order they were read and merged.
pub fn Summary.to_bytes(self) -> List<u8> { encode(@to_saved()) }

internal fn Summary.to_saved(self) -> Saved {
  claim result.is_form_of(self)

  spec entries = @sample.keys.entries()
  var sources = Map.of(@sources(), name => {
    (name, SavedSource { name, visits: @visits_to(name), sampled: [] })
  })

  for at, entry in @sample.keys.iter() {
    invariant _rest.is_valid() and not _rest.is_reversed()
    invariant at <= entries.size and identical(_rest.entries(), entries[at..])
    invariant every name: Text { sources.has(name) == @visits_by_source.has(name) }
    invariant every name, source in sources {
      source.name == name
        and source.visits == count_of(@visits_by_source, name)
        and source.lists(entries[..at])
    }

    list_key(edit sources, entry.key, entry.value)
  }

  Saved { seed: @seed, capacity: @capacity(), cutoff: @sample.cutoff, sources: sources.values() }
}

// Adds a key to the list of each source that it came to.
fn list_key(edit sources: Map<Text, SavedSource>, hash: Hash, counts: Counts) {
  claim every name: Text { sources.has(name) == (old sources).has(name) }
  claim every name, source in sources {
    (old sources).get(name) is some(was) and source.is_after_listing(was, hash, counts.get(name))
  }

  for name, visits in counts {
    invariant every other: Text { sources.has(other) == (old sources).has(other) }
    invariant every other, source in sources {
      (old sources).get(other) is some(was)
        and source.is_after_listing(
          was,
          hash,
          if _rest.has(other) { none } else { counts.get(other) },
        )
    }

    sources[name].sampled.push((hash, visits))
  }
}

// Reads what `to_bytes` wrote. The summary can then be added to and merged like any other.
pub fn Summary.from_bytes(encoded: [u8]) -> Summary fails Unreadable {
  // Whoever wrote the bytes, what's loaded is the summary of some stream.
  claim if succeeds {
    decode(encoded) returns saved and result.summarizes(events_of(saved.sources, saved.cutoff))
  }

  saved = decode(encoded)
  summary = restore(saved) else fail Unreadable.inconsistent

  // It ends at another cutoff if it has too many keys, or discarded one while it had room.
  if summary.sample.cutoff != saved.cutoff { fail Unreadable.inconsistent }
  summary
}

// Without a checksum, one flipped bit would read as a different count.
fn encode(saved: Saved) -> List<u8> {
  claim is_encoding(result, saved)

  var encoded = bytes.encode(saved)
  encoded.put_le32(crc.crc32(0, encoded))
  encoded
}

fn decode(encoded: [u8]) -> Saved {
  claim every saved: Saved {
    if is_encoding(encoded, saved) { succeeds and identical(result, saved) }
  }

  end = encoded.size - checksum_size
  if end < 1 or encoded.le32(end) != crc.crc32(0, encoded[..end]) { fail Unreadable.damaged }
  bytes.try_decode<Saved>(encoded[..end]) else fail Unreadable.unknown_format
}

// Replays the saved visits, so that a summary from outside keeps the same rules as any other.
// Returns none if the totals contradict the counts.
internal fn restore(saved: Saved) -> Summary? {
  claim (result is not none) == saved.adds_up()
  claim if result is some(summary) {
    summary.seed == saved.seed
      and summary.capacity() == saved.capacity
      and summary.summarizes(events_of(saved.sources, saved.cutoff))
  }

  var summary = Summary(saved.seed, saved.capacity)
  for at, source in saved.sources {
    invariant summary.seed == saved.seed and summary.capacity() == saved.capacity
    invariant summary.summarizes(events_of(saved.sources[..at], saved.cutoff))
    invariant summary.visits == saved.sources[..at].sum(done => done.visits)
    invariant every name: Text {
      summary.visits_by_source.has(name) == saved.sources[..at].any(done => done.name == name)
    }

    invariant saved.sources[..at].all_distinct(done => done.name)
    invariant every done in saved.sources[..at] { done.adds_up(saved.cutoff) }

    spec before = events_of(saved.sources[..at], saved.cutoff)
    prove events_of(saved.sources[..at + 1], saved.cutoff) == before + source.events(saved.cutoff)
    if summary.visits_by_source.put(source.name, source.visits) is not none { return none }
    summary.visits = try summary.visits.checked_add(source.visits)
    if not replay(edit summary.sample, source, saved.cutoff, proof_only(before)) { return none }
    proof events_add_up(source, saved.cutoff)
  }

  summary
}

// Adds one source's visits to the sample. Returns false if they don't add up.
fn replay(
  edit into: Sample,
  source: SavedSource,
  cutoff: Cutoff,
  before: ProofOnly<List<stream.Event>>,
) -> Bool {
  proved require is_sample_of(into, before)

  claim result == source.adds_up(cutoff) and into.capacity == old into.capacity
  claim if result { is_sample_of(into, before + source.events(cutoff)) }

  var unsampled: Int = source.visits
  for at, (hash, visits) in source.sampled {
    invariant 0 <= unsampled == source.visits - source.sampled[..at].sum(pair => pair.1)

    // So far it's the sample of the earlier sources, and of this one's keys that are done.
    invariant is_sample_of(into, before + source.sampled_events()[..at])

    if hash >= cutoff or visits > unsampled { return false }
    unsampled -= visits
    spec earlier = into
    into.add(hash, source.name, visits)
    proof adding_is_exact(
      earlier,
      before + source.sampled_events()[..at],
      source.sampled_events()[at],
      into,
    )
  }

  // Some key had the cutoff as its hash, and didn't fit. It stands in for all those that didn't.
  if unsampled == 0 { return true }
  if cutoff == hash_space { return false }
  spec earlier = into
  into.add(cutoff, source.name, unsampled)
  proof adding_is_exact(
    earlier,
    before + source.sampled_events(),
    stream.Event { hash: cutoff, source: source.name, visits: unsampled },
    into,
  )
  true
}

// The claims are written in terms of these definitions, which are never compiled.

spec fn is_encoding(encoded: [u8], saved: Saved) -> Bool {
  end = encoded.size - checksum_size
  end >= 1
    and bytes.spells(encoded[..end], saved)
    and encoded.le32(end) == crc.crc32_of(0, encoded[..end])
}

internal spec fn Saved.is_form_of(self, summary: Summary) -> Bool {
  @seed == summary.seed
    and @capacity == summary.sample.capacity
    and @cutoff == summary.sample.cutoff
    and @sources.all_distinct(source => source.name)
    and (every name: Text {
      @sources.any(source => source.name == name) == summary.visits_by_source.has(name)
    })
    and every source in @sources {
      source.visits == count_of(summary.visits_by_source, source.name)
        and source.lists(summary.sample.keys.entries())
    }
}

// It has each of these keys that came to it, with its count, and no others.
internal spec fn SavedSource.lists(self, entries: [sorted.Entry<u64, Counts>]) -> Bool {
  @sampled.map(pair => (u64(pair.0), Int(pair.1)))
    == entries
      .filter(entry => entry.value.has(@name))
      .map(entry => (entry.key, count_of(entry.value, @name)))
}

spec fn SavedSource.is_after_listing(self, before: SavedSource, hash: u64, count: Int?) -> Bool {
  @name == before.name
    and @visits == before.visits
    and @sampled
      == if count is some(visits) { before.sampled + [(hash, visits)] } else { before.sampled }
}

internal spec fn Saved.adds_up(self) -> Bool {
  @sources.all_distinct(source => source.name)
    and @sources.sum(source => source.visits) <= Int.max_value()
    and every source in @sources { source.adds_up(@cutoff) }
}

// Its sampled keys are below the cutoff, and it only has other visits if a key was discarded.
internal spec fn SavedSource.adds_up(self, cutoff: Cutoff) -> Bool {
  (every pair in @sampled { pair.0 < cutoff })
    and (@unsampled() == 0 or (@unsampled() > 0 and cutoff < hash_space))
}

internal spec fn SavedSource.unsampled(self) -> Int { @visits - @sampled.sum(pair => pair.1) }

// The stream that loading replays.
internal spec fn events_of(sources: [SavedSource], cutoff: Cutoff) -> [stream.Event] {
  sources.flat_map(source => source.events(cutoff))
}

internal spec fn SavedSource.events(self, cutoff: Cutoff) -> [stream.Event] {
  if @unsampled() <= 0 or cutoff == hash_space { return @sampled_events() }
  @sampled_events() + [stream.Event { hash: cutoff, source: @name, visits: @unsampled() }]
}

internal spec fn SavedSource.sampled_events(self) -> [stream.Event] {
  @sampled.map(pair => stream.Event { hash: pair.0, source: @name, visits: pair.1 })
}

internal proof fn events_add_up(source: SavedSource, cutoff: Cutoff) {
  require source.adds_up(cutoff)

  claim source.events(cutoff).sum(event => event.visits) == source.visits
  claim every name: Text {
    visits_to_source(source.events(cutoff), name)
      == if name == source.name { Int(source.visits) } else { 0 }
  }
}
