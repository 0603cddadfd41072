// Turns a summary into bytes and back, so that it can be kept, or sent to be merged.
part of reach

pub type Unreadable = damaged | unknown_format | inconsistent

Unreadable is Shown {
  fn text(self) -> Text {
    match self {
      :damaged => "the bytes aren't a summary, or were damaged"
      :unknown_format => "the summary is in a format that this version can't read"
      :inconsistent => "the summary's counts contradict each other"
    }
  }
}

data Saved is Bytes { seed: u64, capacity: Capacity, cutoff: Cutoff, sources: List<SavedSource> }

// `visits` is by all keys, and `sampled` has those of each hash in the sample.
data SavedSource { name: Text, visits: Visits, sampled: List<(Hash, Visits)> }

const checksum_size = 4

// Equal summaries give the same bytes, in whatever order they were read and merged.
pub fn Summary.to_bytes(self) -> List<u8> {
  var sources = Map.of(@sources(), name => {
    (name, SavedSource { name, visits: @visits_to(name), sampled: [] })
  })

  for (hash, counts) in @sample.keys.pairs() {
    for name, visits in counts { sources[name].sampled.push((hash, visits)) }
  }

  encode(Saved {
    seed: @seed,
    capacity: @capacity(),
    cutoff: @sample.cutoff,
    sources: sources.values(),
  })
}

// Reads what `to_bytes` wrote. The summary can then be added to and merged like any other.
pub fn Summary.from_bytes(encoded: [u8]) -> Summary fails Unreadable {
  restore(decode(encoded)) else fail Unreadable.inconsistent
}

// Without a checksum, one flipped bit would read as a different count.
fn encode(saved: Saved) -> List<u8> {
  var encoded = bytes.encode(saved)
  encoded.put_le32(crc.crc32(0, encoded))
  encoded
}

fn decode(encoded: [u8]) -> Saved {
  end = encoded.size - checksum_size
  if end < 1 or encoded.le32(end) != crc.crc32(0, encoded[..end]) { fail Unreadable.damaged }
  bytes.try_decode<Saved>(encoded[..end]) else fail Unreadable.unknown_format
}

// Replays the saved visits, so that a summary from outside keeps the same rules as any other.
// Returns none unless some stream could have given these counts.
fn restore(saved: Saved) -> Summary? {
  var summary = Summary(saved.seed, saved.capacity), has_unsampled_visits = false
  for source in saved.sources {
    if summary.visits_by_source.put(source.name, source.visits) is not none { return none }
    summary.visits = try summary.visits.checked_add(source.visits)

    var unsampled: Int = source.visits
    for (hash, visits) in source.sampled {
      if hash >= saved.cutoff or visits > unsampled { return none }
      unsampled -= visits
      summary.sample.add(hash, source.name, visits)
    }

    if unsampled > 0 { has_unsampled_visits = true }
  }

  // Some key had the cutoff as its hash, and didn't fit. If the sample is full, as it should be,
  // then replaying that key discards it again.
  if saved.cutoff < hash_space { summary.sample.add(saved.cutoff, "", 1) }
  if summary.sample.cutoff != saved.cutoff { return none }
  if has_unsampled_visits != (saved.cutoff < hash_space) { return none }
  summary
}
