// A smaller summary is only refused when no merge could keep the rules.
part of proved

// The seed and the total aside, a merge is refused just when the other summary has discarded a key
// that reading the streams together retains. `merge_summaries` says what any other merge gives.
pub fn merge_any_capacity(
  edit summary: Summary,
  first: [Event],
  other: Summary,
  second: [Event],
  together: Summary,
) {
  proved require summary.summarizes(first),
    other.summarizes(second),
    together.summarizes(first + second)
  proved require summary.seed == other.seed, together.capacity() == summary.capacity()

  claim fails == lacks_a_key(other.sample, second, together.sample)
  claim summary.capacity() == together.capacity()
  claim if succeeds { are_same(summary.sample, together.sample) }

  proof enough_is_all_that_is_needed(summary.sample, first, other.sample, second, together.sample)
  merge_summaries(edit summary, first, other, second)
  proof sample_is_unique(summary.sample, together.sample, first + second)
}

// The sample has discarded one of its stream's keys, which the whole retains.
spec fn lacks_a_key(sample: Sample, stream: [Event], whole: Sample) -> Bool {
  any hash: u64 {
    was_seen(stream, hash) and not sample.keys.has(hash) and whole.keys.has(hash)
  }
}

proof fn enough_is_all_that_is_needed(
  a: Sample,
  first: [Event],
  b: Sample,
  second: [Event],
  together: Sample,
) {
  require is_sample_of(a, first), is_sample_of(b, second), is_sample_of(together, first + second)
  require together.capacity == a.capacity

  claim a.has_enough_with(b) == not lacks_a_key(b, second, together)

  // Reading more never raises the cutoff, so only b can lack a key, and the first is at its cutoff.
  if a.cutoff < together.cutoff { no_more_keys(a.keys, together.keys) }
  if b.cutoff < together.cutoff {
    no_more_keys(b.keys, together.keys)
    prove b.capacity < a.capacity
  }

  prove lacks_a_key(b, second, together) == (b.cutoff < together.cutoff)

  // The whole reaches past b's cutoff just when there are too few hashes below that to fill it.
  if b.cutoff < a.cutoff {
    spec known = known_hashes(a, b)
    spec held = together.keys.entries().map(entry => entry.key)
    known_hashes_are_those_below(a, b)
    if b.cutoff < together.cutoff {
      prove every hash in known { together.keys.has(hash) }
      pigeonhole(known, hash => hash, held)
      prove known.size < a.capacity
    } else {
      prove every entry in together.keys.entries() { together.keys.has(entry.key) }
      pigeonhole(together.keys.entries(), entry => entry.key, known)
      prove known.size >= a.capacity
    }
  }
}

// The hashes that `can_merge` counts.
spec fn known_hashes(a: Sample, b: Sample) -> [u64] {
  sorted.entries_below(a.keys.entries(), b.cutoff).map(entry => entry.key)
    + b.keys.entries().filter(entry => not a.keys.has(entry.key)).map(entry => entry.key)
}

proof fn known_hashes_are_those_below(a: Sample, b: Sample) {
  spec known = known_hashes(a, b)

  claim known.all_distinct(hash => hash)
  claim every hash: u64 {
    known.has(hash) == (hash < b.cutoff and (a.keys.has(hash) or b.keys.has(hash)))
  }

  spec below = sorted.entries_below(a.keys.entries(), b.cutoff)
  spec own = below.map(entry => entry.key)
  spec added = b.keys.entries().filter(entry => not a.keys.has(entry.key)).map(entry => entry.key)
  sorted.ranges_split_at_key(a.keys.entries(), sorted.WrappedKey { key: u64(b.cutoff) })

  prove every hash: u64 { own.has(hash) == (hash < b.cutoff and a.keys.has(hash)) }

  prove added.all_distinct(hash => hash)
}
