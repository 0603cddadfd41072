// The lemmas behind the rule for merging, which is `merge_as_if_read_together` in proved.stet.
part of proved

// A merged sample has exact counts for both streams.
pub proof fn merging_is_exact(
  a: Sample,
  first: [Event],
  b: Sample,
  second: [Event],
  merged: Sample,
) {
  require is_sample_of(a, first), is_sample_of(b, second), merged.is_after_merge(a, b)

  claim is_sample_of(merged, first + second)
}

// A stream has only one sample of each capacity, however that was put together.
pub proof fn sample_is_unique(a: Sample, b: Sample, stream: [Event]) {
  require is_sample_of(a, stream), is_sample_of(b, stream), a.capacity == b.capacity

  claim are_same(a, b)

  // If one cutoff were lower, the other sample would hold that hash as well as a full set of keys.
  if a.cutoff < b.cutoff { no_more_keys(a.keys, b.keys) }
  if b.cutoff < a.cutoff { no_more_keys(b.keys, a.keys) }
}

// A smaller summary is only refused when no merge could keep the rules.
proof fn enough_is_all_that_is_needed(
  a: Sample,
  first: [Event],
  b: Sample,
  second: [Event],
  together: Sample,
) {
  require is_sample_of(a, first), is_sample_of(b, second), is_sample_of(together, first + second)
  require together.capacity == a.capacity

  claim a.has_enough_with(b) == not lacks_a_key(b, second, together)

  // Reading more never raises the cutoff, so only b can lack a key, and the first is at its cutoff.
  if a.cutoff < together.cutoff { no_more_keys(a.keys, together.keys) }
  if b.cutoff < together.cutoff {
    no_more_keys(b.keys, together.keys)
    prove b.capacity < a.capacity
  }

  prove lacks_a_key(b, second, together) == (b.cutoff < together.cutoff)

  // The whole reaches past b's cutoff just when there are too few hashes below that to fill it.
  if b.cutoff < a.cutoff {
    spec known = known_hashes(a, b)
    spec held = together.keys.entries().map(entry => entry.key)
    known_hashes_are_those_below(a, b)
    if b.cutoff < together.cutoff {
      prove every hash in known { together.keys.has(hash) }
      pigeonhole(known, hash => hash, held)
      prove known.size < a.capacity
    } else {
      prove every entry in together.keys.entries() { together.keys.has(entry.key) }
      pigeonhole(together.keys.entries(), entry => entry.key, known)
      prove known.size >= a.capacity
    }
  }
}

// The hashes that `can_merge` counts.
spec fn known_hashes(a: Sample, b: Sample) -> [u64] {
  sorted.entries_below(a.keys.entries(), b.cutoff).map(entry => entry.key)
    + b.keys.entries().filter(entry => not a.keys.has(entry.key)).map(entry => entry.key)
}

proof fn known_hashes_are_those_below(a: Sample, b: Sample) {
  spec known = known_hashes(a, b)

  claim known.all_distinct(hash => hash)
  claim every hash: u64 {
    known.has(hash) == (hash < b.cutoff and (a.keys.has(hash) or b.keys.has(hash)))
  }

  spec below = sorted.entries_below(a.keys.entries(), b.cutoff)
  spec own = below.map(entry => entry.key)
  spec added = b.keys.entries().filter(entry => not a.keys.has(entry.key)).map(entry => entry.key)
  sorted.ranges_split_at_key(a.keys.entries(), sorted.WrappedKey { key: u64(b.cutoff) })

  prove every hash: u64 { own.has(hash) == (hash < b.cutoff and a.keys.has(hash)) }

  prove added.all_distinct(hash => hash)
}
