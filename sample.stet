// The sample itself: exact counts for every hash below a cutoff.
//
// The cutoff is always the smallest hash that didn't fit, and so depends only on which keys were
// seen, and not on their order. Dropping several keys at a time would lose that.
import sorted { SortedMap }
import ./counts { Counts, add_counts, are_positive, count_of }

// The number of possible hashes. They have 63 bits, so that a cutoff can lie above them all.
pub const hash_space: u64 = 1 << 63

pub type Hash = u64 where it < hash_space
pub type Cutoff = u64 where 1 <= it <= hash_space
pub type Capacity = Int where it >= 1
pub type Visits = Int where it >= 1

// The counts for each hash.
pub type Keys = SortedMap<u64, Counts>

pub type Sample {
  pub readonly capacity: Capacity,
  pub readonly cutoff: Cutoff,
  pub readonly keys: Keys,
}
  claim @keys.is_valid()
  claim every hash: u64 {
    if @keys.has(hash) { hash < @cutoff }
  }
  claim has_no_zeros(@keys)

  // It's never over its capacity, and discards nothing while it has room.
  claim @keys.size <= @capacity
  claim @cutoff == hash_space or @keys.size == @capacity

pub fn Sample.new(capacity: Capacity) -> Sample {
  claim result.capacity == capacity and result.cutoff == hash_space
  claim every hash: u64 { not result.keys.has(hash) }

  Sample { capacity, cutoff: hash_space, keys: SortedMap.new() }
}

pub fn Sample.add(edit self, hash: Hash, source: Str, visits: Visits) {
  claim @is_after_add(old self, hash, source, visits)

  if hash >= @cutoff { return }
  @keys.get_or_insert(hash, Map()).get_or_insert(source, 0) += visits
  trim(edit @keys, edit @cutoff, @capacity)
}

// Returns false if the other has discarded a key that would belong in the merged sample. That's so
// when the two have too few keys below its cutoff to fill this one.
pub fn Sample.can_merge(self, other: Sample) -> Bool {
  claim result == @has_enough_with(other)

  if other.capacity >= @capacity or other.cutoff >= @cutoff { return true }

  var known = @keys.iter().less_than(other.cutoff).count()
  for at, entry in other.keys.iter() {
    invariant _rest.is_valid() and not _rest.is_reversed()
    invariant at <= other.keys.size and identical(_rest.entries(), other.keys.entries()[at..])

    if not @keys.has(entry.key) { known += 1 }
  }

  known >= @capacity
}

pub fn Sample.merge(edit self, other: Sample) {
  proved require @has_enough_with(other)

  claim @is_after_merge(old self, other)

  // Above the lower of the two cutoffs, one side's counts are unknown.
  @cutoff = min(@cutoff, other.cutoff)
  _ = @keys.split_off(@cutoff)
  prove every hash: u64 {
    identical(@keys.get(hash), if hash < @cutoff { (old @keys).get(hash) } else { none })
  }

  add_keys_below(edit @keys, other.keys, @cutoff)

  // The side with the lower cutoff was full, and all its keys are here. If that's a smaller sample,
  // this one's keys make up the difference.
  prove if other.cutoff < old @cutoff and other.capacity < @capacity {
    @keys.size >= @capacity
  } by {
    prove every entry in other.keys.entries() { other.keys.has(entry.key) }
  }

  proof no_more_keys(if other.cutoff < old @cutoff { other.keys } else { old @keys }, @keys)
  trim(edit @keys, edit @cutoff, @capacity)
}

fn add_keys_below(edit keys: Keys, more: Keys, cutoff: Cutoff) {
  proved require keys.is_valid(), more.is_valid(), has_no_zeros(keys), has_no_zeros(more)

  claim keys.is_valid() and has_no_zeros(keys)
  claim keys.size
    == old keys.size
      + more.entries().count(entry => entry.key < cutoff and not (old keys).has(entry.key))
  claim every hash: u64 {
    keys.has(hash) == ((old keys).has(hash) or (hash < cutoff and more.has(hash)))
  }

  claim every hash: u64 {
    every source: Text {
      if hash < cutoff {
        count_in(keys, hash, source)
          == count_in(old keys, hash, source) + count_in(more, hash, source)
      }
    }
  }

  for at, entry in more.iter() {
    invariant keys.is_valid() and _rest.is_valid() and not _rest.is_reversed()
    invariant has_no_zeros(keys)
    invariant at <= more.size and identical(_rest.entries(), more.entries()[at..])
    invariant keys.size
      == old keys.size
        + more.entries()[..at].count(done => done.key < cutoff and not (old keys).has(done.key))
    invariant every hash: u64 {
      keys.has(hash)
        == ((old keys).has(hash)
          or (hash < cutoff and 0 <= sorted.index_of(more.entries(), hash) < at))
    }

    invariant every hash: u64 {
      every source: Text {
        if hash < cutoff {
          count_in(keys, hash, source)
            == count_in(old keys, hash, source)
              + if sorted.index_of(more.entries(), hash) < at {
                count_in(more, hash, source)
              } else {
                0
              }
        }
      }
    }

    // Without this step, the counts are only proved by a long search.
    prove sorted.index_of(more.entries(), entry.key) == at
      and identical(more.get(entry.key), some(entry.value))
    if entry.key < cutoff {
      add_counts(edit keys.get_or_insert(entry.key, Map()), entry.value)
      prove keys.is_valid()  // This also saves a long search.
    }
  }
}

// Discards the largest hashes until the rest fit, and lowers the cutoff to shut them out.
fn trim(edit keys: Keys, edit cutoff: Cutoff, capacity: Capacity) {
  proved require keys.is_valid(),
    every hash: u64 {
      if keys.has(hash) { hash < cutoff }
    }

  claim keys.is_valid() and keys.size == min(old keys.size, capacity)
  claim if old keys.size <= capacity { cutoff == old cutoff } else { (old keys).has(cutoff) }
  claim every hash: u64 {
    identical(keys.get(hash), if hash < cutoff { (old keys).get(hash) } else { none })
  }

  while keys.size > capacity {
    decreases keys.size
    invariant keys.is_valid() and min(old keys.size, capacity) <= keys.size <= old keys.size
    invariant if keys.size == old keys.size { cutoff == old cutoff } else { (old keys).has(cutoff) }
    invariant every hash: u64 {
      identical(keys.get(hash), if hash < cutoff { (old keys).get(hash) } else { none })
    }

    largest = keys.pop_last() else panic("a sample that's over its capacity has a key")
    cutoff = largest.key
  }
}

// The claims are written in terms of these definitions, which are never compiled.

// The cutoff stays or falls to a hash that was seen. Below it, nothing changes but the one count.
pub spec fn Sample.is_after_add(self, before: Sample, added: u64, to: Str, visits: Int) -> Bool {
  @capacity == before.capacity
    and @cutoff <= before.cutoff
    and (@cutoff == before.cutoff or @cutoff == added or before.keys.has(@cutoff))
    and (every hash: u64 {
      @keys.has(hash) == (hash < @cutoff and (hash == added or before.keys.has(hash)))
    })
    and every hash: u64 {
      every source: Text {
        if hash < @cutoff {
          count_in(@keys, hash, source)
            == count_in(before.keys, hash, source)
              + if hash == added and source == to { visits } else { 0 }
        }
      }
    }
}

// If the other is smaller and has the lower cutoff, the keys that either has below that would fill
// this one.
pub spec fn Sample.has_enough_with(self, other: Sample) -> Bool {
  other.capacity >= @capacity
    or other.cutoff >= @cutoff
    or sorted.entries_below(@keys.entries(), other.cutoff).size
        + other.keys.entries().count(entry => not @keys.has(entry.key))
      >= @capacity
}

// The cutoff is the lower of the two, or falls to a hash that was seen. Below it, the counts add
// up.
pub spec fn Sample.is_after_merge(self, a: Sample, b: Sample) -> Bool {
  @capacity == a.capacity
    and @cutoff <= min(a.cutoff, b.cutoff)
    and (@cutoff == min(a.cutoff, b.cutoff) or a.keys.has(@cutoff) or b.keys.has(@cutoff))
    and (every hash: u64 {
      @keys.has(hash) == (hash < @cutoff and (a.keys.has(hash) or b.keys.has(hash)))
    })
    and every hash: u64 {
      every source: Text {
        if hash < @cutoff {
          count_in(@keys, hash, source)
            == count_in(a.keys, hash, source) + count_in(b.keys, hash, source)
        }
      }
    }
}

spec fn has_no_zeros(keys: Keys) -> Bool {
  every hash: u64 {
    if keys.get(hash) is some(counts) { are_positive(counts) }
  }
}

pub spec fn count_in(keys: Keys, hash: u64, source: Text) -> Int {
  if keys.get(hash) is some(counts) { count_of(counts, source) } else { 0 }
}

// If one map has all of another's hashes, it's at least as large, and larger if it has any more.
pub proof fn no_more_keys(part: Keys, whole: Keys) {
  require part.is_valid(), whole.is_valid()
  require every hash: u64 {
    if part.has(hash) { whole.has(hash) }
  }

  claim part.size <= whole.size
  claim if part.size == whole.size {
    every hash: u64 {
      if whole.has(hash) { part.has(hash) }
    }
  }

  spec hashes = whole.entries().map(entry => entry.key)
  prove every entry in part.entries() { part.has(entry.key) and whole.has(entry.key) }

  pigeonhole(part.entries(), entry => entry.key, hashes)
}
