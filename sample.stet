// The sample itself: exact counts for every hash below a cutoff.
//
// The cutoff is always the smallest hash that didn't fit, and so depends only on which keys were
// seen, and not on their order. Dropping several keys at a time would lose that.
import sorted { SortedMap }

// The number of possible hashes. They have 63 bits, so that a cutoff can lie above them all.
pub const hash_space: u64 = 1 << 63

pub type Hash = u64 where it < hash_space
pub type Cutoff = u64 where 1 <= it <= hash_space
pub type Capacity = Int where it >= 1
pub type Visits = Int where it >= 1

// The visits from each source. A source that has none is left out.
pub type Counts = Map<Text, Int>

pub type Sample {
  pub readonly capacity: Capacity,
  pub readonly cutoff: Cutoff,
  pub readonly keys: SortedMap<u64, Counts>,
}

pub fn Sample.new(capacity: Capacity) -> Sample {
  Sample { capacity, cutoff: hash_space, keys: SortedMap.new() }
}

pub fn Sample.add(edit self, hash: Hash, source: Str, visits: Visits) {
  if hash >= @cutoff { return }
  @keys.get_or_insert(hash, Map()).get_or_insert(source, 0) += visits
  trim(edit @keys, edit @cutoff, @capacity)
}

// A smaller sample can't be merged in, since it may have discarded keys that belong in this one.
pub fn Sample.merge(edit self, other: Sample) {
  require other.capacity >= @capacity

  // Above the lower of the two cutoffs, one side's counts are unknown.
  @cutoff = min(@cutoff, other.cutoff)
  _ = @keys.split_off(@cutoff)

  for entry in other.keys.iter() {
    if entry.key >= @cutoff { break }
    add_counts(edit @keys.get_or_insert(entry.key, Map()), entry.value)
  }

  trim(edit @keys, edit @cutoff, @capacity)
}

pub fn add_counts(edit counts: Counts, more: Counts) {
  for source, visits in more { counts.get_or_insert(source, 0) += visits }
}

// Discards the largest hashes until the rest fit, and lowers the cutoff to shut them out.
fn trim(edit keys: SortedMap<u64, Counts>, edit cutoff: Cutoff, capacity: Capacity) {
  while keys.size > capacity {
    largest = keys.pop_last() else panic("a sample that's over its capacity has a key")
    cutoff = largest.key
  }
}
