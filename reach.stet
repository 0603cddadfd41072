// Estimates how many distinct keys were seen once, twice or many times, in a fixed amount of
// memory.
//
// A Summary keeps exact counts for a sample of the keys, chosen by their hashes. Summaries with the
// same seed choose the same keys, so they can be made apart and merged.

pub module

part comparing, saving

import bytes { Bytes }
import crc
import siphash
import sorted
import ./counts {
  Count, Counts, add_counts, are_positive, count_of, subtract_counts, total_of, total_within,
  visits_in, visits_within,
}
import ./estimate { Tally, scales_up }
import ./plan
import ./sample { Cutoff, Hash, Sample, hash_space }
import ./segment { has_someone, meets_all, room_for }
import ./share
import ./spread
import ./stream { adding_is_exact, is_sample_of, visits_to_source }

pub type Estimate = estimate.Estimate
pub type Quality = estimate.Quality
pub type Spread = spread.Spread
pub type Bin = spread.Bin
pub type Group = segment.Group
pub type Condition = segment.Condition
pub type BadLimits = segment.BadLimits
pub type Share = share.Share
pub type Step = plan.Step

// The most keys that a summary keeps. Four times the capacity halves the error.
pub type Capacity = sample.Capacity

// A number of visits, from 1 up.
pub type Visits = sample.Visits

pub const default_capacity = 16_384

// The visits in one summary have to add up to an Int.
pub data TooManyVisits {}

TooManyVisits is Shown {
  fn text(self) -> Text { "a summary can't hold more than {Int.max_value()} visits" }
}

pub type Mismatch =
  | different_seed
  | smaller_capacity  // The other summary is smaller, and has discarded a key that this one needs.

Mismatch is Shown {
  fn text(self) -> Text {
    match self {
      :different_seed => "summaries with different seeds can't be merged"
      :smaller_capacity =>
        "the smaller summary has discarded keys that the larger one would have to keep"
    }
  }
}

pub type Summary {
  pub readonly seed: u64,
  pub readonly visits: Int,  // Every visit is counted here, whether or not its key is sampled.
  internal readonly visits_by_source: Counts,
  internal readonly sample: Sample,
}
  claim @visits >= 0 and are_positive(@visits_by_source)

Summary is Equal

// Summaries that will be merged need the same seed. Anyone who knows it can make up keys that skew
// the estimates, so if visitors choose their own keys, pick it at random and keep it from them.
pub fn Summary.new(seed: u64, capacity: Capacity = default_capacity) -> Summary {
  claim result.seed == seed and result.visits == 0 and identical(result.sample, Sample(capacity))

  Summary { seed, visits: 0, visits_by_source: Map(), sample: Sample(capacity) }
}

// Records visits by one key to one source. If it fails, nothing has changed.
pub fn Summary.add(edit self, key: [u8], source: Str, visits: Visits = 1) fails TooManyVisits {
  claim fails == (old @visits + visits > Int.max_value())
  claim if fails { identical(self, old self) }
  claim if succeeds { @seed == old @seed and @visits == old @visits + visits }
  claim if succeeds {
    @sample.is_after_add(old @sample, hash_of(key, @seed), source, visits)
  }

  claim if succeeds {
    every name: Text {
      @visits_to(name) == (old self).visits_to(name) + if name == source { visits } else { 0 }
    }
  }

  @visits = @visits.checked_add(visits) else fail TooManyVisits {}
  @visits_by_source.get_or_insert(source, 0) += visits
  @sample.add(hash_of(key, @seed), source, visits)
}

// Adds all that another summary has read, as if this one had read it too. Sources with the same
// name are the same source. The other's capacity may be smaller, unless it has discarded a key that
// this one would then have retained. If it fails, nothing has changed.
pub fn Summary.merge(edit self, other: Summary) fails Mismatch | TooManyVisits {
  claim succeeds
    == (other.seed == old @seed
      and (old @sample).has_enough_with(other.sample)
      and old @visits + other.visits <= Int.max_value())
  claim if fails { identical(self, old self) }
  claim if succeeds { @seed == old @seed and @visits == old @visits + other.visits }
  claim if succeeds { @sample.is_after_merge(old @sample, other.sample) }
  claim if succeeds {
    every name: Text {
      @visits_to(name) == (old self).visits_to(name) + other.visits_to(name)
    }
  }

  if other.seed != @seed { fail Mismatch.different_seed }
  visits = @visits.checked_add(other.visits) else fail TooManyVisits {}
  if not @sample.can_merge(other.sample) { fail Mismatch.smaller_capacity }
  @visits = visits
  add_counts(edit @visits_by_source, other.visits_by_source)
  @sample.merge(other.sample)
}

pub fn Summary.capacity(self) -> Capacity { @sample.capacity }

// The number of keys in the sample.
pub fn Summary.retained(self) -> Int { @sample.keys.size }

// The sources that have had a visit, sorted by name.
pub fn Summary.sources(self) -> List<Text> {
  claim every name: Text { result.has(name) == (@visits_to(name) > 0) }
  claim result.all_distinct(name => name)

  @visits_by_source.keys().sorted()
}

// The exact number of visits to a source, by all keys.
pub fn Summary.visits_to(self, source: Str) -> Int { @visits_by_source.get(source) else 0 }

// Returns a key's exact visits to each source, which is an empty Map if it's known never to have
// come. Returns none if its hash isn't below the cutoff, so that nothing is known about it.
pub fn Summary.counts_of(self, key: [u8]) -> Map<Text, Int>? {
  claim (result is not none) == (hash_of(key, @seed) < @sample.cutoff)
  claim if result is some(counts) {
    every source: Text {
      count_of(counts, source) == sample.count_in(@sample.keys, hash_of(key, @seed), source)
    }
  }

  hash = hash_of(key, @seed)
  if hash >= @sample.cutoff { return none }
  @sample.keys.get(hash) else Map()
}

// How often keys came, counting each key's visits to all the sources together.
pub fn Summary.spread(self) -> Spread {
  claim result.all_visits() == @visits and result.cutoff == @sample.cutoff
  claim is_permutation(result.sampled, @sample.keys.entries().map(entry => total_of(entry.value)))

  spread.of(@sampled_visits(), @visits, @sample.cutoff)
}

// Each sampled key's visits to all the sources together.
fn Summary.sampled_visits(self) -> List<Count> {
  claim identical(result, @sample.keys.entries().map(entry => total_of(entry.value)))

  @sample.keys.iter().map((_, counts) => visits_in(counts))
}

// How often keys came to these sources, leaving out their visits to any other.
pub fn Summary.spread_within(self, sources: [Text]) -> Spread {
  claim result.all_visits() == total_within(@visits_by_source, sources)
  claim result.cutoff == @sample.cutoff
  claim is_permutation(
    result.sampled,
    @sample.keys.entries().map(entry => total_within(entry.value, sources)).filter(n => n > 0),
  )

  chosen = Set.of(sources)
  sampled = @sample.keys.iter().map((_, counts) => visits_within(counts, chosen))
  proof same_without_zeros(
    sampled,
    @sample.keys.entries().map(entry => total_within(entry.value, sources)),
  )
  spread.of(sampled.filter(n => n > 0), visits_within(@visits_by_source, chosen), @sample.cutoff)
}

// The number of keys that came to this source and to no other.
pub fn Summary.exclusive_audience(self, source: Str) -> Estimate {
  spec entries = @sample.keys.entries()
  spec room =
    count_of(@visits_by_source, source) - entries.sum(entry => count_of(entry.value, source))

  claim scales_up(
    result,
    entries.count(entry => entry.value.has(source) and entry.value.size == 1),
    if room > 0 and room == @visits - entries.sum(entry => total_of(entry.value)) { 1 } else { 0 },
    room,
    @sample.cutoff,
  )

  var exclusive = 0, unsampled_visits = @visits_to(source)
  for at, entry in @sample.keys.iter() {
    invariant _rest.is_valid() and not _rest.is_reversed()
    invariant at <= entries.size and identical(_rest.entries(), entries[at..])
    invariant exclusive
      == entries[..at].count(done => done.value.has(source) and done.value.size == 1)
    invariant unsampled_visits
      == count_of(@visits_by_source, source)
        - entries[..at].sum(done => count_of(done.value, source))

    visits = entry.value.get(source) else continue
    unsampled_visits -= visits
    if entry.value.size == 1 { exclusive += 1 }
  }

  // If every visit outside the sample was to this source, whoever made them came to no other.
  has_them_all = unsampled_visits == @visits - @sampled_visits().sum()
  least = if has_them_all { min(unsampled_visits, 1) } else { 0 }
  estimate.of_keys(Tally { sampled: exclusive, least, room: unsampled_visits }, @sample.cutoff)
}

// Summaries from different versions of this package only merge correctly if this never changes.
internal fn hash_of(key: [u8], seed: u64) -> Hash {
  var secret = [u8(0); 16]
  secret.store_le64(0, seed)
  siphash.siphash(secret, key) >> 1
}

// The claims are written in terms of this definition, which is never compiled.

// The summary holds just what reading this stream gives: its sample, and its exact totals.
internal spec fn Summary.summarizes(self, events: [stream.Event]) -> Bool {
  is_sample_of(@sample, events)
    and @visits == events.sum(event => event.visits)
    and every source: Text {
      count_of(@visits_by_source, source) == visits_to_source(events, source)
    }
}

// Without this lemma, `spread_within` is only proved by the longest search.
proof fn same_without_zeros(sampled: [Count], totals: [Int]) {
  require identical(sampled, totals)

  claim identical(sampled.filter(n => n > 0), totals.filter(n => n > 0))
}
