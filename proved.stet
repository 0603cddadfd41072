// The rules that span many calls. This file is only here for its proofs, and users can't import it.
part proofs/audiences
part proofs/counting
part proofs/narrowing
part proofs/refusals
part proofs/segments
part proofs/spreads
part proofs/travel

import sorted
import ./counts { Counts, are_positive, count_of, total_of, total_where, total_within }
import ./estimate { scales_up, scaling_keeps_order }
import ./reach { Estimate, Saved, SavedSource, Summary, events_add_up, events_of, hash_of, restore }
import ./sample { Capacity, Sample, Visits, count_in, hash_space, no_more_keys }
import ./segment {
  Condition, fits_all_limits, fits_pair_limit, is_enough_alone, is_in, is_room, is_usable,
  is_within_limits, must_have_someone, room_for, usable_beyond, usable_total, usable_within,
}
import ./spread { Bin, Spread }
import ./stream {
  Event, adding_is_exact, is_sample_of, true_count, visits_by_key, visits_to_source, was_seen,
}

pub spec fn are_same(a: Sample, b: Sample) -> Bool {
  a.cutoff == b.cutoff
    and (every hash: u64 { a.keys.has(hash) == b.keys.has(hash) })
    and every hash: u64 {
      every source: Text {
        count_in(a.keys, hash, source) == count_in(b.keys, hash, source)
      }
    }
}

// This law and `adding_is_exact` can follow each other in any order.
pub proof fn merging_is_exact(
  a: Sample,
  first: [Event],
  b: Sample,
  second: [Event],
  merged: Sample,
) {
  require is_sample_of(a, first), is_sample_of(b, second), merged.is_after_merge(a, b)

  claim is_sample_of(merged, first + second)
}

// A stream has only one sample of each capacity, however that was put together.
pub proof fn sample_is_unique(a: Sample, b: Sample, stream: [Event]) {
  require is_sample_of(a, stream), is_sample_of(b, stream), a.capacity == b.capacity

  claim are_same(a, b)

  // If one cutoff were lower, the other sample would hold that hash as well as a full set of keys.
  if a.cutoff < b.cutoff { no_more_keys(a.keys, b.keys) }
  if b.cutoff < a.cutoff { no_more_keys(b.keys, a.keys) }
}

pub fn read_stream(capacity: Capacity, stream: [Event]) -> Sample {
  claim result.capacity == capacity and is_sample_of(result, stream)

  var sample = Sample(capacity)
  for at, event in stream {
    invariant sample.capacity == capacity and is_sample_of(sample, stream[..at])

    sample.add(event.hash, event.source, event.visits)
  }

  sample
}

// Merging gives the same sample as reading the streams together.
pub fn merge_and_read_together(
  capacity: Capacity,
  first: [Event],
  second: [Event],
) -> (Sample, Sample) {
  claim are_same(result.0, result.1)

  var merged = read_stream(capacity, first)
  other = read_stream(capacity, second)
  merged.merge(other)

  together = read_stream(capacity, first + second)
  proof sample_is_unique(merged, together, first + second)
  (merged, together)
}

pub type Change = add(Event) | merge(Sample)

// A key that was seen and discarded never returns, whatever is added or merged later.
pub fn change_later(edit sample: Sample, stream: [Event], changes: [Change]) {
  proved require is_sample_of(sample, stream)

  claim every event in stream {
    if not (old sample).keys.has(event.hash) { not sample.keys.has(event.hash) }
  }

  for change in changes {
    invariant sample.cutoff <= old sample.cutoff

    match change {
      :add(event) => sample.add(event.hash, event.source, event.visits)
      :merge(other) => if sample.can_merge(other) { sample.merge(other) }
    }
  }
}

// The same rules for a Summary, with its totals. These three can follow each other in any order.
pub proof fn new_summary_is_exact(seed: u64, capacity: Capacity) {
  claim Summary(seed, capacity).summarizes([])
}

pub fn add_to_summary(
  edit summary: Summary,
  stream: [Event],
  key: [u8],
  source: Str,
  visits: Visits,
) {
  proved require summary.summarizes(stream)

  spec event = Event { hash: hash_of(key, old summary.seed), source, visits }

  claim summary.summarizes(if succeeds { stream + [event] } else { stream })

  spec before = summary.sample
  summary.add(key, source, visits)
  proof adding_is_exact(before, stream, event, summary.sample)
}

pub fn merge_summaries(edit summary: Summary, first: [Event], other: Summary, second: [Event]) {
  proved require summary.summarizes(first), other.summarizes(second)

  claim summary.summarizes(if succeeds { first + second } else { first })

  spec before = summary.sample
  summary.merge(other)
  proof merging_is_exact(before, first, other.sample, second, summary.sample)
}
