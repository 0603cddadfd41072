// The rules that span many calls. This file is only here for its proofs, and users can't import it.
part proofs/audiences
part proofs/counting
part proofs/merging
part proofs/narrowing
part proofs/segments
part proofs/spreads
part proofs/travel

import sorted
import ./counts { Counts, are_positive, count_of, total_of, total_where, total_within }
import ./estimate { scales_up, scaling_keeps_order }
import ./reach { Estimate, Saved, SavedSource, Summary, events_add_up, events_of, hash_of, restore }
import ./sample { Capacity, Sample, Visits, count_in, hash_space, no_more_keys }
import ./segment {
  Condition, fits_all_limits, fits_pair_limit, is_enough_alone, is_in, is_room, is_usable,
  is_within_limits, must_have_someone, room_for, usable_beyond, usable_total, usable_within,
}
import ./spread { Bin, Spread }
import ./stream {
  Event, adding_is_exact, is_sample_of, true_count, visits_by_key, visits_to_source, was_seen,
}

// A summary always holds just what reading its stream gives. That's so when it's new, and it stays
// so through the next two functions and `save_and_load`, which can follow each other in any order.
pub proof fn new_summary_is_exact(seed: u64, capacity: Capacity) {
  claim Summary(seed, capacity).summarizes([])
}

pub fn add_to_summary(
  edit summary: Summary,
  stream: [Event],
  key: [u8],
  source: Str,
  visits: Visits,
) {
  proved require summary.summarizes(stream)

  spec event = Event { hash: hash_of(key, old summary.seed), source, visits }

  claim summary.summarizes(if succeeds { stream + [event] } else { stream })

  spec before = summary.sample
  summary.add(key, source, visits)
  proof adding_is_exact(before, stream, event, summary.sample)
}

pub fn merge_summaries(edit summary: Summary, first: [Event], other: Summary, second: [Event]) {
  proved require summary.summarizes(first), other.summarizes(second)

  claim summary.summarizes(if succeeds { first + second } else { first })

  spec before = summary.sample
  summary.merge(other)
  proof merging_is_exact(before, first, other.sample, second, summary.sample)
}

// The rule for merging: it gives the same sample and totals as reading the streams together. The
// seed and the total aside, it's refused just when the other summary has discarded a key that this
// would retain. Either summary may have been saved and loaded, since `save_and_load` keeps all
// that's required here.
pub fn merge_as_if_read_together(
  edit summary: Summary,
  first: [Event],
  other: Summary,
  second: [Event],
  together: Summary,
) {
  proved require summary.summarizes(first),
    other.summarizes(second),
    together.summarizes(first + second)
  proved require summary.seed == other.seed, together.capacity() == summary.capacity()

  claim fails == lacks_a_key(other.sample, second, together.sample)
  claim if other.capacity() >= together.capacity() { succeeds }
  claim summary.capacity() == together.capacity()
  claim if succeeds {
    are_same(summary.sample, together.sample) and summary.visits == together.visits
  }

  claim if succeeds {
    every source: Text { summary.visits_to(source) == together.visits_to(source) }
  }

  proof enough_is_all_that_is_needed(summary.sample, first, other.sample, second, together.sample)
  merge_summaries(edit summary, first, other, second)
  proof sample_is_unique(summary.sample, together.sample, first + second)
}

pub spec fn are_same(a: Sample, b: Sample) -> Bool {
  a.cutoff == b.cutoff
    and (every hash: u64 { a.keys.has(hash) == b.keys.has(hash) })
    and every hash: u64 {
      every source: Text {
        count_in(a.keys, hash, source) == count_in(b.keys, hash, source)
      }
    }
}

// The sample has discarded one of its stream's keys, which the whole retains.
spec fn lacks_a_key(sample: Sample, stream: [Event], whole: Sample) -> Bool {
  any hash: u64 {
    was_seen(stream, hash) and not sample.keys.has(hash) and whole.keys.has(hash)
  }
}

pub type Change = add(Event) | merge(Sample)

// A key that was seen and discarded never returns, whatever is added or merged later.
pub fn change_later(edit sample: Sample, stream: [Event], changes: [Change]) {
  proved require is_sample_of(sample, stream)

  claim every event in stream {
    if not (old sample).keys.has(event.hash) { not sample.keys.has(event.hash) }
  }

  for change in changes {
    invariant sample.cutoff <= old sample.cutoff

    match change {
      :add(event) => sample.add(event.hash, event.source, event.visits)
      :merge(other) => if sample.can_merge(other) { sample.merge(other) }
    }
  }
}
