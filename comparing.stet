// Compares sources, by the keys that they have in common.
part of reach

// The number of keys that meet all of these conditions.
pub fn Summary.segment_size(self, conditions: [Condition]) -> Estimate {
  claim scales_up(
    result,
    @sampled_count(conditions),
    if segment.must_have_someone(@unsampled_by_source(), conditions) { 1 } else { 0 },
    room_for(@unsampled_by_source(), conditions),
    @sample.cutoff,
  )

  unsampled = @unsampled_by_source()
  keys = Tally {
    sampled: @sampled_in(conditions),
    least: if has_someone(unsampled, conditions) { 1 } else { 0 },
    room: room_for(unsampled, conditions),
  }

  estimate.of_keys(keys, @sample.cutoff)
}

// The share of the keys in one segment that are also in another. Returns none if no key in the base
// is sampled, which doesn't mean 0%.
pub fn Summary.share(self, base: [Condition], other: [Condition]) -> Share? {
  claim @unsampled_by_source() returns _ and room_for(@unsampled_by_source(), base) returns _
  claim (result is none) == (@sampled_count(base) == 0)
  claim if result is some(found) {
    found.support == @sampled_count(base + other)
      and found.base_support == @sampled_count(base)
      and (found.quality == :exact) == (room_for(@unsampled_by_source(), base) == 0)
  }

  unsampled = @unsampled_by_source()
  both = base + other
  share.of(
    Tally { sampled: @sampled_in(both), room: room_for(unsampled, both) },
    Tally { sampled: @sampled_in(base), room: room_for(unsampled, base) },
    @sample.cutoff,
  )
}

// Puts each distinct candidate in order. Each step takes the one that brings the most keys up to
// this many visits, counting the sources before it. A tie goes to the name that sorts first.
pub fn Summary.plan(self, candidates: [Text], visits: Visits) -> List<Step> {
  claim every step in result { step.gain.high <= @visits_to(step.source) }

  plan.of(@sample, @unsampled_by_source(), candidates, visits)
}

fn Summary.sampled_in(self, conditions: [Condition]) -> Count {
  spec entries = @sample.keys.entries()

  claim result == @sampled_count(conditions)

  var found = 0
  for at, entry in @sample.keys.iter() {
    invariant _rest.is_valid() and not _rest.is_reversed()
    invariant at <= entries.size and identical(_rest.entries(), entries[at..])

    if meets_all(entry.value, conditions) { found += 1 }
  }

  found
}

// The visits to each source by all the keys outside the sample together.
internal fn Summary.unsampled_by_source(self) -> Counts {
  spec entries = @sample.keys.entries()

  claim every source: Text {
    count_of(result, source)
      == count_of(@visits_by_source, source) - entries.sum(entry => count_of(entry.value, source))
  }

  var unsampled = copy @visits_by_source
  for at, entry in @sample.keys.iter() {
    invariant _rest.is_valid() and not _rest.is_reversed()
    invariant at <= entries.size and identical(_rest.entries(), entries[at..])
    invariant every source: Text {
      count_of(unsampled, source)
        == count_of(@visits_by_source, source)
          - entries[..at].sum(done => count_of(done.value, source))
    }

    subtract_counts(edit unsampled, entry.value)
  }

  unsampled
}

internal spec fn Summary.sampled_count(self, conditions: [Condition]) -> Int {
  @sample.keys.entries().count(entry => segment.is_in(entry.value, conditions))
}
