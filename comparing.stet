// Compares sources, by the keys that they have in common.
part of reach

// The number of keys that meet all of these conditions.
pub fn Summary.segment_size(self, conditions: [Condition]) -> Estimate {
  unsampled = @unsampled_visits()
  estimate.of_keys(
    @sampled_in(conditions),
    least: if has_someone(unsampled, conditions) { 1 } else { 0 },
    room: room_for(unsampled, conditions),
    cutoff: @sample.cutoff,
  )
}

// The share of the keys in one segment that are also in another. Returns none if no key in the base
// is sampled, which doesn't mean 0%.
pub fn Summary.share(self, base: [Condition], other: [Condition]) -> Share? {
  unsampled = @unsampled_visits()
  both = base + other
  share.of(
    share.Keys { sampled: @sampled_in(both), room: room_for(unsampled, both) },
    share.Keys { sampled: @sampled_in(base), room: room_for(unsampled, base) },
    @sample.cutoff,
  )
}

// Puts each distinct candidate in order. Each step takes the one that brings the most keys up to
// this many visits, counting the sources before it. A tie goes to the name that sorts first.
pub fn Summary.plan(self, candidates: [Text], visits: Visits) -> List<Step> {
  plan.of(@sample, @unsampled_visits(), candidates, visits)
}

fn Summary.sampled_in(self, conditions: [Condition]) -> Count {
  var found = 0
  for entry in @sample.keys.iter() {
    if meets_all(entry.value, conditions) { found += 1 }
  }

  found
}

// The visits to each source by all the keys outside the sample together.
fn Summary.unsampled_visits(self) -> Counts {
  var unsampled = copy @visits_by_source
  for entry in @sample.keys.iter() {
    for source, visits in entry.value { unsampled[source] -= visits }
  }

  unsampled
}
