// Ties a spread's estimates to the truth about the stream that was read.
part of proved

spec fn events_within(stream: [Event], sources: [Text]) -> [Event] {
  stream.filter(event => sources.has(event.source))
}

spec fn sampled_visits(stream: [Event], keys: [u64], cutoff: u64) -> [Int] {
  keys.filter(key => key < cutoff).map(key => visits_by_key(stream, key))
}

// The spread has the true visits of each key below its cutoff, and the true total of the others.
spec fn is_spread_of(spread: Spread, stream: [Event], keys: [u64]) -> Bool {
  is_permutation(spread.sampled, sampled_visits(stream, keys, spread.cutoff).filter(n => n > 0))
    and spread.unsampled_visits
      == keys.sum(key => if key < spread.cutoff { 0 } else { visits_by_key(stream, key) })
}

// What holds of an estimate of the sum of an amount over all the keys, however unlucky the sample.
// - Its support is the number of sampled keys that add to it, and its range starts no lower than
//   what they add.
// - If it's called exact, it's the truth. It's called so if no key was discarded.
spec fn is_honest(found: Estimate, keys: [u64], cutoff: u64, amount: fn(u64) -> Int) -> Bool {
  found.support == keys.count(key => key < cutoff and amount(key) > 0)
    and found.low >= keys.sum(key => if key < cutoff { amount(key) } else { 0 })
    and (if found.quality == :exact {
      found.value == keys.sum(amount)
    } else {
      keys.any(key => key >= cutoff)
    })
}

pub proof fn spread_is_true(summary: Summary, stream: [Event], keys: [u64]) {
  require summary.summarizes(stream), are_keys_of(keys, stream)

  claim if summary.spread() returns spread {
    is_spread_of(spread, stream, keys)
      and spread.cutoff == summary.sample.cutoff
      and spread.all_visits() == stream.sum(event => event.visits)
  }

  spec entries = summary.sample.keys.entries()
  spec sampled = sampled_visits(stream, keys, summary.sample.cutoff)
  sample_has_first_keys(summary.sample, stream, keys)
  prove every entry in entries { total_of(entry.value) == visits_by_key(stream, entry.key) } by {
    entry_is_exact(summary.sample, stream, entry.key, entry.value)
    counts_add_up_where(entry.value, stream.filter(event => event.hash == entry.key), _ => true)
  }

  prove identical(entries.map(entry => total_of(entry.value)), sampled)
  prove every key in keys { visits_by_key(stream, key) > 0 }
  prove identical(sampled.filter(n => n > 0), sampled)
  if summary.spread() returns spread { rest_is_unsampled(spread, stream, keys) }
}

// The visits to other sources have no part in it.
pub proof fn spread_within_is_true(
  summary: Summary,
  stream: [Event],
  keys: [u64],
  sources: [Text],
) {
  require summary.summarizes(stream), are_keys_of(keys, stream)

  spec chosen = events_within(stream, sources)

  claim if summary.spread_within(sources) returns spread {
    is_spread_of(spread, chosen, keys)
      and spread.cutoff == summary.sample.cutoff
      and spread.all_visits() == chosen.sum(event => event.visits)
  }

  spec entries = summary.sample.keys.entries()
  spec sampled = sampled_visits(chosen, keys, summary.sample.cutoff)
  sample_has_first_keys(summary.sample, stream, keys)
  counts_add_up_where(summary.visits_by_source, stream, source => sources.has(source))
  prove every entry in entries {
    total_within(entry.value, sources) == visits_by_key(chosen, entry.key)
  } by {
    entry_is_exact(summary.sample, stream, entry.key, entry.value)
    counts_add_up_where(
      entry.value,
      stream.filter(event => event.hash == entry.key),
      source => sources.has(source),
    )
  }

  prove identical(entries.map(entry => total_within(entry.value, sources)), sampled)
  if summary.spread_within(sources) returns spread { rest_is_unsampled(spread, chosen, keys) }
}

pub proof fn reach_is_honest(spread: Spread, stream: [Event], keys: [u64]) {
  require is_spread_of(spread, stream, keys)

  claim is_honest(spread.reach(), keys, spread.cutoff, key => if visits_by_key(stream, key) >= 1 {
    1
  } else {
    0
  })

  at_least_is_honest(spread, stream, keys, 1)
}

pub proof fn histogram_is_honest(spread: Spread, stream: [Event], keys: [u64], bin: Bin) {
  require is_spread_of(spread, stream, keys)

  claim if spread.histogram() returns bins and bins.has(bin) {
    is_honest(bin.keys, keys, spread.cutoff, key => if visits_by_key(stream, key) == bin.visits {
      1
    } else {
      0
    })
  }

  sampled_sum_is_true(spread, stream, keys, visits => if visits == bin.visits { 1 } else { 0 })
  no_key_exceeds_the_rest(spread, stream, keys)
  lone_visit_is_one_key(spread, stream, keys, visits => if visits == bin.visits { 1 } else { 0 })
}

pub proof fn at_least_is_honest(spread: Spread, stream: [Event], keys: [u64], n: Visits) {
  require is_spread_of(spread, stream, keys)

  claim is_honest(
    spread.at_least(n),
    keys,
    spread.cutoff,
    key => if visits_by_key(stream, key) >= n { 1 } else { 0 },
  )

  sampled_sum_is_true(spread, stream, keys, visits => if visits >= n { 1 } else { 0 })
  no_key_exceeds_the_rest(spread, stream, keys)
  lone_visit_is_one_key(spread, stream, keys, visits => if visits >= n { 1 } else { 0 })
}

pub proof fn exactly_is_honest(spread: Spread, stream: [Event], keys: [u64], n: Visits) {
  require is_spread_of(spread, stream, keys)

  claim is_honest(
    spread.exactly(n),
    keys,
    spread.cutoff,
    key => if visits_by_key(stream, key) == n { 1 } else { 0 },
  )

  sampled_sum_is_true(spread, stream, keys, visits => if visits == n { 1 } else { 0 })
  no_key_exceeds_the_rest(spread, stream, keys)
  lone_visit_is_one_key(spread, stream, keys, visits => if visits == n { 1 } else { 0 })
}

pub proof fn removed_by_cap_is_honest(spread: Spread, stream: [Event], keys: [u64], cap: Visits) {
  require is_spread_of(spread, stream, keys)

  claim is_honest(
    spread.removed_by_cap(cap),
    keys,
    spread.cutoff,
    key => max(visits_by_key(stream, key) - cap, 0),
  )

  sampled_sum_is_true(spread, stream, keys, visits => if visits > cap { 1 } else { 0 })
  sampled_sum_is_true(spread, stream, keys, visits => max(visits - cap, 0))
  no_key_exceeds_the_rest(spread, stream, keys)
}

proof fn rest_is_unsampled(spread: Spread, stream: [Event], keys: [u64]) {
  require keys.strictly_sorted((a, b) => a < b), every event in stream { keys.has(event.hash) }
  require is_permutation(
    spread.sampled,
    sampled_visits(stream, keys, spread.cutoff).filter(n => n > 0),
  )
  require spread.all_visits() == stream.sum(event => event.visits)

  claim is_spread_of(spread, stream, keys)

  keys_add_up(stream, keys)
  spec sampled = sampled_visits(stream, keys, spread.cutoff)
  prove sampled.filter(n => n > 0).sum() == sampled.sum()
  permutation_sum(spread.sampled, sampled.filter(n => n > 0), n => n)
  prove spread.sampled.sum() == sampled.sum()
}

proof fn sampled_sum_is_true(spread: Spread, stream: [Event], keys: [u64], amount: fn(Int) -> Int) {
  require is_spread_of(spread, stream, keys), amount(0) == 0

  claim spread.sampled.sum(visits => amount(visits))
    == keys.sum(key => if key < spread.cutoff { amount(visits_by_key(stream, key)) } else { 0 })

  spec sampled = sampled_visits(stream, keys, spread.cutoff)
  permutation_sum(spread.sampled, sampled.filter(n => n > 0), amount)
  prove spread.sampled.sum(visits => amount(visits)) == sampled.filter(n => n > 0).sum(amount)
  prove sampled.filter(n => n > 0).sum(amount) == sampled.sum(amount)
}

proof fn no_key_exceeds_the_rest(spread: Spread, stream: [Event], keys: [u64]) {
  require is_spread_of(spread, stream, keys)

  claim every key in keys {
    key < spread.cutoff or visits_by_key(stream, key) <= spread.unsampled_visits
  }

  claim if keys.all(key => key < spread.cutoff) { spread.unsampled_visits == 0 }
}

// If there's just one visit outside the sample, the keys there add what a key with one visit does.
proof fn lone_visit_is_one_key(
  spread: Spread,
  stream: [Event],
  keys: [u64],
  amount: fn(Int) -> Int,
) {
  require is_spread_of(spread, stream, keys), amount(0) == 0, 0 <= amount(1) <= 1

  claim if spread.unsampled_visits == 1 {
    keys.sum(key => amount(visits_by_key(stream, key)))
      == keys.sum(key => if key < spread.cutoff { amount(visits_by_key(stream, key)) } else { 0 })
        + amount(1)
  }

  no_key_exceeds_the_rest(spread, stream, keys)
  if spread.unsampled_visits == 1 {
    prove keys.sum(key => amount(visits_by_key(stream, key)))
      == keys.sum(key => if key < spread.cutoff { amount(visits_by_key(stream, key)) } else { 0 })
        + keys.sum(key => if key < spread.cutoff { 0 } else { amount(visits_by_key(stream, key)) })
  }
}
