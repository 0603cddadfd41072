// Ties a segment's size and a share to the truth about the stream that was read.
part of proved

spec fn key_visits_where(stream: [Event], key: u64, is_counted: fn(Text) -> Bool) -> Int {
  stream.sum(event => if event.hash == key and is_counted(event.source) { event.visits } else { 0 })
}

spec fn belongs(stream: [Event], key: u64, segment: [Condition]) -> Bool {
  every condition in segment {
    is_within_limits(key_visits_where(stream, key, source => condition.covers(source)), condition)
  }
}

spec fn members_outside(stream: [Event], keys: [u64], cutoff: u64, segment: [Condition]) -> Int {
  keys.count(key => key >= cutoff and belongs(stream, key, segment))
}

// The counts are the visits to each source by the keys that aren't below the cutoff.
spec fn are_unsampled(counts: Counts, stream: [Event], cutoff: u64) -> Bool {
  every source: Text {
    count_of(counts, source)
      == visits_to_source(stream.filter(event => event.hash >= cutoff), source)
  }
}

pub proof fn segment_size_is_honest(
  summary: Summary,
  stream: [Event],
  keys: [u64],
  segment: [Condition],
) {
  require summary.summarizes(stream), are_keys_of(keys, stream)

  spec cutoff = summary.sample.cutoff

  claim if summary.segment_size(segment) returns found {
    is_honest(found, keys, cutoff, key => if belongs(stream, key, segment) { 1 } else { 0 })
  }

  sampled_members_are_true(summary, stream, keys, segment)
  members_add_up(stream, keys, cutoff, segment)
  if summary.unsampled_visits() returns outside {
    unsampled_visits_are_true(summary, stream, keys)
    if must_have_someone(outside, segment) {
      someone_belongs(outside, stream, keys, cutoff, segment)
    }

    if room_for(outside, segment) returns room {
      room_is_true(outside, stream, keys, cutoff, segment, room)
    }
  }
}

proof fn members_add_up(stream: [Event], keys: [u64], cutoff: u64, segment: [Condition]) {
  claim keys.count(key => belongs(stream, key, segment))
    == keys.count(key => key < cutoff and belongs(stream, key, segment))
      + members_outside(stream, keys, cutoff, segment)
}

// Its two counts are those of the sampled keys, and if it's called exact, of all the keys.
pub proof fn share_is_honest(
  summary: Summary,
  stream: [Event],
  keys: [u64],
  base: [Condition],
  other: [Condition],
) {
  require summary.summarizes(stream), are_keys_of(keys, stream)

  spec cutoff = summary.sample.cutoff
  spec in_base = keys.filter(key => belongs(stream, key, base))
  spec in_both = in_base.filter(key => belongs(stream, key, other))

  claim if summary.share(base, other) returns answer {
    if answer is some(found) {
      found.base_support == in_base.count(key => key < cutoff)
        and found.support == in_both.count(key => key < cutoff)
        and if found.quality == :exact {
          found.base_support == in_base.size and found.support == in_both.size
        } else {
          keys.any(key => key >= cutoff)
        }
    } else {
      in_base.count(key => key < cutoff) == 0
    }
  }

  sampled_members_are_true(summary, stream, keys, base)
  sampled_members_are_true(summary, stream, keys, base + other)
  prove every key in keys {
    belongs(stream, key, base + other)
      == (belongs(stream, key, base) and belongs(stream, key, other))
  }

  prove summary.sampled_count(base) == in_base.count(key => key < cutoff)
  prove summary.sampled_count(base + other) == in_both.count(key => key < cutoff)
  if summary.unsampled_visits() returns outside {
    unsampled_visits_are_true(summary, stream, keys)
    if room_for(outside, base) returns room {
      room_is_true(outside, stream, keys, cutoff, base, room)
      if room == 0 {
        members_add_up(stream, keys, cutoff, base)
        prove members_outside(stream, keys, cutoff, base) == 0
        prove every key in keys { key < cutoff or not belongs(stream, key, base) }
        prove every key in in_base { key < cutoff }
      }
    }
  }
}

proof fn counts_add_up_where(counts: Counts, stream: [Event], is_counted: fn(Text) -> Bool) {
  require every source: Text { count_of(counts, source) == visits_to_source(stream, source) }

  claim total_where(counts, is_counted)
    == stream.sum(event => if is_counted(event.source) { event.visits } else { 0 })

  spec names = counts.entry_list().map(entry => entry.key)
  sum_by_group(
    stream,
    names,
    event => event.source,
    event => if is_counted(event.source) { event.visits } else { 0 },
  )
  prove every event in stream { visits_to_source(stream, event.source) > 0 }
  prove every event in stream { names.has(event.source) }
  prove every entry in counts.entry_list() { entry.value == visits_to_source(stream, entry.key) }
  prove every name in names {
    stream.sum(event => if event.source == name and is_counted(event.source) {
      event.visits
    } else {
      0
    }) == if is_counted(name) { visits_to_source(stream, name) } else { 0 }
  } by {
    cases is_counted(name)
  }

  prove total_where(counts, is_counted)
    == names.sum(name => if is_counted(name) { visits_to_source(stream, name) } else { 0 })
}

proof fn sampled_members_are_true(
  summary: Summary,
  stream: [Event],
  keys: [u64],
  segment: [Condition],
) {
  require summary.summarizes(stream), are_keys_of(keys, stream)

  claim summary.sampled_count(segment)
    == keys.count(key => key < summary.sample.cutoff and belongs(stream, key, segment))

  spec entries = summary.sample.keys.entries()
  sample_has_first_keys(summary.sample, stream, keys)
  prove every entry in entries {
    is_in(entry.value, segment) == belongs(stream, entry.key, segment)
  } by {
    entry_is_exact(summary.sample, stream, entry.key, entry.value)
    counts_show_who_belongs(entry.value, stream, entry.key, segment)
  }

  prove entries.count(entry => is_in(entry.value, segment))
    == entries.map(entry => entry.key).count(key => belongs(stream, key, segment))
}

proof fn counts_show_who_belongs(counts: Counts, stream: [Event], key: u64, segment: [Condition]) {
  spec own = stream.filter(event => event.hash == key)

  require every source: Text { count_of(counts, source) == visits_to_source(own, source) }

  claim is_in(counts, segment) == belongs(stream, key, segment)

  prove every condition in segment {
    total_where(counts, source => condition.covers(source))
      == key_visits_where(stream, key, source => condition.covers(source))
  } by {
    counts_add_up_where(counts, own, source => condition.covers(source))
  }
}

proof fn unsampled_visits_are_true(summary: Summary, stream: [Event], keys: [u64]) {
  require summary.summarizes(stream), are_keys_of(keys, stream)

  spec cutoff = summary.sample.cutoff

  claim if summary.unsampled_visits() returns outside { are_unsampled(outside, stream, cutoff) }

  prove every source: Text {
    visits_to_source(stream, source)
        - summary.sample.keys.entries().sum(entry => count_of(entry.value, source))
      == visits_to_source(stream.filter(event => event.hash >= cutoff), source)
  } by {
    source_adds_up(summary.sample, stream, keys, source)
    rest_adds_up(stream, keys, cutoff, name => name == source)
    prove keys.sum(key => true_count(stream, key, source))
      == keys.sum(key => if key < cutoff { true_count(stream, key, source) } else { 0 })
        + keys.sum(key => if key < cutoff { 0 } else { true_count(stream, key, source) })
  }
}

proof fn rest_adds_up(stream: [Event], keys: [u64], cutoff: u64, is_counted: fn(Text) -> Bool) {
  require are_keys_of(keys, stream)

  spec rest = stream.filter(event => event.hash >= cutoff)

  claim rest.sum(event => if is_counted(event.source) { event.visits } else { 0 })
    == keys.sum(key => if key < cutoff { 0 } else { key_visits_where(stream, key, is_counted) })

  prove every event in stream { was_seen(stream, event.hash) }
  sum_by_group(
    stream,
    keys,
    event => event.hash,
    event => if event.hash >= cutoff and is_counted(event.source) { event.visits } else { 0 },
  )
  prove every key in keys {
    stream.sum(event => if event.hash == key and event.hash >= cutoff and is_counted(event.source) {
      event.visits
    } else {
      0
    }) == if key < cutoff { 0 } else { key_visits_where(stream, key, is_counted) }
  } by {
    cases key < cutoff
  }

  sum_of_rest(stream, cutoff, event => if is_counted(event.source) { event.visits } else { 0 })
  prove keys.all_distinct(key => key) and every event in stream { keys.has(event.hash) }
  prove stream.sum(event => if event.hash >= cutoff and is_counted(event.source) {
    event.visits
  } else {
    0
  })
    == keys.sum(
      key => stream.sum(
        event => if event.hash == key and event.hash >= cutoff and is_counted(event.source) {
          event.visits
        } else {
          0
        }
      )
    )
}

proof fn sum_of_rest(stream: [Event], cutoff: u64, amount: fn(Event) -> Int) {
  claim stream.filter(event => event.hash >= cutoff).sum(amount)
    == stream.sum(event => if event.hash >= cutoff { amount(event) } else { 0 })
}

proof fn unsampled_by_key(
  outside: Counts,
  stream: [Event],
  keys: [u64],
  cutoff: u64,
  is_counted: fn(Text) -> Bool,
) {
  require are_keys_of(keys, stream), are_unsampled(outside, stream, cutoff)

  claim total_where(outside, is_counted)
    == keys.sum(key => if key < cutoff { 0 } else { key_visits_where(stream, key, is_counted) })

  counts_add_up_where(outside, stream.filter(event => event.hash >= cutoff), is_counted)
  rest_adds_up(stream, keys, cutoff, is_counted)
}

// There's room for all the segment's keys that are outside the sample.
proof fn room_is_true(
  outside: Counts,
  stream: [Event],
  keys: [u64],
  cutoff: u64,
  segment: [Condition],
  room: Int,
) {
  require are_keys_of(keys, stream), are_unsampled(outside, stream, cutoff)
  require is_room(room, outside, segment)

  spec members = members_outside(stream, keys, cutoff, segment)

  claim members <= room
  claim if keys.all(key => key < cutoff) { room == 0 }

  unsampled_by_key(outside, stream, keys, cutoff, source => is_usable(source, segment))
  prove every key in keys {
    if belongs(stream, key, segment) {
      key_visits_where(stream, key, source => is_usable(source, segment)) >= 1
    }
  }

  prove every condition in segment {
    condition.fewest == 0
      or members <= usable_within(outside, segment, condition) / condition.fewest
  } by {
    members_need_visits(outside, stream, keys, cutoff, segment, condition.fewest, source => {
      condition.covers(source)
    })
  }

  prove every condition in segment {
    every other in segment { can_meet_both(members, outside, segment, condition, other) }
  } by {
    members_need_visits_beyond(outside, stream, keys, cutoff, segment, condition, other)
  }
}

proof fn members_need_visits(
  outside: Counts,
  stream: [Event],
  keys: [u64],
  cutoff: u64,
  segment: [Condition],
  fewest: Int,
  is_counted: fn(Text) -> Bool,
) {
  require are_keys_of(keys, stream), are_unsampled(outside, stream, cutoff)
  require every key in keys {
    if belongs(stream, key, segment) { key_visits_where(stream, key, is_counted) >= fewest }
  }

  claim members_outside(stream, keys, cutoff, segment) * fewest
    <= total_where(outside, source => is_usable(source, segment) and is_counted(source))

  unsampled_by_key(outside, stream, keys, cutoff, source => {
    is_usable(source, segment) and is_counted(source)
  })

  prove every key in keys {
    if belongs(stream, key, segment) {
      key_visits_where(stream, key, source => is_usable(source, segment) and is_counted(source))
        >= fewest
    }
  } by {
    if belongs(stream, key, segment) { member_visits_are_usable(stream, key, segment) }
  }

  each_needs(
    keys,
    key => key >= cutoff and belongs(stream, key, segment),
    key => if key < cutoff {
      0
    } else {
      key_visits_where(stream, key, source => is_usable(source, segment) and is_counted(source))
    },
    fewest,
  )
}

// Each member made up the difference between a fewest and a most outside the second one's group.
proof fn members_need_visits_beyond(
  outside: Counts,
  stream: [Event],
  keys: [u64],
  cutoff: u64,
  segment: [Condition],
  condition: Condition,
  other: Condition,
) {
  require are_keys_of(keys, stream), are_unsampled(outside, stream, cutoff)
  require any listed in segment { identical(listed, condition) }
  require any listed in segment { identical(listed, other) }

  claim can_meet_both(
    members_outside(stream, keys, cutoff, segment),
    outside,
    segment,
    condition,
    other,
  )

  if other.most is some(most) and most < condition.fewest {
    members_need_visits(outside, stream, keys, cutoff, segment, condition.fewest - most, source => {
      condition.covers(source) and not other.covers(source)
    })
  }
}

proof fn each_needs(keys: [u64], passes: fn(u64) -> Bool, amount: fn(u64) -> Int, fewest: Int) {
  require every key in keys {
    amount(key) >= if passes(key) { fewest } else { 0 }
  }

  claim keys.count(passes) * fewest <= keys.sum(amount)
}

proof fn member_visits_are_usable(stream: [Event], key: u64, segment: [Condition]) {
  require belongs(stream, key, segment)

  claim every event in stream { event.hash != key or is_usable(event.source, segment) }
}

// Whoever made a visit that's enough alone is in the segment.
proof fn someone_belongs(
  outside: Counts,
  stream: [Event],
  keys: [u64],
  cutoff: u64,
  segment: [Condition],
) {
  require are_keys_of(keys, stream), are_unsampled(outside, stream, cutoff)
  require must_have_someone(outside, segment)

  claim members_outside(stream, keys, cutoff, segment) >= 1

  spec rest = stream.filter(event => event.hash >= cutoff)
  prove any event in rest { is_enough_alone(event.source, segment) }
  if rest.first_where(event => is_enough_alone(event.source, segment)) is some(visit) {
    prove was_seen(stream, visit.hash) and keys.has(visit.hash)
    prove every condition in segment {
      condition.fewest
        <= key_visits_where(stream, visit.hash, source => condition.covers(source))
        <= total_where(outside, source => condition.covers(source))
    } by {
      unsampled_by_key(outside, stream, keys, cutoff, source => condition.covers(source))
    }

    prove belongs(stream, visit.hash, segment)
  }
}
