// Ties a segment's size and a share to the truth about the stream that was read.
part of proved

spec fn belongs(stream: [Event], key: u64, segment: [Condition]) -> Bool {
  every condition in segment {
    is_within_limits(key_visits_where(stream, key, source => condition.covers(source)), condition)
  }
}

spec fn members_outside(stream: [Event], keys: [u64], cutoff: u64, segment: [Condition]) -> Int {
  keys.count(key => key >= cutoff and belongs(stream, key, segment))
}

pub proof fn segment_size_is_honest(
  summary: Summary,
  stream: [Event],
  keys: [u64],
  segment: [Condition],
) {
  require summary.summarizes(stream), are_keys_of(keys, stream)

  spec cutoff = summary.sample.cutoff

  claim if summary.segment_size(segment) returns found {
    is_honest(found, keys, cutoff, key => if belongs(stream, key, segment) { 1 } else { 0 })
  }

  sampled_members_are_true(summary, stream, keys, segment)
  members_add_up(stream, keys, cutoff, segment)
  if summary.unsampled_by_source() returns outside {
    unsampled_by_source_is_true(summary, stream, keys)
    if must_have_someone(outside, segment) {
      someone_belongs(outside, stream, keys, cutoff, segment)
    }

    if room_for(outside, segment) returns room {
      room_is_true(outside, stream, keys, cutoff, segment, room)
    }
  }
}

proof fn members_add_up(stream: [Event], keys: [u64], cutoff: u64, segment: [Condition]) {
  claim keys.count(key => belongs(stream, key, segment))
    == keys.count(key => key < cutoff and belongs(stream, key, segment))
      + members_outside(stream, keys, cutoff, segment)
}

// Its two counts are those of the sampled keys, and if it's called exact, of all the keys.
pub proof fn share_is_honest(
  summary: Summary,
  stream: [Event],
  keys: [u64],
  base: [Condition],
  other: [Condition],
) {
  require summary.summarizes(stream), are_keys_of(keys, stream)

  spec cutoff = summary.sample.cutoff
  spec in_base = keys.filter(key => belongs(stream, key, base))
  spec in_both = in_base.filter(key => belongs(stream, key, other))

  claim if summary.share(base, other) returns answer {
    if answer is some(found) {
      found.base_support == in_base.count(key => key < cutoff)
        and found.support == in_both.count(key => key < cutoff)
        and if found.quality == :exact {
          found.base_support == in_base.size and found.support == in_both.size
        } else {
          keys.any(key => key >= cutoff)
        }
    } else {
      in_base.count(key => key < cutoff) == 0
    }
  }

  sampled_members_are_true(summary, stream, keys, base)
  sampled_members_are_true(summary, stream, keys, base + other)
  prove every key in keys {
    belongs(stream, key, base + other)
      == (belongs(stream, key, base) and belongs(stream, key, other))
  }

  prove summary.sampled_count(base) == in_base.count(key => key < cutoff)
  prove summary.sampled_count(base + other) == in_both.count(key => key < cutoff)
  if summary.unsampled_by_source() returns outside {
    unsampled_by_source_is_true(summary, stream, keys)
    if room_for(outside, base) returns room {
      room_is_true(outside, stream, keys, cutoff, base, room)
      if room == 0 {
        members_add_up(stream, keys, cutoff, base)
        prove members_outside(stream, keys, cutoff, base) == 0
        prove every key in keys { key < cutoff or not belongs(stream, key, base) }
        prove every key in in_base { key < cutoff }
      }
    }
  }
}

proof fn sampled_members_are_true(
  summary: Summary,
  stream: [Event],
  keys: [u64],
  segment: [Condition],
) {
  require summary.summarizes(stream), are_keys_of(keys, stream)

  claim summary.sampled_count(segment)
    == keys.count(key => key < summary.sample.cutoff and belongs(stream, key, segment))

  spec entries = summary.sample.keys.entries()
  sample_has_first_keys(summary.sample, stream, keys)
  prove every entry in entries {
    is_in(entry.value, segment) == belongs(stream, entry.key, segment)
  } by {
    entry_is_exact(summary.sample, stream, entry.key, entry.value)
    counts_show_who_belongs(entry.value, stream, entry.key, segment)
  }

  prove entries.count(entry => is_in(entry.value, segment))
    == entries.map(entry => entry.key).count(key => belongs(stream, key, segment))
}

proof fn counts_show_who_belongs(counts: Counts, stream: [Event], key: u64, segment: [Condition]) {
  spec own = stream.filter(event => event.hash == key)

  require every source: Text { count_of(counts, source) == visits_to_source(own, source) }

  claim is_in(counts, segment) == belongs(stream, key, segment)

  prove every condition in segment {
    total_where(counts, source => condition.covers(source))
      == key_visits_where(stream, key, source => condition.covers(source))
  } by {
    counts_add_up_where(counts, own, source => condition.covers(source))
  }
}

// There's room for all the segment's keys that are outside the sample.
proof fn room_is_true(
  outside: Counts,
  stream: [Event],
  keys: [u64],
  cutoff: u64,
  segment: [Condition],
  room: Int,
) {
  require are_keys_of(keys, stream), are_unsampled(outside, stream, cutoff)
  require is_room(room, outside, segment)

  spec members = members_outside(stream, keys, cutoff, segment)

  claim members <= room
  claim if keys.all(key => key < cutoff) { room == 0 }

  unsampled_by_key(outside, stream, keys, cutoff, source => is_usable(source, segment))
  prove every key in keys {
    if belongs(stream, key, segment) {
      key_visits_where(stream, key, source => is_usable(source, segment)) >= 1
    }
  }

  prove every condition in segment {
    condition.fewest == 0
      or members <= usable_within(outside, segment, condition) / condition.fewest
  } by {
    members_need_visits(outside, stream, keys, cutoff, segment, condition.fewest, source => {
      condition.covers(source)
    })
  }

  prove every condition in segment {
    every other in segment { fits_pair_limit(members, outside, segment, condition, other) }
  } by {
    members_need_visits_beyond(outside, stream, keys, cutoff, segment, condition, other)
  }
}

proof fn members_need_visits(
  outside: Counts,
  stream: [Event],
  keys: [u64],
  cutoff: u64,
  segment: [Condition],
  fewest: Int,
  is_counted: fn(Text) -> Bool,
) {
  require are_keys_of(keys, stream), are_unsampled(outside, stream, cutoff)
  require every key in keys {
    if belongs(stream, key, segment) { key_visits_where(stream, key, is_counted) >= fewest }
  }

  claim members_outside(stream, keys, cutoff, segment) * fewest
    <= total_where(outside, source => is_usable(source, segment) and is_counted(source))

  unsampled_by_key(outside, stream, keys, cutoff, source => {
    is_usable(source, segment) and is_counted(source)
  })

  prove every key in keys {
    if belongs(stream, key, segment) {
      key_visits_where(stream, key, source => is_usable(source, segment) and is_counted(source))
        >= fewest
    }
  } by {
    if belongs(stream, key, segment) { member_visits_are_usable(stream, key, segment) }
  }

  each_needs(
    keys,
    key => key >= cutoff and belongs(stream, key, segment),
    key => if key < cutoff {
      0
    } else {
      key_visits_where(stream, key, source => is_usable(source, segment) and is_counted(source))
    },
    fewest,
  )
}

// Each member made up the difference between a fewest and a most outside the second one's group.
proof fn members_need_visits_beyond(
  outside: Counts,
  stream: [Event],
  keys: [u64],
  cutoff: u64,
  segment: [Condition],
  condition: Condition,
  other: Condition,
) {
  require are_keys_of(keys, stream), are_unsampled(outside, stream, cutoff)
  require any listed in segment { identical(listed, condition) }
  require any listed in segment { identical(listed, other) }

  claim fits_pair_limit(
    members_outside(stream, keys, cutoff, segment),
    outside,
    segment,
    condition,
    other,
  )

  if other.most is some(most) and most < condition.fewest {
    members_need_visits(outside, stream, keys, cutoff, segment, condition.fewest - most, source => {
      condition.covers(source) and not other.covers(source)
    })
  }
}

proof fn member_visits_are_usable(stream: [Event], key: u64, segment: [Condition]) {
  require belongs(stream, key, segment)

  claim every event in stream { event.hash != key or is_usable(event.source, segment) }
}

// Whoever made a visit that's enough alone is in the segment.
proof fn someone_belongs(
  outside: Counts,
  stream: [Event],
  keys: [u64],
  cutoff: u64,
  segment: [Condition],
) {
  require are_keys_of(keys, stream), are_unsampled(outside, stream, cutoff)
  require must_have_someone(outside, segment)

  claim members_outside(stream, keys, cutoff, segment) >= 1

  spec rest = stream.filter(event => event.hash >= cutoff)
  prove any event in rest { is_enough_alone(event.source, segment) }
  if rest.first_where(event => is_enough_alone(event.source, segment)) is some(visit) {
    prove was_seen(stream, visit.hash) and keys.has(visit.hash)
    prove every condition in segment {
      condition.fewest
        <= key_visits_where(stream, visit.hash, source => condition.covers(source))
        <= total_where(outside, source => condition.covers(source))
    } by {
      unsampled_by_key(outside, stream, keys, cutoff, source => condition.covers(source))
    }

    prove belongs(stream, visit.hash, segment)
  }
}
