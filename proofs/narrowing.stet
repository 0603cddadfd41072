// Asking more of a segment's keys never raises its size, or its share of a base.
part of proved

// It has each of the other's conditions, perhaps with a higher fewest or a lower most, and may have
// more.
spec fn is_narrower(narrow: [Condition], wide: [Condition]) -> Bool {
  every loose in wide {
    any strict in narrow { is_stricter(strict, loose) }
  }
}

spec fn is_stricter(strict: Condition, loose: Condition) -> Bool {
  (every source: Text { strict.covers(source) == loose.covers(source) })
    and strict.fewest >= loose.fewest
    and if loose.most is some(most) { strict.most is some(lower) and lower <= most } else { true }
}

pub proof fn narrowing_never_raises_size(
  summary: Summary,
  stream: [Event],
  keys: [u64],
  narrow: [Condition],
  wide: [Condition],
) {
  require summary.summarizes(stream), are_keys_of(keys, stream), is_narrower(narrow, wide)

  claim if summary.segment_size(narrow) returns less and summary.segment_size(wide) returns more {
    less.value <= more.value
  }

  // The value rises only with the sampled keys, and with the two bounds on those outside.
  fewer_are_sampled(summary, narrow, wide)

  // Fewer sampled keys never scale up to more.
  scaling_keeps_order(
    summary.sampled_count(narrow),
    summary.sampled_count(wide),
    summary.sample.cutoff,
  )
  if summary.unsampled_by_source() returns outside {
    unsampled_by_source_is_true(summary, stream, keys)
    prove every entry in outside.entry_list() { entry.value == count_of(outside, entry.key) >= 0 }
    if must_have_someone(outside, narrow) { someone_stays(outside, narrow, wide) }
    if room_for(outside, narrow) returns less and room_for(outside, wide) returns more {
      room_stays(outside, narrow, wide, less)
      prove less <= more
    }
  }
}

// A share's value is the first of these counts over the second.
pub proof fn narrowing_never_raises_share(
  summary: Summary,
  base: [Condition],
  narrow: [Condition],
  wide: [Condition],
) {
  require is_narrower(narrow, wide)

  claim if summary.share(base, narrow) returns some(less)
      and summary.share(base, wide) returns some(more) {
    less.support <= more.support and less.base_support == more.base_support
  }

  prove every entry in summary.sample.keys.entries() {
    if is_in(entry.value, base + narrow) { is_in(entry.value, base + wide) }
  }
}

proof fn fewer_are_sampled(summary: Summary, narrow: [Condition], wide: [Condition]) {
  require is_narrower(narrow, wide)

  claim summary.sampled_count(narrow) <= summary.sampled_count(wide)
}

proof fn someone_stays(visits: Counts, narrow: [Condition], wide: [Condition]) {
  require is_narrower(narrow, wide), must_have_someone(visits, narrow)

  claim must_have_someone(visits, wide)
}

proof fn room_stays(visits: Counts, narrow: [Condition], wide: [Condition], room: Int) {
  require is_narrower(narrow, wide), fits_all_limits(room, visits, narrow)
  require every entry in visits.entry_list() { entry.value >= 0 }

  claim fits_all_limits(room, visits, wide)

  prove usable_total(visits, narrow) <= usable_total(visits, wide)
  prove every loose in wide {
    every strict in narrow {
      if is_stricter(strict, loose) {
        0 <= usable_within(visits, narrow, strict) <= usable_within(visits, wide, loose)
      }
    }
  }

  prove every loose in wide {
    every loose_other in wide { fits_pair_limit(room, visits, wide, loose, loose_other) }
  } by {
    room_stays_for_pair(visits, narrow, wide, room, loose, loose_other)
  }
}

// The stricter pair has a difference that's no smaller, and no more visits to make it up from.
proof fn room_stays_for_pair(
  visits: Counts,
  narrow: [Condition],
  wide: [Condition],
  room: Int,
  loose: Condition,
  loose_other: Condition,
) {
  require fits_all_limits(room, visits, narrow)
  require any strict in narrow { is_stricter(strict, loose) }
  require any strict in narrow { is_stricter(strict, loose_other) }
  require every entry in visits.entry_list() { entry.value >= 0 }
  require every source: Text {
    if is_usable(source, narrow) { is_usable(source, wide) }
  }

  claim fits_pair_limit(room, visits, wide, loose, loose_other)

  prove every strict in narrow {
    every strict_other in narrow {
      if is_stricter(strict, loose) and is_stricter(strict_other, loose_other) {
        fits_pair_limit(room, visits, wide, loose, loose_other)
      }
    }
  } by {
    prove fits_pair_limit(room, visits, narrow, strict, strict_other)
    prove 0
      <= usable_beyond(visits, narrow, strict, strict_other)
      <= usable_beyond(visits, wide, loose, loose_other)
  }
}
