// A segment is the keys that meet all of a list of conditions on their visits.
import ./counts { Count, Counts, total_where, visits_among, visits_in, visits_where }

// Some sources: those named, or all the others.
pub type Group = only(List<Text>) | all_but(List<Text>)

pub type BadLimits = negative | most_below_fewest

BadLimits is Shown {
  fn text(self) -> Text {
    match self {
      :negative => "a condition can't have a negative number of visits"
      :most_below_fewest => "a condition's most visits can't be below its fewest"
    }
  }
}

// Limits the visits that a key made to a group of sources, in total.
pub type Condition {
  internal readonly names: Set<Text>,
  internal readonly is_all_but: Bool,
  pub readonly fewest: Int,
  pub readonly most: Int?,
}
  claim @fewest >= 0 and (@most else @fewest) >= @fewest

pub fn Condition.new(group: Group, fewest: Int = 0, most: Int? = none) -> Condition
    fails BadLimits {
  claim fails == (fewest < 0 or (most is some(limit) and limit < fewest))
  claim if succeeds { result.fewest == fewest and result.most == most }
  claim if succeeds {
    every source: Text {
      result.covers(source) == match group {
        :only(names) => names.has(source)
        :all_but(names) => not names.has(source)
      }
    }
  }

  if fewest < 0 or (most is some(limit) and limit < 0) { fail BadLimits.negative }
  if most is some(limit) and limit < fewest { fail BadLimits.most_below_fewest }
  match group {
    :only(names) => Condition { names: Set.of(names), is_all_but: false, fewest, most }
    :all_but(names) => Condition { names: Set.of(names), is_all_but: true, fewest, most }
  }
}

// Whether this source is in its group.
pub fn Condition.covers(self, source: Str) -> Bool { @names.has(source) != @is_all_but }

fn Condition.allows(self, visits: Int) -> Bool {
  visits >= @fewest and visits <= (@most else visits)
}

// Whether a key with these visits is in the segment.
pub fn meets_all(counts: Counts, segment: [Condition]) -> Bool {
  claim result == is_in(counts, segment)

  segment.all(condition => condition.allows(visits_where(counts, name => condition.covers(name))))
}

// Takes the visits that some keys made between them, and returns how many of those keys can be in
// the segment, at most.
pub fn room_for(visits: Counts, segment: [Condition]) -> Count {
  claim is_room(result, visits, segment)

  // Without this, "at most 0 to all but sport" would have more room than sport's exclusive
  // audience.
  var usable = copy visits
  usable.retain((source, _) => not shuts_out(segment, source))

  var room = visits_in(usable)
  for at, condition in segment {
    invariant room <= usable_total(visits, segment)
    invariant every done in segment[..at] { fits_limits_of(room, visits, segment, done) }
    invariant room == usable_total(visits, segment)
      or any done in segment[..at] { not fits_limits_of(room + 1, visits, segment, done) }

    prove usable_within(usable, segment, condition) == usable_within(visits, segment, condition)
    prove every other in segment {
      usable_beyond(usable, segment, condition, other)
        == usable_beyond(visits, segment, condition, other)
    }

    if condition.fewest > 0 { room = min(room, room_to_meet(usable, segment, condition)) }
  }

  room
}

// How many keys can reach a condition's fewest, without going over any one of the segment's mosts.
fn room_to_meet(usable: Counts, segment: [Condition], condition: Condition) -> Int {
  proved require condition.fewest > 0
  proved require every entry in usable.entry_list() { is_usable(entry.key, segment) }

  claim fits_limits_of(result, usable, segment, condition)
  claim not fits_limits_of(result + 1, usable, segment, condition)

  within = visits_where(usable, name => condition.covers(name))
  prove within == usable_within(usable, segment, condition)
  var room = within / condition.fewest
  for at, other in segment {
    invariant room <= within / condition.fewest
    invariant every done in segment[..at] {
      fits_pair_limit(room, usable, segment, condition, done)
    }

    invariant room == within / condition.fewest or any done in segment[..at] {
      not fits_pair_limit(room + 1, usable, segment, condition, done)
    }

    if other.most is some(most) and most < condition.fewest {
      // There can be many pairs, so each reads just the other's names, and not every source.
      named = visits_among(usable, other.names, name => condition.covers(name))
      beyond = if other.is_all_but { named } else { within - named }
      prove beyond == usable_beyond(usable, segment, condition, other) by { cases other.is_all_but }
      room = min(room, beyond / (condition.fewest - most))
    }
  }

  room
}

// Whether one visit to this source keeps a key out of the segment, by a most of zero.
fn shuts_out(segment: [Condition], source: Str) -> Bool {
  segment.any(condition => condition.most == 0 and condition.covers(source))
}

// Takes the visits that some keys made between them, and returns whether one of those keys has to
// be in the segment. That's so if one visit is enough, and all of them together aren't too many.
pub fn has_someone(visits: Counts, segment: [Condition]) -> Bool {
  claim result == must_have_someone(visits, segment)

  meets_all(visits, segment)
    and visits.any((source, count) => count > 0 and one_visit_is_enough(segment, source))
}

fn one_visit_is_enough(segment: [Condition], source: Str) -> Bool {
  segment.all(condition => condition.fewest <= if condition.covers(source) { 1 } else { 0 })
}

// The claims are written in terms of these definitions, which are never compiled.

pub spec fn is_within_limits(visits: Int, condition: Condition) -> Bool {
  condition.fewest <= visits and not (condition.most is some(most) and most < visits)
}

pub spec fn is_in(counts: Counts, segment: [Condition]) -> Bool {
  every condition in segment {
    is_within_limits(total_where(counts, source => condition.covers(source)), condition)
  }
}

pub spec fn is_usable(source: Text, segment: [Condition]) -> Bool {
  every condition in segment { condition.most != 0 or not condition.covers(source) }
}

pub spec fn usable_total(visits: Counts, segment: [Condition]) -> Int {
  total_where(visits, source => is_usable(source, segment))
}

pub spec fn usable_within(visits: Counts, segment: [Condition], condition: Condition) -> Int {
  total_where(visits, source => is_usable(source, segment) and condition.covers(source))
}

// The usable visits to sources that are in the first condition's group, and not in the other's.
pub spec fn usable_beyond(
  visits: Counts,
  segment: [Condition],
  condition: Condition,
  other: Condition,
) -> Int {
  total_where(visits, source => {
    is_usable(source, segment) and condition.covers(source) and not other.covers(source)
  })
}

// The visits are enough for this many keys of the segment, by all three of README.md's limits.
pub spec fn fits_all_limits(keys: Int, visits: Counts, segment: [Condition]) -> Bool {
  fits_total_limit(keys, visits, segment)
    and every condition in segment { fits_limits_of(keys, visits, segment, condition) }
}

// The group limit and the pair limits that come from one condition's fewest.
pub spec fn fits_limits_of(
  keys: Int,
  visits: Counts,
  segment: [Condition],
  condition: Condition,
) -> Bool {
  fits_group_limit(keys, visits, segment, condition)
    and every other in segment { fits_pair_limit(keys, visits, segment, condition, other) }
}

// The total limit: each key made a visit.
spec fn fits_total_limit(keys: Int, visits: Counts, segment: [Condition]) -> Bool {
  keys <= usable_total(visits, segment)
}

// The group limit: each key made the condition's fewest visits to its group.
spec fn fits_group_limit(
  keys: Int,
  visits: Counts,
  segment: [Condition],
  condition: Condition,
) -> Bool {
  condition.fewest == 0 or keys <= usable_within(visits, segment, condition) / condition.fewest
}

// The pair limit: each key made up the difference between the condition's fewest and the other's
// most, by visits outside the other's group.
pub spec fn fits_pair_limit(
  keys: Int,
  visits: Counts,
  segment: [Condition],
  condition: Condition,
  other: Condition,
) -> Bool {
  if other.most is some(most) and most < condition.fewest {
    keys <= usable_beyond(visits, segment, condition, other) / (condition.fewest - most)
  } else {
    true
  }
}

pub spec fn is_room(room: Int, visits: Counts, segment: [Condition]) -> Bool {
  fits_all_limits(room, visits, segment) and not fits_all_limits(room + 1, visits, segment)
}

pub spec fn must_have_someone(visits: Counts, segment: [Condition]) -> Bool {
  is_in(visits, segment)
    and any entry in visits.entry_list() { entry.value > 0 and is_enough_alone(entry.key, segment) }
}

pub spec fn is_enough_alone(source: Text, segment: [Condition]) -> Bool {
  every condition in segment {
    condition.fewest == 0 or (condition.fewest == 1 and condition.covers(source))
  }
}
