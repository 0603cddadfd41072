// A segment is the keys that meet all of a list of conditions on their visits.
import ./estimate { Count }
import ./sample { Counts }

// Some sources: those named, or all the others.
pub type Group = only(List<Text>) | all_but(List<Text>)

pub type BadLimits = negative | most_below_fewest

BadLimits is Shown {
  fn text(self) -> Text {
    match self {
      :negative => "a condition can't have a negative number of visits"
      :most_below_fewest => "a condition's most visits can't be below its fewest"
    }
  }
}

// Limits the visits that a key made to a group of sources, in total.
pub type Condition {
  internal readonly names: Set<Text>,
  internal readonly is_all_but: Bool,
  pub readonly fewest: Int,
  pub readonly most: Int?,
}
  claim @fewest >= 0 and (@most else @fewest) >= @fewest

pub fn Condition.new(group: Group, fewest: Int = 0, most: Int? = none) -> Condition
    fails BadLimits {
  claim fails == (fewest < 0 or (most is some(limit) and limit < fewest))
  claim if succeeds { result.fewest == fewest and result.most == most }
  claim if succeeds {
    every source: Text {
      result.covers(source) == match group {
        :only(names) => names.has(source)
        :all_but(names) => not names.has(source)
      }
    }
  }

  if fewest < 0 or (most is some(limit) and limit < 0) { fail BadLimits.negative }
  if most is some(limit) and limit < fewest { fail BadLimits.most_below_fewest }
  match group {
    :only(names) => Condition { names: Set.of(names), is_all_but: false, fewest, most }
    :all_but(names) => Condition { names: Set.of(names), is_all_but: true, fewest, most }
  }
}

// Whether this source is in its group.
pub fn Condition.covers(self, source: Str) -> Bool { @names.has(source) != @is_all_but }

fn Condition.allows(self, visits: Int) -> Bool {
  visits >= @fewest and visits <= (@most else visits)
}

// Whether a key with these visits is in the segment.
pub fn meets_all(counts: Counts, segment: [Condition]) -> Bool {
  segment.all(condition => condition.allows(visits_where(counts, name => condition.covers(name))))
}

// Takes the visits that some keys made between them, and returns how many of those keys can be in
// the segment, at most.
pub fn room_for(visits: Counts, segment: [Condition]) -> Count {
  // Without this, "at most 0 to all but sport" would have more room than sport's exclusive
  // audience.
  var usable = copy visits
  usable.retain((source, _) => not shuts_out(segment, source))

  var room = visits_where(usable, _ => true)
  for condition in segment {
    if condition.fewest > 0 {
      room = min(room, visits_where(usable, name => condition.covers(name)) / condition.fewest)
    }
  }

  room
}

// Whether one visit to this source keeps a key out of the segment, by a most of zero.
fn shuts_out(segment: [Condition], source: Str) -> Bool {
  segment.any(condition => condition.most == 0 and condition.covers(source))
}

// Takes the visits that some keys made between them, and returns whether one of those keys has to
// be in the segment. That's so if one visit is enough, and all of them together aren't too many.
pub fn has_someone(visits: Counts, segment: [Condition]) -> Bool {
  meets_all(visits, segment)
    and visits.any((source, count) => count > 0 and one_visit_is_enough(segment, source))
}

fn one_visit_is_enough(segment: [Condition], source: Str) -> Bool {
  segment.all(condition => condition.fewest <= if condition.covers(source) { 1 } else { 0 })
}

fn visits_where(counts: Counts, is_counted: fn(Text) -> Bool) -> Int {
  var total = 0
  for source, visits in counts {
    if is_counted(source) { total += visits }
  }

  total
}
