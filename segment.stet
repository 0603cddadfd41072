// A segment is the keys that meet all of a list of conditions on their visits.
import ./sample { Counts }

// Some sources: those named, or all the others.
pub type Group = only(List<Text>) | all_but(List<Text>)

pub type BadLimits = negative | most_below_fewest

BadLimits is Shown {
  fn text(self) -> Text {
    match self {
      :negative => "a condition can't have a negative number of visits"
      :most_below_fewest => "a condition's most visits can't be below its fewest"
    }
  }
}

// Limits the visits that a key made to a group of sources, in total.
pub type Condition {
  internal readonly names: Set<Text>,
  internal readonly is_all_but: Bool,
  pub readonly fewest: Int,
  pub readonly most: Int?,
}
  claim @fewest >= 0 and (@most else @fewest) >= @fewest

pub fn Condition.new(group: Group, fewest: Int = 0, most: Int? = none) -> Condition
    fails BadLimits {
  claim fails == (fewest < 0 or (most is some(limit) and limit < fewest))
  claim if succeeds { result.fewest == fewest and result.most == most }
  claim if succeeds {
    every source: Text {
      result.covers(source) == match group {
        :only(names) => names.has(source)
        :all_but(names) => not names.has(source)
      }
    }
  }

  if fewest < 0 or (most is some(limit) and limit < 0) { fail BadLimits.negative }
  if most is some(limit) and limit < fewest { fail BadLimits.most_below_fewest }
  match group {
    :only(names) => Condition { names: Set.of(names), is_all_but: false, fewest, most }
    :all_but(names) => Condition { names: Set.of(names), is_all_but: true, fewest, most }
  }
}

// Whether this source is in its group.
pub fn Condition.covers(self, source: Str) -> Bool { @names.has(source) != @is_all_but }

fn Condition.allows(self, visits: Int) -> Bool {
  visits >= @fewest and visits <= (@most else visits)
}

// Whether a key with these visits is in the segment.
pub fn meets_all(counts: Counts, segment: [Condition]) -> Bool {
  segment.all(condition => condition.allows(visits_where(counts, name => condition.covers(name))))
}

fn visits_where(counts: Counts, is_counted: fn(Text) -> Bool) -> Int {
  var total = 0
  for source, visits in counts {
    if is_counted(source) { total += visits }
  }

  total
}
