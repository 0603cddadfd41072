// Puts sources in order, each time taking the one that brings the most keys up to some visits.
//
// Each step weighs every source that's left. Asking for a segment's size would read the whole
// sample for each of them, so here a source has a list of just the keys that came to it.
import ./counts { Count, Counts, are_positive, count_of }
import ./estimate { Estimate, Tally }
import ./sample { Cutoff, Sample, Visits }

pub data Step {
  source: Text,
  gain: Estimate,   // The keys that only have enough visits once this source is added.
  total: Estimate,  // The keys that have enough visits to the sources so far.
}

// `sampled` has each sampled key that came to it, by its position in the sample, with its visits.
data Candidate { name: Text, sampled: List<(Int, Count)>, unsampled_visits: Count }

// The visits to the sources that have been chosen.
type Chosen {
  enough: Visits,
  cutoff: Cutoff,
  sampled: List<Count>,  // By each key's position in the sample.
  unsampled_visits: Count = 0,
  reached: Count = 0,  // The sampled keys that have enough.
}

// Takes a sample, and the visits to each source that are outside it.
pub fn of(sample: Sample, unsampled: Counts, names: [Text], enough: Visits) -> List<Step> {
  claim every step in result {
    step.gain.high <= all_visits_to(sample, unsampled, step.source)
  }

  var left = candidates(sample, unsampled, names), steps = List<Step>()
  var chosen = Chosen { enough, cutoff: sample.cutoff, sampled: List.filled(sample.keys.size, 0) }
  var allowance = 0  // How much of the total may be the luck that won close choices.

  // They're sorted by name, and a tie goes to the first.
  while left.find_max_by(candidate => chosen.value_of_gain(candidate)) is some(at) {
    decreases left.size
    invariant every each in left {
      each.most_keys() <= all_visits_to(sample, unsampled, each.name)
    }

    best = left.remove(at)
    gain = chosen.gain_of(best)
    allowance += chosen.allowance_for(gain, left)
    chosen.add(best)

    // The last total has every candidate, whatever their order, so luck in choosing can't raise it.
    total = chosen.total(if left.is_empty() { 0 } else { allowance })
    steps.push(Step { source: best.name, gain, total })
  }

  steps
}

// Each name once, in sorted order.
fn candidates(sample: Sample, unsampled: Counts, names: [Text]) -> List<Candidate> {
  spec entries = sample.keys.entries()

  claim every each in result {
    each.most_keys() <= all_visits_to(sample, unsampled, each.name)
  }

  var found = Map.of(names.sorted(), name => {
    (name, Candidate { name, sampled: [], unsampled_visits: unsampled.get(name) else 0 })
  })

  for position, entry in sample.keys.iter() {
    invariant _rest.is_valid() and not _rest.is_reversed()
    invariant position <= entries.size and identical(_rest.entries(), entries[position..])
    invariant every source, each in found {
      each.name == source
        and each.most_keys()
          <= count_of(unsampled, source)
            + entries[..position].sum(done => count_of(done.value, source))
    }

    prove identical(sample.keys.get(entry.key), some(entry.value))
    prove are_positive(entry.value)
    for name, visits in entry.value {
      invariant every source, each in found {
        each.name == source
          and each.most_keys()
            <= count_of(unsampled, source)
              + entries[..position].sum(done => count_of(done.value, source))
              + if _rest.has(source) { 0 } else { count_of(entry.value, source) }
      }

      if edit found.get(name) is some(candidate) { candidate.sampled.push((position, visits)) }
    }
  }

  found.values()
}

// The size of the segment that has enough visits with this candidate, and too few without it.
fn Chosen.gain_of(self, candidate: Candidate) -> Estimate {
  claim result.high <= candidate.most_keys()

  estimate.of_keys(@tally_of_gain(candidate), @cutoff)
}

fn Chosen.value_of_gain(self, candidate: Candidate) -> Int {
  estimate.value_of_keys(@tally_of_gain(candidate), @cutoff)
}

fn Chosen.tally_of_gain(self, candidate: Candidate) -> Tally {
  visits = candidate.unsampled_visits
  least = if @enough == 1 and @unsampled_visits == 0 { min(visits, 1) } else { 0 }

  // A key that's gained made one of the candidate's visits, and enough in all.
  room = min(visits, (visits + @unsampled_visits) / @enough)
  Tally { sampled: @sampled_gain(candidate), least, room }
}

fn Chosen.sampled_gain(self, candidate: Candidate) -> Count {
  candidate.sampled.count(
    ((position, visits)) => @sampled[position] < @enough <= @sampled[position] + visits
  )
}

// How much of a winning gain may be luck, which is none unless a loser came close.
fn Chosen.allowance_for(self, gain: Estimate, losers: [Candidate]) -> Count {
  // Without this, each step of an exact plan would weigh every loser twice.
  if gain.low == gain.value { return 0 }

  is_close = losers.any(loser => @gain_of(loser).high > gain.low)
  if is_close { gain.value - gain.low } else { 0 }
}

fn Chosen.add(edit self, candidate: Candidate) {
  @reached += @sampled_gain(candidate)
  @unsampled_visits += candidate.unsampled_visits
  for (position, visits) in candidate.sampled { @sampled[position] += visits }
}

// What `at_least` gives for the spread within the chosen sources, with a range that reaches the
// allowance below its value, or as far as is possible.
fn Chosen.total(self, allowance: Count) -> Estimate {
  keys = Tally.at_least(@enough, @reached, @unsampled_visits)
  total = estimate.of_keys(keys, @cutoff)
  total.widened_to(max(total.value - allowance, keys.sampled + keys.least))
}

// The claims are written in terms of these definitions, which are never compiled.

// The most keys that can have come to it.
spec fn Candidate.most_keys(self) -> Int { @sampled.size + @unsampled_visits }

pub spec fn all_visits_to(sample: Sample, unsampled: Counts, source: Text) -> Int {
  count_of(unsampled, source) + sample.keys.entries().sum(entry => count_of(entry.value, source))
}
