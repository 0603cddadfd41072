// The spread of visit counts: how many keys came once, twice or many times.
import ./estimate { Count, Estimate }
import ./sample { Cutoff, Visits }

// A snapshot, which doesn't change when its summary does.
pub type Spread {
  sampled: List<Int>,       // The visits of each sampled key, from fewest to most.
  unsampled_visits: Count,  // The visits of all the other keys together.
  cutoff: Cutoff,
}

// The keys that came exactly this many times.
pub data Bin { visits: Visits, keys: Estimate }

// Takes the visits of each sampled key, and the exact number of visits by all keys.
pub fn of(take sampled: List<Int>, visits: Count, cutoff: Cutoff) -> Spread {
  sampled.sort()
  Spread { unsampled_visits: visits - sampled.sum(), sampled, cutoff }
}

// The number of distinct keys.
pub fn Spread.reach(self) -> Estimate { @at_least(1) }

// The number of keys that came this many times or more.
pub fn Spread.at_least(self, visits: Visits) -> Estimate {
  @keys_with(visits, @sampled.count(each_key => each_key >= visits))
}

// The number of keys that came just this many times.
pub fn Spread.exactly(self, visits: Visits) -> Estimate {
  @keys_with(visits, @sampled.count(each_key => each_key == visits))
}

// One bin for each number of visits that a sampled key has, from fewest to most.
pub fn Spread.histogram(self) -> List<Bin> {
  @sampled.chunks_by(visits => visits).map(keys => {
    Bin { visits: keys[0], keys: @keys_with(keys[0], keys.size) }
  })
}

// Scales up a number of sampled keys that each have at least these visits.
fn Spread.keys_with(self, visits: Visits, sampled: Count) -> Estimate {
  estimate.of_keys(sampled, room: @unsampled_visits / visits, cutoff: @cutoff)
}
