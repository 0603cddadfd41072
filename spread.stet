// The spread of visit counts: how many keys came once, twice or many times.
part proofs/spread_rules

import ./counts { Count }
import ./estimate {
  Estimate, Guess, Tally, guess_rest, scale_to_rest, scaled_to_rest, scales_up, scaling_keeps_order,
}
import ./sample { Cutoff, Visits }

// A snapshot, which doesn't change when its summary does.
pub type Spread {
  // The visits of each sampled key, from fewest to most.
  internal readonly sampled: List<Count>,
  internal readonly unsampled_visits: Count,  // The visits of all the other keys together.
  internal readonly cutoff: Cutoff,
}
  claim is_ascending(@sampled)
  claim @all_visits() <= Int.max_value()

// The keys that came exactly this many times.
pub data Bin { visits: Visits, keys: Estimate }

// Takes the visits of each sampled key, and the exact number of visits by all keys.
pub fn of(take sampled: List<Count>, visits: Count, cutoff: Cutoff) -> Spread {
  claim result.all_visits() == visits and result.cutoff == cutoff
  claim is_permutation(result.sampled, old sampled)

  sampled.sort()
  Spread { unsampled_visits: visits - sampled.sum(), sampled, cutoff }
}

// The number of distinct keys.
pub fn Spread.reach(self) -> Estimate {
  claim if @all_visits() > 0 { result.low > 0 }  // Somebody made those visits.

  @at_least(1)
}

// The number of keys that came this many times or more.
pub fn Spread.at_least(self, visits: Visits) -> Estimate {
  claim scales_up(
    result,
    @sampled.count(n => n >= visits),
    if visits == 1 and @unsampled_visits > 0 { 1 } else { 0 },
    @unsampled_visits / visits,
    @cutoff,
  )
  claim result.high * visits <= @all_visits()

  proof keys_need_visits(@sampled, visits)
  sampled = @sampled.count(each_key => each_key >= visits)
  estimate.of_keys(Tally.at_least(visits, sampled, @unsampled_visits), @cutoff)
}

// The number of keys that came just this many times.
pub fn Spread.exactly(self, visits: Visits) -> Estimate {
  claim @is_bin(visits, result)
  claim result.high * visits <= @all_visits()

  proof keys_need_visits(@sampled, visits)
  @keys_with_just(visits, @sampled.count(each_key => each_key == visits))
}

// One bin for each number of visits that a sampled key has, from fewest to most.
pub fn Spread.histogram(self) -> List<Bin> {
  claim every bin in result { @is_bin(bin.visits, bin.keys) }
  claim every visits in @sampled { result.any(bin => Int(bin.visits) == Int(visits)) }
  claim every bin in result {
    bin.keys.support > 0 and bin.keys.high * bin.visits <= @all_visits()
  }

  claim result.strictly_sorted((a, b) => a.visits < b.visits)

  proof runs_are_whole(@sampled)
  prove every visits: Visits { @sampled.count(n => n == visits) * visits <= @sampled.sum() } by {
    keys_need_visits(@sampled, visits)
  }

  @sampled.chunks_by(visits => visits).map(keys => {
    Bin { visits: keys[0], keys: @keys_with_just(keys[0], keys.size) }
  })
}

// The visits that would have been removed if each key were allowed only `cap` of them.
pub fn Spread.removed_by_cap(self, cap: Visits) -> Estimate {
  claim result.value == @removed_value(cap, @accounts_for_visits())
  claim result.support == @sampled.count(visits => visits > cap)
  claim @sampled.sum(visits => max(visits - cap, 0)) <= result.low
  claim result.high <= @all_visits()
  claim (result.quality == :exact) == (@unsampled_visits <= cap)
  claim if result.quality == :exact { result.value == @sampled.sum(visits => max(visits - cap, 0)) }

  kept = @sampled.sum(visits => min(visits, cap))
  removed = @sampled.sum() - kept

  // Outside the sample, the most is removed if one key made all the visits.
  known = Tally { sampled: removed, room: max(@unsampled_visits - cap, 0) }
  guess = @guess_removed(cap, kept, removed)
  estimate.combine(known, guess, support: @sampled.count(visits => visits > cap))
}

// What a cap removes outside the sample, from the visits that it keeps and removes inside.
//
// One busy key, such as a crawler, can make up most of what's removed, and the sample has either
// missed it or counts it many times over. But no key adds more than the cap to what's kept. So the
// range comes from guessing that, and taking it from the exact number of visits.
fn Spread.guess_removed(self, cap: Visits, kept: Count, removed: Count) -> Guess {
  not_kept = @guess_kept(cap, kept).taken_from(@unsampled_visits)
  if not @accounts_for_visits() { return not_kept }

  // With no sign of such a key, scaling what's removed is more precise, above all for a high cap.
  Guess { ..not_kept, value: scale_to_rest(removed, @cutoff) }
}

// What a cap keeps outside the sample, from the visits that it keeps inside.
fn Spread.guess_kept(self, cap: Visits, kept: Count) -> Guess {
  var squares = 0.0
  for visits in @sampled { squares += F64(min(visits, cap)).powi(2) }
  guess_rest(kept, squares, most_per_key: cap, room: @unsampled_visits, cutoff: @cutoff)
}

// Whether the sample's visits scale up to the exact total, to within three standard errors of a
// count of its keys. This mustn't depend on the cap, or a higher cap could seem to remove more.
fn Spread.accounts_for_visits(self) -> Bool {
  sampled_visits = @sampled.sum()
  gap = F64(scale_to_rest(sampled_visits, @cutoff)) - F64(@unsampled_visits)
  all_visits = F64(sampled_visits) + F64(@unsampled_visits)
  gap * gap * F64(@sampled.size) <= 9.0 * all_visits * F64(@unsampled_visits)
}

// Scales up a number of sampled keys that each have just these visits.
fn Spread.keys_with_just(self, visits: Visits, sampled: Count) -> Estimate {
  // A lone visit outside the sample is by a key that came once.
  least = if visits == 1 and @unsampled_visits == 1 { 1 } else { 0 }
  estimate.of_keys(Tally { sampled, least, room: @unsampled_visits / visits }, @cutoff)
}

// The claims are written in terms of these definitions, which are never compiled.

spec fn Spread.is_bin(self, visits: Visits, keys: Estimate) -> Bool {
  scales_up(
    keys,
    @sampled.count(n => n == visits),
    if visits == 1 and @unsampled_visits == 1 { 1 } else { 0 },
    @unsampled_visits / visits,
    @cutoff,
  )
}

pub spec fn Spread.all_visits(self) -> Int { @sampled.sum() + @unsampled_visits }

spec fn Spread.removed_value(self, cap: Int, is_accounted_for: Bool) -> Int {
  kept = @sampled.sum(visits => min(visits, cap))
  removed = @sampled.sum() - kept
  rest = if is_accounted_for {
    scaled_to_rest(removed, @cutoff)
  } else {
    @unsampled_visits - scaled_to_rest(kept, @cutoff)
  }

  removed + max(0, min(rest, @unsampled_visits - cap))
}

spec fn is_ascending(sampled: [Count]) -> Bool {
  every j in 0..sampled.size {
    every i in 0..j { sampled[i] <= sampled[j] }
  }
}
