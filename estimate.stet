// Scales what's in the sample up to all the keys, and says how far to trust the answer.
//
// An estimate is what the sampled keys are known to add, plus a guess at what the others do.
import ./counts { Count }
import ./sample { Cutoff, Visits, hash_space }

// With fewer sampled keys than this, a count can easily be off by a third.
const min_support = 30

// A likely range reaches this many standard errors each way, and so misses about one time in
// twenty.
pub const deviations = 2.0

pub type Quality =
  | exact  // It's the same, whoever made the visits outside the sample.
  | supported
  | thin  // Too few sampled keys are behind it, or its range is wider than its value.

// Flags an estimate or a share. Its range is wide if that's wider than its value.
pub fn quality_of(is_exact: Bool, support: Int, is_wide: Bool) -> Quality {
  if is_exact { :exact } else if support < min_support or is_wide { :thin } else { :supported }
}

pub type Estimate {
  pub readonly value: Int,
  pub readonly low: Int,  // The truth is from low to high, about 19 times in 20.
  pub readonly high: Int,
  pub readonly support: Int,  // The number of sampled keys that add to the value.
  pub readonly quality: Quality,
}
  claim 0 <= @low <= @value <= @high
  claim (@quality == :exact) == (@low == @high)
  claim if @quality == :supported { @support >= 30 and @high - @low <= @value }
  claim if @quality == :thin { @support < 30 or @high - @low > @value }

Estimate is Equal

pub fn Estimate.is_thin(self) -> Bool {
  claim result == (@quality != :exact and (@support < 30 or @high - @low > @value))

  @quality == :thin
}

pub Estimate is Shown {
  fn text(self) -> Text {
    @quality.describe(@value.with_commas(), "{@low.with_commas()} to {@high.with_commas()}")
  }
}

// The flag is part of the text, so that a report can't lose it by accident.
internal fn Quality.describe(self, value: Str, range: Str) -> Text {
  match self {
    :exact => value
    :supported => "about {value} ({range})"
    :thin => "about {value} ({range}, thin support)"
  }
}

// What's certain of a count, usually of keys. The sampled keys add `sampled` to it, and the others
// add from `least` to `room`, whoever made their visits.
pub data Tally { sampled: Count, least: Count = 0, room: Count } where least <= room

// The keys that came this many times or more. Takes the number of them in the sample, and the
// visits of all the keys outside it.
pub fn Tally.at_least(visits: Visits, sampled: Count, unsampled_visits: Count) -> Tally {
  least = if visits == 1 { min(unsampled_visits, 1) } else { 0 }
  Tally { sampled, least, room: unsampled_visits / visits }
}

// What the keys outside the sample probably add to a sum, and the likely range of that. They're
// whole numbers, so that a guess can be taken from a large total without rounding it.
pub data Guess { value: i128, low: i128, high: i128 }

// What's left of a total without the guessed amount. The more that is, the less is left, so the two
// ends of the range change places.
pub fn Guess.taken_from(self, total: Count) -> Guess {
  Guess { value: i128(total) - @value, low: i128(total) - @high, high: i128(total) - @low }
}

// Estimates how many keys pass a test.
pub fn of_keys(keys: Tally, cutoff: Cutoff) -> Estimate {
  claim scales_up(result, keys.sampled, keys.least, keys.room, cutoff)

  guess =
    guess_rest(keys.sampled, F64(keys.sampled), most_per_key: 1, room: keys.room, cutoff: cutoff)
  combine(keys, guess, support: keys.sampled)
}

// Just the value of that estimate, which is much quicker to work out than its range.
pub fn value_of_keys(keys: Tally, cutoff: Cutoff) -> Int {
  claim result == of_keys(keys, cutoff).value

  keys.sampled + Int(scale_to_rest(keys.sampled, cutoff).clamp(keys.least, keys.room))
}

// Adds a guess to what the sampled keys add, after bringing it within what's possible.
pub fn combine(known: Tally, guess: Guess, support: Count) -> Estimate {
  claim result.value == known.sampled + max(known.least, min(guess.value, known.room))
  claim result.support == support
  claim known.sampled + known.least <= result.low and result.high <= known.sampled + known.room
  claim (result.quality == :exact) == (known.least == known.room)

  Tally { sampled, least, room } = known
  rest = Int(guess.value.clamp(least, room))
  value = sampled + rest
  var low = sampled + Int(guess.low.clamp(least, rest))
  var high = sampled + Int(guess.high.clamp(rest, room))

  // A range of no width would pass for a certain answer.
  if low == high and least < room {
    if rest < room { high += 1 } else { low -= 1 }
  }

  flagged(value, low, high, support)
}

// Extends the range down to this, unless it already starts lower.
internal fn Estimate.widened_to(self, low: Count) -> Estimate {
  claim result.low == min(@low, low)
  claim result.value == @value and result.high == @high and result.support == @support

  flagged(@value, min(@low, low), @high, @support)
}

fn flagged(value: Int, low: Int, high: Int, support: Int) -> Estimate {
  proved require 0 <= low <= value <= high

  quality = quality_of(is_exact: low == high, support: support, is_wide: high - low > value)
  Estimate { value, low, high, support, quality }
}

// Guesses what the keys outside the sample add to a sum. Takes the sum of an amount over the
// sampled keys, the sum of its squares, the most that it can be for one key, and the most that it
// can be for all the keys outside the sample together.
pub fn guess_rest(
  sum: Count,
  squares: F64,
  most_per_key: Count,
  room: Count,
  cutoff: Cutoff,
) -> Guess {
  scaled = Scaled(sum, squares, cutoff)
  Guess {
    value: scale_to_rest(sum, cutoff),
    low: min(scaled.usual_low(), scaled.low_from(room)),
    high: max(scaled.score_bound(most_per_key), scaled.high_with_a_missed_key(most_per_key)),
  }
}

// A sum over the sampled keys, scaled to the keys outside the sample.
type Scaled {
  odds: F64,  // The keys outside the sample, for each one in it.
  middle: F64,
  margin: F64,  // How far the usual range reaches each way from the middle.
}

fn Scaled.new(sum: Count, squares: F64, cutoff: Cutoff) -> Scaled {
  odds = F64(hash_space - cutoff) / F64(cutoff)
  standard_error = (squares * odds * (1.0 + odds)).sqrt()
  Scaled { odds, middle: F64(sum) * odds, margin: deviations * standard_error }
}

fn Scaled.usual_low(self) -> i128 { round_down(@middle - @margin) }

// A sample that scales up beyond the room is known to be too high, so its margin starts there.
fn Scaled.low_from(self, room: Count) -> i128 { i128(room) - round_up(@margin) }

// The sample may have missed the keys that matter, and would then understate its own error too. A
// score bound allows for them, even if none was sampled.
fn Scaled.score_bound(self, most_per_key: Count) -> i128 {
  missed = deviations * deviations * @odds * F64(most_per_key) / 2.0
  round_up(@middle + missed + (missed * missed + @margin * @margin).sqrt())
}

// When most keys are sampled, the score bound allows for just a part of one. But a key is missed
// whole.
fn Scaled.high_with_a_missed_key(self, most_per_key: Count) -> i128 {
  round_up(@middle + @margin) + most_per_key
}

// These stop at the ends of an Int, since no sum of visits goes beyond them.
fn round_up(amount: F64) -> i128 { amount.ceil().to_int_clamped() }
fn round_down(amount: F64) -> i128 { amount.floor().to_int_clamped() }

// Rounds to the nearest whole number. Integers keep it the same on every machine.
pub fn scale_to_rest(sum: Count, cutoff: Cutoff) -> i128 {
  claim result == scaled_to_rest(sum, cutoff) and result >= 0

  (i128(sum) * i128(hash_space - cutoff) + i128(cutoff / 2)) / i128(cutoff)
}

// The claims are written in terms of these definitions, which are never compiled.

// The estimate is of a number of keys, of which these are in the sample and `least` to `room`
// aren't.
pub spec fn scales_up(
  estimate: Estimate,
  sampled: Int,
  least: Int,
  room: Int,
  cutoff: Cutoff,
) -> Bool {
  estimate.value == sampled + max(least, min(scaled_to_rest(sampled, cutoff), room))
    and estimate.support == sampled
    and sampled + least <= estimate.low
    and estimate.high <= sampled + room
    and (estimate.quality == :exact) == (least == room)
}

pub spec fn scaled_to_rest(sum: Int, cutoff: Cutoff) -> Int {
  (sum * (hash_space - cutoff) + cutoff / 2) / cutoff
}

pub proof fn scaling_keeps_order(less: Int, more: Int, cutoff: Cutoff) {
  require 0 <= less <= more

  claim 0 <= scaled_to_rest(less, cutoff) <= scaled_to_rest(more, cutoff)
}
