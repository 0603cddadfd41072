// Estimates what share of one set of keys, the base, is also in another.
import ./counts { Count }
import ./estimate { Quality, Tally, deviations, quality_of }
import ./sample { Cutoff, hash_space }

// Its value and range are fractions, from 0 to 1.
pub type Share {
  pub readonly value: F64,  // This is support / base_support.
  pub readonly low: F64,    // The truth is from low to high, about 19 times in 20.
  pub readonly high: F64,
  pub readonly support: Int,       // The number of sampled keys that are in both.
  pub readonly base_support: Int,  // The number of sampled keys in the base.
  pub readonly quality: Quality,
} where 0.0 <= low <= value <= high <= 1.0
  claim 0 <= @support <= @base_support and @base_support > 0
  claim @value == F64(@support) / F64(@base_support)
  claim if @quality == :exact { @low == @high }
  claim if @quality == :supported { @support >= 30 and @high - @low <= @value }
  claim if @quality == :thin { @support < 30 or @high - @low > @value }

Share is Equal

pub fn Share.is_thin(self) -> Bool {
  claim result == (@quality != :exact and (@support < 30 or @high - @low > @value))

  @quality == :thin
}

pub Share is Shown {
  fn text(self) -> Text {
    // A float can land on the wrong side of a half, so the value is rounded from the counts.
    value = percent((2000 * @support + @base_support) / (2 * @base_support))
    low = percent((1000.0 * @low).floor().to_int_clamped())
    high = percent((1000.0 * @high).ceil().to_int_clamped())
    @quality.describe(value, "{low} to {high}")
  }
}

fn percent(thousandths: Int) -> Text { "{thousandths / 10}.{thousandths % 10}%" }

// Returns none if no key of the base is sampled. A tally's `least` plays no part in a share.
pub fn of(both: Tally, base: Tally, cutoff: Cutoff) -> Share? {
  require both.sampled <= base.sampled

  claim (result is none) == (base.sampled == 0)
  claim if result is some(share) {
    share.support == both.sampled
      and share.base_support == base.sampled
      and (share.quality == :exact) == (base.room == 0)
  }

  if base.sampled == 0 { return none }
  value = F64(both.sampled) / F64(base.sampled)
  var low = value, high = value
  if base.room > 0 {
    // The keys outside the sample can only move the share so far, even if they all go one way.
    lowest = F64(both.sampled) / F64(base.sampled + base.room)
    highest = F64(both.sampled + both.room) / F64(base.sampled + both.room)
    low = max(lowest, likely_low(both.sampled, base.sampled, cutoff))
    high = min(highest, 1.0 - likely_low(base.sampled - both.sampled, base.sampled, cutoff))
  }

  quality = quality_of(is_exact: base.room == 0, support: both.sampled, is_wide: high - low > value)
  Share { value, low, high, support: both.sampled, base_support: base.sampled, quality }
}

// The low end of Wilson's score interval, which narrows as more of the keys are sampled. It starts
// half a key lower, or it would hold a share that's near 0% or 100% as little as 84% of the time.
fn likely_low(part: Count, whole: Count, cutoff: Cutoff) -> F64 {
  if part == 0 { return 0.0 }
  seen = (F64(part) - 0.5) / F64(whole)
  unsampled = F64(hash_space - cutoff) / F64(hash_space)
  pull = deviations * deviations * unsampled / F64(whole)
  margin = (pull * seen * (1.0 - seen) + pull * pull / 4.0).sqrt()
  (seen + pull / 2.0 - margin) / (1.0 + pull)
}
