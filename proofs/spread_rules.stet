// Asking a spread for more never raises its estimate. The lemmas that spread.stet uses follow that.
part of spread

pub proof fn at_least_never_rises(spread: Spread, fewer: Visits, more: Visits) {
  require fewer <= more

  claim spread.at_least(more).value <= spread.at_least(fewer).value

  scaling_keeps_order(
    spread.sampled.count(n => n >= more),
    spread.sampled.count(n => n >= fewer),
    spread.cutoff,
  )
}

pub proof fn higher_cap_never_removes_more(spread: Spread, lower: Visits, higher: Visits) {
  require lower <= higher

  claim spread.removed_by_cap(higher).value <= spread.removed_by_cap(lower).value

  spec kept_low = spread.sampled.sum(n => min(n, lower))
  spec kept_high = spread.sampled.sum(n => min(n, higher))
  scaling_keeps_order(kept_low, kept_high, spread.cutoff)
}

// In a sorted list, a run has all the items that equal its first.
proof fn runs_are_whole(sampled: [Count]) {
  require is_ascending(sampled)
  decreases sampled.size

  spec runs = sampled.chunks_by(visits => visits)

  claim every run in runs {
    sampled.has(run[0]) and run.size == sampled.count(n => n == run[0])
  }

  claim every visits in sampled { runs.any(run => run[0] == visits) }
  claim runs.strictly_sorted((a, b) => a.first() is some(x) and b.first() is some(y) and x < y)

  if sampled.size > 0 {
    spec end = runs[0].size
    spec rest = sampled[end..]
    prove identical(runs, [sampled[..end]] + rest.chunks_by(visits => visits))
    prove every n in sampled[..end] { n == sampled[0] }
    prove end == sampled.size or sampled[end] != sampled[0]
    prove every n in rest { n > sampled[0] }
    runs_are_whole(rest)
    prove every value: Int {
      sampled.count(n => Int(n) == value)
        == rest.count(n => Int(n) == value) + if value == sampled[0] { end } else { 0 }
    }

    prove sampled.count(n => n == sampled[0]) == end
    prove every run in rest.chunks_by(visits => visits) {
      run[0] > sampled[0] and run.size == sampled.count(n => n == run[0])
    }
  }
}

proof fn keys_need_visits(sampled: [Count], visits: Visits) {
  claim sampled.count(each_key => each_key >= visits) * visits <= sampled.sum()
  claim sampled.count(each_key => each_key == visits) * visits <= sampled.sum()
}
