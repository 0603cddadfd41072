# reach

A Stet package that estimates how many distinct keys, such as readers, were seen once, twice or many
times. It keeps exact counts, per source, for the keys whose hashes fall below a cutoff, and lowers
the cutoff whenever it's full. The same keys are chosen everywhere, so summaries made at different
sites merge correctly.

Add it with `stet add DIR scope/reach`, where DIR is this folder.

```stet
import scope/reach { Summary }

fn main() {
  // Every site uses the same seed.
  var news = Summary(seed: 2027), sport = Summary(seed: 2027)
  for n in 0..100_000 { news.add("reader-{n}", "news", visits: 1 + n % 2) }
  for n in 60_000..150_000 { sport.add("reader-{n}", "sport") }

  // A summary can travel as bytes.
  news.merge(Summary.from_bytes(sport.to_bytes()))

  spread = news.spread()
  Console.print("Three times or more: {spread.at_least(3)}")
  Console.print("Only on sport: {news.exclusive_audience("sport")}")
  Console.print("Removed by a cap of 1: {spread.removed_by_cap(1)}")
}
```

The true numbers are 20,000, 50,000 and 90,000, and it prints:

```
Three times or more: about 20,320 (19,505 to 21,151)
Only on sport: about 48,936 (47,672 to 50,217)
Removed by a cap of 1: about 91,023 (87,738 to 92,180)
```

demo/main.stet is a longer example, which `stet build demo/main.stet -o tmp/demo` builds.

## Calls

| On a `Summary` | What it does |
|-|-|
| `Summary(seed, capacity = 16_384)` | Makes an empty summary that keeps up to `capacity` keys. |
| `add(key, source, visits = 1)` | Records visits. A key is text or bytes, and a source is any name. |
| `merge(other)` | Adds another summary. It fails if that has a different seed or a smaller capacity. To combine different capacities, merge into the smallest. |
| `spread()`, `spread_within(sources)` | Returns a `Spread` of the visits to all the sources, or to some. |
| `exclusive_audience(source)` | Estimates the keys that came to this source and no other. |
| `counts_of(key)` | Returns a key's exact visits per source, or none if it's outside the sample. |
| `visits`, `visits_to(source)`, `sources()` | Exact totals and names, over all keys. |
| `seed`, `capacity()`, `retained()` | Its settings, and the number of keys that it holds. |
| `to_bytes()`, `Summary.from_bytes(bytes)` | Saves and loads it. Loading fails on damaged or contradictory bytes. |

| On a `Spread` | What it estimates |
|-|-|
| `reach()` | The distinct keys. |
| `at_least(n)`, `exactly(n)` | The keys that came n times or more, or just n times. |
| `histogram()` | `exactly(n)` for each n that a sampled key has. |
| `removed_by_cap(cap)` | The visits that would be removed if each key were allowed only `cap`. |

`capacity`, `visits`, `n` and `cap` have types that start at 1, so check one from outside with
`Capacity.of(x)` or `Visits.of(x)`. `add` and `merge` fail if the total of visits wouldn't fit in an
Int, and change nothing when they fail.

## Reading an estimate

An `Estimate` has a `value`, a range from `low` to `high` that holds the truth about 19 times in 20,
and its `support`, the number of sampled keys behind it. Its `quality` is one of these:

- `:exact`: the keys outside the sample can't change it. That's always so until the summary
  discards a key.
- `:thin`: its support is under 30, or its range is wider than its value. `is_thin()` tests for
  this, and the printed estimate says so.
- `:supported`: any other.

A count's typical error is 1/√support, so 0.8% for the reach at the default capacity. A cap's range
allows for very busy keys, such as crawlers, that the sample may have missed. It's wide, and so
flagged, when a cap removes only a few percent of the visits.

## Limits

- Keys are known by a 63-bit hash, and two with the same hash count as one. With a billion keys and
  the default capacity, that touches the sample about once in a million summaries.
- Anyone who knows the seed can make up keys that skew the estimates, or test whether a sampled
  reader came. A saved summary holds the seed, so keep both from the public.
- Memory grows with the capacity, the number of sources and the sources that each sampled key came
  to, and not with the stream. On one core, a billion visits by 500 million keys took 24 seconds and
  at most 14 MB at the default capacity, and saved as 300 KB.

## What's proved

Here a key means its hash, and the proofs cover the calls that return.

- After any adds and merges, the retained keys are just those that were seen and are below the
  cutoff, and their counts are exact for every source.
- A discarded key never returns.
- Merging gives the same cutoff, keys and counts as reading the streams together.
- A summary never ends a call over its capacity, and discards nothing while it has room.
- `add` and `merge` fail only for the reasons above, and then change nothing.
- `at_least(n).value` never rises with n, and nor does `removed_by_cap(cap).value` with the cap.
- A value is within its range. In `spread()`, no range goes beyond what the total of visits allows.
- An estimate with support under 30, or a range wider than its value, is never called `:supported`.

## What's only tested

- That each estimate counts the right keys, and that one called `:exact` is the truth. These are
  compared with counting everything, on generated streams.
- That estimates center on the truth and their ranges hold it, over 200 seeds, for an even and a
  long-tailed audience.
- The totals per source, and the hash, which is SipHash-2-4.
- That saved bytes read back, and that damaged or contradictory ones are refused.
- That no call panics. Index and overflow checks that aren't proved stay in at run time.
