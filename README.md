# reach

A publisher uses this Stet package to count repeat readers across several sites. It answers
questions such as "How many readers came at least three times?", "How many came only to sport?" and
"How many visits would a cap on each reader have removed?"

Each site records its visits in a `Summary`, whose memory doesn't grow with its traffic. The
publisher merges the summaries, and a reader who came to two sites counts once. A summary keeps
exact counts for a sample of the readers, so its answers are exact while they all fit. After that
they're estimates, each with a range, and with a flag if too little is behind it.

## Counting repeat readers

Make a program and add the package to it, where DIR is this folder:

```sh
stet new report tool empty
cd report
stet add DIR scope/reach
```

Put this in src/main.stet, and run it with `stet run src/main.stet`:

```stet
import scope/reach { Summary }

fn main() {
  // Each site records its own visits. They all use the same seed, so that they sample the same
  // readers.
  var news = Summary(seed: 2027), sport = Summary(seed: 2027)
  for n in 0..100_000 { news.add("reader-{n}", "news", visits: 1 + n % 2) }
  for n in 60_000..150_000 { sport.add("reader-{n}", "sport") }

  // They send their summaries as bytes, and the publisher merges them.
  var network = Summary.from_bytes(news.to_bytes())
  network.merge(Summary.from_bytes(sport.to_bytes()))

  spread = network.spread()
  Console.print("Three times or more: {spread.at_least(3)}")
  Console.print("Only on sport: {network.exclusive_audience("sport")}")
  Console.print("Removed by a cap of 1: {spread.removed_by_cap(1)}")
}
```

The true numbers are 20,000, 50,000 and 90,000, and it prints:

```
Three times or more: about 20,320 (19,505 to 21,151)
Only on sport: about 48,936 (47,672 to 50,217)
Removed by a cap of 1: about 91,023 (87,738 to 92,180)
```

demo/main.stet is a longer example, which `stet run demo/main.stet` runs from this folder.

Before you use it on real traffic, know these three things:

- Anyone who knows the seed can make up readers that skew the estimates, or test whether a sampled
  reader came. A saved summary holds the seed, so keep both from the public.
- Merge each summary once, and only from a site that you trust. A repeat counts its visits twice,
  and a forgery can replace the whole sample. Neither is noticed or flagged.
- A site whose summary is smaller than the publisher's can be refused, as "Combining capacities"
  explains. Giving them all the same capacity avoids that.

The rest of this page calls a reader's id a *key*, and a site a *source*, since either can be any
name. The *reach* is the number of distinct keys, and a summary's *capacity* is the most keys that
its sample holds.

## Reading an estimate

An `Estimate` has a `value`, a range from `low` to `high` that holds the truth about 19 times in 20,
and its `support`, the number of sampled keys behind it. A plan's ranges can miss more often, as
"Plans" explains. An estimate's `quality` is one of these:

- It's `:exact` if it's the same, whoever made the visits outside the sample. That's always so until
  the summary discards a key.
- Otherwise it's `:thin` if its support is under 30, or its range is wider than its value.
  `is_thin()` tests for this, and the printed estimate says so.
- Any other estimate is `:supported`.

Go by a thin estimate's range, since its value can be far off. Each estimate is made alone, so a
histogram's bins needn't add up to the reach.

A barely supported estimate tends to be high, since luck in the sample may be what gave it enough
support. So a report that hides the thin estimates overstates its small audiences.

## Comparing sources

Don't subtract one estimate from another, which loses the range and the flag. Ask for what you want
instead. A *segment* is the readers who meet some conditions, and a *share* is the part of one
segment that's also in another. A *plan* puts sources in order, each time taking the one that adds
the most readers. This program asks for all three, about the same visits as the first:

```stet
import scope/reach { Condition, Summary }

fn main() {
  var network = Summary(seed: 2027)
  for n in 0..100_000 { network.add("reader-{n}", "news", visits: 1 + n % 2) }
  for n in 60_000..150_000 { network.add("reader-{n}", "sport") }

  on_news = Condition(:only(["news"]), fewest: 1)
  on_sport = Condition(:only(["sport"]), fewest: 1)
  Console.print("On both: {network.segment_size([on_news, on_sport])}")
  if network.share([on_news], [on_sport]) is some(share) {
    Console.print("News readers who are on sport: {share}")
  }

  for step in network.plan(["sport", "news"], 1) {
    Console.print("Add {step.source}: {step.gain}, for a total of {step.total}")
  }
}
```

It prints:

```
On both: about 40,091 (38,946 to 41,251)
News readers who are on sport: about 39.7% (38.7% to 40.6%)
Add news: about 101,096 (99,280 to 102,929), for a total of about 101,096 (99,280 to 102,929)
Add sport: about 48,936 (47,672 to 50,217), for a total of about 150,033 (147,820 to 152,262)
```

Among many sources of like size, a plan's early totals tend to be too high, and their ranges can
miss the truth. Read "Plans" before you quote one.

## How far it's checked

It's proved that a sampled reader's counts are exact, that a discarded reader never returns, and
that merging gives the same sample as reading all the visits together. It's also proved that the
estimated number who came at least n times never rises with n, and that an estimate is flagged if
fewer than 30 sampled readers are behind it, unless it's exact.

That the estimates are close to the truth, and that their ranges hold it, is only tested. So is most
of a plan. The last two sections give the full lists. To check it all, run `stet prove --thorough`
and then `stet test --thorough --scripts`.

## Calls

| On a `Summary` | What it does |
|-|-|
| `Summary(seed, capacity = 16_384)` | Makes an empty summary that keeps up to `capacity` keys. |
| `add(key, source, visits = 1)` | Records visits. A key is text or bytes, and a source is any name. |
| `merge(other)` | Adds another summary. It fails if that has a different seed, or is smaller and has discarded a key that's needed. |
| `spread()`, `spread_within(sources)` | Returns a `Spread` of the visits to all the sources, or to some. |
| `exclusive_audience(source)` | Estimates the keys that came to this source and no other. |
| `segment_size(conditions)`, `share(base, other)`, `plan(candidates, n)` | Compare sources, as "Segments", "Shares" and "Plans" explain. |
| `counts_of(key)` | Returns a key's exact visits per source, or none if it's outside the sample. |
| `visits`, `visits_to(source)`, `sources()` | Give the exact totals and names, over all keys. |
| `seed`, `capacity()`, `retained()` | Give its settings, and the number of keys that it holds. |
| `to_bytes()`, `Summary.from_bytes(bytes)` | Saves and loads it. Loading fails on damaged or contradictory bytes. |

| On a `Spread` | What it estimates |
|-|-|
| `reach()` | The distinct keys. |
| `at_least(n)`, `exactly(n)` | The keys that came n times or more, or just n times. |
| `histogram()` | `exactly(n)` for each n that a sampled key has. |
| `removed_by_cap(cap)` | The visits that would be removed if each key were allowed only `cap`. |

`capacity`, `visits`, `n` and `cap` have types that start at 1, so check one from outside with
`Capacity.of(x)` or `Visits.of(x)`. `add` and `merge` fail if the total of visits wouldn't fit in an
Int, and change nothing when they fail.

## The fine points

### The sample

A summary hashes each key with its seed. It keeps exact counts, per source, for the keys whose
hashes fall below a cutoff, and lowers the cutoff whenever it's full. The same keys are chosen
everywhere, so summaries made at different sites merge correctly.

### Combining capacities

Merge into the largest summary, since its sample gives the narrowest ranges. The receiver keeps its
own capacity, and ends up just as if it had read both streams.

A smaller summary that has had room for all its keys always merges. One that has discarded some
merges unless the receiver would have had to retain one of those. Their counts are gone, so `merge`
then fails with `Mismatch.smaller_capacity`. Roughly, a site has to keep as large a share of its
readers as the merged summary will. A default summary of 150,000 readers keeps one in nine, so it
takes in a site with a capacity of 1,024 and 5,000 readers, but not one with 20,000.

The order can matter, since an empty summary refuses any smaller one that has discarded a key. So
merge the largest audiences first, and try a refused summary again after the others. If it's still
refused, that site needs a larger capacity. Until then you can merge the other way, into the smaller
summary, at the cost of wider ranges.

If every site is smaller and has overflowed, an empty summary refuses the whole network, in any
order. Giving the sites the same capacity as the receiver avoids this.

### Ranges

A count's typical error is 1/√support, so 0.8% for the reach at the default capacity. A cap's range
allows for very busy keys, such as crawlers, that the sample may have missed. It's wide, and so
flagged, when a cap removes only a few percent of the visits.

A sample can scale up to more keys than the visits allow, or to more visits kept under a cap than
there were. The range's usual margin is then measured from the most that's allowed, as in "about 992
(791 to 992)". Only an exact estimate has a range of no width. Any other that would have none is
widened by one, upward if the visits allow, and else downward.

### Segments

`Condition(group, fewest = 0, most = none)` limits a key's visits to a group of sources, in total.
The group is `:only(names)` or `:all_but(names)`. It may be empty, a name given twice counts once,
and an unknown source has no visits. A negative number, or a most below the fewest, fails with
`BadLimits`.

A segment is the keys that meet all of a list of conditions, so `[]` is every key that had a visit.
`segment_size` returns an `Estimate`. Outside the sample, it allows no more keys than any of these:

- The total limit is the visits there.
- A group limit is a group's visits, divided by its fewest.
- A pair limit applies where one condition's fewest is above another's most. It's the visits to
  sources that are in the first group and not the second, divided by the difference.

Visits that a most of 0 shuts out don't count. If that leaves room for nobody, the size is exact. It
doesn't find limits that take more conditions together, so such a segment's size can be higher than
is possible, and one that nobody could be in can give a thin "about 0". A segment that asks what a
spread's count or `exclusive_audience` does gets the same estimate.

### Shares

`share(base, other)` estimates what share of one segment is also in another. It returns none if no
key of the base is sampled, which isn't 0%. A `Share` has a `value`, `low` and `high` from 0 to 1,
and a `quality` and `is_thin()` as an estimate does. Its value is its `support`, the sampled keys in
both, over its `base_support`. It's only exact if there's no room for a key of the base outside the
sample. It prints with the value rounded to the nearest 0.1%, halves up, and the range rounded
outward.

### Plans

`plan(candidates, n)` returns a `Step` for each distinct candidate, with its `source`, `gain` and
`total`. The gain is the size of the segment that has n visits or more with this source, and fewer
with just those before it. Each step takes the gain with the highest value, even a thin one or zero,
and a tie goes to the name that sorts first. The total has the value, high end and support of
`at_least(n)` within the sources so far.

The winner of a close choice tends to be overestimated, since luck in the sample helped it win. So a
total's range allows for that:

- A step is close if any candidate that's left has a gain whose high end is above the winner's low
  end. A close step's allowance is its gain's value less its gain's low end.
- A total's low end is its value less all the allowances so far, this step's included, if that's
  lower than the low end of `at_least(n)`. Its flag follows from the new range.
- It never goes below what's certain: the sampled keys, and one more where there must be one.
- The last total involves no choice, and isn't widened.

A sample can't settle how much of a win was luck, so this rule has limits:

- Totals' values still run high after close choices, and their ranges may be wider than needed.
- A gain's range doesn't allow for the choosing, and the first total is the same as its gain.
- A close step's allowance doesn't grow with the number of rivals. So among many sources of like
  size, the early totals' ranges can still miss. With 300 sources of 1,000 readers each, who all
  came twice to just that one, the first total for n = 1 held the truth for 1 seed of 100, the tenth
  for 51, and the twentieth for 96.
- Each number is estimated alone, so the gains needn't add up to the totals.

### Limits

- Keys are known by a 63-bit hash, and two with the same hash count as one. With a billion keys and
  the default capacity, that touches the sample about once in a million summaries.
- Memory grows with the capacity, the number of sources and the sources that each sampled key came
  to, and not with the stream. On one core, a billion visits by 500 million keys took 24 seconds and
  at most 14 MB at the default capacity, and saved as 300 KB.
- A segment or a share reads the sample for each condition, and a plan weighs every candidate at
  each step. At the default capacity, a plan of 300 sources took 50 ms, for a million readers who
  each came to three.

## What's proved

Here a key means its hash. The proofs cover the calls that return, and rely on the claims of Stet's
own sorted map, checksum and byte format. proved.stet and proofs/ have the rules that span calls.
The one for merging is `merge_as_if_read_together`.

These rules hold after any adds, merges, saves and loads, in any order:

- The retained keys are just those that were seen and are below the cutoff, and their counts are
  exact for every source. So are `visits`, `visits_to` and the names in `sources()`.
- A discarded key never returns.
- Merging gives the same cutoff, keys, counts and totals as reading the streams together.
- A summary never ends a call over its capacity, and discards nothing while it has room.
- A merge never changes the receiver's capacity.
- `add` fails just when the total of visits wouldn't fit in an Int. `merge` fails just for that, for
  a different seed, or when the other summary has discarded a key that the receiver would retain
  after this one merge. That's so even if later merges would have pushed the key out.
- An `add` or a `merge` that fails changes nothing.
- What `to_bytes` wrote is never refused, and loads with the same settings, keys, counts and totals.
  Any other bytes that load give the summary of some stream, though a forger can choose which.

These hold of every estimate from `spread()`, `spread_within` or `exclusive_audience`:

- One that's called `:exact` is the truth about the visits that were read, and all are exact until
  a key is discarded.
- Its `support` is the number of sampled keys that really add to it. Within some sources, both the
  sampled counts and the total that they're set against are of those sources alone.
- If it isn't exact, it's `:thin` just when its support is under 30 or its range is wider than its
  value, and `is_thin()` says so.
- Its value is within its range. The range starts no lower than what the sampled keys add, and never
  goes above the total of visits to those sources.
- An estimate of keys is its support divided by the share of hashes that's sampled, but it never
  counts more keys outside the sample than the visits there allow.
- Wherever there were visits, the reach isn't zero.
- `at_least(n).value` never rises with n, and nor does `removed_by_cap(cap).value` with the cap.
- The histogram has one bin for each number of visits that a sampled key has, in order.

These hold of segments and shares:

- A condition is refused just for a negative number, or a most below its fewest. Any other has the
  group and limits given.
- A size's support, and a share's two counts, are the sampled keys that really meet the conditions.
  There's no share just when none of them is in the base.
- A size or a share that's called `:exact` is the truth, and all are exact until a key is discarded.
  Any other is thin or supported by the same rule as an estimate.
- A size is scaled up like any estimate of keys. Neither it nor its range counts more keys outside
  the sample than the three limits on a segment allow.
- Adding a condition, raising a fewest or lowering a most never raises a size's value. Doing so to
  `other` never raises the value of `share(base, other)`. Doing so to `base` can move it either way.

A plan's gain, and its range, never exceed that source's visits.

Any `Estimate`, including a segment's or a plan's, has a range of no width just when it's called
`:exact`. That isn't so of a share.

Every call checks that a share's value is within its range, and that the range is within 0% to 100%.

That any range is wide enough to hold the truth is only tested. The proofs alone would allow one
that's far too narrow, and so a thin estimate or share that's called supported.

## What's only tested

- Supported estimates center on the truth. That's tried over 200 seeds, for an even and a
  long-tailed audience, and for one source beside a busier one.
- A range holds the truth about 19 times in 20, even if it's thin. That's also tried with crawlers,
  from just past the capacity to ten times it.
- A range's margin is measured, and one of no width is widened, as "Ranges" says.
- The ranges of segments and shares hold the truth too, including shares near 0% and 100%. A share
  is rounded for printing as "Shares" says.
- A segment gets the same estimate as a spread or an exclusive audience, in several wordings.
- A plan follows the rest of its rules. It's compared with a slow one that asks for each gain and
  total by its definition, and test/large_plan.stet times a large one. The ranges of its totals
  after the first are tried against the truth, for 5 and 30 sources of like size.
- A refused merge or condition gives the right failure and message.
- The hash is SipHash-2-4.
- Damaged bytes are refused, equal summaries give the same bytes, and bytes from the first version
  still load.
- `==` holds between summaries of the same visits, `sources()` is sorted, and a printed estimate
  shows its flag.
- No call panics. Index and overflow checks that aren't proved stay in at run time.

tests/model.tests also compares the estimates with counting everything, for up to 4,000 readers of
12 sources, in summaries that were saved, loaded and merged. tests/possible.tests compares small
summaries with every audience that could have given them.
