# Reviews

## 2027-01-07, at 56e58a9: one bug

### Bug: a plan can say that a source adds more readers than it had visits

- **Input.** Take the merged summary of README.md's first example. Add one visit to "local" by each
  of reader-0, reader-2 and so on to reader-998, which is 500 visits. Add one to "town" by each of
  reader-1000, reader-1002 and so on to reader-2198, which is 600. Ask for
  `plan(["news", "local", "town"], 2)`.
- **Right answer.** Local's gain can't be over 500, since each reader who's gained made one of its
  500 visits. Rule 7 in NOTES.md says that an estimate is never impossibly high, and that there are
  no more readers than visits. The true gains are 500 for local and 600 for town.
- **What it did.** Local's gain is "about 632 (488 to 793)", with no flag, while the same summary
  gives local's whole reach as "about 500 (488 to 500)". The impossible number also puts local ahead
  of town, whose gain is "about 531 (399 to 681)". With just news and local as candidates, the gain
  was over 500 and unflagged for 100 of 200 seeds.
- `segment_size` gives the same 632 for at least 2 to news and local, and at most 1 to news. Adding
  "at least 1 to local", which leaves out nobody, gives "about 500 (488 to 500)".
- The 632 does meet the limits that README.md lists for a segment. It's rule 7 that it breaks.

### For the owner to decide

1. **When sources are of a similar size, a plan's totals are too high, and their ranges almost never
   hold the truth.** README.md warns that the winner of a close choice tends to be overestimated.
   But the luck adds up from step to step, in totals that aren't flagged. These are for the million
   readers and 300 sources of test/large_plan.stet:

   | n | Step | Total, with the seed 2027 | Truth | Seeds of 100 whose range held |
   |-|-|-|-|-|
   | 1 | 10 | about 101,597 (101,597 to 101,597) | 98,496 | 0 |
   | 1 | 30 | about 301,053 (297,119 to 301,053) | 273,028 | 0 |
   | 2 | 10 | about 6,918 (5,632 to 8,328) | 3,101 | 0 |
   | 2 | 30 | about 41,932 (38,768 to 45,218) | 27,561 | 0 |

   With only 20 such sources and n = 2, the fifth total's range held for 23 seeds. With 300 sources
   of very unequal sizes, the ranges that I checked held for at least 91. The ticket on comparing
   sources asked for just these totals, so I don't count them as a bug. But README.md says that a
   range holds the truth 19 times in 20, and a publisher would quote these to a buyer. Should they
   be flagged or widened, or should README.md say that a plan's ranges can't be trusted here?
2. **An estimate that isn't exact can have a range of no width,** as in the table's first row, which
   49 of the 100 seeds had. It then looks most certain when it's wrong. That's rare outside a plan:
   of 2,000 sites with 950 readers and 1,000 visits each, six had such a reach, as in "about 998
   (998 to 998, thin support)". Should such a range be widened?

### What was tried

It was all run from a separate program that added the package by `stet add`, except the release.

- **Plans against the truth,** and not against their definition, as above.
- **Shipping.** `stet release` passes. A caller gets README.md's first example as printed, and the
  reason for each refused merge, add or condition.
- **Forged bytes.** Of three million altered summaries with a correct checksum, 116,517 loaded. None
  panicked when it was merged or asked for each kind of answer, and each saved and loaded unchanged.
- **Rolling up.** 365 daily summaries were made by tasks, and merged into one that was saved and
  loaded each day. That gave the same bytes as reading the whole year.
- **Speed.** 5,000 small merges into two million retained keys took under half a second, whether
  accepted or refused. Eight million readers at a capacity of four million took 16 seconds. A plan
  of 300 sources that every reader came to took one. A share among 300 sources takes about 1 ms.

Builds for JavaScript and wasm weren't tried.

## 2027-01-07, at eb6c4b2: no bug found

### For the owner to decide

1. **A network made only of small sites can't be merged into a default summary, in any order.** Take
   100 sites with the seed 2027 and a capacity of 1,024. Site i has one visit by each of
   reader-(2000i) to reader-(2000i + 1999). An empty default summary refuses all 100, and refuses
   them again on a second pass. It also refuses the result of merging them with each other.
   - This is the refusal in NOTES.md's open question, and README.md warns of it. But here no count
     is lost: the sites still hold every key that one default summary of all 200,000 readers keeps.
     Each keeps half its readers, and the network needs one in twelve. After the receiver has read
     40,000 other readers, it accepts all 100.
   - What's left is merging into the smallest, which the ticket set out to end. That gives a reach
     of "about 199,020 (186,612 to 200,000)", where reading the streams together gives "about
     200,000 (197,670 to 200,000)". Should such a network have a way to get the second answer?
2. **An estimate that's only just supported tends to be high.** With 20,000 readers at a capacity of
   2,048, a count whose truth is 244 was called supported for 102 of 600 seeds. Those averaged 28%
   too high, though 98 of their ranges held the truth. So a report that hides thin estimates
   overstates its small ones. README.md only warns of such luck for plans. Should it say more?

These gaps can still hurt a user, but the ticket on comparing sources settled them. Each was tried
on README.md's first example, or a summary of its size:

- Merging sport twice takes "three times or more" from 20,320 to 40,091, with no flag.
- With the seed, 8,000 made-up keys take the reach from 150,033 to 222,508, with no flag.
- One forged summary takes the reach to over a billion, with no flag.
- An unsampled crawler's 100,000 visits to a source of 40 readers give "about 0 (0 to 100,034, thin
  support)" for a cap of 3.

### What was tried

All but the forgery were run from a separate program that imports the package.

- **Merges.** About 180,000 random merges of loaded summaries, with mixed capacities, odd source
  names and totals up to the size of an Int. Each that was accepted gave the same bytes as reading
  the streams together. Each refusal lacked a needed key, and changed nothing. A summary can also be
  merged into itself.
- **Answers.** On 60,000 of the results, exact spreads, segments and shares matched a full count.
  Segments in five wordings matched the direct calls, and plans matched their definition, ties too.
- **Ranges.** Counts and caps, over 600 seeds, for nine shapes of audience (long tails, crawlers,
  all tied) and capacities from 1 to 2,048. Every range held the truth at least 92% of the time.
  Shares, over 400 seeds and with bases from two readers up, held it at least 94% of the time.
- **Bytes.** Every cut and every flipped bit of one saved summary was refused, as were two joined.
- **Size.** Two million retained keys, 20,000 small merges, a key with a million sources and the
  largest capacity all worked, in seconds at most. With 30,000 sources, a plan of them all took 15
  seconds, and asking for every exclusive audience took 23.
