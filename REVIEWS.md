# Reviews

## 2027-01-07, at eb6c4b2: no bug found

### For the owner to decide

1. **A network made only of small sites can't be merged into a default summary, in any order.** Take
   100 sites with the seed 2027 and a capacity of 1,024. Site i has one visit by each of
   reader-(2000i) to reader-(2000i + 1999). An empty default summary refuses all 100, and refuses
   them again on a second pass. It also refuses the result of merging them with each other.
   - This is the refusal in NOTES.md's open question, and README.md warns of it. But here no count
     is lost: the sites still hold every key that one default summary of all 200,000 readers keeps.
     Each keeps half its readers, and the network needs one in twelve. After the receiver has read
     40,000 other readers, it accepts all 100.
   - What's left is merging into the smallest, which the ticket set out to end. That gives a reach
     of "about 199,020 (186,612 to 200,000)", where reading the streams together gives "about
     200,000 (197,670 to 200,000)". Should such a network have a way to get the second answer?
2. **An estimate that's only just supported tends to be high.** With 20,000 readers at a capacity of
   2,048, a count whose truth is 244 was called supported for 102 of 600 seeds. Those averaged 28%
   too high, though 98 of their ranges held the truth. So a report that hides thin estimates
   overstates its small ones. README.md only warns of such luck for plans. Should it say more?

These gaps can still hurt a user, but the ticket on comparing sources settled them. Each was tried
on README.md's first example, or a summary of its size:

- Merging sport twice takes "three times or more" from 20,320 to 40,091, with no flag.
- With the seed, 8,000 made-up keys take the reach from 150,033 to 222,508, with no flag.
- One forged summary takes the reach to over a billion, with no flag.
- An unsampled crawler's 100,000 visits to a source of 40 readers give "about 0 (0 to 100,034, thin
  support)" for a cap of 3.

### What was tried

All but the forgery were run from a separate program that imports the package.

- **Merges.** About 180,000 random merges of loaded summaries, with mixed capacities, odd source
  names and totals up to the size of an Int. Each that was accepted gave the same bytes as reading
  the streams together. Each refusal lacked a needed key, and changed nothing. A summary can also be
  merged into itself.
- **Answers.** On 60,000 of the results, exact spreads, segments and shares matched a full count.
  Segments in five wordings matched the direct calls, and plans matched their definition, ties too.
- **Ranges.** Counts and caps, over 600 seeds, for nine shapes of audience (long tails, crawlers,
  all tied) and capacities from 1 to 2,048. Every range held the truth at least 92% of the time.
  Shares, over 400 seeds and with bases from two readers up, held it at least 94% of the time.
- **Bytes.** Every cut and every flipped bit of one saved summary was refused, as were two joined.
- **Size.** Two million retained keys, 20,000 small merges, a key with a million sources and the
  largest capacity all worked, in seconds at most. With 30,000 sources, a plan of them all took 15
  seconds, and asking for every exclusive audience took 23.
