# Notes

## Open questions about the spec
- Should a close step's allowance grow with the number of candidates that came close? With the
  ticket's rule, which is what's built, the early totals among hundreds of like sources still
  usually miss the truth, unflagged. README.md has an example, under the limits of a plan.

## Rules that must always hold
1. A retained key's counts are exact, for every source.
2. A discarded key never returns.
3. Merging gives the same sample as reading all the streams together.
4. The estimated number seen at least so many times never rises with that number.
5. A thinly supported estimate or share is flagged. One that's called exact is the truth, and all
   are exact until a key is discarded.
6. A summary never holds more keys than its capacity, and discards none while it has room.
7. An estimate is never impossibly high or low: there are no more readers than visits, visits always
   have a reader, a cap never removes more visits than there were, and a share's range stays within
   0% to 100%.
8. Saving and loading changes nothing in a summary, so the rules above hold after it too.
9. A spread within some sources takes no count or total from the others.
10. Adding a condition, raising a fewest or lowering a most never raises a segment's estimated size,
    or its share of a given base.
11. A segment that asks for the reach, at least n visits or exactly n, within any sources, or for
    one source's exclusive audience, gets the same estimate as the call for that, in any wording.
12. A merge never changes the receiving summary's capacity, and one that's refused changes nothing.
13. An estimate of readers or visits has a range of no width only when it's exact.
14. A plan's gain, and its range, never exceed that source's visits.

## Other rules
- A merge that's refused for several reasons reports a different seed first, then too many visits,
  and then a smaller summary's discarded key.
- A source that has had no visit isn't an error. It has exactly no visits and no audience.
- A cap is on a key's visits to all the sources of its spread together.
- Only the sampled keys that lose visits to a cap count as its estimate's support.
- With nine sampled keys or fewer, only a cap's range allows for an unsampled crawler, and its value
  doesn't, as in "about 0 (0 to 100,002, thin support)".
- Naming a source twice in `spread_within` counts it once.
- Keys and source names are compared and sorted byte for byte, and may be empty.
- "At most 0 to all but sport" is sport's exclusive audience, even without "at least 1 to sport".
- A segment has a reader outside the sample if one of them must be in it, whoever made the visits.
- A share's range is kept to what the room outside the sample allows, so one that isn't called exact
  can still be "about 0.0% (0.0% to 0.0%, thin support)".
- A plan's total is widened by the allowances so far even if the candidates left have no visits.
- A share is flagged by its own range, before that's rounded for printing.
