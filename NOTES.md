# Notes

## Rules that must always hold
1. A retained key's counts are exact, for every source.
2. A discarded key never returns.
3. Merging gives the same sample as reading all the streams together. A merge that's refused changes
   nothing.
4. A summary keeps its capacity, even through a merge. It never holds more keys than that, and
   discards none while it has room.
5. Saving and loading changes nothing in a summary, so every other rule holds after it too.
6. Asking for more never raises an estimate. The number seen at least so many times never rises with
   that number. Adding a condition, raising a fewest or lowering a most never raises a segment's
   size, or its share of a given base.
7. A thinly supported estimate or share is flagged. One that's called exact is the truth, and all
   are exact until a key is discarded. Only an exact estimate of readers or visits has a range of no
   width.
8. An estimate is never impossibly high or low. There are no more readers than visits, so a plan's
   gain and its range never exceed that source's visits. Visits always have a reader, a cap never
   removes more visits than there were, and a share's range stays within 0% to 100%.
9. A spread within some sources takes no count or total from the others.
10. A segment that asks for the reach, at least n visits or exactly n, within any sources, or for
    one source's exclusive audience, gets the same estimate as the call for that, in any wording.
    So "at most 0 to all but sport" is sport's exclusive audience.

## Other rules
- Keys and source names are compared and sorted byte for byte, and may be empty.
- A source that has had no visit isn't an error in any call. It has exactly no visits and no
  audience.
- Naming a source twice in `spread_within` counts it once.
- A merge that's refused for several reasons reports a different seed first, then too many visits,
  and then a smaller summary's discarded key. A condition reports a negative number first.
- A cap is on a key's visits to all the sources of its spread together. Only the sampled keys that
  lose visits to it count as its estimate's support.
- With nine sampled keys or fewer, only a cap's range allows for an unsampled crawler, and its value
  doesn't, as in "about 0 (0 to 100,002, thin support)".
- A segment has a reader outside the sample if one of them must be in it, whoever made the visits.
- A share's range is kept to what the room outside the sample allows, so one that isn't called exact
  can still be "about 0.0% (0.0% to 0.0%, thin support)".
- A share is flagged by its own range, before that's rounded for printing.
- A plan's total is widened by the allowances so far even if the candidates left have no visits.
