# Notes

## Open questions about the spec
- **Is a key told apart by its hash, or by its bytes?** By a 63-bit hash. A summary that travels
  between sites then holds no reader's id, and a long key takes no more room than a short one. The
  price is that two keys with the same hash count as one.
- **Is a per-key cap for each source, or for all of them together?** For all of them together. To
  cap one source or a few, ask for the spread within those.
- **When is an estimate thinly supported?** When it isn't certain, and either fewer than 30 sampled
  keys are behind it, or its likely range is wider than the estimate itself.
- **When does memory fill?** When there are more keys than the capacity that the caller chose. It's
  counted in keys, so that the sample doesn't depend on the machine or on the order of the visits.

## Rules that must always hold
1. A retained key's counts are exact, for every source.
2. A discarded key never returns.
3. Merging gives the same sample as reading all the streams together.
4. The estimated number seen at least so many times never rises with that number.
5. A thinly supported estimate is flagged, and only a certain one is called exact.
6. A summary never holds more keys than its capacity, and discards none while it has room.
7. An estimate is never impossibly high or low: there are no more readers than visits, visits always
   have a reader, and a cap never removes more visits than there were.
8. Saving and loading changes nothing in a summary, so the rules above hold after it too.
9. A spread within some sources takes no count or total from the others.

## Other rules
- A source that has had no visit isn't an error. It has exactly no visits and no audience.
- Only the sampled keys that lose visits to a cap count as its estimate's support.
- Naming a source twice in `spread_within` counts it once.
- Keys and source names are compared byte for byte, and may be empty.
- Merging doesn't notice a summary that was merged before. Its visits then count twice, just as if
  its stream had been read twice.
