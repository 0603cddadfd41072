# Notes

## Open questions about the spec
- **Should a summary that's merged twice be refused?** It isn't. Its visits count twice with no flag,
  as if its stream had been read twice. Merging README.md's sport summary again takes the readers
  who came three times from 20,320 to 40,091. Refusing it needs an id in each summary, and then
  equal streams would no longer give equal bytes.
- **Can every site that sends a summary be trusted?** That's assumed. The checksum only catches
  accidents, and one forged summary can push every real key out of the sample for good. Refusing a
  forgery needs a signature, which is left to the caller.
- **Can visitors choose their keys and learn the seed?** It's assumed that they can't do both. With
  the seed, 8,000 made-up keys took a reach of a million to 1.9 million, with no flag. Every saved
  summary holds the seed. It could hold a fingerprint of it instead, in a new format.
- **Should a cap's value allow for a crawler at a source with few sampled keys?** Only its range
  does. With nine sampled keys or fewer, 100,000 visits by an unsampled crawler can give "about 0 (0
  to 100,002, thin support)". Guessing high instead would overstate it for ordinary small sources.
- **Should a histogram's bins add up to the reach?** Each is estimated alone, so that it equals
  `exactly(n)`. Where nearly every reader comes once, they can add up to slightly more readers than
  there were visits.
- **Is a key told apart by its hash, or by its bytes?** By a 63-bit hash. A summary that travels
  between sites then holds no reader's id, and a long key takes no more room than a short one. The
  price is that two keys with the same hash count as one.
- **Is a per-key cap for each source, or for all of them together?** For all of them together. To
  cap one source or a few, ask for the spread within those.
- **When is an estimate thinly supported?** When it isn't certain, and either fewer than 30 sampled
  keys are behind it, or its likely range is wider than the estimate itself.
- **When does memory fill?** When there are more keys than the capacity that the caller chose. It's
  counted in keys, so that the sample doesn't depend on the machine or on the order of the visits.

## Rules that must always hold
1. A retained key's counts are exact, for every source.
2. A discarded key never returns.
3. Merging gives the same sample as reading all the streams together.
4. The estimated number seen at least so many times never rises with that number.
5. A thinly supported estimate is flagged, and only a certain one is called exact.
6. A summary never holds more keys than its capacity, and discards none while it has room.
7. An estimate is never impossibly high or low: there are no more readers than visits, visits always
   have a reader, and a cap never removes more visits than there were.
8. Saving and loading changes nothing in a summary, so the rules above hold after it too.
9. A spread within some sources takes no count or total from the others.

## Other rules
- A source that has had no visit isn't an error. It has exactly no visits and no audience.
- Only the sampled keys that lose visits to a cap count as its estimate's support.
- Naming a source twice in `spread_within` counts it once.
- Keys and source names are compared byte for byte, and may be empty.
