import codec

// Two sites' readers, with one too many to fit.
fn small_summary() -> Summary {
  var summary = Summary(7, 2)
  for reader in ["ann", "bob", "cy"] {
    summary.add(reader, "news")
    summary.add(reader, "sport", 300)
  }

  summary
}

test "a summary reads back, and its bytes don't depend on the order" (
  capacity: u8,
  visits: List<(u8, Text, u32)>,
) {
  var forward = Summary(7, 1 + capacity % 8), backward = Summary(7, 1 + capacity % 8)
  for (key, source, more) in visits { forward.add([key], source, 1 + Int(more)) }
  for (key, source, more) in reverse visits { backward.add([key], source, 1 + Int(more)) }
  expect Summary.from_bytes(forward.to_bytes()) == forward
  expect forward.to_bytes() == backward.to_bytes()
}

test "what the first version wrote still reads" {
  hex = "84429a91a52feae9ec1f5204626a9249dd2402a203ee00df30df9303446e65777362621f5f3f09fe"
    + "fb47271f01621f9496eb278dda9c20011984034573706f727462621f5f3f09fefb47271f192c0162"
    + "1f9496eb278dda9c20192c0107f7ec6957"
  written = codec.from_hex(hex) else panic("it's hex")
  expect Summary.from_bytes(written) == small_summary()
}

test "bytes that were cut short or had a bit flipped are refused" {
  written = small_summary().to_bytes()
  for at in 0..written.size {
    expect Summary.from_bytes(written[..at]) fails :damaged
    for bit in 0..8 {
      var flipped = copy written
      flipped[at] ^= u8(1 << bit)
      expect Summary.from_bytes(flipped) fails :damaged
    }
  }
}

fn load_refusal(encoded: [u8]) -> Text {
  _ = Summary.from_bytes(encoded) catch e { return "{e}" }
  panic("the bytes were loaded")
}

test "no bytes at all are refused, with a message" {
  expect load_refusal([]) == "the bytes aren't a summary, or were damaged"
}

// The checksum of nothing is zero, so this one would otherwise pass.
test "four zero bytes are damaged" { expect Summary.from_bytes([0, 0, 0, 0]) fails :damaged }

test "intact bytes that hold something else are refused" {
  var other = bytes.encode([1, 2, 3])
  other.put_le32(crc.crc32(0, other))
  expect Summary.from_bytes(other) fails :unknown_format
}

test "counts that no stream could give are refused" {
  news = SavedSource { name: "news", visits: 9, sampled: [(10, 2), (20, 3)] }
  valid = Saved { seed: 7, capacity: 2, cutoff: 30, sources: [news] }
  expect Summary.from_bytes(encode(valid)).retained() == 2

  invalid = each(
    Saved { ..valid, capacity: 1 },  // It's over its capacity.
    Saved { ..valid, capacity: 3 },  // It discarded a key while it had room.
    Saved { ..valid, cutoff: 20 },  // It holds a key that it discarded.
    Saved { ..valid, capacity: 1, cutoff: 20 },  // It does so, and is full without that key.
    Saved { ..valid, cutoff: hash_space },  // It lost visits, but discarded no key.
    Saved { ..valid, sources: [SavedSource { ..news, visits: 5 }] },  // It's the other way round.
    Saved { ..valid, sources: [SavedSource { ..news, visits: 4 }] },
    Saved { ..valid, sources: [news, news] },
    Saved { ..valid, sources: [news, SavedSource { ..news, name: "", visits: Int.max_value() }] },
  )

  expect Summary.from_bytes(encode(invalid)) fails :inconsistent
}

// Each generated change is made to valid bytes, with the checksum put right.
test "forged bytes are refused, or give a summary that works" (changes: List<(u8, u8)>) {
  var forged = bytes.encode(decode(small_summary().to_bytes()))
  for (at, byte) in changes.first_items(2) { forged[Int(at) % forged.size] = byte }
  forged.put_le32(crc.crc32(0, forged))

  summary = Summary.from_bytes(forged) catch _ { return }
  expect Summary.from_bytes(summary.to_bytes()) == summary
  expect summary.spread().removed_by_cap(2).high <= summary.visits
  for name in summary.sources() {
    expect summary.exclusive_audience(name).high <= summary.visits_to(name)
  }
}
