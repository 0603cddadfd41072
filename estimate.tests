const one_in_eight: Cutoff = 1 << 60

test "a count is scaled by the share of hashes that's sampled" {
  expect "{of_keys(400, 0, 1_000_000, one_in_eight)}" == "about 3,200 (2,900 to 3,514)"
}

test "a count is thin until 30 sampled keys are behind it" {
  expect of_keys(29, 0, 1000, one_in_eight).quality == :thin
  expect of_keys(30, 0, 1000, one_in_eight).quality == :supported
}

test "finding none in the sample doesn't mean that there are none" {
  expect "{of_keys(0, 0, 1000, one_in_eight)}" == "about 0 (0 to 28, thin support)"
}

test "a count is exact if no other key could pass" {
  expect "{of_keys(3, 0, 0, one_in_eight)}" == "3"
}

test "an estimate stays within what's possible" {
  expect of_keys(400, 0, 100, one_in_eight).value == 500
  expect of_keys(0, 1, 100, one_in_eight).value == 1
  expect of_keys(1 << 40, 0, Int.max_value() - (1 << 40), 1).value == Int.max_value()
}

test "a range with no margin is widened by one, and downward only if there's no room above" {
  guess = Guess { value: 5, low: 5, high: 5 }
  expect "{combine(40, guess, least: 0, room: 6, support: 40)}" == "about 45 (45 to 46)"
  expect "{combine(40, guess, least: 0, room: 5, support: 40)}" == "about 45 (44 to 45)"
  expect "{combine(40, guess, least: 5, room: 5, support: 40)}" == "45"
}
