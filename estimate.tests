const one_in_eight: Cutoff = 1 << 60

fn scaled_up(sampled: Count, room: Count) -> Estimate {
  of_keys(Tally { sampled, room }, one_in_eight)
}

test "a count is scaled by the share of hashes that's sampled" {
  expect "{scaled_up(400, room: 1_000_000)}" == "about 3,200 (2,900 to 3,514)"
}

test "a count is thin until 30 sampled keys are behind it" {
  expect scaled_up(29, room: 1000).quality == :thin
  expect scaled_up(30, room: 1000).quality == :supported
}

test "finding none in the sample doesn't mean that there are none" {
  expect "{scaled_up(0, room: 1000)}" == "about 0 (0 to 28, thin support)"
}

test "a count is exact if no other key could pass" { expect "{scaled_up(3, room: 0)}" == "3" }

test "an estimate stays within what's possible" {
  expect scaled_up(400, room: 100).value == 500
  expect of_keys(Tally { sampled: 0, least: 1, room: 100 }, one_in_eight).value == 1

  huge = Tally { sampled: 1 << 40, room: Int.max_value() - (1 << 40) }
  expect of_keys(huge, cutoff: 1).value == Int.max_value()
}

fn with_no_margin(least: Count, room: Count) -> Estimate {
  combine(Tally { sampled: 40, least, room }, Guess { value: 5, low: 5, high: 5 }, support: 40)
}

test "a range with no margin is widened by one, and downward only if there's no room above" {
  expect "{with_no_margin(least: 0, room: 6)}" == "about 45 (45 to 46)"
  expect "{with_no_margin(least: 0, room: 5)}" == "about 45 (44 to 45)"
  expect "{with_no_margin(least: 5, room: 5)}" == "45"
}
