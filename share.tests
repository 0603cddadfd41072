const one_in_eight: Cutoff = 1 << 60

fn text_of(both: Count, base: Count, room: Count) -> Text {
  found = of(Tally { sampled: both, room }, Tally { sampled: base, room }, one_in_eight)
  "{found else return "no share"}"
}

test "a share's value is printed to the nearest tenth of a percent, with halves going up" {
  expect text_of(2, 3, room: 0) == "66.7%" and text_of(1, 3, room: 0) == "33.3%"
  expect text_of(1, 16, room: 0) == "6.3%" and text_of(1, 2001, room: 0) == "0.0%"
  expect text_of(1, 1, room: 0) == "100.0%" and text_of(0, 0, room: 0) == "no share"
  for below in 0..1000 {
    expect text_of(2 * below + 1, 2000, room: 0) == percent(below + 1)
  }
}

// Solving the score test by bisection gives 35.402% to 44.776%.
test "a share's range is no wider than the sample calls for" {
  expect text_of(160, 400, room: 10_000) == "about 40.0% (35.4% to 44.8%)"
}

// Here it gives 1.101% and 98.899%.
test "a share of none or all of the sampled keys has a range, which is rounded outward" {
  expect text_of(0, 400, room: 10_000) == "about 0.0% (0.0% to 1.2%, thin support)"
  expect text_of(400, 400, room: 10_000) == "about 100.0% (98.8% to 100.0%)"
}

test "a share's range stays within what the keys outside the sample could make it" {
  expect text_of(290, 999, room: 1) == "about 29.0% (29.0% to 29.1%)"
}

test "a share is thin until 30 sampled keys are in both" {
  expect text_of(29, 40, room: 10_000).ends_with(", thin support)")
  expect text_of(30, 40, room: 10_000).ends_with("%)")
}
