// One key in eight is sampled, and their 800 visits scale up to just the total.
fn three_kinds_of_reader() -> Spread {
  of(List.filled_by(300, key => [1, 2, 5][key % 3]), 6400, 1 << 60)
}

// Worked by hand. The sample keeps 600 visits, whose squares add up to 1,400. So of their 5,600
// visits, the other keys keep from 4,200 - 560 to 4,200 + 42 + 561.6.
test "a cap's range is no wider than the sample calls for" {
  expect "{three_kinds_of_reader().removed_by_cap(3)}" == "about 1,600 (996 to 2,160)"
}

test "a range that's wider than its value is flagged, however many keys are behind it" {
  removed = three_kinds_of_reader().removed_by_cap(4)
  expect removed.support == 100 and removed.is_thin()
  expect "{removed}" == "about 800 (100 to 1,486, thin support)"
}
