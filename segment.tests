fn ann() -> Counts { Map.of_pairs([("news", 3), ("sport", 1)]) }

test "a condition limits the total of visits to its group" {
  expect meets_all(ann(), [Condition(:only(["news", "sport"]), fewest: 4, most: 4)])
  expect not meets_all(ann(), [Condition(:only(["news", "sport"]), fewest: 5)])
  expect not meets_all(ann(), [Condition(:only(["news", "sport"]), most: 3)])
  expect meets_all(ann(), [Condition(:all_but(["news"]), fewest: 1, most: 1)])
  expect meets_all(ann(), [Condition(:all_but([]), fewest: 4, most: 4)])
}

test "a name given twice counts once, and an empty or unknown group has no visits" {
  expect meets_all(ann(), [Condition(:only(["news", "news"]), fewest: 3, most: 3)])
  expect meets_all(ann(), [Condition(:only([]), most: 0), Condition(:only(["nowhere"]), most: 0)])
}

test "a key has to meet every condition" {
  news = Condition(:only(["news"]), fewest: 1)
  expect meets_all(ann(), []) and meets_all(ann(), [news])
  expect not meets_all(ann(), [news, Condition(:only(["sport"]), most: 0)])
}

test "limits that are negative or the wrong way round are refused" {
  expect Condition(:only(["news"]), fewest: -1) fails BadLimits.negative
  expect Condition(:only(["news"]), most: -1) fails BadLimits.negative
  expect Condition(:only(["news"]), fewest: 3, most: 2) fails BadLimits.most_below_fewest
  expect Condition(:only(["news"]), fewest: 0, most: 0) succeeds
}

fn limits_refusal(fewest: Int, most: Int) -> Text {
  _ = Condition(:only(["news"]), fewest, most) catch e { return "{e}" }
  panic("the condition was accepted")
}

test "a refused condition says why, and a negative number comes first" {
  expect limits_refusal(fewest: 3, most: -1) == "a condition can't have a negative number of visits"
  expect limits_refusal(fewest: 3, most: 2) == "a condition's most visits can't be below its fewest"
}
