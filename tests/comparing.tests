// Worked examples of comparing sources.
import reach { Condition, Summary }
import ./examples { avoided, find_key, news_and_sport, seed, visited }

// There's room for everyone, so every answer is exact.
fn six_readers() -> Summary {
  var summary = Summary(seed)
  for (reader, source, visits) in [
    ("Ann", "news", 3),
    ("Ann", "sport", 1),
    ("Bob", "news", 1),
    ("Cy", "sport", 2),
    ("Cy", "food", 1),
    ("Di", "news", 2),
    ("Di", "food", 2),
    ("Ed", "food", 1),
    ("Flo", "news", 1),
    ("Flo", "sport", 1),
  ] {
    summary.add(reader, source, visits)
  }

  summary
}

fn with_small_sources() -> Summary {
  var summary = news_and_sport()
  for n in 0..100 { summary.add("reader-{n}", "local") }
  summary.add("reader-0", "tiny")
  summary
}

fn Summary.size_text(self, conditions: [Condition]) -> Text { "{@segment_size(conditions)}" }

test "a segment is the readers who meet every condition" {
  summary = six_readers()
  expect summary.size_text([visited("news"), visited("sport")]) == "2"
  expect summary.size_text([visited("news"), avoided("sport")]) == "2"
  expect summary.size_text([Condition(:all_but(["sport", "food"]), most: 0)]) == "2"
  expect summary.size_text([Condition(:only(["news", "sport", "news"]), fewest: 2, most: 3)]) == "3"
}

test "a segment may have no conditions, an unknown source or a contradiction" {
  summary = six_readers()
  expect summary.size_text([]) == "6"
  expect summary.size_text([avoided("news")]) == "2"
  expect summary.size_text([visited("nowhere")]) == "0"
  expect summary.size_text([avoided("nowhere")]) == "6"
  expect summary.size_text([
    Condition(:only(["news"]), fewest: 3),
    Condition(:only(["news"]), most: 2),
  ]) == "0"
  expect Summary(seed).size_text([]) == "0"
}

test "a segment's size has a range and a flag" {
  summary = news_and_sport()
  both = summary.segment_size([visited("news"), visited("sport")])
  expect both.value == 40_091 and both.support == 4378 and both.quality == :supported
  expect both.low <= 40_000 <= both.high

  nowhere_else = Condition(:all_but(["sport"]), most: 0)
  expect summary.size_text([visited("sport"), nowhere_else]) == "about 48,936 (47,672 to 50,217)"
  expect summary.size_text([Condition(:all_but([]), fewest: 3)])
    == "about 20,320 (19,505 to 21,151)"
}

test "a small source leaves little room outside the sample" {
  summary = with_small_sources()
  both = summary.segment_size([visited("news"), visited("local")])
  expect both.value == 73 and both.support == 8 and both.is_thin() and both.high <= 100
  expect summary.size_text([Condition(:only(["local"]), fewest: 200)]) == "0"
  expect summary.counts_of("reader-0") is none and summary.size_text([visited("tiny")]) == "1"
}

test "the largest counts don't overflow a segment" {
  var summary = Summary(each(u64(0), 1, 2, 3), 1)
  for reader in ["ann", "bob", "cy"] { summary.add(reader, "news", Int.max_value() / 3) }
  n = each(0, 1, Int.max_value() / 3, Int.max_value())
  found = summary.segment_size([Condition(:all_but([]), fewest: n, most: Int.max_value())])
  expect 0 <= found.low <= found.value <= found.high <= summary.visits
}

fn Summary.share_text(self, base: Str, other: Str) -> Text {
  found = @share([visited(base)], [visited(other)]) else return "no share"
  "{found}"
}

test "a share is of its base, and there's none of an empty one" {
  summary = six_readers()
  expect summary.share_text("sport", "news") == "66.7%"
  expect summary.share_text("news", "sport") == "50.0%"
  expect summary.share_text("sport", "nowhere") == "0.0%"
  expect summary.share_text("nowhere", "sport") == "no share"
}

test "a share has a range and a flag" {
  found = news_and_sport().share([visited("news")], [visited("sport")]) else panic("no share")
  expect found.support == 4378 and found.base_support == 11_040 and found.value == 4378.0 / 11_040.0
  expect found.quality == :supported and "{found}".starts_with("about 39.7% (")
  expect found.low <= 0.4 <= found.high
}

test "a base with no sampled reader gives no share, even if its size is exact" {
  expect with_small_sources().share_text("tiny", "news") == "no share"
}

test "a share is only exact if no base reader can be outside the sample" {
  var summary = news_and_sport()
  summary.add(find_key(summary, "reader-", is_sampled: true), "local")
  expect summary.share_text("local", "news") == "100.0%"
  expect summary.share_text("news", "nowhere") == "about 0.0% (0.0% to 0.0%, thin support)"
}

fn Summary.plan_text(self, candidates: [Text], visits: Int) -> List<Text> {
  @plan(candidates, visits).map(step => "{step.source}: {step.gain}, {step.total}")
}

test "a plan takes the highest gain each time, and the first name in a tie" {
  summary = six_readers()
  candidates: List<Text> = ["sport", "news", "food", "nowhere", "news"]
  expect summary.plan_text(candidates, 1)
    == ["news: 4, 4", "food: 2, 6", "nowhere: 0, 6", "sport: 0, 6"]
  expect summary.plan_text(candidates, 2)
    == ["news: 2, 2", "sport: 2, 4", "food: 0, 4", "nowhere: 0, 4"]
  expect summary.plan([], 1).is_empty()
}

test "names are compared and sorted byte for byte, and may be empty" {
  var summary = Summary(seed)
  for (reader, source) in [("ann", "news"), ("Ann", "News"), ("", ""), ("bob", "é")] {
    summary.add(reader, source)
  }

  expect summary.sources() == ["", "News", "news", "é"]
  expect summary.plan_text(["é", "news", "News", ""], 1)
    == [": 1, 1", "News: 1, 2", "news: 1, 3", "é: 1, 4"]
}

test "a plan's gains and totals have ranges" {
  [first, second] = news_and_sport().plan(["sport", "news"], 1) else panic("not two steps")
  expect first.source == "news" and first.gain == first.total
  expect "{first.gain}" == "about 101,096 (99,280 to 102,929)"
  expect second.source == "sport" and second.gain.value == 48_936
  expect "{second.total}" == "about 150,033 (147,820 to 152,262)"
}

test "the largest counts don't overflow a plan" {
  var summary = Summary(each(u64(0), 1, 2, 3), 1)
  for reader in ["ann", "bob", "cy"] {
    for site in ["news", "sport"] { summary.add(reader, site, Int.max_value() / 6) }
  }

  n = each(1, Int.max_value() / 3, Int.max_value())
  expect summary.plan(["sport", "news"], n)[1].total == summary.spread().at_least(n)
}

// Each of their visits is by a different reader, who came to news once.
fn with_local_and_town() -> Summary {
  var summary = news_and_sport()
  for n in 0..1000 by 2 { summary.add("reader-{n}", "local") }
  for n in 1000..2200 by 2 { summary.add("reader-{n}", "town") }
  summary
}

test "a source gains no more readers than it had visits" {
  steps = with_local_and_town().plan_text(["news", "local", "town"], 2)
  expect steps.size == 3 and steps[0].starts_with("news: ")
  expect steps[1] == "town: about 531 (399 to 600), about 51,464 (50,168 to 52,777)"
  expect steps[2] == "local: about 500 (356 to 500), about 52,096 (50,791 to 53,416)"
}

// At least this many visits to news and local together, and at most one to news.
fn topped_up_to(visits: Int) -> List<Condition> {
  [Condition(:only(["news", "local"]), fewest: visits), Condition(:only(["news"]), most: 1)]
}

test "a fewest that's above another condition's most needs visits outside that group" {
  summary = with_local_and_town()
  expect summary.size_text(topped_up_to(2)) == "about 500 (356 to 500)"
  expect summary.size_text(topped_up_to(2) + [visited("local")]) == "about 500 (356 to 500)"
  expect "{summary.spread_within(["local"]).reach()}" == "about 500 (356 to 500)"
}

test "two conditions that leave room for nobody make a size exact" {
  summary = with_local_and_town()
  expect summary.size_text(topped_up_to(600)) == "0"
  expect summary.size_text([
    Condition(:only(["news"]), fewest: 3),
    Condition(:only(["news"]), most: 2),
  ]) == "0"
}

test "a size isn't exact if it takes three conditions to see that there's room for nobody" {
  expect news_and_sport().size_text([
    Condition(:only(["news", "sport"]), fewest: 3),
    Condition(:only(["news"]), most: 1),
    Condition(:only(["sport"]), most: 1),
  ]) == "about 0 (0 to 33, thin support)"
}

test "two conditions that leave room for nobody in the base make a share exact" {
  // The readers with even numbers came to news just once.
  var summary = news_and_sport()
  summary.add(find_key(summary, "reader-", is_sampled: true, step: 2), "local")
  found = summary.share(topped_up_to(2), [visited("news")]) else panic("no share")
  expect "{found}" == "100.0%"
}

// Each reader comes to one of 50 "a" sources and one of 50 "b" sources, which all have 2,000.
fn like_sources() -> Summary {
  var summary = Summary(seed)
  for n in 0..100_000 {
    summary.add("reader-{n}", "a-{n % 50}")
    summary.add("reader-{n}", "b-{n / 2000}")
  }

  summary
}

test "a plan's totals allow for close choices, except for the last" {
  summary = like_sources()
  steps = summary.plan(summary.sources(), 2)
  expect steps[9].source == "a-18" and "{steps[9].gain}" == "about 265 (190 to 350)"
  expect "{steps[9].total}" == "about 1,495 (974 to 1,681)"        // The truth is 1,000.
  expect "{steps[49].total}" == "about 27,523 (22,419 to 28,287)"  // The truth is 24,960.
  expect "{steps[99].gain}" == "about 1,815 (1,621 to 2,000)"
  expect "{steps[99].total}" == "about 100,000 (98,558 to 100,000)"
  expect steps[99].total == summary.spread().at_least(2)
}

test "a total allows for close choices even if the candidates left have no visits" {
  summary = like_sources()
  steps = summary.plan(summary.sources() + ["nowhere"], 2)
  expect steps.size == 101
  expect steps[99].source == "b-36" and "{steps[99].total}" == "about 100,000 (86,399 to 100,000)"
  expect steps[100].source == "nowhere" and "{steps[100].gain}" == "0"
  expect "{steps[100].total}" == "about 100,000 (98,558 to 100,000)"
}
