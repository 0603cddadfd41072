// The summaries, conditions and keys that the worked examples share.
import reach { Condition, Summary }

pub const seed = 2027

// The merged summary of README.md's first example.
pub fn news_and_sport() -> Summary {
  var news = Summary(seed)
  for n in 0..100_000 { news.add("reader-{n}", "news", visits: 1 + n % 2) }
  news.merge(sport_site())
  news
}

pub fn sport_site() -> Summary {
  var sport = Summary(seed)
  for n in 60_000..150_000 { sport.add("reader-{n}", "sport") }
  sport
}

pub fn visited(source: Str) -> Condition { Condition(:only([source]), fewest: 1) }
pub fn avoided(source: Str) -> Condition { Condition(:only([source]), most: 0) }

// The first key that is or isn't sampled, of the prefix followed by 0, step, 2 * step and so on.
pub fn find_key(summary: Summary, prefix: Str, is_sampled: Bool, step: Int = 1) -> Text {
  var n = 0
  while (summary.counts_of("{prefix}{n}") is not none) != is_sampled { n += step }
  "{prefix}{n}"
}

// 20,000 readers come from one to five times each, so a cap of 3 removes 12,000 of their visits.
pub fn ordinary_readers() -> Summary {
  var summary = Summary(seed, 1024)
  for reader in 0..20_000 { summary.add("reader {reader}", "news", 1 + reader % 5) }
  summary
}
