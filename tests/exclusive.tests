// The readers who came to one source and to no other.
import reach { Summary }
import ./examples { seed }
import ./streams { Event, Site, SmallCapacity, expect_honest, summary_of, true_visits }

test "an exclusive audience came to no other source" (
  capacity: SmallCapacity,
  events: List<Event>,
) {
  summary = summary_of(capacity, events)
  everyone = true_visits(events, Site.all).size
  for site in Site.all {
    elsewhere = true_visits(events, Site.all.filter(other => other != site)).size
    expect_honest(summary.exclusive_audience(site.name), everyone - elsewhere, everyone <= capacity)
  }
}

test "a reader stops being exclusive when another site's summary has them" {
  var news = Summary(seed), sport = Summary(seed)
  for reader in ["ann", "bob"] { news.add(reader, "news") }
  sport.add("bob", "sport")
  expect news.exclusive_audience("news").value == 2
  news.merge(sport)
  expect news.exclusive_audience("news").value == 1 and news.exclusive_audience("sport").value == 0
}

test "a reader of many sources is exclusive to none" {
  var summary = Summary(seed)
  for site in 0..each(2, 4, 300) { summary.add("ann", "site {site}") }
  expect "{summary.exclusive_audience("site 0")}" == "0"
}
