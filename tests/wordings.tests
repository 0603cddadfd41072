// A segment that asks what another call does, in any wording, gets that call's answer.
import reach { Condition, Group, Summary }
import ./examples { ordinary_readers }
import ./streams { Event, Site, SmallCapacity, summary_of }

// Each wording of a question has to give the same value, range, support and flag.
fn expect_segments_agree(summary: Summary, names: List<Text>) {
  group: Group = :only(names)
  others: Group = :all_but(summary.sources().filter(name => not names.has(name)))
  within = summary.spread_within(names)
  expect summary.segment_size([]) == summary.spread().reach()
  expect summary.segment_size([Condition(:all_but([]), most: 1)]) == summary.spread().exactly(1)
  for n in 1..=6 {
    expect summary.segment_size([Condition(:all_but([]), n)]) == summary.spread().at_least(n)
    expect summary.segment_size([Condition(:all_but([]), n, n)]) == summary.spread().exactly(n)
    expect summary.segment_size([Condition(group, n)]) == within.at_least(n)
    expect summary.segment_size([Condition(others, n), Condition(group, 1)]) == within.at_least(n)
    expect summary.segment_size([Condition(group, n, n)]) == within.exactly(n)
    expect summary.segment_size([Condition(group, n), Condition(others, 0, n)]) == within.exactly(n)
  }

  for name in summary.sources() + ["nowhere"] {
    here = Condition(:only([name]), fewest: 1)
    nowhere_else = Condition(:all_but([name]), most: 0)
    var one_by_one = List<Condition>()
    for other in summary.sources() {
      if other != name { one_by_one.push(Condition(:only([other]), most: 0)) }
    }

    expect summary.segment_size([here, nowhere_else]) == summary.exclusive_audience(name)
    expect summary.segment_size([nowhere_else]) == summary.exclusive_audience(name)
    expect summary.segment_size(one_by_one) == summary.exclusive_audience(name)
  }
}

test "a segment gets the same answer as a spread or an exclusive audience" (
  capacity: SmallCapacity,
  events: List<Event>,
  sites: List<Site>,
) {
  expect_segments_agree(summary_of(capacity, events), sites.map(site => "{site.name}"))
}

test "a segment gets the same answer when few visits are outside the sample" {
  var summary = ordinary_readers()
  summary.add("ann", "tiny", each(1, 2))
  expect summary.counts_of("ann") is none
  expect_segments_agree(summary, [each("news", "tiny")])
}
