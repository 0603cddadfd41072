// A summary knows how many visits fell outside its sample, but not who made them. These tests try
// every way of sharing those visits among readers, to find which answers are possible.
import reach { Condition, Estimate, Summary }

type SmallCapacity = Int where 1 <= it <= 3
type Site = news | sport
data Visit { reader: u8, site: Site }

// Each reader's visits, by site.
type Audience = List<List<Site>>

// Every audience that has these sampled readers, and some others who made these visits.
fn audiences(sampled: Audience, unsampled: [Site]) -> List<Audience> {
  site = unsampled.last() else return [sampled]
  var found = List<Audience>()
  for audience in audiences(sampled, unsampled[..unsampled.size - 1]) {
    for reader in sampled.size..=audience.size {
      var longer = copy audience
      longer.grow_to(reader + 1, [])
      longer[reader].push(site)
      found.push(longer)
    }
  }

  found
}

// A summary of the first few visits, and every audience that could have given it.
fn summary_and_audiences(seed: u64, capacity: Int, stream: [Visit]) -> (Summary, List<Audience>) {
  visits = stream.first_items(7)
  var summary = Summary(seed, capacity)
  for visit in visits { summary.add([visit.reader], visit.site.name) }

  var sampled = Map<u8, List<Site>>(), unsampled = List<Site>()
  for visit in visits {
    if summary.counts_of([visit.reader]) is none {
      unsampled.push(visit.site)
    } else {
      sampled.get_or_insert(visit.reader, []).push(visit.site)
    }
  }

  (summary, audiences(sampled.values(), unsampled))
}

// The estimate is of the sum of an amount over the readers.
fn expect_possible(found: Estimate, possible: [Audience], amount: fn([Site]) -> Int) {
  answers = Set.of(possible.map(audience => audience.sum(reader => amount(reader))))
  expect answers.any(answer => answer <= found.low) and answers.any(answer => answer >= found.high)
  expect (found.quality == :exact) == (answers.size == 1)
}

fn one_if(passes: Bool) -> Int {
  if passes { 1 } else { 0 }
}

test "a range ends within what's possible, and is exact just when one answer is" (
  seed: u64,
  capacity: SmallCapacity,
  stream: List<Visit>,
) {
  set_time_limit(120s)
  (summary, possible) = summary_and_audiences(seed, capacity, stream)
  for site in Site.all {
    expect_possible(summary.exclusive_audience(site.name), possible, reader => {
      one_if(reader.all(other => other == site))
    })
  }

  for is_news_only in [false, true] {
    spread = if is_news_only { summary.spread_within(["news"]) } else { summary.spread() }
    for n in 1..=4 {
      expect_possible(spread.at_least(n), possible, reader => {
        one_if(times(reader, is_news_only) >= n)
      })

      expect_possible(spread.exactly(n), possible, reader => {
        one_if(times(reader, is_news_only) == n)
      })

      expect_possible(spread.removed_by_cap(n), possible, reader => {
        max(times(reader, is_news_only) - n, 0)
      })
    }
  }
}

fn times(reader: [Site], is_news_only: Bool) -> Int {
  reader.count(site => site == :news or not is_news_only)
}

test "a plan's ranges end within what's possible, and are exact just when one answer is" (
  seed: u64,
  capacity: SmallCapacity,
  stream: List<Visit>,
) {
  set_time_limit(120s)
  (summary, possible) = summary_and_audiences(seed, capacity, stream)
  for n in 1..=4 {
    var chosen = List<Text>()
    for step in summary.plan(["news", "sport", "nowhere"], n) {
      together = chosen + [step.source]
      expect_possible(step.total, possible, reader => one_if(visits_to(reader, together) >= n))
      expect_possible(step.gain, possible, reader => {
        one_if(visits_to(reader, chosen) < n <= visits_to(reader, together))
      })

      chosen = together
    }
  }
}

fn visits_to(reader: [Site], names: [Text]) -> Int { reader.count(site => names.has(site.name)) }

type FewVisits = Int where 0 <= it <= 3
data Rule { sites: List<Site>, is_all_but: Bool, fewest: FewVisits, leeway: FewVisits? }

fn Rule.condition(self) -> Condition {
  names = @sites.map(site => "{site.name}")
  Condition(
    if @is_all_but { :all_but(names) } else { :only(names) },
    @fewest,
    @leeway.map(leeway => @fewest + leeway),
  ) catch e {
    panic("{e}")
  }
}

fn Rule.is_met_by(self, reader: [Site]) -> Bool {
  spare = reader.count(site => @sites.has(site) != @is_all_but) - @fewest
  0 <= spare <= (@leeway else spare)
}

fn size_of(audience: Audience, rules: [Rule]) -> Int {
  audience.count(reader => rules.all(rule => rule.is_met_by(reader)))
}

test "a fewest and a most, on any two groups, give a range that ends within what's possible" (
  seed: u64,
  capacity: SmallCapacity,
  stream: List<Visit>,
) {
  set_time_limit(120s)
  (summary, possible) = summary_and_audiences(seed, capacity, stream)
  groups: List<List<Site>> = [[:news], [:sport], [:news, :sport]]
  for wanted in groups {
    for limited in groups {
      for (fewest, most) in [(1, 0), (1, 1), (2, 0), (2, 1), (3, 1), (3, 2)] {
        segment = [
          Rule { sites: wanted, is_all_but: false, fewest, leeway: none },
          Rule { sites: limited, is_all_but: false, fewest: 0, leeway: most },
        ]
        found = summary.segment_size(segment.map(rule => rule.condition()))
        expect possible.any(audience => size_of(audience, segment) >= found.high)
      }
    }
  }
}

// With more limits than that, a segment's range may go higher than is possible.
test "a segment's size is never too low to be possible, and is only exact if one answer is" (
  seed: u64,
  capacity: SmallCapacity,
  stream: List<Visit>,
  rules: List<Rule>,
) {
  set_time_limit(120s)
  (summary, possible) = summary_and_audiences(seed, capacity, stream)
  for count in 0..=3 {
    segment = rules.first_items(count)
    found = summary.segment_size(segment.map(rule => rule.condition()))
    answers = Set.of(possible.map(audience => size_of(audience, segment)))
    expect answers.any(answer => answer <= found.low) and found.high <= summary.visits
    if found.quality == :exact { expect answers.keys() == [found.value] }
  }
}
