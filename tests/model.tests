// Compares a summary with a model that keeps every visit, on streams with hundreds of readers and a
// dozen sources. The model shares no code with the package.
import random
import reach { Condition, Estimate, Quality, Spread, Summary }
import siphash

const site_count = 12

type Readers = Int where 1 <= it <= 400
type SmallCapacity = Int where 1 <= it <= 200

// What's generated for each run of a test.
data Trial { seed: u64, readers: Readers, capacity: SmallCapacity }

data Visit { reader: Int, site: Text, times: Int }

// A reader's visits to each site.
data Reader { hash: u64, visits: Map<Text, Int> }

// The readers are in order of their hashes, so the sample is the first `capacity` of them.
data Model { readers: List<Reader>, capacity: Int }

// Half the readers keep to one site, and the others roam over any number. A few are very busy.
fn traffic(seed: u64, readers: Int) -> List<Visit> {
  var rng = random.new(Int(seed >> 1)), visits = List<Visit>()
  for reader in 0..readers {
    home = rng.below(site_count)
    sites = if rng.below(2) == 0 { 1 } else { 1 + rng.below(site_count) }
    for step in 0..sites + rng.below(3) {
      times = 1 + rng.below(if rng.below(50) == 0 { 1000 } else { 2 })
      visits.push(Visit { reader, site: "site {(home + step % sites) % site_count}", times })
    }
  }

  rng.shuffle(edit visits)
  visits
}

// Reads the stream in three parts, which are saved, loaded and merged, and then reads the rest.
fn read_in_parts(seed: u64, capacity: Int, visits: [Visit]) -> Summary {
  var summary = Summary(seed, capacity)
  size = visits.size / 4
  for part in 0..3 {
    var other = Summary(seed, capacity + part)
    add_all(edit other, visits[part * size..(part + 1) * size])
    summary.merge(Summary.from_bytes(other.to_bytes()))
  }

  summary = Summary.from_bytes(summary.to_bytes())
  add_all(edit summary, visits[3 * size..])
  summary
}

fn add_all(edit summary: Summary, visits: [Visit]) {
  for visit in visits {
    summary.add("reader {visit.reader}", visit.site, visit.times)
  }
}

fn model_of(seed: u64, capacity: Int, visits: [Visit]) -> Model {
  var secret = [u8(0); 16], readers = Map<Int, Reader>()
  secret.store_le64(0, seed)
  for visit in visits {
    hash = siphash.siphash(secret, "reader {visit.reader}") / 2
    edit reader = readers.get_or_insert(visit.reader, Reader { hash, visits: Map() })
    reader.visits.get_or_insert(visit.site, 0) += visit.times
  }

  Model { readers: readers.values().sorted_by(reader => reader.hash), capacity }
}

// A summary and a model of the same traffic, which ends with these extra visits.
fn Trial.set_up(self, extra: [Visit] = []) -> (Summary, Model) {
  visits = traffic(@seed, @readers) + extra
  (read_in_parts(@seed, @capacity, visits), model_of(@seed, @capacity, visits))
}

// Draws the questions to ask, apart from the traffic.
fn Trial.rng(self) -> random.Rng { random.new(Int(@seed >> 2)) }

fn Model.sampled(self) -> [Reader] { @readers.first_items(@capacity) }

fn Model.unsampled(self) -> [Reader] { @readers[@sampled().size..] }

// The number of readers that each sampled one stands for.
fn Model.weight(self) -> F64 {
  first_left_out = @unsampled().first() else return 1.0
  F64(2).powi(63) / F64(first_left_out.hash)
}

fn Reader.visits_to(self, sites: [Text]) -> Int {
  @visits.entry_list().sum(entry => if sites.has(entry.key) { entry.value } else { 0 })
}

// The rule for a flag, as README.md gives it.
fn flag(is_exact: Bool, support: Int, is_wider_than_value: Bool) -> Quality {
  is_weak = support < 30 or is_wider_than_value
  if is_exact { :exact } else if is_weak { :thin } else { :supported }
}

// Checks an estimate of the sum of an amount over all the readers. Those outside the sample add
// from `least` to `room`, for all that the summary knows.
fn Model.expect_sum(self, found: Estimate, least: Int, room: Int, amount: fn(Reader) -> Int) {
  known = @sampled().sum(amount)
  expect known + least <= @readers.sum(amount) <= known + room
  expect known + least <= found.low <= found.value <= found.high <= known + room
  expect (found.low == found.high) == (least == room)
  expect found.support == @sampled().count(reader => amount(reader) > 0)
  expect found.quality == flag(least == room, found.support, found.high - found.low > found.value)
}

fn Model.expect_count(self, found: Estimate, least: Int, room: Int, passes: fn(Reader) -> Bool) {
  @expect_sum(found, least, room, reader => if passes(reader) { 1 } else { 0 })
  scaled =
    (F64(found.support) * @weight()).clamp(F64(found.support + least), F64(found.support + room))
  expect (F64(found.value) - scaled).abs() <= 0.500001

  // The margin is two standard errors, and is measured from no more than the visits allow.
  margin = 2.0 * (F64(found.support) * @weight() * (@weight() - 1.0)).sqrt()
  expect F64(found.low) == max((scaled - margin).floor(), F64(found.support + least))
}

fn Model.expect_spread(self, spread: Spread, sites: [Text]) {
  unsampled = @unsampled().sum(reader => reader.visits_to(sites))
  someone = min(unsampled, 1)
  @expect_count(spread.reach(), someone, unsampled, reader => reader.visits_to(sites) > 0)
  for n in [1, 2, 3, 8, 500, max(unsampled, 1), unsampled + 1] {
    least = if n == 1 { someone } else { 0 }
    @expect_count(spread.at_least(n), least, unsampled / n, reader => reader.visits_to(sites) >= n)
    @expect_count(
      spread.exactly(n),
      if unsampled == 1 { least } else { 0 },
      unsampled / n,
      reader => reader.visits_to(sites) == n,
    )
    @expect_sum(spread.removed_by_cap(n), 0, max(unsampled - n, 0), reader => {
      max(reader.visits_to(sites) - n, 0)
    })
  }

  bins = spread.histogram()
  present = Set.of(@sampled().map(reader => reader.visits_to(sites)).filter(n => n > 0))
  expect bins.map(bin => Int(bin.visits)) == present.keys().sorted()
  for bin in bins { expect bin.keys == spread.exactly(bin.visits) }
}

fn all_sites() -> List<Text> { List.filled_by(site_count, n => "site {n}") }

test "a spread agrees with the model, over all the sources or some" (
  trial: Trial,
  chosen: List<u8>,  // It may be empty, name a site twice, or name one that had no visit.
) {
  set_time_limit(120s)
  (summary, model) = trial.set_up()
  model.expect_spread(summary.spread(), all_sites())

  sites = chosen.map(n => "site {n % (site_count + 1)}")
  model.expect_spread(summary.spread_within(sites), sites)
}

test "each source's total and exclusive audience agree with the model" (trial: Trial) {
  set_time_limit(120s)
  (summary, model) = trial.set_up()
  visits = traffic(trial.seed, trial.readers)
  expect summary.visits == visits.sum(visit => visit.times)
  expect summary.sources() == Set.of(visits.map(visit => visit.site)).keys().sorted()

  for site in all_sites() + ["unvisited"] {
    expect summary.visits_to(site) == model.readers.sum(reader => reader.visits_to([site]))
    unsampled = model.unsampled().sum(reader => reader.visits_to([site]))
    is_only_site = model.unsampled().all(reader => reader.visits.keys() == [site])
    least = if is_only_site { min(unsampled, 1) } else { 0 }
    model.expect_count(summary.exclusive_audience(site), least, unsampled, reader => {
      reader.visits.keys() == [site]
    })
  }
}

// The sample is kept in blocks of a few hundred keys, whose edges depend on the order of the
// visits.
test "a sample of thousands of keys is the same however it was put together" {
  set_time_limit(120s)
  capacity = each(1500, 4000, 5000)
  visits = traffic(1, 4000)
  summary = read_in_parts(1, capacity, visits)
  model_of(1, capacity, visits).expect_spread(summary.spread(), all_sites())

  var backward = Summary(1, capacity)
  add_all(edit backward, visits.reversed())
  expect summary.to_bytes() == backward.to_bytes()
  expect summary == backward
}

test "a smaller summary of thousands of keys merges from the least capacity that has enough" {
  set_time_limit(120s)
  visits = traffic(1, 4000)
  large = visits.filter(visit => visit.reader < 3000)
  small = visits.filter(visit => visit.reader >= 2500)
  model = model_of(1, 2000, large + small)
  needed = model_of(1, 2000, small).readers.count(reader => reader.hash < model.unsampled()[0].hash)

  var summary = Summary(1, 2000), too_small = Summary(1, needed - 1), enough = Summary(1, needed)
  add_all(edit summary, large)
  add_all(edit too_small, small)
  add_all(edit enough, small)
  expect summary.merge(too_small) fails reach.Mismatch.smaller_capacity
  summary.merge(enough)
  model.expect_spread(summary.spread(), all_sites())
}

// A condition, as the model knows it.
data Rule { names: List<Text>, is_all_but: Bool, fewest: Int, most: Int? }

fn random_rule(edit rng: random.Rng) -> Rule {
  var names = List<Text>()
  for _ in 0..rng.below(5) { names.push("site {rng.below(site_count + 1)}") }
  fewest = [0, 0, 1, 1, 2, 3, 500][rng.below(7)]
  most: Int? = if rng.below(2) == 0 { none } else { fewest + rng.below(3) }
  Rule { names, is_all_but: rng.below(3) == 0, fewest, most }
}

fn random_segment(edit rng: random.Rng) -> List<Rule> {
  var rules = List<Rule>()
  for _ in 0..rng.below(4) { rules.push(random_rule(edit rng)) }
  rules
}

fn conditions_of(rules: [Rule]) -> List<Condition> {
  rules.map(rule => {
    group: reach.Group = if rule.is_all_but { :all_but(rule.names) } else { :only(rule.names) }
    Condition(group, rule.fewest, rule.most) catch e { panic("{e}") }
  })
}

fn Rule.sites(self) -> List<Text> { all_sites().filter(site => @names.has(site) != @is_all_but) }

fn Reader.meets(self, rules: [Rule]) -> Bool {
  rules.all(rule => {
    visits = @visits_to(rule.sites())
    visits >= rule.fewest and not (rule.most is some(most) and visits > most)
  })
}

// The most readers outside the sample that can be in a segment.
fn Model.room(self, rules: [Rule]) -> Int {
  open = all_sites().filter(site => rules.all(rule => rule.most != 0 or not rule.sites().has(site)))
  var room = @unsampled().sum(reader => reader.visits_to(open))
  for rule in rules.filter(rule => rule.fewest > 0) {
    sites = rule.sites().filter(site => open.has(site))
    room = min(room, @unsampled().sum(reader => reader.visits_to(sites)) / rule.fewest)
    for other in rules {
      difference = rule.fewest - (other.most else continue)
      if difference <= 0 { continue }
      rest = sites.filter(site => not other.sites().has(site))
      room = min(room, @unsampled().sum(reader => reader.visits_to(rest)) / difference)
    }
  }

  room
}

// Whether a segment has a reader outside the sample, both if one reader made all the visits there,
// and if each visit had its own.
fn Model.has_someone(self, rules: [Rule]) -> Bool {
  var together = Reader { hash: 0, visits: Map() }
  for reader in @unsampled() {
    for site, visits in reader.visits { together.visits.get_or_insert(site, 0) += visits }
  }

  together.meets(rules) and together.visits.any((site, _) => {
    Reader { hash: 0, visits: Map.of_pairs([(site, 1)]) }.meets(rules)
  })
}

test "a segment's size agrees with the model" (trial: Trial) {
  set_time_limit(120s)
  (summary, model) = trial.set_up()
  var rng = trial.rng()
  for _ in 0..10 {
    rules = random_segment(edit rng)
    found = summary.segment_size(conditions_of(rules))
    least = if model.has_someone(rules) { 1 } else { 0 }
    model.expect_count(found, least, model.room(rules), reader => reader.meets(rules))
  }
}

test "a share agrees with the model" (trial: Trial) {
  set_time_limit(120s)
  (summary, model) = trial.set_up()
  var rng = trial.rng()
  for _ in 0..10 {
    base = random_segment(edit rng)
    other = random_segment(edit rng)
    model.expect_share(summary.share(conditions_of(base), conditions_of(other)), base, other)
  }
}

fn Model.expect_share(self, share: reach.Share?, base: [Rule], other: [Rule]) {
  in_base = @sampled().filter(reader => reader.meets(base))
  expect (share is none) == in_base.is_empty()
  found = share else return
  expect found.base_support == in_base.size
  expect found.support == in_base.count(reader => reader.meets(other))
  expect found.value == F64(found.support) / F64(in_base.size)
  expect 0.0 <= found.low <= found.value <= found.high <= 1.0

  is_exact = @room(base) == 0
  expect found.quality == flag(is_exact, found.support, found.high - found.low > found.value)
  if is_exact {
    everyone = @readers.filter(reader => reader.meets(base))
    truth = F64(everyone.count(reader => reader.meets(other))) / F64(everyone.size)
    expect found.low == truth and found.high == truth
  }
}

// The segments that add a condition to this one, raise a fewest or lower a most.
fn narrower_than(rules: [Rule], extra: Rule) -> List<List<Rule>> {
  var found: List<List<Rule>> = [rules + [extra]]
  for at, rule in rules {
    if rule.most == rule.fewest { continue }
    for changed in [
      Rule { ..rule, fewest: rule.fewest + 1 },
      Rule { ..rule, most: (rule.most else rule.fewest + 2) - 1 },
      Rule { ..rule, most: rule.fewest },
    ] {
      found.push(rules[..at] + [changed] + rules[at + 1..])
    }
  }

  found
}

test "narrowing a segment never raises its size or its share" (trial: Trial) {
  set_time_limit(120s)
  (summary, _) = trial.set_up()
  var rng = trial.rng()
  for _ in 0..10 {
    rules = random_segment(edit rng)
    wide = conditions_of(rules)
    base = conditions_of(random_segment(edit rng))
    wide_share = summary.share(base, wide)
    for narrow in narrower_than(rules, random_rule(edit rng)).map(each => conditions_of(each)) {
      expect summary.segment_size(narrow).value <= summary.segment_size(wide).value
      match (summary.share(base, narrow), wide_share) {
        (some(less), some(more)) => expect less.value <= more.value
        (less, more) => expect less is none and more is none
      }
    }
  }
}

// Follows the definition of a plan, by asking for the size of every segment that it speaks of.
fn Model.expect_plan(self, summary: Summary, candidates: [Text], n: Int) {
  steps = summary.plan(candidates, n)
  expect steps.size == Set.of(candidates).size

  var chosen = List<Text>(), allowances = 0
  for step in steps {
    var choices = List<(Text, Estimate)>()
    for source in Set.of(candidates).filter(name => not chosen.has(name)) {
      gain = summary.segment_size([
        Condition(:only(chosen + [source]), fewest: n),
        Condition(:only(chosen), most: n - 1),
      ])

      choices.push((source, gain))
    }

    choices.sort_by(((source, gain)) => (-gain.value, source[..]))
    expect (step.source, step.gain) == choices[0]
    chosen.push(step.source)
    if choices[1..].any(((_, gain)) => gain.high > step.gain.low) {
      allowances += step.gain.value - step.gain.low
    }

    own = summary.spread_within(chosen).at_least(n)
    if choices.size == 1 {
      expect step.total == own
    } else {
      has_one_more = n == 1 and @unsampled().any(reader => reader.visits_to(chosen) > 0)
      certain = own.support + if has_one_more { 1 } else { 0 }
      expect_widened(step.total, own, low: max(certain, min(own.low, own.value - allowances)))
    }
  }
}

fn expect_widened(found: Estimate, own: Estimate, low: Int) {
  expect (found.low, found.value, found.high, found.support)
    == (low, own.value, own.high, own.support)
  expect found.quality == flag(own.quality == :exact, own.support, own.high - low > own.value)
}

type FewSites = List<u8> where it.size <= 16

test "a plan agrees with its definition" (
  trial: Trial,
  chosen: FewSites,  // It may be empty, name a site twice, or name one that had no visit.
) {
  set_time_limit(120s)
  (summary, model) = trial.set_up(extra: [
    Visit { reader: trial.readers, site: "tiny", times: 1 },
    Visit { reader: trial.readers + 1, site: "small", times: 2 },
  ])

  some_sites = chosen.map(n => "site {n % (site_count + 1)}")
  for candidates in [some_sites, some_sites.first_items(2) + ["tiny", "small", "nowhere"]] {
    for n in [1, 2, 3, 500] { model.expect_plan(summary, candidates, n) }
  }
}
