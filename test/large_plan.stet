// Plans 300 sources for a million readers, which has to take no more than a few seconds.
import random
import reach { Summary }

const source_count = 300

fn main() {
  names = List.filled_by(source_count, n => "site {n}")
  var summary = Summary(seed: 2027), rng = random.new(1)
  for reader in 0..1_000_000 {
    var visited = Set<Int>()
    while visited.size < 3 { visited.add(rng.below(source_count)) }
    for site in visited { summary.add(u64(reader).le_bytes(), names[site]) }
  }

  for visits in [1, 2] {
    started = Clock.monotonic()
    steps = summary.plan(names, visits)
    took = Clock.monotonic() - started
    Console.print("The plan for {visits} or more took {took}.")

    if steps.size != source_count { panic("the plan has {steps.size} steps") }
    total = steps[source_count - 1].total
    if total != summary.spread().at_least(visits) { panic("the last total is {total}") }
    if took > 3s { panic("the plan is too slow") }
  }
}
